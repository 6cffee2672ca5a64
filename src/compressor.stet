// A compressor's performance map: the refrigerant that it moves and the power that it draws.
import csv
import ./cell { Cell, Edge, Point }
import ./interpolation { Span, blend, locate, repeated_key }
import ./quantities { Celsius, Invalid, Positive, rounding_share }
import ./region { Region, Section }
import ./tables

// Neighboring rows that differ by more than this factor are taken to be mistyped.
const max_factor = 5.0

data Row {
  evaporating_c: Celsius,
  condensing_c: Celsius,
  mass_flow_kg_h: Positive,
  power_w: Positive,
} where evaporating_c < condensing_c, "condensing_c must be above evaporating_c"

Row is csv.Csv

// The rows that share an evaporating temperature, in order of rising condensing temperature.
type Column { rows: List<Row> } where rows.size >= 2
  // No neighbors differ as they would with a slipped decimal point.
  claim every at in 1..@rows.size {
    are_alike(@rows[at - 1].mass_flow_kg_h, @rows[at].mass_flow_kg_h)
      and are_alike(@rows[at - 1].power_w, @rows[at].power_w)
  }

// Whether they're within a factor of 5, apart from rounding.
spec fn are_alike(first: F64, second: F64) -> Bool {
  first <= 5.000001 * second and second <= 5.000001 * first
}

// The columns are in order of rising evaporating temperature. They may differ in height, since
// makers leave out the corners where the compressor mustn't run.
pub type CompressorMap {
  columns: List<Column>,
  pub readonly outline: Region,
  pub readonly cells: List<Cell>,
} where columns.size >= 2

pub data Performance { mass_flow_kg_h: F64, power_w: F64 }

pub fn CompressorMap.parse(text: Str) -> CompressorMap {
  rows = tables.read_rows<Row>(text).sorted_by(row => (row.evaporating_c, row.condensing_c))
  var columns = List<Column>()
  for group in rows.chunks_by(row => row.evaporating_c) {
    column = Column(group)
    if columns.last() is some(colder) and colder.span().overlap(column.span()).is_empty() {
      fail Invalid {
        message: "evaporating at {colder.evaporating_c()} °C and at {column.evaporating_c()} °C "
          + "have no condensing temperature in common",
      }
    }

    columns.push(column)
  }

  outline = Region("the map", columns.map(column => column.section()))
  var cells = List<Cell>()
  for at in 1..columns.size { cells.append(cells_between(columns[at - 1], columns[at])) }
  CompressorMap { columns, outline, cells }
}

// Each row of either column has an edge. It's level if the other column reaches that far, and
// otherwise goes to that column's nearer end, which is how `stretch` reads a cut corner.
fn cells_between(colder: Column, warmer: Column) -> List<Cell> {
  var levels = (colder.rows + warmer.rows).map(row => row.condensing_c).sorted_by(level => level)
  levels.dedup()
  edges =
    levels.map(level => Edge { colder: colder.point_near(level), warmer: warmer.point_near(level) })
  List.filled_by(edges.size - 1, at => Cell { bottom: edges[at], top: edges[at + 1] })
}

// Interpolates between the two neighboring columns. Returns none outside the map's outline.
pub fn CompressorMap.at(self, evaporating_c: F64, condensing_c: F64) -> Performance? {
  claim if result is not none { @outline.has(evaporating_c, condensing_c) }

  span = try @outline.condensing_at(evaporating_c)
  if not span.has(condensing_c) { return none }
  at = try locate(@columns, evaporating_c, column => column.evaporating_c())
  (colder, warmer) = (@columns[at.index], @columns[at.index + 1])
  common = colder.span().overlap(warmer.span())
  from_colder = try colder.at(stretch(condensing_c, common, span, colder.span()))
  from_warmer = try warmer.at(stretch(condensing_c, common, span, warmer.span()))
  from_colder.blend(from_warmer, at.fraction)
}

// Returns where to read a column. In the range that both columns cover, that's the point's own
// condensing temperature, which makes the interpolation bilinear. In a cut corner, it's the same
// share of the way from that range to the column's end as the point is to the outline.
fn stretch(condensing_c: F64, common: Span, outline: Span, column: Span) -> F64 {
  if condensing_c > common.high {
    blend(common.high, column.high, (condensing_c - common.high) / (outline.high - common.high))
  } else if condensing_c < common.low {
    blend(common.low, column.low, (condensing_c - common.low) / (outline.low - common.low))
  } else {
    condensing_c
  }
}

fn Column.new(rows: [Row]) -> Column {
  place = "evaporating at {rows[0].evaporating_c} °C"
  if rows.size < 2 {
    fail Invalid { message: "{place} needs at least two condensing temperatures" }
  }

  if repeated_key(rows, row => row.condensing_c) is some(repeated) {
    fail Invalid { message: "{place} and condensing at {repeated} °C is listed twice" }
  }

  for at in 1..rows.size {
    (colder, warmer) = (rows[at - 1], rows[at])
    if colder.slipped_column(warmer) is some(name) {
      fail Invalid {
        message: "{place}, {name} differs by a factor of more than {max_factor} between "
          + "condensing at {colder.condensing_c} °C and at {warmer.condensing_c} °C",
      }
    }
  }

  Column { rows: copy rows }
}

// Returns the name of a column in which the two rows are too far apart.
fn Row.slipped_column(self, other: Row) -> Str? {
  if is_slip(@mass_flow_kg_h, other.mass_flow_kg_h) { return "mass_flow_kg_h" }
  if is_slip(@power_w, other.power_w) { return "power_w" }
  none
}

fn is_slip(first: Positive, second: Positive) -> Bool {
  claim result or are_alike(first, second)

  max(first, second) > max_factor * (1.0 + rounding_share) * min(first, second)
}

fn Column.evaporating_c(self) -> Celsius { @rows[0].evaporating_c }

fn Column.span(self) -> Span {
  Span { low: @rows[0].condensing_c, high: @rows[@rows.size - 1].condensing_c }
}

fn Column.section(self) -> Section {
  span = @span()
  Section {
    evaporating_c: @evaporating_c(),
    min_condensing_c: span.low,
    max_condensing_c: span.high,
  }
}

fn Column.at(self, condensing_c: F64) -> Performance? {
  at = try locate(@rows, condensing_c, row => row.condensing_c)
  @rows[at.index].performance().blend(@rows[at.index + 1].performance(), at.fraction)
}

fn Column.point_near(self, level_c: F64) -> Point {
  condensing_c = level_c.clamp(@span().low, @span().high)
  performance = @at(condensing_c) else panic("a column covers its own span")
  Point { evaporating_c: @evaporating_c(), condensing_c, power_w: performance.power_w }
}

fn Row.performance(self) -> Performance {
  Performance { mass_flow_kg_h: @mass_flow_kg_h, power_w: @power_w }
}

fn Performance.blend(self, other: Performance, fraction: F64) -> Performance {
  Performance {
    mass_flow_kg_h: blend(@mass_flow_kg_h, other.mass_flow_kg_h, fraction),
    power_w: blend(@power_w, other.power_w, fraction),
  }
}
