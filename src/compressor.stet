// A compressor's performance map: the refrigerant that it moves and the power that it draws.
import csv
import ./interpolation { blend, locate, repeated_key }
import ./quantities { Celsius, Invalid, Positive }
import ./region { Region, Section }
import ./tables

data Row {
  evaporating_c: Celsius,
  condensing_c: Celsius,
  mass_flow_kg_h: Positive,
  power_w: Positive,
} where evaporating_c < condensing_c, "condensing_c must be above evaporating_c"

Row is csv.Csv

// The rows that share an evaporating temperature, in order of rising condensing temperature.
type Column { rows: List<Row> } where rows.size >= 2

// The columns are in order of rising evaporating temperature. They may differ in height, since
// makers leave out the corners where the compressor mustn't run.
pub type CompressorMap { columns: List<Column>, pub readonly outline: Region }
  where columns.size >= 2

pub data Performance { mass_flow_kg_h: F64, power_w: F64 }

pub fn CompressorMap.parse(text: Str) -> CompressorMap {
  rows = tables.read_rows<Row>(text).sorted_by(row => (row.evaporating_c, row.condensing_c))
  var columns = List<Column>()
  for group in rows.chunks_by(row => row.evaporating_c) { columns.push(Column(group)) }
  outline = Region("the map", columns.map(column => column.section()))
  CompressorMap { columns, outline }
}

// Returns none outside the map's outline.
//
// It reads the two neighboring columns at the same share of their heights. That's bilinear
// interpolation where they cover the same temperatures, and also fills a cut corner without a jump.
pub fn CompressorMap.at(self, evaporating_c: F64, condensing_c: F64) -> Performance? {
  span = try @outline.condensing_at(evaporating_c)
  if not span.has(condensing_c) { return none }
  share = (condensing_c - span.low) / (span.high - span.low)
  at = try locate(@columns, evaporating_c, column => column.rows[0].evaporating_c)
  colder = try @columns[at.index].at_share(share)
  warmer = try @columns[at.index + 1].at_share(share)
  colder.blend(warmer, at.fraction)
}

fn Column.new(rows: [Row]) -> Column {
  place = "evaporating at {rows[0].evaporating_c} °C"
  if rows.size < 2 {
    fail Invalid { message: "{place} needs at least two condensing temperatures" }
  }

  if repeated_key(rows, row => row.condensing_c) is some(repeated) {
    fail Invalid { message: "{place} and condensing at {repeated} °C is listed twice" }
  }

  Column { rows: copy rows }
}

fn Column.section(self) -> Section {
  Section {
    evaporating_c: @rows[0].evaporating_c,
    min_condensing_c: @rows[0].condensing_c,
    max_condensing_c: @rows[@rows.size - 1].condensing_c,
  }
}

// A `share` of 0 is the column's lowest condensing temperature, and 1 is its highest.
fn Column.at_share(self, share: F64) -> Performance? {
  condensing_c = blend(@rows[0].condensing_c, @rows[@rows.size - 1].condensing_c, share)
  at = try locate(@rows, condensing_c, row => row.condensing_c)
  @rows[at.index].performance().blend(@rows[at.index + 1].performance(), at.fraction)
}

fn Row.performance(self) -> Performance {
  Performance { mass_flow_kg_h: @mass_flow_kg_h, power_w: @power_w }
}

fn Performance.blend(self, other: Performance, fraction: F64) -> Performance {
  Performance {
    mass_flow_kg_h: blend(@mass_flow_kg_h, other.mass_flow_kg_h, fraction),
    power_w: blend(@power_w, other.power_w, fraction),
  }
}
