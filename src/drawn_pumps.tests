// Pumps with ragged maps, short tables and odd rows, for the solver's tests to draw.
import ./coil { Coil }
import ./compressor { CompressorMap }
import ./heat_pump { HeatPump }
import ./region { Region, Section }
import ./samples { Column, Limits, MapRow }

pub type Notch = Int where 0 <= it <= 3

// How far each side of a rectangle is moved in.
pub data Trim { left: Notch, right: Notch, bottom: Notch, top: Notch }

pub fn Trim.limits(self) -> Limits {
  Limits {
    left: -30.0 + 5.0 * F64(@left),
    right: 15.0 - 5.0 * F64(@right),
    bottom: 20.0 + 4.0 * F64(@bottom),
    top: 65.0 - 8.0 * F64(@top),
  }
}

// A column's ends, and how far it is to the next one. A small gap makes the edges steep.
pub data DrawnColumn { bottom: Notch, top: Notch, gap: Notch }

pub fn columns_of(drawn: [DrawnColumn], start_c: F64) -> List<Column> {
  var columns = List<Column>(), evaporating_c = start_c
  for column in drawn {
    low = 16.0 + 9.0 * F64(column.bottom)
    columns.push((evaporating_c, low, low + 5.0 + 8.0 * F64(column.top)))
    evaporating_c += [13.0, 5.0, 1.0, 0.01][column.gap]
  }

  columns
}

// Returns none if two neighbors don't overlap, since the program refuses such a map.
fn drawn_map(drawn: [DrawnColumn]) -> CompressorMap? {
  columns = columns_of(drawn, -25.0)
  for next in 1..columns.size {
    ((_, last_low, last_high), (_, low, high)) = (columns[next - 1], columns[next])
    if low > last_high or high < last_low { return none }
  }

  samples.map_of(columns)
}

// The parts of a pump with a ragged map, and a refrigerant table that may cut it anywhere.
pub data DrawnPump {
  columns: [DrawnColumn; 4],
  table_start: Notch,
  table_end: Notch,
  superheat: Notch,
  subcooling: Notch,
  outdoor_size: Notch,
  indoor_size: Notch,
}

// Its envelope is the outline of its map.
pub fn DrawnPump.pump(self) -> HeatPump? {
  map = try drawn_map(@columns)
  HeatPump {
    refrigerant: samples.refrigerant(
      [-50.0, -22.1, -14.1, -3.1][@table_start],
      [90.0, 50.1, 38.1, 28.1][@table_end],
    ),
    map,
    envelope: map.outline,
    outdoor_coil: Coil { ua_w_k: 400.0 + 600.0 * F64(@outdoor_size), airflow_m3_h: 4000.0 },
    indoor_coil: Coil { ua_w_k: 150.0 + 300.0 * F64(@indoor_size), airflow_m3_h: 2000.0 },
    superheat_k: 5.0 * F64(@superheat),
    subcooling_k: 10.0 * F64(@subcooling),
  }
}

// A row of the map whose flow and power are mistyped, though not by enough to be refused.
pub data OddRow { column: Notch, row: Notch, flow: Notch, power: Notch }

// The sample's map in this outline, with four rows in each column.
pub fn OddRow.map(self, outline: Region) -> CompressorMap {
  factors = [1.0, 3.5, 0.3, 2.0]
  var rows = List<MapRow>()
  for column, section in outline.sections {
    Section { evaporating_c, min_condensing_c: low, max_condensing_c: high } = section
    for row in 0..4 {
      condensing_c = low + (high - low) * F64(row) / 3.0
      (flow, power) = if (column, row) == (@column, @row) { (@flow, @power) } else { (0, 0) }
      rows.push(samples.map_row(evaporating_c, condensing_c, factors[flow], factors[power]))
    }
  }

  samples.map_of_rows(rows)
}
