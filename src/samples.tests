// A made-up heat pump whose tables are all straight lines. Interpolation is exact on it, so tests
// can work out its answers from the formulas alone.
import ./coil { Coil }
import ./compressor { CompressorMap }
import ./duty { House }
import ./heat_pump { HeatPump }
import ./refrigerant { Refrigerant }
import ./region { Region, Section }
import ./solver { Air, Operation, solve }

// A rectangle of evaporating temperatures, from `left` to `right`, and condensing temperatures.
pub data Limits { left: F64 = -25.0, right: F64 = 15.0, bottom: F64 = 20.0, top: F64 = 60.0 }

// An evaporating temperature, with its lowest and highest condensing temperatures.
pub type Column = (F64, F64, F64)

fn Limits.columns(self) -> List<Column> { [(@left, @bottom, @top), (@right, @bottom, @top)] }

pub fn mass_flow_kg_h(evaporating_c: F64, condensing_c: F64) -> F64 {
  160.0 + 3.0 * evaporating_c - 0.25 * condensing_c
}

pub fn power_w(evaporating_c: F64, condensing_c: F64) -> F64 {
  600.0 + 5.0 * evaporating_c + 35.0 * condensing_c
}

pub fn liquid_kj_kg(temperature_c: F64) -> F64 { 200.0 + 1.5 * temperature_c }

pub fn vapor_kj_kg(temperature_c: F64) -> F64 { 420.0 + 0.25 * temperature_c }

pub fn refrigerant(coldest_c: F64 = -50.0, warmest_c: F64 = 90.0) -> Refrigerant {
  var text = "temperature_c,pressure_kpa,liquid_kj_kg,vapor_kj_kg,vapor_cp_kj_kg_k\n"
  for at in [coldest_c, warmest_c] {
    text += "{at},{800.0 * (at / 40.0).exp2()},{liquid_kj_kg(at)},{vapor_kj_kg(at)},1.2\n"
  }

  Refrigerant.parse(text)
}

pub data MapRow { evaporating_c: F64, condensing_c: F64, mass_flow_kg_h: F64, power_w: F64 }

// The sample's row at these temperatures, with its flow and its power scaled.
pub fn map_row(
  evaporating_c: F64,
  condensing_c: F64,
  flow_scale: F64 = 1.0,
  power_scale: F64 = 1.0,
) -> MapRow {
  MapRow {
    evaporating_c,
    condensing_c,
    mass_flow_kg_h: mass_flow_kg_h(evaporating_c, condensing_c) * flow_scale,
    power_w: power_w(evaporating_c, condensing_c) * power_scale,
  }
}

pub fn map_of_rows(rows: [MapRow]) -> CompressorMap {
  var text = "evaporating_c,condensing_c,mass_flow_kg_h,power_w\n"
  for row in rows {
    text += "{row.evaporating_c},{row.condensing_c},{row.mass_flow_kg_h},{row.power_w}\n"
  }

  CompressorMap.parse(text)
}

// The sample's map, with a row at each end of each column.
pub fn map_of(columns: [Column], power_scale: F64 = 1.0) -> CompressorMap {
  var rows = List<MapRow>()
  for (evaporating_c, low, high) in columns {
    for condensing_c in [low, high] {
      rows.push(map_row(evaporating_c, condensing_c, power_scale: power_scale))
    }
  }

  map_of_rows(rows)
}

pub fn map(limits: Limits, power_scale: F64 = 1.0) -> CompressorMap {
  map_of(limits.columns(), power_scale)
}

pub fn envelope_of(columns: [Column]) -> Region {
  Region("the envelope", columns.map(((evaporating_c, min_condensing_c, max_condensing_c)) => {
    Section { evaporating_c, min_condensing_c, max_condensing_c }
  }))
}

pub fn envelope(limits: Limits) -> Region { envelope_of(limits.columns()) }

pub fn pump() -> HeatPump {
  HeatPump {
    refrigerant: refrigerant(),
    map: map(Limits {}),
    envelope: envelope(Limits {}),
    outdoor_coil: Coil { ua_w_k: 1100.0, airflow_m3_h: 4000.0, fan_w: 100.0 },
    indoor_coil: Coil { ua_w_k: 900.0, airflow_m3_h: 1800.0, fan_w: 200.0 },
    superheat_k: 5.0,
    subcooling_k: 4.0,
  }
}

// With coils this large the refrigerant is at the air's temperatures, which leaves no room for
// superheat or subcooling. So the answers can be worked out by hand. At T °C outdoors and 21 °C
// indoors, the output in watts is (154.75 + 3 T) × (188.5 + T / 4) / 3.6 + 1335 + 5 T.
pub fn ideal_pump(mapped: Limits = Limits {}, allowed: Limits = Limits {}) -> HeatPump {
  huge = Coil { ua_w_k: 1e9, airflow_m3_h: 1e9 }
  HeatPump {
    refrigerant: refrigerant(),
    map: map(mapped),
    envelope: envelope(allowed),
    outdoor_coil: huge,
    indoor_coil: huge,
    superheat_k: 0.0,
    subcooling_k: 0.0,
  }
}

pub const house = House { heat_loss_w_k: 300.0, indoor_c: 21.0, base_c: 16.0 }

// What a pump does in that house.
pub fn solve_at(pump: HeatPump, outdoor_c: F64) -> Operation {
  solve(pump, Air { outdoor_c, indoor_c: house.indoor_c })
}
