// A made-up heat pump whose tables are all straight lines. Interpolation is exact on it, so tests
// can work out its answers from the formulas alone.
import ./coil { Coil }
import ./compressor { CompressorMap }
import ./duty { House }
import ./heat_pump { HeatPump }
import ./refrigerant { Refrigerant }
import ./region { Region, Section }

// A rectangle of evaporating temperatures, from `left` to `right`, and condensing temperatures.
pub data Limits { left: F64 = -25.0, right: F64 = 15.0, bottom: F64 = 20.0, top: F64 = 60.0 }

pub fn mass_flow_kg_h(evaporating_c: F64, condensing_c: F64) -> F64 {
  160.0 + 3.0 * evaporating_c - 0.25 * condensing_c
}

pub fn power_w(evaporating_c: F64, condensing_c: F64) -> F64 {
  600.0 + 5.0 * evaporating_c + 35.0 * condensing_c
}

pub fn liquid_kj_kg(temperature_c: F64) -> F64 { 200.0 + 1.5 * temperature_c }

pub fn vapor_kj_kg(temperature_c: F64) -> F64 { 420.0 + 0.25 * temperature_c }

pub fn refrigerant(coldest_c: F64 = -50.0, warmest_c: F64 = 90.0) -> Refrigerant {
  var text = "temperature_c,pressure_kpa,liquid_kj_kg,vapor_kj_kg,vapor_cp_kj_kg_k\n"
  for at in [coldest_c, warmest_c] {
    text += "{at},{800.0 * (at / 40.0).exp2()},{liquid_kj_kg(at)},{vapor_kj_kg(at)},1.2\n"
  }

  Refrigerant.parse(text)
}

pub fn map(limits: Limits, power_scale: F64 = 1.0) -> CompressorMap {
  var text = "evaporating_c,condensing_c,mass_flow_kg_h,power_w\n"
  for x in [limits.left, limits.right] {
    for y in [limits.bottom, limits.top] {
      text += "{x},{y},{mass_flow_kg_h(x, y)},{power_w(x, y) * power_scale}\n"
    }
  }

  CompressorMap.parse(text)
}

pub fn envelope(limits: Limits) -> Region {
  sections = [limits.left, limits.right].map(evaporating_c => Section {
    evaporating_c,
    min_condensing_c: limits.bottom,
    max_condensing_c: limits.top,
  })

  Region("the envelope", sections)
}

pub fn pump() -> HeatPump {
  HeatPump {
    refrigerant: refrigerant(),
    map: map(Limits {}),
    envelope: envelope(Limits {}),
    outdoor_coil: Coil { ua_w_k: 1100.0, airflow_m3_h: 4000.0, fan_w: 100.0 },
    indoor_coil: Coil { ua_w_k: 900.0, airflow_m3_h: 1800.0, fan_w: 200.0 },
    superheat_k: 5.0,
    subcooling_k: 4.0,
  }
}

// With coils this large the refrigerant is at the air's temperatures, which leaves no room for
// superheat or subcooling. So the answers can be worked out by hand. At T °C outdoors and 21 °C
// indoors, the output in watts is (154.75 + 3 T) × (188.5 + T / 4) / 3.6 + 1335 + 5 T.
pub fn ideal_pump(mapped: Limits = Limits {}, allowed: Limits = Limits {}) -> HeatPump {
  huge = Coil { ua_w_k: 1e9, airflow_m3_h: 1e9 }
  HeatPump {
    refrigerant: refrigerant(),
    map: map(mapped),
    envelope: envelope(allowed),
    outdoor_coil: huge,
    indoor_coil: huge,
    superheat_k: 0.0,
    subcooling_k: 0.0,
  }
}

pub const house = House { heat_loss_w_k: 300.0, indoor_c: 21.0, base_c: 16.0 }
