// A coil in which refrigerant boils or condenses at one temperature while a fan blows air over it.
import json { Json }
import ./quantities { NonNegative, Positive }

// Makers quote airflow as standard air, which is 1.2 kg/m³ and 1,006 J/(kg·K).
const air_j_per_m3_k = 1.2 * 1006.0
const seconds_per_hour = 3600.0

pub data Coil { ua_w_k: Positive, airflow_m3_h: Positive, fan_w: NonNegative = 0.0 }

pub Coil is Json

// The heat that passes for each kelvin between the refrigerant and the incoming air, by the
// effectiveness-NTU method. It's less than UA, because the air nears the coil's temperature as it
// goes through.
pub fn Coil.conductance_w_k(self) -> F64 {
  air_w_k = @airflow_m3_h / seconds_per_hour * air_j_per_m3_k
  effectiveness = -(-@ua_w_k / air_w_k).expm1()
  effectiveness * air_w_k
}

test "a coil with one transfer unit is 63% effective" {
  expect Coil { ua_w_k: 1207.2, airflow_m3_h: 3600.0 }.conductance_w_k().is_near(763.096, 0.001)
}

test "a coil passes no more heat than its surface or its air allows" (coil: Coil) {
  limit = min(coil.ua_w_k, coil.airflow_m3_h * 1207.2 / 3600.0)
  expect 0.63 * limit <= coil.conductance_w_k() <= limit * (1.0 + 1e-12)
}
