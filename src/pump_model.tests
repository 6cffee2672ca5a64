// A plain model of the coils, which shares no code with the solver. It finds the balance for some
// air, or "plants" a balance by finding the air for it.
import ./coil { Coil }
import ./heat_pump { Cycle, HeatPump }
import ./samples
import ./solver { Air }

// Finds the sample pump's balance from its formulas, with no tables and no limits, by easing each
// temperature toward what its coil asks for, or as near to that as its air allows. Returns both
// temperatures and the heat indoors.
pub fn model_balance(pump: HeatPump, air: Air) -> (F64, F64, F64) {
  var evaporating_c = air.outdoor_c, condensing_c = air.indoor_c, heat_w = 0.0
  for _ in 0..400 {
    gain_kj_kg = samples.vapor_kj_kg(evaporating_c)
      + 1.2 * pump.superheat_k
      - samples.liquid_kj_kg(condensing_c - pump.subcooling_k)
    absorbed_w = samples.mass_flow_kg_h(evaporating_c, condensing_c) / 3600.0 * gain_kj_kg * 1000.0
    heat_w = absorbed_w + samples.power_w(evaporating_c, condensing_c)
    below_air_k = max(model_approach_k(pump.outdoor_coil, absorbed_w), pump.superheat_k)
    above_air_k = max(model_approach_k(pump.indoor_coil, heat_w), pump.subcooling_k)
    evaporating_c += 0.2 * (air.outdoor_c - below_air_k - evaporating_c)
    condensing_c += 0.2 * (air.indoor_c + above_air_k - condensing_c)
  }

  // Easing never quite arrives, and a temperature that's held may be exactly on an edge.
  (evaporating_c.round_to(11), condensing_c.round_to(11), heat_w)
}

// How far the refrigerant is from the incoming air, by the log-mean temperature difference.
fn model_approach_k(coil: Coil, heat_w: F64) -> F64 {
  air_change_k = heat_w / (coil.airflow_m3_h / 3600.0 * 1.2 * 1006.0)
  ratio = (air_change_k * coil.ua_w_k / heat_w).exp()
  air_change_k * ratio / (ratio - 1.0)
}

// Cycles from all over the envelope, wherever the refrigerant table has them.
pub fn cycles_to_plant(pump: HeatPump) -> List<Cycle> {
  var cycles = List<Cycle>()
  sections = pump.envelope.sections
  shares = [0.01, 0.3, 0.7, 0.99]
  for at in 1..sections.size {
    (left_c, right_c) = (sections[at - 1].evaporating_c, sections[at].evaporating_c)
    for across in shares {
      evaporating_c = left_c + across * (right_c - left_c)
      span = pump.envelope.condensing_at(evaporating_c) else panic("that's inside the envelope")
      for up in shares {
        condensing_c = span.low + up * (span.high - span.low)
        cycle = pump.cycle_at(evaporating_c, condensing_c) catch :refrigerant_table { continue }
        cycles.push(cycle)
      }
    }
  }

  cycles
}

// Works backward from a cycle to the air at which it's the balance.
pub fn air_for(pump: HeatPump, planted: Cycle) -> Air {
  below_air_k = max(model_approach_k(pump.outdoor_coil, planted.absorbed_w), pump.superheat_k)
  above_air_k = max(model_approach_k(pump.indoor_coil, planted.rejected_w()), pump.subcooling_k)
  Air {
    outdoor_c: planted.evaporating_c + below_air_k,
    indoor_c: planted.condensing_c - above_air_k,
  }
}
