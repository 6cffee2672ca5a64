// Maps with an odd row, and the search of each cell that finds their balances.
import ./coil { Coil }
import ./drawn_pumps { DrawnPump, OddRow, Trim }
import ./pump_model { air_for, cycles_to_plant }
import ./samples

fn Balance.is_at(self, evaporating_c: F64, condensing_c: F64) -> Bool {
  @cycle.evaporating_c.is_near(evaporating_c, 1e-4)
    and @cycle.condensing_c.is_near(condensing_c, 1e-4)
}

// Whether both coils agree again within 0.25 K, which is the limit that README.md gives. This
// follows the indoor coil's agreement in small steps, and counts how often the outdoor one's turns.
fn has_close_twin(pump: HeatPump, air: Air, planted: Cycle) -> Bool {
  var signs = List<Bool>()
  near = Span { low: planted.condensing_c - 2.0, high: planted.condensing_c + 2.0 }
  for step in -125..125 {
    evaporating_c = planted.evaporating_c + (F64(step) + 0.5) / 500.0
    covered = pump.map.outline.condensing_at(evaporating_c) else continue
    zeros = find_zeros(near.overlap(covered), 0.1, 1e-9, trial_c => {
      indoor_mismatch_w(pump, air, pump.cycle_at(evaporating_c, trial_c))
    })

    nearest = zeros.min_by(zero => (zero.at - planted.condensing_c).abs()) else continue
    signs.push(outdoor_mismatch_w(pump, air, pump.cycle_at(evaporating_c, nearest.at)) > 0.0)
  }

  signs.dedup()
  signs.size >= 3
}

test "the cells of a smooth map hold just its one balance, which is stable" (drawn: DrawnPump) {
  set_time_limit(120s)
  pump = drawn.pump() else return
  for planted in cycles_to_plant(pump) {
    balances = find_balances(pump, air_for(pump, planted))
    expect balances.any(found => found.is_stable)
    expect balances.all(found => found.is_at(planted.evaporating_c, planted.condensing_c))
  }
}

test "an odd row elsewhere in the map never stops a pump that the tables show running" (
  drawn: DrawnPump,
  odd: OddRow,
  envelope_trim: Trim?,
) {
  set_time_limit(120s)
  smooth = drawn.pump() else return
  pump = HeatPump {
    ..smooth,
    map: odd.map(smooth.map.outline),
    envelope: envelope_trim.map(trim => samples.envelope(trim.limits())) else smooth.envelope,
  }

  for planted in cycles_to_plant(smooth) {
    Cycle { evaporating_c, condensing_c, .. } = planted
    read = pump.cycle_at(evaporating_c, condensing_c)
    is_elsewhere = read.absorbed_w.is_near(planted.absorbed_w, 1e-6)
      and read.compressor_w.is_near(planted.compressor_w, 1e-6)

    // Exactly on the envelope's edge, rounding decides.
    is_inside =
      [-1e-6, 1e-6].all(hair => pump.envelope.has(evaporating_c + hair, condensing_c + hair))
    if is_elsewhere and is_inside { expect solve(pump, air_for(pump, planted)) is :running(_) }
  }
}

test "a balance that reads the odd row is found too, and the warmest is taken" {
  odd = OddRow { column: each(0, 1, 3), row: each(0, 1, 3), flow: each(0, 1, 2), power: each(0, 1) }
  outline = samples.envelope_of([
    (-25.0, 20.0, 40.0),
    (-12.0, 20.0, 60.0),
    (2.0, 20.0, 60.0),
    (15.0, 30.0, 60.0),
  ])
  pump = HeatPump {
    ..samples.pump(),
    map: odd.map(outline),
    envelope: outline,
    outdoor_coil: Coil { ua_w_k: each(300.0, 3000.0), airflow_m3_h: 4000.0 },
    indoor_coil: Coil { ua_w_k: each(300.0, 3000.0), airflow_m3_h: 3000.0 },
    superheat_k: 8.0,
    subcooling_k: 8.0,
  }

  for planted in cycles_to_plant(pump) {
    air = air_for(pump, planted)
    balances = find_balances(pump, air)
    if not balances.any(found => found.is_at(planted.evaporating_c, planted.condensing_c)) {
      expect has_close_twin(pump, air, planted)
      continue
    }

    if quick_search(pump, air) is :inside(first) and can_run(pump, air, first) {
      expect solve(pump, air) == :running(first)
    } else if balances.all(found => found.cycle.is_possible()) {
      expect solve(pump, air) is :running(cycle)
        and cycle.evaporating_c >= planted.evaporating_c - 1e-4
    }
  }
}
