// Balances that are beyond the tables, and the cautious rule that tells off from unsolved.
import ./coil { Coil }
import ./drawn_pumps { DrawnColumn, DrawnPump, Notch, columns_of }
import ./pump_model { air_for, cycles_to_plant }
import ./samples { Limits, solve_at }

test "a short refrigerant table only matters where it's needed" {
  pump = HeatPump { ..samples.pump(), refrigerant: samples.refrigerant(-15.0, 42.0) }
  expect solve_at(pump, each(-14.0, 15.0)) == :unsolved(:beyond_refrigerant_table)
  expect solve_at(pump, -5.0) is :running(_)
  expect solve_at(pump, -25.0) == :off(:evaporating_low)
}

test "a refrigerant table that misses the map solves nothing" {
  (coldest_c, warmest_c) = each((30.0, 60.0), (-40.0, 10.0))
  pump = HeatPump { ..samples.pump(), refrigerant: samples.refrigerant(coldest_c, warmest_c) }
  expect solve_at(pump, 0.0) == :unsolved(:beyond_refrigerant_table)
}

test "an air's limit that's beyond the tables isn't guessed at" {
  pump = each(
    HeatPump { ..samples.pump(), map: samples.map(Limits { left: -10.0 }), superheat_k: 10.1 },
    HeatPump { ..samples.pump(), map: samples.map(Limits { top: 45.0 }), subcooling_k: 24.1 },
  )

  expect solve_at(pump, 0.0) == :unsolved(:beyond_compressor_map)
}

test "above the tables, it's off just when the envelope stays under them up to the air's limit" {
  // At 10 °C the limit is 5 °C, and the cycle at the top of either table evaporates at -0.04 °C.
  (pump, obstacle) = each(
    (
      HeatPump { ..samples.pump(), map: samples.map(Limits { top: 35.0 }) },
      Obstacle.beyond_compressor_map,
    ),
    (
      HeatPump { ..samples.pump(), refrigerant: samples.refrigerant(-50.0, 35.0) },
      Obstacle.beyond_refrigerant_table,
    ),
  )

  (peak_c, is_off) = each((-0.6, true), (-0.5, false), (2.5, false), (5.4, false), (5.5, true))
  envelope = samples.envelope_of([
    (-25.0, 20.0, 35.0),
    (peak_c - 0.5, 20.0, 35.0),
    (peak_c, 20.0, 35.1),
    (peak_c + 0.5, 20.0, 35.0),
    (15.0, 20.0, 35.0),
  ])

  wanted: Operation = if is_off { :off(:condensing_high) } else { :unsolved(obstacle) }
  expect solve_at(HeatPump { ..pump, envelope }, 10.0) == wanted
}

test "below the tables, it's off just when the envelope stays over them down to its cold end" {
  // At 0 °C, the cycle at the bottom of the map evaporates at -7.58 °C.
  (dip_c, is_off) = each((-24.0, false), (-7.1, false), (-7.0, true))
  pump = HeatPump {
    ..samples.pump(),
    map: samples.map(Limits { bottom: 45.0 }),
    envelope: samples.envelope_of([
      (-25.0, 45.0, 60.0),
      (dip_c - 0.5, 45.0, 60.0),
      (dip_c, 44.9, 60.0),
      (dip_c + 0.5, 45.0, 60.0),
      (15.0, 45.0, 60.0),
    ]),
  }

  wanted: Operation = if is_off { :off(:condensing_low) } else { :unsolved(:beyond_compressor_map) }
  expect solve_at(pump, 0.0) == wanted
}

test "above the tables and past the envelope's warm end, it evaporates too high" {
  pump = HeatPump {
    ..samples.pump(),
    map: samples.map(Limits { top: 35.0 }),
    envelope: samples.envelope(Limits { right: -1.0 }),
  }

  expect solve_at(pump, 10.0) == :off(:evaporating_high)
}

test "a table isn't extended sideways to find that the compressor is off" {
  (allowed, mapped, outdoor_c, side) = each(
    (Limits { top: 35.0 }, Limits { top: 35.0, right: 4.9 }, 10.0, Side.condensing_high),
    (Limits { bottom: 45.0 }, Limits { bottom: 45.0, left: -24.9 }, 0.0, Side.condensing_low),
  )

  pump = HeatPump { ..samples.pump(), envelope: samples.envelope(allowed) }
  expect solve_at(HeatPump { ..pump, map: samples.map(allowed) }, outdoor_c) == :off(side)
  expect solve_at(HeatPump { ..pump, map: samples.map(mapped) }, outdoor_c)
    == :unsolved(:beyond_compressor_map)
}

test "an envelope that's above the tables by just the allowance for rounding gets an answer" {
  // Floats are twice as far apart above 64 as below it, so a sum and a difference round unequally.
  for step in 0..40 {
    top = 64.0 - 5e-10 + F64(step) * 7e-15
    pump = HeatPump { ..samples.pump(), map: samples.map(Limits { top }), subcooling_k: 44.0 }
    envelope = samples.envelope(Limits { top: top + 1e-9 })
    expect solve_at(HeatPump { ..pump, envelope }, 10.0) is :off(:condensing_high)
      | :unsolved(:beyond_compressor_map)
  }
}

test "beside a step in both of the map's edges, a pump that may run isn't called off" {
  // The search can stop at the top just before the step, or at the bottom just after it.
  columns = [
    (-25.0, 20.0, 30.0),
    (-10.0, 20.0, 30.0),
    (-9.99, 30.0, 40.0),
    (-9.98, 40.0, 50.0),
    (10.0, 40.0, 50.0),
  ]
  (sections, evaporating_c) = each(
    (columns.map(((at_c, _, high)) => (at_c, 20.0, high)), -9.9),
    (columns.map(((at_c, low, _)) => (at_c, low, 50.0)), -10.1),
  )

  pump = HeatPump {
    ..samples.pump(),
    map: samples.map_of(columns),
    envelope: samples.envelope_of(sections),
  }

  for condensing_c in 31..40 {
    planted = samples.pump().cycle_at(evaporating_c, F64(condensing_c))
    expect solve(pump, air_for(pump, planted)) == :unsolved(:beyond_compressor_map)
  }
}

test "a map that ends on a sloping envelope gives the same answers as a larger one" (
  outdoor_size: Notch,
  indoor_size: Notch,
) {
  // The map has a column at -17.3 °C that the envelope lacks, so their edges round differently.
  columns = [(-25.0, 26.0, 30.0), (-17.3, 28.31, 37.7), (5.0, 35.0, 60.0)]
  large = HeatPump {
    ..samples.pump(),
    map: samples.map(Limits { left: -40.0, right: 19.0, top: 85.0 }),
    envelope: samples.envelope_of([(-25.0, 26.0, 30.0), (5.0, 35.0, 60.0)]),
    outdoor_coil: Coil { ua_w_k: 400.0 + 600.0 * F64(outdoor_size), airflow_m3_h: 4000.0 },
    indoor_coil: Coil { ua_w_k: 400.0 + 400.0 * F64(indoor_size), airflow_m3_h: 2000.0 },
    superheat_k: 2.0,  // Even the largest outdoor coil can give this much.
  }

  cut = HeatPump { ..large, map: samples.map_of(columns) }
  for degrees in -26..=20 {
    match (solve_at(large, F64(degrees)), solve_at(cut, F64(degrees))) {
      (:running(wanted), :running(found)) =>
        expect found.rejected_w().is_near(wanted.rejected_w(), 1e-3)
      (wanted, found) => expect wanted is :off(_) and found is :off(_)
    }
  }
}

test "a pump that would run if its tables were whole is never called off" (
  drawn: DrawnPump,
  changes: [DrawnColumn?; 4],
  start: Notch,
) {
  // An envelope that follows the map in places leaves the fewest signs that the tables are short.
  columns = List.filled_by(4, at => changes[at] else drawn.columns[at])
  envelope = samples.envelope_of(columns_of(columns, [-25.0, -24.5, -25.5, -30.0][start]))
  tabled = drawn.pump() else return
  pump = HeatPump { ..tabled, envelope }
  whole = HeatPump {
    ..pump,
    refrigerant: samples.refrigerant(),
    map: samples.map(Limits { left: -30.0, bottom: 16.0, top: 75.0 }),
  }

  for planted in cycles_to_plant(whole) {
    expect solve(pump, air_for(pump, planted)) is not :off(_)
  }
}
