import ./coil { Coil }
import ./drawn_pumps { DrawnColumn, DrawnPump, Notch, OddRow, Trim, columns_of }
import ./pump_model { air_for, cycles_to_plant, model_balance }
import ./samples { Limits }

fn at(pump: HeatPump, outdoor_c: F64) -> Operation {
  solve(pump, Air { outdoor_c, indoor_c: 21.0 })
}

// Each of these is a limit that the sample pump passes at that outdoor temperature.
table Breach | limits: Limits          | outdoor_c: F64 | side: Side {
  frigid     | Limits { left: -15.0 }  | -14.0          | :evaporating_low
  balmy      | Limits { right: 0.0 }   | 15.0           | :evaporating_high
  low_head   | Limits { bottom: 38.0 } | -10.0          | :condensing_low
  high_head  | Limits { top: 40.0 }    | 10.0           | :condensing_high
}

test "past the envelope the compressor is off, whether or not the map goes on" {
  breach = each(Breach.all)
  pump = HeatPump {
    ..samples.pump(),
    envelope: samples.envelope(breach.limits),
    map: samples.map(each(Limits {}, breach.limits)),
  }

  expect at(samples.pump(), breach.outdoor_c) is :running(_)
  expect at(pump, breach.outdoor_c) == :off(breach.side)
}

test "past the map but inside the envelope, nothing is guessed" {
  breach = each(Breach.all)
  pump = HeatPump { ..samples.pump(), map: samples.map(breach.limits) }
  expect at(pump, breach.outdoor_c) == :unsolved(:beyond_compressor_map)
}

test "a short refrigerant table only matters where it's needed" {
  pump = HeatPump { ..samples.pump(), refrigerant: samples.refrigerant(-15.0, 42.0) }
  expect at(pump, each(-14.0, 15.0)) == :unsolved(:beyond_refrigerant_table)
  expect at(pump, -5.0) is :running(_)
  expect at(pump, -25.0) == :off(:evaporating_low)
}

test "a refrigerant table that misses the map solves nothing" {
  (coldest_c, warmest_c) = each((30.0, 60.0), (-40.0, 10.0))
  pump = HeatPump { ..samples.pump(), refrigerant: samples.refrigerant(coldest_c, warmest_c) }
  expect at(pump, 0.0) == :unsolved(:beyond_refrigerant_table)
}

test "a map with its power in kilowatts isn't believed" {
  pump = HeatPump { ..samples.pump(), map: samples.map(Limits {}, power_scale: 0.001) }
  expect at(pump, 0.0) == :unsolved(:impossible_cycle)
}

test "with huge coils the refrigerant is at the air's temperatures" {
  :running(cycle) = at(samples.ideal_pump(), 2.0) else panic("it should run")
  expect cycle.evaporating_c.is_near(2.0, 0.001) and cycle.condensing_c.is_near(21.0, 0.001)
}

test "a coil can't take the refrigerant past the temperature of its air" {
  ideal = samples.ideal_pump()
  :running(cycle) =
    at(HeatPump { ..ideal, superheat_k: 0.5, subcooling_k: 0.25 }, 2.0) else panic("it should run")
  expect cycle.evaporating_c == 1.5 and cycle.condensing_c == 21.25
}

test "air that's too cold for the superheat stops the compressor, whatever the tables cover" {
  pump = each(
    HeatPump { ..samples.pump(), map: samples.map(Limits { left: -10.0 }) },
    HeatPump { ..samples.pump(), refrigerant: samples.refrigerant(70.0, 90.0) },
  )

  expect at(pump, -20.000001) == :off(:evaporating_low)
  expect at(pump, -20.0) is :unsolved(_)
}

test "a pump that's held on the envelope's cold edge isn't said to evaporate too low" {
  pump = HeatPump {
    ..samples.pump(),
    superheat_k: 10.0,
    envelope: samples.envelope(Limits { top: 25.0 }),
  }

  expect at(pump, -15.0) == :off(:condensing_high)
}

test "a bound that's beyond the tables isn't guessed at" {
  pump = each(
    HeatPump { ..samples.pump(), map: samples.map(Limits { left: -10.0 }), superheat_k: 10.1 },
    HeatPump { ..samples.pump(), map: samples.map(Limits { top: 45.0 }), subcooling_k: 24.1 },
  )

  expect at(pump, 0.0) == :unsolved(:beyond_compressor_map)
}

test "a cycle that a coil disagrees with isn't accepted" {
  pump = samples.pump()
  air = Air { outdoor_c: 5.0, indoor_c: 21.0 }
  expect judge_balance(pump, air, pump.cycle_at(0.0, 40.0)) == :unsolved(:no_agreement)
}

type Superheat = Int where 0 <= it <= 4

fn encloses(limits: Limits, evaporating_c: F64, condensing_c: F64) -> Bool {
  limits.left <= evaporating_c <= limits.right and limits.bottom <= condensing_c <= limits.top
}

test "the solver agrees with a model that has no tables" (
  outdoor_size: Notch,
  indoor_size: Notch,
  indoor_warmth: Notch,
  superheat: Superheat,
  subcooling: Notch,
  map_trim: Trim,
  envelope_trim: Trim,
) {
  (mapped, allowed) = (map_trim.limits(), envelope_trim.limits())
  pump = HeatPump {
    ..samples.pump(),
    map: samples.map(mapped),
    envelope: samples.envelope(allowed),
    outdoor_coil: Coil { ua_w_k: 400.0 + 600.0 * F64(outdoor_size), airflow_m3_h: 4000.0 },
    indoor_coil: Coil { ua_w_k: 250.0 + 500.0 * F64(indoor_size), airflow_m3_h: 2000.0 },
    superheat_k: [0.0, 2.5, 5.0, 7.5, 11.1][superheat],
    subcooling_k: 4.0 * F64(subcooling),
  }

  map_covers_envelope =
    encloses(mapped, allowed.left, allowed.bottom) and encloses(mapped, allowed.right, allowed.top)
  for degrees in -35..=25 by 3 {
    air = Air { outdoor_c: F64(degrees), indoor_c: 15.0 + 3.0 * F64(indoor_warmth) }
    (evaporating_c, condensing_c, heat_w) = model_balance(pump, air)
    is_allowed = encloses(allowed, evaporating_c, condensing_c)
    is_mapped = encloses(mapped, evaporating_c, condensing_c)
    match solve(pump, air) {
      :running(cycle) => {
        expect is_allowed and is_mapped
        expect cycle.evaporating_c.is_near(evaporating_c, 1e-6)
        expect cycle.condensing_c.is_near(condensing_c, 1e-6)
        expect cycle.rejected_w().is_near(heat_w, 1e-3)
      }
      :off(_) => expect not is_allowed
      :unsolved(obstacle) => {
        expect obstacle == :beyond_compressor_map and not is_mapped and not map_covers_envelope
      }
    }
  }
}

test "a map that ends on a sloping envelope gives the same answers as a larger one" (
  outdoor_size: Notch,
  indoor_size: Notch,
) {
  // The map has a column at -17.3 °C that the envelope lacks, so their edges round differently.
  columns = [(-25.0, 26.0, 30.0), (-17.3, 28.31, 37.7), (5.0, 35.0, 60.0)]
  large = HeatPump {
    ..samples.pump(),
    map: samples.map(Limits { left: -40.0, right: 19.0, top: 85.0 }),
    envelope: samples.envelope_of([(-25.0, 26.0, 30.0), (5.0, 35.0, 60.0)]),
    outdoor_coil: Coil { ua_w_k: 400.0 + 600.0 * F64(outdoor_size), airflow_m3_h: 4000.0 },
    indoor_coil: Coil { ua_w_k: 400.0 + 400.0 * F64(indoor_size), airflow_m3_h: 2000.0 },
    superheat_k: 2.0,  // Even the largest outdoor coil can give this much.
  }

  cut = HeatPump { ..large, map: samples.map_of(columns) }
  for degrees in -26..=20 {
    match (at(large, F64(degrees)), at(cut, F64(degrees))) {
      (:running(wanted), :running(found)) =>
        expect found.rejected_w().is_near(wanted.rejected_w(), 1e-3)
      (wanted, found) => expect wanted is :off(_) and found is :off(_)
    }
  }
}

test "a balance inside the tables is found, whatever their shape elsewhere" (drawn: DrawnPump) {
  pump = drawn.pump() else return
  for planted in cycles_to_plant(pump) {
    expect solve(pump, air_for(pump, planted)) is :running(cycle)
      and cycle.evaporating_c.is_near(planted.evaporating_c, 1e-6)
      and cycle.condensing_c.is_near(planted.condensing_c, 1e-6)
  }
}

fn Balance.is_at(self, evaporating_c: F64, condensing_c: F64) -> Bool {
  @cycle.evaporating_c.is_near(evaporating_c, 1e-4)
    and @cycle.condensing_c.is_near(condensing_c, 1e-4)
}

test "the cells of a smooth map hold just its one balance, which is stable" (drawn: DrawnPump) {
  set_time_limit(120s)
  pump = drawn.pump() else return
  for planted in cycles_to_plant(pump) {
    balances = find_balances(pump, air_for(pump, planted))
    expect balances.any(found => found.is_stable)
    expect balances.all(found => found.is_at(planted.evaporating_c, planted.condensing_c))
  }
}

test "an odd row elsewhere in the map never stops a pump that the tables show running" (
  drawn: DrawnPump,
  odd: OddRow,
  envelope_trim: Trim?,
) {
  set_time_limit(120s)
  smooth = drawn.pump() else return
  pump = HeatPump {
    ..smooth,
    map: odd.map(smooth.map.outline),
    envelope: envelope_trim.map(trim => samples.envelope(trim.limits())) else smooth.envelope,
  }

  for planted in cycles_to_plant(smooth) {
    Cycle { evaporating_c, condensing_c, .. } = planted
    read = pump.cycle_at(evaporating_c, condensing_c)
    is_elsewhere = read.absorbed_w.is_near(planted.absorbed_w, 1e-6)
      and read.compressor_w.is_near(planted.compressor_w, 1e-6)

    // Exactly on the envelope's edge, rounding decides.
    is_inside =
      [-1e-6, 1e-6].all(hair => pump.envelope.has(evaporating_c + hair, condensing_c + hair))
    if is_elsewhere and is_inside { expect solve(pump, air_for(pump, planted)) is :running(_) }
  }
}

// Whether both coils agree again within 0.25 K, which is the limit that README.md gives. This
// follows the indoor coil's agreement in small steps, and counts how often the outdoor one's turns.
fn has_close_twin(pump: HeatPump, air: Air, planted: Cycle) -> Bool {
  var signs = List<Bool>()
  near = Span { low: planted.condensing_c - 2.0, high: planted.condensing_c + 2.0 }
  for step in -125..125 {
    evaporating_c = planted.evaporating_c + (F64(step) + 0.5) / 500.0
    covered = pump.map.outline.condensing_at(evaporating_c) else continue
    zeros = find_zeros(near.overlap(covered), 0.1, 1e-9, trial_c => {
      indoor_mismatch_w(pump, air, pump.cycle_at(evaporating_c, trial_c))
    })

    nearest = zeros.min_by(zero => (zero.at - planted.condensing_c).abs()) else continue
    signs.push(outdoor_mismatch_w(pump, air, pump.cycle_at(evaporating_c, nearest.at)) > 0.0)
  }

  signs.dedup()
  signs.size >= 3
}

test "a balance that reads the odd row is found too, and the warmest is taken" {
  odd = OddRow { column: each(0, 1, 3), row: each(0, 1, 3), flow: each(0, 1, 2), power: each(0, 1) }
  outline = samples.envelope_of([
    (-25.0, 20.0, 40.0),
    (-12.0, 20.0, 60.0),
    (2.0, 20.0, 60.0),
    (15.0, 30.0, 60.0),
  ])
  pump = HeatPump {
    ..samples.pump(),
    map: odd.map(outline),
    envelope: outline,
    outdoor_coil: Coil { ua_w_k: each(300.0, 3000.0), airflow_m3_h: 4000.0 },
    indoor_coil: Coil { ua_w_k: each(300.0, 3000.0), airflow_m3_h: 3000.0 },
    superheat_k: 8.0,
    subcooling_k: 8.0,
  }

  for planted in cycles_to_plant(pump) {
    air = air_for(pump, planted)
    balances = find_balances(pump, air)
    if not balances.any(found => found.is_at(planted.evaporating_c, planted.condensing_c)) {
      expect has_close_twin(pump, air, planted)
      continue
    }

    (first, stops) = search_from_edges(pump, air)
    if stops.is_empty() and can_run(pump, air, first) {
      expect solve(pump, air) == :running(first)
    } else if balances.all(found => found.cycle.is_possible()) {
      expect solve(pump, air) is :running(cycle)
        and cycle.evaporating_c >= planted.evaporating_c - 1e-4
    }
  }
}

test "a pump that would run if its tables were whole is never called off" (
  drawn: DrawnPump,
  changes: [DrawnColumn?; 4],
  start: Notch,
) {
  // An envelope that follows the map in places leaves the fewest signs that the tables are short.
  columns = List.filled_by(4, at => changes[at] else drawn.columns[at])
  envelope = samples.envelope_of(columns_of(columns, [-25.0, -24.5, -25.5, -30.0][start]))
  tabled = drawn.pump() else return
  pump = HeatPump { ..tabled, envelope }
  whole = HeatPump {
    ..pump,
    refrigerant: samples.refrigerant(),
    map: samples.map(Limits { left: -30.0, bottom: 16.0, top: 75.0 }),
  }

  for planted in cycles_to_plant(whole) {
    expect solve(pump, air_for(pump, planted)) is not :off(_)
  }
}

test "beside a step in both of the map's edges, a pump that may run isn't called off" {
  // The search can stop at the top just before the step, or at the bottom just after it.
  columns = [
    (-25.0, 20.0, 30.0),
    (-10.0, 20.0, 30.0),
    (-9.99, 30.0, 40.0),
    (-9.98, 40.0, 50.0),
    (10.0, 40.0, 50.0),
  ]
  (sections, evaporating_c) = each(
    (columns.map(((at_c, _, high)) => (at_c, 20.0, high)), -9.9),
    (columns.map(((at_c, low, _)) => (at_c, low, 50.0)), -10.1),
  )

  pump = HeatPump {
    ..samples.pump(),
    map: samples.map_of(columns),
    envelope: samples.envelope_of(sections),
  }

  for condensing_c in 31..40 {
    planted = samples.pump().cycle_at(evaporating_c, F64(condensing_c))
    expect solve(pump, air_for(pump, planted)) == :unsolved(:beyond_compressor_map)
  }
}

test "above the tables, it's off just when the envelope stays under them up to the bound" {
  // At 10 °C the bound is 5 °C, and the cycle at the top of either table evaporates at -0.04 °C.
  (pump, obstacle) = each(
    (
      HeatPump { ..samples.pump(), map: samples.map(Limits { top: 35.0 }) },
      Obstacle.beyond_compressor_map,
    ),
    (
      HeatPump { ..samples.pump(), refrigerant: samples.refrigerant(-50.0, 35.0) },
      Obstacle.beyond_refrigerant_table,
    ),
  )

  (peak_c, is_off) = each((-0.6, true), (-0.5, false), (2.5, false), (5.4, false), (5.5, true))
  envelope = samples.envelope_of([
    (-25.0, 20.0, 35.0),
    (peak_c - 0.5, 20.0, 35.0),
    (peak_c, 20.0, 35.1),
    (peak_c + 0.5, 20.0, 35.0),
    (15.0, 20.0, 35.0),
  ])

  wanted: Operation = if is_off { :off(:condensing_high) } else { :unsolved(obstacle) }
  expect at(HeatPump { ..pump, envelope }, 10.0) == wanted
}

test "below the tables, it's off just when the envelope stays over them down to its cold end" {
  // At 0 °C, the cycle at the bottom of the map evaporates at -7.58 °C.
  (dip_c, is_off) = each((-24.0, false), (-7.1, false), (-7.0, true))
  pump = HeatPump {
    ..samples.pump(),
    map: samples.map(Limits { bottom: 45.0 }),
    envelope: samples.envelope_of([
      (-25.0, 45.0, 60.0),
      (dip_c - 0.5, 45.0, 60.0),
      (dip_c, 44.9, 60.0),
      (dip_c + 0.5, 45.0, 60.0),
      (15.0, 45.0, 60.0),
    ]),
  }

  wanted: Operation = if is_off { :off(:condensing_low) } else { :unsolved(:beyond_compressor_map) }
  expect at(pump, 0.0) == wanted
}

test "a table isn't extended sideways to find that the compressor is off" {
  (allowed, mapped, outdoor_c, side) = each(
    (Limits { top: 35.0 }, Limits { top: 35.0, right: 4.9 }, 10.0, Side.condensing_high),
    (Limits { bottom: 45.0 }, Limits { bottom: 45.0, left: -24.9 }, 0.0, Side.condensing_low),
  )

  pump = HeatPump { ..samples.pump(), envelope: samples.envelope(allowed) }
  expect at(HeatPump { ..pump, map: samples.map(allowed) }, outdoor_c) == :off(side)
  expect at(HeatPump { ..pump, map: samples.map(mapped) }, outdoor_c)
    == :unsolved(:beyond_compressor_map)
}

test "an envelope that's above the tables by just the allowance for rounding gets an answer" {
  // Floats are twice as far apart above 64 as below it, so a sum and a difference round unequally.
  for step in 0..40 {
    top = 64.0 - 5e-10 + F64(step) * 7e-15
    pump = HeatPump { ..samples.pump(), map: samples.map(Limits { top }), subcooling_k: 44.0 }
    envelope = samples.envelope(Limits { top: top + 1e-9 })
    expect at(HeatPump { ..pump, envelope }, 10.0) is :off(:condensing_high)
      | :unsolved(:beyond_compressor_map)
  }
}

test "above the tables and past the envelope's warm end, it evaporates too high" {
  pump = HeatPump {
    ..samples.pump(),
    map: samples.map(Limits { top: 35.0 }),
    envelope: samples.envelope(Limits { right: -1.0 }),
  }

  expect at(pump, 10.0) == :off(:evaporating_high)
}

// These are in tenths of a degree, as they'd be typed, so that floats can't hold them exactly.
type Offset = Int where 0 <= it <= 150

fn degrees(tenths: Int) -> F64 { F64(tenths) / 10.0 }

test "a pump that's held on any edge or corner runs, however its numbers round" (
  left: Offset,
  bottom: Offset,
  superheat: Offset,
  subcooling: Offset,
) {
  // The top and the bottom both rise by a tenth of a degree for each tenth across.
  (cold, low) = (left - 250, bottom + 250)
  map = samples.map_of([
    (degrees(cold), degrees(low), degrees(low + 150)),
    (degrees(cold + 130), degrees(low + 130), degrees(low + 280)),
  ])

  exact = HeatPump {
    ..samples.ideal_pump(),
    map,
    envelope: map.outline,
    superheat_k: degrees(superheat + 1),
    subcooling_k: degrees(subcooling + 1),
  }

  wide = Limits { left: -30.0, top: 70.0 }
  for pump in [
    exact,
    HeatPump { ..exact, map: samples.map(wide) },
    HeatPump { ..exact, envelope: samples.envelope(wide) },
  ] {
    for across in [0, 37, 130] {
      for up in [0, 70, 150] {
        (evaporating, condensing) = (cold + across, low + across + up)
        air = Air {
          outdoor_c: degrees(evaporating + superheat + 1),
          indoor_c: degrees(condensing - subcooling - 1),
        }

        expect solve(pump, air) is :running(cycle)
          and cycle.evaporating_c.is_near(degrees(evaporating), 1e-9)
          and cycle.condensing_c.is_near(degrees(condensing), 1e-9)
        expect choose_balance(pump, air, find_balances(pump, air)) is some(chosen)
          and can_run(pump, air, chosen)
      }
    }
  }
}
