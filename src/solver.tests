// What `solve` answers with smooth tables. The solver's parts have their own tests.
import ./coil { Coil }
import ./drawn_pumps { DrawnPump, Notch, Trim }
import ./pump_model { air_for, cycles_to_plant, model_balance }
import ./samples { Limits, solve_at }

// Each of these is a limit that the sample pump passes at that outdoor temperature.
table Breach | limits: Limits          | outdoor_c: F64 | side: Side {
  frigid     | Limits { left: -15.0 }  | -14.0          | :evaporating_low
  balmy      | Limits { right: 0.0 }   | 15.0           | :evaporating_high
  low_head   | Limits { bottom: 38.0 } | -10.0          | :condensing_low
  high_head  | Limits { top: 40.0 }    | 10.0           | :condensing_high
}

type Superheat = Int where 0 <= it <= 4

// These are in tenths of a degree, as they'd be typed, so that floats can't hold them exactly.
type Offset = Int where 0 <= it <= 150

fn degrees(tenths: Int) -> F64 { F64(tenths) / 10.0 }

fn encloses(limits: Limits, evaporating_c: F64, condensing_c: F64) -> Bool {
  limits.left <= evaporating_c <= limits.right and limits.bottom <= condensing_c <= limits.top
}

test "past the envelope the compressor is off, whether or not the map goes on" {
  breach = each(Breach.all)
  pump = HeatPump {
    ..samples.pump(),
    envelope: samples.envelope(breach.limits),
    map: samples.map(each(Limits {}, breach.limits)),
  }

  expect solve_at(samples.pump(), breach.outdoor_c) is :running(_)
  expect solve_at(pump, breach.outdoor_c) == :off(breach.side)
}

test "past the map but inside the envelope, nothing is guessed" {
  breach = each(Breach.all)
  pump = HeatPump { ..samples.pump(), map: samples.map(breach.limits) }
  expect solve_at(pump, breach.outdoor_c) == :unsolved(:beyond_compressor_map)
}

test "a map with its power in kilowatts isn't believed" {
  pump = HeatPump { ..samples.pump(), map: samples.map(Limits {}, power_scale: 0.001) }
  expect solve_at(pump, 0.0) == :unsolved(:impossible_cycle)
}

test "a cycle that a coil disagrees with isn't accepted" {
  pump = samples.pump()
  air = Air { outdoor_c: 5.0, indoor_c: 21.0 }
  expect judge_balance(pump, air, pump.cycle_at(0.0, 40.0)) == :unsolved(:no_agreement)
}

test "with huge coils the refrigerant is at the air's temperatures" {
  :running(cycle) = solve_at(samples.ideal_pump(), 2.0) else panic("it should run")
  expect cycle.evaporating_c.is_near(2.0, 0.001) and cycle.condensing_c.is_near(21.0, 0.001)
}

test "a coil can't take the refrigerant past the temperature of its air" {
  ideal = samples.ideal_pump()
  :running(cycle) = solve_at(HeatPump { ..ideal, superheat_k: 0.5, subcooling_k: 0.25 }, 2.0)
    else panic("it should run")
  expect cycle.evaporating_c == 1.5 and cycle.condensing_c == 21.25
}

test "air that's too cold for the superheat stops the compressor, whatever the tables cover" {
  pump = each(
    HeatPump { ..samples.pump(), map: samples.map(Limits { left: -10.0 }) },
    HeatPump { ..samples.pump(), refrigerant: samples.refrigerant(70.0, 90.0) },
  )

  expect solve_at(pump, -20.000001) == :off(:evaporating_low)
  expect solve_at(pump, -20.0) is :unsolved(_)
}

test "a pump that's held on the envelope's cold edge isn't said to evaporate too low" {
  pump = HeatPump {
    ..samples.pump(),
    superheat_k: 10.0,
    envelope: samples.envelope(Limits { top: 25.0 }),
  }

  expect solve_at(pump, -15.0) == :off(:condensing_high)
}

test "a pump that's held on any edge or corner runs, however its numbers round" (
  left: Offset,
  bottom: Offset,
  superheat: Offset,
  subcooling: Offset,
) {
  // The top and the bottom both rise by a tenth of a degree for each tenth across.
  (cold, low) = (left - 250, bottom + 250)
  map = samples.map_of([
    (degrees(cold), degrees(low), degrees(low + 150)),
    (degrees(cold + 130), degrees(low + 130), degrees(low + 280)),
  ])

  exact = HeatPump {
    ..samples.ideal_pump(),
    map,
    envelope: map.outline,
    superheat_k: degrees(superheat + 1),
    subcooling_k: degrees(subcooling + 1),
  }

  wide = Limits { left: -30.0, top: 70.0 }
  for pump in [
    exact,
    HeatPump { ..exact, map: samples.map(wide) },
    HeatPump { ..exact, envelope: samples.envelope(wide) },
  ] {
    for across in [0, 37, 130] {
      for up in [0, 70, 150] {
        (evaporating, condensing) = (cold + across, low + across + up)
        air = Air {
          outdoor_c: degrees(evaporating + superheat + 1),
          indoor_c: degrees(condensing - subcooling - 1),
        }

        expect solve(pump, air) is :running(cycle)
          and cycle.evaporating_c.is_near(degrees(evaporating), 1e-9)
          and cycle.condensing_c.is_near(degrees(condensing), 1e-9)
        expect choose_balance(pump, air, find_balances(pump, air)) is some(chosen)
          and can_run(pump, air, chosen)
      }
    }
  }
}

test "the solver agrees with a model that has no tables" (
  outdoor_size: Notch,
  indoor_size: Notch,
  indoor_warmth: Notch,
  superheat: Superheat,
  subcooling: Notch,
  map_trim: Trim,
  envelope_trim: Trim,
) {
  (mapped, allowed) = (map_trim.limits(), envelope_trim.limits())
  pump = HeatPump {
    ..samples.pump(),
    map: samples.map(mapped),
    envelope: samples.envelope(allowed),
    outdoor_coil: Coil { ua_w_k: 400.0 + 600.0 * F64(outdoor_size), airflow_m3_h: 4000.0 },
    indoor_coil: Coil { ua_w_k: 250.0 + 500.0 * F64(indoor_size), airflow_m3_h: 2000.0 },
    superheat_k: [0.0, 2.5, 5.0, 7.5, 11.1][superheat],
    subcooling_k: 4.0 * F64(subcooling),
  }

  map_covers_envelope =
    encloses(mapped, allowed.left, allowed.bottom) and encloses(mapped, allowed.right, allowed.top)
  for degrees in -35..=25 by 3 {
    air = Air { outdoor_c: F64(degrees), indoor_c: 15.0 + 3.0 * F64(indoor_warmth) }
    (evaporating_c, condensing_c, heat_w) = model_balance(pump, air)
    is_allowed = encloses(allowed, evaporating_c, condensing_c)
    is_mapped = encloses(mapped, evaporating_c, condensing_c)
    match solve(pump, air) {
      :running(cycle) => {
        expect is_allowed and is_mapped
        expect cycle.evaporating_c.is_near(evaporating_c, 1e-6)
        expect cycle.condensing_c.is_near(condensing_c, 1e-6)
        expect cycle.rejected_w().is_near(heat_w, 1e-3)
      }
      :off(_) => expect not is_allowed
      :unsolved(obstacle) => {
        expect obstacle == :beyond_compressor_map and not is_mapped and not map_covers_envelope
      }
    }
  }
}

test "a balance inside the tables is found, whatever their shape elsewhere" (drawn: DrawnPump) {
  pump = drawn.pump() else return
  for planted in cycles_to_plant(pump) {
    expect solve(pump, air_for(pump, planted)) is :running(cycle)
      and cycle.evaporating_c.is_near(planted.evaporating_c, 1e-6)
      and cycle.condensing_c.is_near(planted.condensing_c, 1e-6)
  }
}
