import ./samples { Limits, MapRow, house, ideal_pump }

fn balance_point(pump: HeatPump, heated: House) -> BalancePoint {
  Survey.of(pump, heated, no_lockout).point
}

test "the balance point is where output meets demand, rounded to the warm side" {
  // The output meets 300 × (16 − T) at -9.85 °C.
  expect balance_point(ideal_pump(), house) == :at(-98, :output)
}

test "a pump with output to spare keeps up until the envelope stops it" {
  pump = ideal_pump(allowed: Limits { left: -8.05 })
  expect balance_point(pump, house) == :at(-80, :envelope)
}

test "a balance point beyond the map is only bounded" {
  pump = ideal_pump(mapped: Limits { left: -8.05 })
  expect balance_point(pump, house) == :at_or_below(-80, :unsolved)
}

test "a pump that keeps up at the coldest tenth has a known balance point" {
  rows = [(-273.15, 20.0), (-273.15, 60.0), (15.0, 20.0), (15.0, 60.0)].map(
    ((evaporating_c, condensing_c)) => {
      MapRow { evaporating_c, condensing_c, mass_flow_kg_h: 1.0, power_w: 1e6 }
    }
  )

  pump = HeatPump {
    ..ideal_pump(allowed: Limits { left: -273.15 }),
    refrigerant: samples.refrigerant(-273.15),
    map: samples.map_of_rows(rows),
  }

  expect balance_point(pump, house) == :at(coldest, :envelope)
}

test "a pump that's always off never keeps up, but one that's always unsolved may" {
  too_high = Limits { bottom: 30.0 }
  expect balance_point(ideal_pump(allowed: too_high), house) == :never_keeps_up
  expect balance_point(ideal_pump(mapped: too_high), house) == :unknown
}

test "a stop in mild weather has its own range, and doesn't hide the balance point" {
  pump = ideal_pump(mapped: Limits { left: -20.05 }, allowed: Limits { right: 10.05 })
  expect balance_point(pump, house) == :at(-98, :output)
  expect Survey.of(pump, house, no_lockout).ranges == [
    Range { from: coldest, to: -250, regime: :off(:evaporating_low) },
    Range { from: -249, to: -201, regime: :unsolved(:beyond_compressor_map) },
    Range { from: -200, to: -99, regime: :falls_short },
    Range { from: -98, to: 100, regime: :pump_alone },
    Range { from: 101, to: 159, regime: :off(:evaporating_high) },
    Range { from: 160, to: warmest, regime: :no_demand },
  ]
}

test "a leakier house never has a colder balance point" {
  var previous = -1000
  for heat_loss_w_k in [200.0, 300.0, 500.0, 1000.0, 5000.0] {
    :at(point, :output) = balance_point(samples.pump(), House { ..house, heat_loss_w_k })
      else panic("the output should be the limit")
    expect point > previous
    previous = point
  }
}

test "a house that never needs heat has one range, with no ends" {
  survey = Survey.of(ideal_pump(), House { ..house, base_c: -273.15 }, no_lockout)
  expect survey.ranges.map(range => (range.from_c(), range.to_c(), range.regime))
    == [(none, none, :no_demand)]
}

test "only the range with no demand is open at the warm end, even for the hottest house" {
  survey = Survey.of(
    ideal_pump(),
    House { heat_loss_w_k: 1.0, indoor_c: 1000.0, base_c: none },
    no_lockout,
  )
  expect survey.ranges.last_items(2).map(range => range.to_c()) == [999.9, none]
}

test "a lockout shows in the ranges, and leaves the balance point alone" {
  (lockout_c, first_unlocked) = each((-2.3, -23), (-2.25, -22), (0.0, 0))
  survey = Survey.of(ideal_pump(mapped: Limits { left: -20.05 }), house, Backup { lockout_c })
  expect survey.point == :at(-98, :output)
  expect survey.ranges == [
    Range { from: coldest, to: first_unlocked - 1, regime: :locked_out },
    Range { from: first_unlocked, to: 150, regime: :pump_alone },
    Range { from: 151, to: 159, regime: :off(:evaporating_high) },
    Range { from: 160, to: warmest, regime: :no_demand },
  ]
}

test "a lockout above the base temperature takes every tenth with demand, and no other" {
  expect Survey.of(ideal_pump(), house, Backup { lockout_c: 30.0 }).ranges == [
    Range { from: coldest, to: 159, regime: :locked_out },
    Range { from: 160, to: warmest, regime: :no_demand },
  ]
}
