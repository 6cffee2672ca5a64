import ./samples { Limits, house, ideal_pump }

test "the balance point is where output meets demand, rounded to the warm side" {
  // The output meets 300 × (16 − T) at -9.85 °C.
  expect find_balance_point(ideal_pump(), house) == :at(-98, :output)
}

test "a pump with output to spare keeps up until the envelope stops it" {
  pump = ideal_pump(allowed: Limits { left: -8.05 })
  expect find_balance_point(pump, house) == :at(-80, :envelope)
}

test "a balance point beyond the map is only bounded" {
  pump = ideal_pump(mapped: Limits { left: -8.05 })
  expect find_balance_point(pump, house) == :at(-80, :unsolved)
}

test "a pump that's always off never keeps up, but one that's always unsolved may" {
  too_high = Limits { bottom: 30.0 }
  expect find_balance_point(ideal_pump(allowed: too_high), house) == :never_keeps_up
  expect find_balance_point(ideal_pump(mapped: too_high), house) == :unknown
}

test "a stop in mild weather has its own range, and doesn't hide the balance point" {
  pump = ideal_pump(mapped: Limits { left: -20.05 }, allowed: Limits { right: 10.05 })
  expect find_balance_point(pump, house) == :at(-98, :output)
  expect find_ranges(pump, house) == [
    Range { from_c: none, to_c: -25.0, regime: :off(:evaporating_low) },
    Range { from_c: -24.9, to_c: -20.1, regime: :unsolved(:beyond_compressor_map) },
    Range { from_c: -20.0, to_c: -9.9, regime: :falls_short },
    Range { from_c: -9.8, to_c: 10.0, regime: :pump_alone },
    Range { from_c: 10.1, to_c: 15.9, regime: :off(:evaporating_high) },
    Range { from_c: 16.0, to_c: none, regime: :no_demand },
  ]
}

test "a leakier house never has a colder balance point" {
  var previous = -1000
  for heat_loss_w_k in [200.0, 300.0, 500.0, 1000.0, 5000.0] {
    :at(point, :output) = find_balance_point(samples.pump(), House { ..house, heat_loss_w_k })
      else panic("the output should be the limit")
    expect point > previous
    previous = point
  }
}
