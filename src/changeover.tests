import ./samples { Limits, house, ideal_pump }

// The furnace's heat costs 1, so the pump pays where its COP is at least `cop`.
fn changeover(pump: HeatPump, cop: F64) -> Changeover {
  Changeover.of(pump, house, 0.5, Prices { electricity_per_kwh: cop, fuel_per_kwh: 0.5 })
}

test "the changeover is where the costs meet, rounded to the warm side" {
  // The ideal pump's COP is 7.0696 at 0 °C, and 7.0799 at 0.1 °C.
  expect changeover(ideal_pump(), 7.075) == :at(1)
}

test "a pump with cheap electricity still has to keep up" {
  expect changeover(ideal_pump(), each(0.0, 1.0)) == :at(-98)
}

test "it's only a bound if the tenth below is unsolved, and not if the pump runs there" {
  pump = ideal_pump(mapped: Limits { left: -8.05 })
  expect changeover(pump, 1.0) == :at_or_below(-80)
  expect changeover(pump, 7.075) == :at(1)
}

test "a pump that never pays has no changeover, unless some demand is unsolved" {
  expect changeover(ideal_pump(), 100.0) == :never_pays
  expect changeover(ideal_pump(mapped: Limits { left: -20.05 }), 100.0) == :unknown
}

test "temperatures with no demand don't count, whether they'd pay or are unsolved" {
  pump = ideal_pump(mapped: Limits { right: each(5.0, 15.0) })
  prices = Prices { electricity_per_kwh: 7.075, fuel_per_kwh: 1.0 }
  expect Changeover.of(pump, House { ..house, base_c: 0.1 }, 1.0, prices) == :never_pays
}

test "equal costs go to the pump, however the decimals round" {
  expect is_no_dearer(3.0, 0.9, Prices { electricity_per_kwh: 0.0, fuel_per_kwh: 0.0 })
  for cents in 1..100 {
    for percent in 10..=100 {
      (efficiency, fuel_per_kwh) = (F64(percent) / 100.0, F64(cents * percent) / 10_000.0)
      prices = Prices { electricity_per_kwh: F64(cents * 33) / 1000.0, fuel_per_kwh }
      expect is_no_dearer(3.3, efficiency, prices)
        and not is_no_dearer(3.299999, efficiency, prices)
    }
  }
}
