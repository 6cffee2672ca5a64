import ./samples

test "a cycle matches one worked out by hand" {
  pump = samples.pump()
  cycle = pump.cycle_at(0.0, 40.0)

  // 150 kg/h goes from liquid at 36 °C, which has 254 kJ/kg, to vapor with 420 + 5 × 1.2 kJ/kg.
  expect cycle.mass_flow_kg_h.is_near(150.0, 1e-9)
  expect cycle.absorbed_w.is_near(7166.667, 0.001)
  expect cycle.rejected_w().is_near(9166.667, 0.001)
  expect cycle.suction_kpa.is_near(800.0, 1e-9) and cycle.discharge_kpa.is_near(1600.0, 1e-9)
  expect pump.output_w(cycle).is_near(9366.667, 0.001)
  expect pump.electricity_w(cycle).is_near(2300.0, 1e-9)
}

test "there's no cycle beyond a table" {
  pump = HeatPump { ..samples.pump(), refrigerant: samples.refrigerant(-20.0, 50.0) }
  expect pump.cycle_at(0.0, 19.0) fails :compressor_map
  expect pump.cycle_at(-21.0, 40.0) fails :refrigerant_table
  expect pump.cycle_at(0.0, 51.0) fails :refrigerant_table
}

test "a cycle can't beat Carnot, or give heat to the outdoors" {
  // Lifting 1,000 W from 0 °C to 40 °C takes at least 1000 × 40 / 273.15 = 146.4 W.
  cycle = Cycle { ..samples.pump().cycle_at(0.0, 40.0), absorbed_w: 1000.0 }
  expect Cycle { ..cycle, compressor_w: 147.0 }.is_possible()
  expect not Cycle { ..cycle, compressor_w: 146.0 }.is_possible()
  expect not Cycle { ..cycle, absorbed_w: -1.0 }.is_possible()
}
