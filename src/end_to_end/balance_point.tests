// Each kind of balance point, and when it or the changeover is only a bound.
import server/scenarios
import ./edits {
  keep_refrigerant_between, remove_coldest_column, set_envelope, set_field, set_hours, set_number,
  set_small_outdoor_and_large_indoor_coil, shorten_refrigerant_table,
}
import ./example { golden, run, with_example }
import ./printed { json_field, printed_lines }

test "in a well insulated house the envelope sets the balance point" with scenarios {
  with_example(() => {
    set_number("superheat_k", 3.0)
    set_number("house.heat_loss_w_k", 80.0)
    expect run().stdout.starts_with("Balance point: -21.7 °C. Below it the compressor is off")
  })
}

test "a pump that's too small never keeps up" with scenarios {
  with_example(() => {
    set_number("house.heat_loss_w_k", 1e6)
    expect printed_lines()[0]
      == "Balance point: none. Backup is needed whenever the house needs heat."
    expect json_field("balance_point")
      == `{"status":"never_keeps_up","outdoor_c":null,"limit":null}`
  })
}

test "a pump that's always outside its envelope never keeps up either" with scenarios {
  with_example(() => {
    set_envelope([(-25.0, 20.0, 25.0), (15.0, 20.0, 25.0)])
    set_hours("-22,10\n-4,700\n6,1400\n20,900\n")
    expect run() == golden("always_off.txt")
  })
}

test "a pump that's off in mild weather keeps its balance point" with scenarios {
  with_example(() => {
    set_envelope([(-25.0, 20.0, 40.0), (-10.0, 20.0, 60.0), (0.0, 20.0, 60.0)])
    set_hours("-10,390\n0,1350\n10,1380\n20,1900\n")
    expect run() == golden("off_in_mild_weather.txt")
  })
}

test "an unknown balance point isn't passed off as a pump that never keeps up" with scenarios {
  with_example(() => {
    keep_refrigerant_between(-40.0, 30.0)
    expect printed_lines()[0]
      == "Balance point: unknown. The pump doesn't keep up at any temperature that was solved."
    expect json_field("balance_point") == `{"status":"unknown","outdoor_c":null,"limit":null}`
  })
}

test "a balance point that's just above an unsolved range is a bound" with scenarios {
  with_example(() => {
    shorten_refrigerant_table()
    set_hours("-25,12\n-10,390\n0,1350\n10,1380\n")
    expect run() == golden("short_refrigerant_table.txt", exit_code: 1)
  })
}

test "an answer with only off between it and a colder unsolved range is a bound" with scenarios {
  with_example(() => {
    set_number("house.heat_loss_w_k", 100.0)
    set_envelope([
      (-25.0, 20.0, 40.0),
      (-20.0, 33.0, 50.0),
      (-10.0, 33.0, 60.0),
      (15.0, 33.0, 60.0),
    ])
    set_hours("0,1000\n")
    expect run().stdout.starts_with("Balance point: -20.0 °C. Below it")

    remove_coldest_column()
    expect run() == golden("off_then_unsolved.txt")
    expect json_field("balance_point") == `{"status":"at_or_below","outdoor_c":-13.3,"limit":null}`

    set_field("backup", `{"kind": "furnace", "efficiency": 0.92, "lockout_c": -10}`)
    set_field("prices", `{"electricity_per_kwh": 0.11, "fuel_per_kwh": 0.08}`)
    set_hours("-18,40\n0,1000\n")
    expect run() == golden("off_then_unsolved_with_a_furnace.txt")
    expect json_field("economic_changeover") == `{"outdoor_c":-13.3,"status":"at_or_below"}`
  })
}

test "an answer with the pump running below it is known, whatever is colder still" with scenarios {
  with_example(() => {
    set_small_outdoor_and_large_indoor_coil()
    remove_coldest_column()
    set_field("backup", `{"kind": "furnace", "efficiency": 0.92}`)
    set_field("prices", `{"electricity_per_kwh": 0.11, "fuel_per_kwh": 0.08}`)
    set_hours("-5,761\n0,1350\n")
    expect run() == golden("short_then_unsolved.txt")
  })
}
