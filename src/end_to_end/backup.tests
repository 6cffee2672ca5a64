// The backup, its lockout, prices and the economic changeover.
import server/scenarios
import ./edits {
  set_field, set_hours, set_number, shorten_compressor_map, shorten_refrigerant_table,
}
import ./example { golden, run, run_with_json, with_example }
import ./printed { json_field, printed_json, printed_lines, printed_ranges }

test "a small backup leaves heat unmet, which isn't a failure" with scenarios {
  with_example(() => {
    set_field("backup", `{"kind": "electric", "capacity_w": 4000}`)
    expect run().exit_code == 0
    lines = printed_lines()
    expect lines.has("-20 48 9.25 -25.0 30.6 4.36 1.69 2.58 4.00 0.89 backup needed")
    expect lines.has("met by the backup 1001.0") and lines.has("unmet 120.7")
    expect lines.last_items(2) == ["Peak backup load: 10.50 kW", "Hours with unmet heat: 60"]

    shorten_refrigerant_table()
    expect printed_lines().last_items(2)
      == ["Peak backup load: 10.50 kW or more", "Hours with unmet heat: 12 or more"]
  })
}

test "a furnace carries the whole house below the balance point" with scenarios {
  with_example(() => {
    set_field("backup", `{"kind": "furnace", "efficiency": 0.92}`)
    lines = printed_lines()
    expect lines.has("met by the backup 4482.5") and lines.has("fuel 4872.3")
    expect lines.has("electricity 4853.7") and lines.has("used by the backup 0.0")
    expect lines.has("Seasonal COP, with the backup: 2.24")

    shorten_refrigerant_table()
    expect printed_lines()
      .has("The electricity, the fuel and the COP leave out the unsolved hours.")
  })
}

test "hours that are locked out aren't unsolved, though the pump's figures may be" with scenarios {
  with_example(() => {
    shorten_refrigerant_table()
    set_field("backup", `{"kind": "electric", "lockout_c": 1}`)
    expect printed_ranges()[0] == "0.9 and below backup needed: locked out"
    expect printed_lines().has("-10 390 6.75 ? ? ? ? ? 6.75 0.00 backup needed: locked out")

    expect run_with_json().exit_code == 0
    report = printed_json()
    expect report.at("balance_point").at("status").text() == "at_or_below"
    expect report.at("ranges").item(0).at("reason").text() == "locked_out"
    for (at, compressor) in [(0, "off"), (3, "unsolved"), (5, "running")] {
      row = report.at("temperatures").item(at)
      expect row.at("reason").text() == "locked_out" and row.at("group").text() == "backup_needed"
      expect row.at("compressor").text() == compressor
    }
  })
}

test "prices alone add only the costs" with scenarios {
  with_example(() => {
    set_field("prices", `{"electricity_per_kwh": 0.28}`)
    set_hours("-15,160\n0,1350\n20,1900\n")
    expect run() == golden("prices_alone.txt")
  })
}

test "unmet heat costs nothing" with scenarios {
  with_example(() => {
    set_field("backup", `{"kind": "electric", "capacity_w": 4000}`)
    set_field("prices", `{"electricity_per_kwh": 0.3}`)
    expect run() == golden("small_electric_backup.txt")
  })
}

test "a furnace with prices has an economic changeover" with scenarios {
  with_example(() => {
    set_field("backup", `{"kind": "furnace", "efficiency": 0.92}`)
    set_field("prices", `{"electricity_per_kwh": 0.3, "fuel_per_kwh": 0.077}`)
    expect run() == golden("furnace.txt")
    expect json_field("economic_changeover") == `{"outdoor_c":2.1,"status":"found"}`
  })
}

test "the changeover ignores the lockout, and a furnace of just the right size is enough"
    with scenarios {
  with_example(() => {
    set_field(
      "backup",
      `{"kind": "furnace", "efficiency": 0.95, "capacity_w": 8050, "lockout_c": 0}`,
    )
    set_field("prices", `{"electricity_per_kwh": 0.15, "fuel_per_kwh": 0.11}`)
    set_hours("-30,0\n-15.2,40\n-5,760\n-0.04,100\n0,1350\n10,1380\n17,500\n")
    expect run() == golden("exact_furnace_with_lockout.txt")
  })
}

test "with cheap enough fuel there's no changeover" with scenarios {
  with_example(() => {
    set_field("backup", `{"kind": "furnace", "efficiency": 1, "capacity_w": 5000}`)
    set_field("prices", `{"electricity_per_kwh": 0.4, "fuel_per_kwh": 0.04}`)
    set_hours("-25,12\n-10,390\n-8,200\n5,1420\n")
    expect run() == golden("small_furnace_with_cheap_fuel.txt")
    expect json_field("economic_changeover") == `{"outdoor_c":null,"status":"none"}`
  })
}

test "unsolved hours aren't priced or unmet, and leave the answers open" with scenarios {
  with_example(() => {
    set_field(
      "backup",
      `{"kind": "furnace", "efficiency": 0.8, "capacity_w": 7000, "lockout_c": -10}`,
    )
    set_field("prices", `{"electricity_per_kwh": 0.2, "fuel_per_kwh": 0.09}`)
    shorten_compressor_map()
    set_hours("-25,12\n-15,160\n-10,390\n0,1350\n10,1380\n20,1900\n")
    expect run() == golden("furnace_with_unsolved_hours.txt", exit_code: 1)
    expect json_field("economic_changeover") == `{"outdoor_c":5.1,"status":"at_or_below"}`

    set_number("prices.fuel_per_kwh", 0.01)
    expect json_field("economic_changeover") == `{"outdoor_c":null,"status":"unknown"}`
  })
}
