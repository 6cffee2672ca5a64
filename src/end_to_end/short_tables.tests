// Tables that end inside the envelope, or have an awkward corner or step.
import server/scenarios
import ./edits {
  add_to_envelope, change_file, keep_map_where, keep_refrigerant_between, set_hours, set_number,
  shorten_refrigerant_table,
}
import ./example { golden, run, with_example }
import ./printed { printed_ranges, single_spaced }

test "unsolved hours are reported, and the exit code says so" with scenarios {
  with_example(() => {
    set_number("superheat_k", 3.0)
    shorten_refrigerant_table()
    result = run()
    expect result.exit_code == 1 and result.stderr == ""
    expect result.stdout.starts_with("Balance point: -4.3 °C or colder.")
    lines = single_spaced(result.stdout)
    expect lines.has("-10 390 6.75 ? ? ? ? ? ? unsolved: beyond the refrigerant table")
    expect lines.has("unsolved 1358") and lines.has("total 8760")
    expect lines.has("The electricity and the COP leave out the unsolved hours.")
  })
}

test "a corner of the map that's above the refrigerant table spoils nothing else" with scenarios {
  with_example(() => {
    set_number("superheat_k", 3.0)
    keep_refrigerant_between(-40.0, 40.0)
    change_file("c.csv", "power_w\n", "power_w\n25,45,310,1900\n25,60,305,2900\n")
    expect printed_ranges() == [
      "-21.8 and below backup needed: off, evaporating too low",
      "-21.7 to -8.0 backup needed",
      "-7.9 to 5.4 pump alone",
      "5.5 to 16.9 unsolved: beyond the refrigerant table",
      "17.0 and above no demand",
    ]
  })
}

test "nor does a corner whose subcooled liquid is below the table" with scenarios {
  with_example(() => {
    shorten_refrigerant_table()
    ranges = printed_ranges()
    change_file("c.csv", "power_w\n", "power_w\n-10,-7,110,400\n")
    expect printed_ranges() == ranges
  })
}

test "a pump that runs just past a step in its envelope isn't called off" with scenarios {
  with_example(() => {
    set_number("superheat_k", 3.0)
    set_number("house.heat_loss_w_k", 150.0)
    set_number("indoor_coil.ua_w_k", 200.0)
    add_to_envelope(-10.1, 20.0, 40.0)
    ranges = printed_ranges()
    expect ranges.has("-5.7 to 0.7 pump alone")

    // A map that's cut to the same step still covers the whole envelope.
    change_file(
      "c.csv",
      "-20,50,65.9,1710\n",
      "-10.1,20,105.6,1260\n-10.1,30,103.7,1549\n-10.1,40,101.4,1803\n",
    )
    expect printed_ranges() == ranges
  })
}

test "a pump that may run above the map, past a step in its envelope, is unsolved" with scenarios {
  with_example(() => {
    set_number("superheat_k", 3.0)
    set_number("house.heat_loss_w_k", 150.0)
    set_number("indoor_coil.ua_w_k", 200.0)
    add_to_envelope(-10.05, 20.0, 40.0)
    set_hours("-10,400\n-5,700\n")
    expect run().stdout.contains("pump alone       700")

    keep_map_where((_, condensing_c) => condensing_c <= 40.0)
    expect run() == golden("step_above_the_map.txt", exit_code: 1)
  })
}
