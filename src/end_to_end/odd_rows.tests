// Rows that are mistyped, though not by enough to be refused, and so add balances.
import server/scenarios
import ./edits {
  change_file, set_envelope, set_hours, set_number, set_small_outdoor_and_large_indoor_coil,
}
import ./example { golden, run, with_example }
import ./printed { printed_json, printed_lines, split_off_table }

test "where a bumpy map has two balances, a limit that isn't reached doesn't choose"
    with scenarios {
  with_example(() => {
    // The other balance at 4 °C gives 12,893 W.
    change_file("c.csv", "142.0,2280", "142.0,9120")
    set_hours("4,1\n")
    report = printed_json()
    expect report.at("temperatures").item(0).at("output_w").float().is_near(8232.605811, 1e-6)
  })
}

test "an odd row at the map's cold end hides no balance elsewhere" with scenarios {
  with_example(() => {
    set_small_outdoor_and_large_indoor_coil()
    change_file("c.csv", "-25,30,57.4", "-25,30,157.4")
    expect run() == golden("odd_row_at_the_cold_end.txt")
  })
}

test "nor does an odd row in the refrigerant table" with scenarios {
  with_example(() => {
    set_small_outdoor_and_large_indoor_coil()
    change_file("r.csv", "-30,270,156,411", "-30,270,156,1411")
    expect printed_lines().has("0 1350 4.25 -15.9 28.2 5.98 1.80 3.33 0.00 pump alone")
  })
}

test "an odd row's own balance doesn't start a pump whose warmest one is off" with scenarios {
  with_example(() => {
    // The odd row's balance is inside this envelope, near its cold end.
    set_small_outdoor_and_large_indoor_coil()
    set_envelope([
      (-25.0, 20.0, 40.0),
      (-20.0, 20.0, 50.0),
      (-19.0, 33.0, 50.0),
      (15.0, 33.0, 60.0),
    ])
    change_file("c.csv", "-25,30,57.4", "-25,30,157.4")
    expect printed_lines()
      .has("0 1350 4.25 - - 0.00 0.00 - 4.25 backup needed: off, condensing too low")
  })
}

test "an odd row's balance outside the envelope doesn't stop a pump, though it's warmer"
    with scenarios {
  with_example(() => {
    set_number("outdoor_coil.ua_w_k", 200.0)
    set_number("indoor_coil.ua_w_k", 400.0)
    set_envelope([(-25.0, 20.0, 45.0), (15.0, 20.0, 45.0)])
    set_hours("-5,1\n-4.4,1\n1,1\n1.5,1\n")
    smooth = split_off_table(run().stdout).0
    expect smooth.map(cells => cells[9])
      == ["backup needed", "backup needed", "pump alone", "pump alone"]

    // This adds warmer balances at -5 and -4.4 °C, which condense above the envelope.
    change_file("c.csv", "65.9,1710", "65.9,6000")
    expect split_off_table(run().stdout).0 == smooth
    set_hours("-5,761\n-4.4,700\n1,650\n")
    expect run() == golden("odd_row_with_a_warmer_balance.txt")

    // A taller envelope shows that they're there. The smooth map evaporates at -21.3 and -20.9 °C.
    set_envelope([(-25.0, 20.0, 60.0), (15.0, 20.0, 60.0)])
    expect printed_lines().any(line => line.starts_with("-5 761 5.50 -19.3 50.3 "))
    expect printed_lines().any(line => line.starts_with("-4.4 700 5.35 -19.0 50.0 "))
  })
}
