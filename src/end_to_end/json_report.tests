// The report that --json prints.
import server/scenarios
import ./edits { set_hours, set_number, shorten_refrigerant_table }
import ./example { golden, run_with_json, with_example }
import ./printed { printed_json }

test "the JSON report has the same answers" with scenarios {
  with_example(() => {
    set_number("superheat_k", 3.0)
    report = printed_json()
    point = report.at("balance_point")
    expect point.at("status").text() == "found" and point.at("limit").text() == "output"
    expect point.at("outdoor_c").float() == -7.9
    expect report.at("ranges").item(0).at("group").text() == "backup_needed"
    expect report.at("ranges").item(0).at("reason").text() == "evaporating_low"
    expect report.at("ranges").item(1).at("group").text() == "backup_needed"
    expect report.at("hours").at("backup_needed").float() == 610.0
    expect report.at("electricity_kwh").float().is_near(7120.2, 0.05)

    off = report.at("temperatures").item(0)
    expect off.at("compressor").text() == "off" and off.at("output_w").float() == 0.0
    expect off.at("electricity_w").float() == 0.0
    expect off.at("supply").at("backup_w").float() == 10_500.0

    // These come from a separate calculation of the example at -10 °C.
    running = report.at("temperatures").item(3)
    expect running.at("output_w").float().is_near(5957.0, 0.5)
    expect running.at("electricity_w").float().is_near(1944.5, 0.5)
    expect running.at("cycle").at("evaporating_c").float().is_near(-14.87, 0.005)
    expect running.at("cycle").at("condensing_c").float().is_near(34.27, 0.005)
  })
}

test "the JSON report gives no figure for what's unsolved" with scenarios {
  with_example(() => {
    shorten_refrigerant_table()
    report = printed_json()
    expect report.at("balance_point").at("status").text() == "at_or_below"
    expect report.at("ranges").item(1).at("group").text() == "unsolved"
    unsolved = report.at("temperatures").item(3)
    expect unsolved.at("reason").text() == "beyond_refrigerant_table"
    for name in ["output_w", "electricity_w", "cop", "cycle", "supply"] {
      expect unsolved.at(name).json() == "null"
    }
  })
}

test "the JSON report has the backup's fields even with no backup" with scenarios {
  with_example(() => {
    report = printed_json()
    expect report.at("peak_backup_w").float() == 10_500.0
    expect report.at("unmet_hours").float() == 0.0
    expect report.at("energy").at("unmet_kwh").float() == 0.0
    expect report.at("temperatures").item(0).at("supply").at("unmet_w").float() == 0.0
    expect report.at("energy").at("fuel_kwh").float() == 0.0
    expect report.at("temperatures").item(0).at("supply").at("fuel_w").float() == 0.0
    expect report.at("cost").json() == "null"
    expect report.at("economic_changeover").json() == "null"
  })
}

test "with no hours, the JSON report still has the balance point and the ranges" with scenarios {
  with_example(() => {
    set_hours("")
    expect run_with_json() == golden("no_hours.json")
  })
}
