// What the input files may hold, and what's refused.
import server/scenarios { run_command, write_file }
import ./edits { change_file, set_field, set_hours, set_number }
import ./example { arguments, example_report, golden, refused, run, text_of, with_example }

test "a spreadsheet's byte-order mark and line endings make no difference" with scenarios {
  with_example(() => {
    change_file("h.csv", "\n", "\r\n")
    change_file("h.csv", "outdoor_c", "\u{feff}outdoor_c")
    expect run().stdout == example_report.utf8_lossy()
  })
}

test "hours may have exponents, beside quoted cells and Windows line endings" with scenarios {
  rows = [
    "outdoor_c,hours,source",
    `-5,1e3,"airport, east"`,
    `0,1.35E+03,"the ""old"" mast"`,
    "5,1.25e1,",
    "10,1.2e-1,airport",
  ]

  with_example(() => {
    write_file("h.csv", rows.join("\r\n") + "\r\n")
    expect run() == golden("hours_with_exponents.txt")
  })
}

test "a bad input is refused with its file's name, and nothing is printed" with scenarios {
  with_example(() => {
    expect run_command(arguments.replace("h.csv", "x.csv"))
      == refused("x.csv: no such file or folder")
    change_file("h.csv", "760", "-760")
    expect run() == refused("h.csv: hours: can't be negative, on line 6")
    set_number("outdoor_coil.ua_w_k", 0.0)
    expect run() == refused(`s.json: "outdoor_coil.ua_w_k": must be from 0.000001 to 1000000000`)
    expect run_command("s.json").exit_code == 2
  })
}

test "a misspelled field is refused, and doesn't take its default" with scenarios {
  with_example(() => {
    set_field("house", `{"heat_loss_w_k": 250, "indoor_c": 21, "bass_c": 17}`)
    result = run()
    expect result.exit_code == 2 and result.stdout == "" and result.stderr.contains("bass_c")
  })
}

test "ditto marks are refused in any table, since each pair would hide a row" with scenarios {
  name = each("h.csv", "r.csv", "c.csv")
  with_example(() => {
    text = text_of(name)
    var marked = ""
    for at, line in text.lines() {
      source = if at == 0 { "source" } else if at <= 2 { "airport" } else { `"` }
      marked += "{line},{source}\n"
    }

    write_file(name, marked)
    expect run()
      == refused("{name}: a quote isn't closed, on line 4 (a cell can't hold a line break)")
  })
}

test "a slipped decimal point in the map is refused" with scenarios {
  (right, slipped, message) = each(
    (
      "101.7,1805",
      "101.7,18050",
      "evaporating at -10 °C, power_w differs by a factor of more than 5 between condensing at 30 °C and at 40 °C",
    ),
    (
      "55.1,1435",
      "5.51,1435",
      "evaporating at -25 °C, mass_flow_kg_h differs by a factor of more than 5 between condensing at 30 °C and at 40 °C",
    ),
  )

  with_example(() => {
    change_file("c.csv", right, slipped)
    expect run() == refused("c.csv: {message}")
  })
}

test "enthalpies in joules are refused" with scenarios {
  with_example(() => {
    lines = text_of("r.csv").lines()
    rows = lines[1..].map(line => {
      cells = line.split(',').list()
      "{cells[0]},{cells[1]},{cells[2]}000,{cells[3]}000,{cells[4]}\n"
    })

    write_file("r.csv", "{lines[0]}\n" + rows.join(""))
    expect run() == refused("r.csv: at -40 °C, vapor_kj_kg is more than 3000 above liquid_kj_kg")
  })
}

test "power in kilowatts is accepted, but gives no cycle that's possible" with scenarios {
  with_example(() => {
    // The power is the last cell of each row.
    lines = text_of("c.csv").lines().map(line => "{line}")
    write_file("c.csv", "{lines[0]}\n" + lines[1..].map(line => "{line}e-3\n").join(""))
    set_hours("-25,12\n0,1350\n20,100\n")
    expect run() == golden("power_in_kilowatts.txt", exit_code: 1)
  })
}

test "a furnace needs an efficiency that's a fraction, and a price for its fuel" with scenarios {
  with_example(() => {
    set_field("backup", `{"kind": "furnace", "efficiency": 92}`)
    set_field("prices", `{"electricity_per_kwh": 0.3, "fuel_per_kwh": 0.077}`)
    expect run() == refused(`s.json: "backup.efficiency": must be from 0.1 to 1`)
    set_number("backup.efficiency", 0.92)
    set_field("prices", `{"electricity_per_kwh": 0.3}`)
    expect run() == refused(`s.json: "prices.fuel_per_kwh": is needed for a furnace`)
  })
}
