// These tests run the real main on a simulated machine, with the files in example/.
import server/scenarios { CommandResult, run_command, start_command, write_file }
import ./end_to_end/edits {
  change_file, set_envelope, set_field, set_hours, set_number, shorten_compressor_map,
  shorten_refrigerant_table,
}
import ./end_to_end/example {
  arguments, golden, refused, run, run_with_json, text_of, with_example,
}
import ./end_to_end/printed {
  Printed, PrintedPoint, PrintedRow, json_field, printed_json, printed_lines, printed_ranges,
  single_spaced, split_off_table,
}

const example_report: [u8] = embed "../example/report.txt"

test "the example's report" with scenarios {
  with_example(() => {
    expect run() == CommandResult { stdout: example_report.utf8_lossy() }
  })
}

test "the JSON report has the same answers" with scenarios {
  with_example(() => {
    set_number("superheat_k", 3.0)
    report = printed_json()
    point = report.at("balance_point")
    expect point.at("status").text() == "found" and point.at("limit").text() == "output"
    expect point.at("outdoor_c").float() == -7.9
    expect report.at("ranges").item(0).at("group").text() == "backup_needed"
    expect report.at("ranges").item(0).at("reason").text() == "evaporating_low"
    expect report.at("ranges").item(1).at("group").text() == "backup_needed"
    expect report.at("hours").at("backup_needed").float() == 610.0
    expect report.at("electricity_kwh").float().is_near(7120.2, 0.05)

    off = report.at("temperatures").item(0)
    expect off.at("compressor").text() == "off" and off.at("output_w").float() == 0.0
    expect off.at("electricity_w").float() == 0.0
    expect off.at("supply").at("backup_w").float() == 10_500.0

    // These come from a separate calculation of the example at -10 °C.
    running = report.at("temperatures").item(3)
    expect running.at("output_w").float().is_near(5957.0, 0.5)
    expect running.at("electricity_w").float().is_near(1944.5, 0.5)
    expect running.at("cycle").at("evaporating_c").float().is_near(-14.87, 0.005)
    expect running.at("cycle").at("condensing_c").float().is_near(34.27, 0.005)
  })
}

test "the JSON report gives no figure for what's unsolved" with scenarios {
  with_example(() => {
    shorten_refrigerant_table()
    report = printed_json()
    expect report.at("balance_point").at("status").text() == "at_or_below"
    expect report.at("ranges").item(1).at("group").text() == "unsolved"
    unsolved = report.at("temperatures").item(3)
    expect unsolved.at("reason").text() == "beyond_refrigerant_table"
    for name in ["output_w", "electricity_w", "cop", "cycle", "supply"] {
      expect unsolved.at(name).json() == "null"
    }
  })
}

test "a spreadsheet's byte-order mark and line endings make no difference" with scenarios {
  with_example(() => {
    change_file("h.csv", "\n", "\r\n")
    change_file("h.csv", "outdoor_c", "\u{feff}outdoor_c")
    expect run().stdout == example_report.utf8_lossy()
  })
}

test "hours may have exponents, beside quoted cells and Windows line endings" with scenarios {
  rows = [
    "outdoor_c,hours,source",
    `-5,1e3,"airport, east"`,
    `0,1.35E+03,"the ""old"" mast"`,
    "5,1.25e1,",
    "10,1.2e-1,airport",
  ]

  with_example(() => {
    write_file("h.csv", rows.join("\r\n") + "\r\n")
    expect run() == golden("hours_with_exponents.txt")
  })
}

test "ditto marks are refused in any table, since each pair would hide a row" with scenarios {
  name = each("h.csv", "r.csv", "c.csv")
  with_example(() => {
    text = text_of(name)
    var marked = ""
    for at, line in text.lines() {
      source = if at == 0 { "source" } else if at <= 2 { "airport" } else { `"` }
      marked += "{line},{source}\n"
    }

    write_file(name, marked)
    expect run()
      == refused("{name}: a quote isn't closed, on line 4 (a cell can't hold a line break)")
  })
}

test "a bad input is refused with its file's name, and nothing is printed" with scenarios {
  with_example(() => {
    expect run_command(arguments.replace("h.csv", "x.csv"))
      == refused("x.csv: no such file or folder")
    change_file("h.csv", "760", "-760")
    expect run() == refused("h.csv: hours: can't be negative, on line 6")
    set_number("outdoor_coil.ua_w_k", 0.0)
    expect run() == refused(`s.json: "outdoor_coil.ua_w_k": must be from 0.000001 to 1000000000`)
    expect run_command("s.json").exit_code == 2
  })
}

test "an option that's given twice is refused, even with the same value" with scenarios {
  (extra, name) = each(
    ("--hours h2.csv", "--hours"),
    ("--hours=h.csv", "--hours"),
    ("--refrigerant r.csv", "--refrigerant"),
    ("--compressor c.csv", "--compressor"),
    ("--band 5 --band 5", "--band"),
    ("--json --json", "--json"),
  )

  with_example(() => {
    write_file("h2.csv", "outdoor_c,hours\n0,5\n")
    expect run(extra) == refused("{name} was given twice (see --help)")
  })
}

test "a slipped decimal point in the map is refused" with scenarios {
  (right, slipped, message) = each(
    (
      "101.7,1805",
      "101.7,18050",
      "evaporating at -10 °C, power_w differs by a factor of more than 5 between condensing at 30 °C and at 40 °C",
    ),
    (
      "55.1,1435",
      "5.51,1435",
      "evaporating at -25 °C, mass_flow_kg_h differs by a factor of more than 5 between condensing at 30 °C and at 40 °C",
    ),
  )

  with_example(() => {
    change_file("c.csv", right, slipped)
    expect run() == refused("c.csv: {message}")
  })
}

test "enthalpies in joules are refused" with scenarios {
  with_example(() => {
    lines = text_of("r.csv").lines()
    rows = lines[1..].map(line => {
      cells = line.split(',').list()
      "{cells[0]},{cells[1]},{cells[2]}000,{cells[3]}000,{cells[4]}\n"
    })

    write_file("r.csv", "{lines[0]}\n" + rows.join(""))
    expect run() == refused("r.csv: at -40 °C, vapor_kj_kg is more than 3000 above liquid_kj_kg")
  })
}

test "a reader that goes away ends the tool with 141" with scenarios {
  with_example(() => {
    process = start_command(arguments)
    process.close_output()
    expect process.wait_for_exit(1m) == 141
  })
}

test "a small backup leaves heat unmet, which isn't a failure" with scenarios {
  with_example(() => {
    set_field("backup", `{"kind": "electric", "capacity_w": 4000}`)
    expect run().exit_code == 0
    lines = printed_lines()
    expect lines.has("-20 48 9.25 -25.0 30.6 4.36 1.69 2.58 4.00 0.89 backup needed")
    expect lines.has("met by the backup 1001.0") and lines.has("unmet 120.7")
    expect lines.last_items(2) == ["Peak backup load: 10.50 kW", "Hours with unmet heat: 60"]

    shorten_refrigerant_table()
    expect printed_lines().last_items(2)
      == ["Peak backup load: 10.50 kW or more", "Hours with unmet heat: 12 or more"]
  })
}

test "a furnace carries the whole house below the balance point" with scenarios {
  with_example(() => {
    set_field("backup", `{"kind": "furnace", "efficiency": 0.92}`)
    lines = printed_lines()
    expect lines.has("met by the backup 4482.5") and lines.has("fuel 4872.3")
    expect lines.has("electricity 4853.7") and lines.has("used by the backup 0.0")
    expect lines.has("Seasonal COP, with the backup: 2.24")

    shorten_refrigerant_table()
    expect printed_lines()
      .has("The electricity, the fuel and the COP leave out the unsolved hours.")
  })
}

test "hours that are locked out aren't unsolved, though the pump's figures may be" with scenarios {
  with_example(() => {
    shorten_refrigerant_table()
    set_field("backup", `{"kind": "electric", "lockout_c": 1}`)
    expect printed_ranges()[0] == "0.9 and below backup needed: locked out"
    expect printed_lines().has("-10 390 6.75 ? ? ? ? ? 6.75 0.00 backup needed: locked out")

    expect run_with_json().exit_code == 0
    report = printed_json()
    expect report.at("balance_point").at("status").text() == "at_or_below"
    expect report.at("ranges").item(0).at("reason").text() == "locked_out"
    for (at, compressor) in [(0, "off"), (3, "unsolved"), (5, "running")] {
      row = report.at("temperatures").item(at)
      expect row.at("reason").text() == "locked_out" and row.at("group").text() == "backup_needed"
      expect row.at("compressor").text() == compressor
    }
  })
}

test "the JSON report has the backup's fields even with no backup" with scenarios {
  with_example(() => {
    report = printed_json()
    expect report.at("peak_backup_w").float() == 10_500.0
    expect report.at("unmet_hours").float() == 0.0
    expect report.at("energy").at("unmet_kwh").float() == 0.0
    expect report.at("temperatures").item(0).at("supply").at("unmet_w").float() == 0.0
    expect report.at("energy").at("fuel_kwh").float() == 0.0
    expect report.at("temperatures").item(0).at("supply").at("fuel_w").float() == 0.0
    expect report.at("cost").json() == "null"
    expect report.at("economic_changeover").json() == "null"
  })
}

test "unmet heat costs nothing" with scenarios {
  with_example(() => {
    set_field("backup", `{"kind": "electric", "capacity_w": 4000}`)
    set_field("prices", `{"electricity_per_kwh": 0.3}`)
    expect run() == golden("small_electric_backup.txt")
  })
}

test "prices alone add only the costs" with scenarios {
  with_example(() => {
    set_field("prices", `{"electricity_per_kwh": 0.28}`)
    set_hours("-15,160\n0,1350\n20,1900\n")
    expect run() == golden("prices_alone.txt")
  })
}

test "a furnace with prices has an economic changeover" with scenarios {
  with_example(() => {
    set_field("backup", `{"kind": "furnace", "efficiency": 0.92}`)
    set_field("prices", `{"electricity_per_kwh": 0.3, "fuel_per_kwh": 0.077}`)
    expect run() == golden("furnace.txt")
    expect json_field("economic_changeover") == `{"outdoor_c":2.1,"status":"found"}`
  })
}

test "the changeover ignores the lockout, and a furnace of just the right size is enough"
    with scenarios {
  with_example(() => {
    set_field(
      "backup",
      `{"kind": "furnace", "efficiency": 0.95, "capacity_w": 8050, "lockout_c": 0}`,
    )
    set_field("prices", `{"electricity_per_kwh": 0.15, "fuel_per_kwh": 0.11}`)
    set_hours("-30,0\n-15.2,40\n-5,760\n-0.04,100\n0,1350\n10,1380\n17,500\n")
    expect run() == golden("exact_furnace_with_lockout.txt")
  })
}

test "unsolved hours aren't priced or unmet, and leave the answers open" with scenarios {
  with_example(() => {
    set_field(
      "backup",
      `{"kind": "furnace", "efficiency": 0.8, "capacity_w": 7000, "lockout_c": -10}`,
    )
    set_field("prices", `{"electricity_per_kwh": 0.2, "fuel_per_kwh": 0.09}`)
    shorten_compressor_map()
    set_hours("-25,12\n-15,160\n-10,390\n0,1350\n10,1380\n20,1900\n")
    expect run() == golden("furnace_with_unsolved_hours.txt", exit_code: 1)
    expect json_field("economic_changeover") == `{"outdoor_c":5.1,"status":"at_or_below"}`

    set_number("prices.fuel_per_kwh", 0.01)
    expect json_field("economic_changeover") == `{"outdoor_c":null,"status":"unknown"}`
  })
}

test "with cheap enough fuel there's no changeover" with scenarios {
  with_example(() => {
    set_field("backup", `{"kind": "furnace", "efficiency": 1, "capacity_w": 5000}`)
    set_field("prices", `{"electricity_per_kwh": 0.4, "fuel_per_kwh": 0.04}`)
    set_hours("-25,12\n-10,390\n-8,200\n5,1420\n")
    expect run() == golden("small_furnace_with_cheap_fuel.txt")
    expect json_field("economic_changeover") == `{"outdoor_c":null,"status":"none"}`
  })
}

test "a furnace needs an efficiency that's a fraction, and a price for its fuel" with scenarios {
  with_example(() => {
    set_field("backup", `{"kind": "furnace", "efficiency": 92}`)
    set_field("prices", `{"electricity_per_kwh": 0.3, "fuel_per_kwh": 0.077}`)
    expect run() == refused(`s.json: "backup.efficiency": must be from 0.1 to 1`)
    set_number("backup.efficiency", 0.92)
    set_field("prices", `{"electricity_per_kwh": 0.3}`)
    expect run() == refused(`s.json: "prices.fuel_per_kwh": is needed for a furnace`)
  })
}

fn run_in_bands(width: Int, rows: Str) -> CommandResult {
  set_hours(rows)
  run("--band {width}")
}

test "bands fold the table of temperatures" with scenarios {
  with_example(() => {
    rows = "-23.4,4\n-21.2,9\n-19.2,22\n-16.4,48\n-14.2,83\n-11.6,149\n-4.4,412\n-1.2,633\n"
      + "0.8,701\n3.6,764\n6.2,731\n8.8,689\n11.2,672\n13.6,655\n20.4,512\n22.4,431\n"
    expect run_in_bands(5, rows) == golden("bands.txt")
  })
}

test "a band holds its start and not its end, and needs some hours" with scenarios {
  with_example(() => {
    rows = "4.96,1.25\n0,10\n-0.04,30\n-5,2.5\n-5,4.5\n5,7\n12,0\n-17,0\n2,0\n"
    expect run_in_bands(5, rows) == golden("bands_at_their_edges.txt")
  })
}

test "bands average the backup's heat and the unmet heat" with scenarios {
  with_example(() => {
    set_field(
      "backup",
      `{"kind": "furnace", "efficiency": 0.92, "capacity_w": 8000, "lockout_c": -5}`,
    )
    set_field("prices", `{"electricity_per_kwh": 0.3, "fuel_per_kwh": 0.09}`)
    rows = "-24.2,3\n-22.6,5\n-19.4,14\n-16.2,33\n-13.4,91\n"
      + "-11.8,127\n-4.6,402\n-0.6,655\n1.4,713\n4.2,771\n"
    expect run_in_bands(5, rows) == golden("bands_with_a_furnace.txt")
  })
}

test "a band can be one degree wide" with scenarios {
  with_example(() => {
    rows = "-11.8,5\n-11.2,10\n-0.8,11\n-0.4,6\n0.2,13\n0.6,4\n7.2,19\n"
    expect run_in_bands(1, rows) == golden("bands_of_one_degree.txt")
  })
}

test "an unsolved band has no figures, and the exit code says so" with scenarios {
  with_example(() => {
    shorten_compressor_map()
    expect run_in_bands(5, "-9.2,120\n-6.4,342\n10.8,506\n13.2,466\n")
      == golden("bands_with_unsolved_hours.txt", exit_code: 1)
  })
}

test "a band that spans groups has a line for each, so unsolved hours stay apart" with scenarios {
  with_example(() => {
    shorten_compressor_map()
    result = run_in_bands(25, "0,1350\n10,1380\n20,1900\n")
    lines = single_spaced(result.stdout)
    expect result.exit_code == 1
    expect lines.filter(line => line.starts_with("0 to 25 ")) == [
      "0 to 25 1350 4.25 ? ? ? ? ? ? unsolved: beyond the compressor map",
      "0 to 25 1380 1.75 1.7 42.0 9.29 2.37 3.91 0.00 pump alone",
      "0 to 25 1900 0.00 9.7 46.5 11.20 2.59 4.33 0.00 no demand",
    ]
  })
}

test "the band with the balance point has a line for each side of it" with scenarios {
  with_example(() => { expect run("--band 10") == golden("bands_across_groups.txt") })
}

test "with no hours, the table of bands has just its heading" with scenarios {
  with_example(() => {
    result = run_in_bands(5, each("", "5,0\n"))
    expect result.exit_code == 0 and split_off_table(result.stdout).0.is_empty()
  })
}

test "a band's width is a whole number from 1 to 50, even with --json" with scenarios {
  with_example(() => {
    for width in ["0", "2.5", "51", "-5", "five", "1e1", "99999999999999999999", ""] {
      for format in ["", "--json "] {
        result = run("{format}--band {width}")
        expect result.exit_code == 2 and result.stdout == ""
        expect result.stderr.lines()[0].contains("--band")
      }
    }
  })
}

test "bands change nothing in the JSON, and are in the help" with scenarios {
  with_example(() => {
    expect run("--json --band 50") == run_with_json()
    expect run_command("--help").stdout.contains("--band N")
  })
}

type Choice = Int where 0 <= it <= 3

// Changes to the example that between them reach every group and every kind of balance point.
data Variation {
  heat_loss: Choice,
  superheat: Choice,
  top: Choice,
  has_high_bottom: Bool,
  has_short_table: Bool,
}

fn Variation.heat_loss_w_k(self) -> F64 { [250.0, 80.0, 600.0, 1e6][@heat_loss] }
fn Variation.superheat_k(self) -> F64 { [3.0, 0.0, 5.0, 30.0][@superheat] }
fn Variation.top_c(self) -> F64 { [60.0, 42.0, 36.0, 30.0][@top] }

fn Variation.bottom_c(self) -> F64 {
  if @has_high_bottom { min(38.0, @top_c()) } else { 20.0 }
}

fn Variation.write_files(self) {
  set_number("house.heat_loss_w_k", @heat_loss_w_k())
  set_number("superheat_k", @superheat_k())
  (bottom_c, top_c) = (@bottom_c(), @top_c())
  set_envelope([
    (-25.0, bottom_c, 40.0),
    (-10.0, bottom_c, top_c),
    (10.0, bottom_c, top_c),
    (15.0, 30.0, top_c),
  ])
  if @has_short_table { shorten_refrigerant_table() }
}

fn expect_rules_of_row(row: PrintedRow, variation: Variation) {
  expect row.demand_w == variation.heat_loss_w_k() * max(17.0 - row.outdoor_c, 0.0)
  if row.cycle is some(cycle) {
    (evaporating_c, condensing_c) = (cycle["evaporating_c"], cycle["condensing_c"])
    top_c = 40.0 + (variation.top_c() - 40.0) * min((evaporating_c + 25.0) / 15.0, 1.0)
    expect row.compressor == "running"
    expect -25.0 <= evaporating_c <= 15.0 and 20.0 <= condensing_c <= top_c
    expect evaporating_c + variation.superheat_k() <= row.outdoor_c
    expect evaporating_c >= -10.0 or not variation.has_short_table
  } else {
    figure: F64? = if row.compressor == "off" { 0.0 } else { none }
    expect row.output_w == figure and row.electricity_w == figure
  }

  if row.demand_w > 0.0 and row.compressor == "unsolved" {
    expect row.group == "unsolved" and row.supply is none
    return
  }

  supply = row.supply else panic("only an unsolved row has no supply")
  backup_w = max(row.demand_w - (row.output_w else 0.0), 0.0)
  expect supply["backup_w"] == backup_w
  expect (supply["pump_heat_w"] + backup_w).is_near(row.demand_w, 1e-6)
  expect (supply["pump_electricity_w"] > 0.0) == (row.demand_w > 0.0 and row.cycle is not none)
  expect row.group
    == if row.demand_w == 0.0 {
      "no_demand"
    } else if backup_w > 0.0 {
      "backup_needed"
    } else {
      "pump_alone"
    }
}

fn expect_rules_of_balance_point(report: Printed) {
  point = report.balance_point
  if report.ranges.find_where(range => range.group == "pump_alone") is some(first) {
    below = report.ranges[..first].last_where(range => {
      range.group != "backup_needed" or range.reason is none
    })

    is_known = below?.group != "unsolved"
    expect point.status == if is_known { "found" } else { "at_or_below" }
    expect point.outdoor_c == report.ranges[first].from_c
  } else {
    is_known = report.ranges.all(range => range.group != "unsolved")
    expect point.status == if is_known { "never_keeps_up" } else { "unknown" }
    expect point.outdoor_c is none
  }

  for row in report.temperatures { expect groups_around(report, row) == [row.group] }
}

// The groups of the ranges that hold this row's temperature.
fn groups_around(report: Printed, row: PrintedRow) -> List<Text> {
  around = report.ranges.filter(
    range => (range.from_c else -300.0) <= row.outdoor_c <= (range.to_c else 1000.0)
  )
  around.map(range => range.group)
}

fn expect_rules_of_totals(report: Printed) {
  expect report.hours.size == 4 and report.hours.values().sum() == 8760.0
  for group, hours in report.hours {
    expect hours == report.temperatures.filter(row => row.group == group).sum(row => row.hours)
  }

  energy = report.energy
  accounted_kwh =
    energy["pump_heat_kwh"] + energy["backup_heat_kwh"] + energy["unsolved_demand_kwh"]
  expect accounted_kwh.is_near(energy["demand_kwh"], 1e-9 * energy["demand_kwh"])
}

fn expect_same_in_text(text: Str, report: Printed) {
  lines = single_spaced(text)
  for at, range in report.ranges { expect lines[3 + at].contains(range.group.replace("_", " ")) }
  for group, hours in report.hours { expect lines.has("{group.replace("_", " ")} {hours}") }

  for at, row in report.temperatures {
    figures = [row.output_w, row.electricity_w, row.supply?.get("backup_w")].map(
      figure => if figure is some(watts) { (watts / 1000.0).round_to(2).to_fixed(2) } else { "?" }
    )
    cells = lines[report.ranges.size + 6 + at].words().list()
    expect cells[0] == "{row.outdoor_c}" and cells[1] == "{row.hours}"
    expect cells[5] == figures[0] and cells[6] == figures[1] and cells[8] == figures[2]
    expect cells[9..].join(" ").starts_with(row.group.replace("_", " "))
  }

  energy = report.energy
  for (label, kwh) in [
    ("heat demand", energy["demand_kwh"]),
    ("met by the pump", energy["pump_heat_kwh"]),
    ("met by the backup", energy["backup_heat_kwh"]),
    ("unsolved", energy["unsolved_demand_kwh"]),
    ("electricity", energy["pump_electricity_kwh"] + energy["backup_heat_kwh"]),
    ("used by the pump", energy["pump_electricity_kwh"]),
    ("used by the backup", energy["backup_heat_kwh"]),
  ] {
    expect lines.has("{label} {kwh.round_to(1).to_fixed(1)}")
  }
}

// This goes by what's printed and nothing else, so it also covers how main joins the parts.
test "the rules hold in both printed reports" (variation: Variation) with scenarios {
  set_time_limit(120s)
  with_example(() => {
    variation.write_files()
    (as_text, as_json) = (run(), run_with_json())
    report = Printed.of(as_json)
    for row in report.temperatures { expect_rules_of_row(row, variation) }
    expect_rules_of_balance_point(report)
    expect_rules_of_totals(report)
    expect_same_in_text(as_text.stdout, report)

    exit_code = if report.hours["unsolved"] > 0.0 { 1 } else { 0 }
    expect as_text.exit_code == exit_code and as_json.exit_code == exit_code
  })
}

// Backups that between them are of both kinds, too small and large enough, and locked out or not.
data Offer { is_furnace: Bool, capacity: Choice, lockout: Choice, fuel_price: Choice }

const offer_efficiency = 0.8
const offer_electricity_price = 0.3

fn Offer.capacity_w(self) -> F64 { [1e12, 0.0, 3000.0, 8000.0][@capacity] }
fn Offer.lockout_c(self) -> F64 { [-100.0, -10.0, 2.05, 30.0][@lockout] }
fn Offer.fuel_per_kwh(self) -> F64 { [0.065, 0.0, 0.075, 0.2][@fuel_price] }

fn Offer.write_files(self) {
  set_field("backup", if @is_furnace { `{"kind": "furnace"}` } else { `{"kind": "electric"}` })
  set_number("backup.capacity_w", @capacity_w())
  set_number("backup.lockout_c", @lockout_c())
  set_number("prices.electricity_per_kwh", offer_electricity_price)
  if @is_furnace {
    set_number("backup.efficiency", offer_efficiency)
    set_number("prices.fuel_per_kwh", @fuel_per_kwh())
  }
}

// Works out a row's group and supply from what's printed for the pump with no `backup`.
fn Offer.model_row(self, plain: PrintedRow) -> PrintedRow {
  is_locked_out = plain.demand_w > 0.0 and plain.outdoor_c < @lockout_c()
  if plain.group == "unsolved" and not is_locked_out { return plain }

  output_w = plain.output_w else 0.0
  is_idle = is_locked_out or (@is_furnace and output_w < plain.demand_w)
  pump_w = if is_idle { 0.0 } else { min(output_w, plain.demand_w) }
  backup_w = min(plain.demand_w - pump_w, @capacity_w())
  running_share = if pump_w > 0.0 { pump_w / output_w } else { 0.0 }
  supply = Map<Text, F64>.of_pairs([
    ("pump_heat_w", pump_w),
    ("pump_electricity_w", (plain.electricity_w else 0.0) * running_share),
    ("backup_w", backup_w),
    ("unmet_w", plain.demand_w - pump_w - backup_w),
    ("fuel_w", if @is_furnace { backup_w / offer_efficiency } else { 0.0 }),
  ])

  PrintedRow { ..plain, supply, group: if is_locked_out { "backup_needed" } else { plain.group } }
}

// There has to be a row for each tenth of a degree at which the pump isn't off for the cold.
fn Offer.model_changeover(self, plain: [PrintedRow]) -> PrintedPoint? {
  if not @is_furnace { return none }
  for at, row in plain {
    if row.group != "pump_alone" { continue }
    (some(output_w), some(electricity_w)) = (row.output_w, row.electricity_w) else panic("it runs")
    if electricity_w * offer_electricity_price <= output_w / offer_efficiency * @fuel_per_kwh() {
      below = plain[..at].last_where(colder => colder.compressor != "off")
      status = if below?.compressor == "unsolved" { "at_or_below" } else { "found" }
      return PrintedPoint { status, outdoor_c: row.outdoor_c }
    }
  }

  status = if plain.any(row => row.group == "unsolved") { "unknown" } else { "none" }
  PrintedPoint { status, outdoor_c: none }
}

fn PrintedRow.supplied_w(self, name: Str) -> F64 {
  if @supply is some(supply) { supply[name] } else { 0.0 }
}

fn expect_close(printed: F64?, expected: F64) {
  expect printed is some(value) and value.is_near(expected, 1e-9 * expected)
}

fn Offer.expect_totals(self, report: Printed) {
  rows = report.temperatures.filter(row => row.hours > 0.0 and row.supply is not none)
  [pump, pump_electricity, backup, unmet, fuel] = [
    "pump_heat_w", "pump_electricity_w", "backup_w", "unmet_w", "fuel_w",
  ].map(name => rows.sum(row => row.supplied_w(name) * row.hours) / 1000.0)
    else panic("there are five")
  electricity = pump_electricity + if @is_furnace { 0.0 } else { backup }
  expect_close(report.energy["unmet_kwh"], unmet)
  expect_close(report.energy["fuel_kwh"], fuel)
  expect_close(
    report.energy["demand_kwh"],
    pump + backup + unmet + report.energy["unsolved_demand_kwh"],
  )
  expect_close(report.electricity_kwh, electricity)
  if pump + backup > 0.0 {
    expect_close(report.seasonal_cop, (pump + backup) / (electricity + fuel))
  } else {
    expect report.seasonal_cop is none
  }

  loads = rows.map(row => row.demand_w - row.supplied_w("pump_heat_w"))
  expect report.peak_backup_w == (loads.max() else 0.0)
  expect report.unmet_hours
    == rows.filter(row => row.supplied_w("unmet_w") > 0.0).sum(row => row.hours)

  cost = report.cost else panic("there are prices")
  heat_price = if @is_furnace {
    @fuel_per_kwh() / offer_efficiency
  } else {
    offer_electricity_price
  }

  expect_close(cost["electricity"], electricity * offer_electricity_price)
  expect_close(cost["fuel"], fuel * @fuel_per_kwh())
  expect_close(cost["total"], cost["electricity"] + cost["fuel"])
  expect_close(cost["backup_alone"], (pump + backup) * heat_price)
}

test "a backup and prices change the report as a plain model says" (
  variation: Variation,
  offer: Offer,
) with scenarios {
  set_time_limit(120s)
  with_example(() => {
    variation.write_files()
    var hours = ""
    for tenths in -255..=175 { hours += "{F64(tenths) / 10.0},{tenths.floor_mod(3)}\n" }
    set_hours(hours)
    plain = Printed.of(run_with_json())

    offer.write_files()
    result = run_with_json()
    report = Printed.of(result)
    expect report.temperatures.size == plain.temperatures.size
    for at, row in report.temperatures {
      expect row == offer.model_row(plain.temperatures[at])
      expect groups_around(report, row) == [row.group]
    }

    expect report.balance_point == plain.balance_point
    expect report.economic_changeover == offer.model_changeover(plain.temperatures)
    offer.expect_totals(report)

    has_unsolved = report.temperatures.any(row => row.group == "unsolved" and row.hours > 0.0)
    expect result.exit_code == if has_unsolved { 1 } else { 0 }
  })
}

fn model_average(rows: [PrintedRow], figure_of: fn(PrintedRow) -> F64?) -> F64? {
  var total = 0.0
  for row in rows { total += (try figure_of(row)) * row.hours }
  total / rows.sum(row => row.hours)
}

// A figure that's a hair from a tie may be rounded either way.
fn expect_cell(cell: Str, figure: F64?, places: Int, unit: F64 = 1.0) {
  if figure is some(value) {
    expect [-1e-9, 1e-9].any(
      hair => cell == (value / unit + hair).round_to(places).to_fixed(places)
    )
  } else {
    expect cell == "?"
  }
}

fn expect_figures_of_band(cells: [Text], rows: [PrintedRow], shows_unmet: Bool) {
  expect cells.size == if shows_unmet { 11 } else { 10 }
  expect cells[1] == "{rows.sum(row => row.hours)}"
  expect_cell(cells[2], model_average(rows, row => row.demand_w), 2, 1000.0)

  output_w = model_average(rows, row => row.output_w)
  electricity_w = model_average(rows, row => row.electricity_w)
  expect_cell(cells[5], output_w, 2, 1000.0)
  expect_cell(cells[6], electricity_w, 2, 1000.0)

  running = rows.filter(row => row.compressor == "running")
  if (output_w, electricity_w) is (some(output), some(electricity)) and not running.is_empty() {
    expect_cell(cells[3], model_average(running, row => row.cycle?.get("evaporating_c")), 1)
    expect_cell(cells[4], model_average(running, row => row.cycle?.get("condensing_c")), 1)
    expect_cell(cells[7], output / electricity, 2)
  } else {
    mark = if rows.all(row => row.compressor == "off") { "-" } else { "?" }
    expect cells[3] == mark and cells[4] == mark and cells[7] == mark
  }

  expect_cell(cells[8], model_average(rows, row => row.supply?.get("backup_w")), 2, 1000.0)
  if shows_unmet {
    expect_cell(cells[9], model_average(rows, row => row.supply?.get("unmet_w")), 2, 1000.0)
  }
}

test "bands change just that table, as a plain model says" (
  variation: Variation,
  offer: Offer?,
  width: Width,
) with scenarios {
  set_time_limit(120s)
  with_example(() => {
    variation.write_files()
    if offer is some(chosen) { chosen.write_files() }
    var hours = ""
    for halves in -60..=70 {
      hours += "{F64(halves) / 2.0},{F64(halves.floor_mod(7)) / 4.0}\n"
    }

    set_hours(hours)

    (plain, banded) = (run(), run("--band {width}"))
    (plain_table, plain_rest) = split_off_table(plain.stdout)
    (band_table, band_rest) = split_off_table(banded.stdout)
    expect band_rest == plain_rest and banded.exit_code == plain.exit_code and banded.stderr == ""

    // The figures come from the JSON, and each temperature's wording from the table with no bands.
    report = Printed.of(run_with_json())
    var model = Map<(Text, Text), List<PrintedRow>>()
    for at, row in report.temperatures {
      if row.hours == 0.0 { continue }
      var start = -100 * width
      while F64(start + width) <= row.outdoor_c { start += width }
      wording = plain_table[at].last() else panic("a line has cells")
      model.get_or_insert(("{start} to {start + width}", wording), []).push(row)
    }

    expect band_table.map(cells => (cells[0], cells[cells.size - 1])) == model.keys()
    for at, rows in model.values() {
      expect_figures_of_band(band_table[at], rows, offer is not none)
    }
  })
}
