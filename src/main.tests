// These tests run the real main on a simulated machine, with the files in example/.
import server/scenarios { CommandResult, run_command, start_command, write_file }
import ./end_to_end/edits {
  set_envelope, set_field, set_hours, set_number, shorten_compressor_map, shorten_refrigerant_table,
}
import ./end_to_end/example {
  arguments, example_report, golden, refused, run, run_with_json, with_example,
}
import ./end_to_end/printed { Printed, PrintedPoint, PrintedRow, single_spaced, split_off_table }

test "the example's report" with scenarios {
  with_example(() => {
    expect run() == CommandResult { stdout: example_report.utf8_lossy() }
  })
}

test "an option that's given twice is refused, even with the same value" with scenarios {
  (extra, name) = each(
    ("--hours h2.csv", "--hours"),
    ("--hours=h.csv", "--hours"),
    ("--refrigerant r.csv", "--refrigerant"),
    ("--compressor c.csv", "--compressor"),
    ("--band 5 --band 5", "--band"),
    ("--json --json", "--json"),
  )

  with_example(() => {
    write_file("h2.csv", "outdoor_c,hours\n0,5\n")
    expect run(extra) == refused("{name} was given twice (see --help)")
  })
}

test "a reader that goes away ends the tool with 141" with scenarios {
  with_example(() => {
    process = start_command(arguments)
    process.close_output()
    expect process.wait_for_exit(1m) == 141
  })
}

fn run_in_bands(width: Int, rows: Str) -> CommandResult {
  set_hours(rows)
  run("--band {width}")
}

test "bands fold the table of temperatures" with scenarios {
  with_example(() => {
    rows = "-23.4,4\n-21.2,9\n-19.2,22\n-16.4,48\n-14.2,83\n-11.6,149\n-4.4,412\n-1.2,633\n"
      + "0.8,701\n3.6,764\n6.2,731\n8.8,689\n11.2,672\n13.6,655\n20.4,512\n22.4,431\n"
    expect run_in_bands(5, rows) == golden("bands.txt")
  })
}

test "a band holds its start and not its end, and needs some hours" with scenarios {
  with_example(() => {
    rows = "4.96,1.25\n0,10\n-0.04,30\n-5,2.5\n-5,4.5\n5,7\n12,0\n-17,0\n2,0\n"
    expect run_in_bands(5, rows) == golden("bands_at_their_edges.txt")
  })
}

test "bands average the backup's heat and the unmet heat" with scenarios {
  with_example(() => {
    set_field(
      "backup",
      `{"kind": "furnace", "efficiency": 0.92, "capacity_w": 8000, "lockout_c": -5}`,
    )
    set_field("prices", `{"electricity_per_kwh": 0.3, "fuel_per_kwh": 0.09}`)
    rows = "-24.2,3\n-22.6,5\n-19.4,14\n-16.2,33\n-13.4,91\n"
      + "-11.8,127\n-4.6,402\n-0.6,655\n1.4,713\n4.2,771\n"
    expect run_in_bands(5, rows) == golden("bands_with_a_furnace.txt")
  })
}

test "a band can be one degree wide" with scenarios {
  with_example(() => {
    rows = "-11.8,5\n-11.2,10\n-0.8,11\n-0.4,6\n0.2,13\n0.6,4\n7.2,19\n"
    expect run_in_bands(1, rows) == golden("bands_of_one_degree.txt")
  })
}

test "an unsolved band has no figures, and the exit code says so" with scenarios {
  with_example(() => {
    shorten_compressor_map()
    expect run_in_bands(5, "-9.2,120\n-6.4,342\n10.8,506\n13.2,466\n")
      == golden("bands_with_unsolved_hours.txt", exit_code: 1)
  })
}

test "a band that spans groups has a line for each, so unsolved hours stay apart" with scenarios {
  with_example(() => {
    shorten_compressor_map()
    result = run_in_bands(25, "0,1350\n10,1380\n20,1900\n")
    lines = single_spaced(result.stdout)
    expect result.exit_code == 1
    expect lines.filter(line => line.starts_with("0 to 25 ")) == [
      "0 to 25 1350 4.25 ? ? ? ? ? ? unsolved: beyond the compressor map",
      "0 to 25 1380 1.75 1.7 42.0 9.29 2.37 3.91 0.00 pump alone",
      "0 to 25 1900 0.00 9.7 46.5 11.20 2.59 4.33 0.00 no demand",
    ]
  })
}

test "the band with the balance point has a line for each side of it" with scenarios {
  with_example(() => { expect run("--band 10") == golden("bands_across_groups.txt") })
}

test "with no hours, the table of bands has just its heading" with scenarios {
  with_example(() => {
    result = run_in_bands(5, each("", "5,0\n"))
    expect result.exit_code == 0 and split_off_table(result.stdout).0.is_empty()
  })
}

test "a band's width is a whole number from 1 to 50, even with --json" with scenarios {
  with_example(() => {
    for width in ["0", "2.5", "51", "-5", "five", "1e1", "99999999999999999999", ""] {
      for format in ["", "--json "] {
        result = run("{format}--band {width}")
        expect result.exit_code == 2 and result.stdout == ""
        expect result.stderr.lines()[0].contains("--band")
      }
    }
  })
}

test "bands change nothing in the JSON, and are in the help" with scenarios {
  with_example(() => {
    expect run("--json --band 50") == run_with_json()
    expect run_command("--help").stdout.contains("--band N")
  })
}

type Choice = Int where 0 <= it <= 3

// Changes to the example that between them reach every group and every kind of balance point.
data Variation {
  heat_loss: Choice,
  superheat: Choice,
  top: Choice,
  has_high_bottom: Bool,
  has_short_table: Bool,
}

fn Variation.heat_loss_w_k(self) -> F64 { [250.0, 80.0, 600.0, 1e6][@heat_loss] }
fn Variation.superheat_k(self) -> F64 { [3.0, 0.0, 5.0, 30.0][@superheat] }
fn Variation.top_c(self) -> F64 { [60.0, 42.0, 36.0, 30.0][@top] }

fn Variation.bottom_c(self) -> F64 {
  if @has_high_bottom { min(38.0, @top_c()) } else { 20.0 }
}

fn Variation.write_files(self) {
  set_number("house.heat_loss_w_k", @heat_loss_w_k())
  set_number("superheat_k", @superheat_k())
  (bottom_c, top_c) = (@bottom_c(), @top_c())
  set_envelope([
    (-25.0, bottom_c, 40.0),
    (-10.0, bottom_c, top_c),
    (10.0, bottom_c, top_c),
    (15.0, 30.0, top_c),
  ])
  if @has_short_table { shorten_refrigerant_table() }
}

fn expect_rules_of_row(row: PrintedRow, variation: Variation) {
  expect row.demand_w == variation.heat_loss_w_k() * max(17.0 - row.outdoor_c, 0.0)
  if row.cycle is some(cycle) {
    (evaporating_c, condensing_c) = (cycle["evaporating_c"], cycle["condensing_c"])
    top_c = 40.0 + (variation.top_c() - 40.0) * min((evaporating_c + 25.0) / 15.0, 1.0)
    expect row.compressor == "running"
    expect -25.0 <= evaporating_c <= 15.0 and 20.0 <= condensing_c <= top_c
    expect evaporating_c + variation.superheat_k() <= row.outdoor_c
    expect evaporating_c >= -10.0 or not variation.has_short_table
  } else {
    figure: F64? = if row.compressor == "off" { 0.0 } else { none }
    expect row.output_w == figure and row.electricity_w == figure
  }

  if row.demand_w > 0.0 and row.compressor == "unsolved" {
    expect row.group == "unsolved" and row.supply is none
    return
  }

  supply = row.supply else panic("only an unsolved row has no supply")
  backup_w = max(row.demand_w - (row.output_w else 0.0), 0.0)
  expect supply["backup_w"] == backup_w
  expect (supply["pump_heat_w"] + backup_w).is_near(row.demand_w, 1e-6)
  expect (supply["pump_electricity_w"] > 0.0) == (row.demand_w > 0.0 and row.cycle is not none)
  expect row.group
    == if row.demand_w == 0.0 {
      "no_demand"
    } else if backup_w > 0.0 {
      "backup_needed"
    } else {
      "pump_alone"
    }
}

fn expect_rules_of_balance_point(report: Printed) {
  point = report.balance_point
  if report.ranges.find_where(range => range.group == "pump_alone") is some(first) {
    below = report.ranges[..first].last_where(range => {
      range.group != "backup_needed" or range.reason is none
    })

    is_known = below?.group != "unsolved"
    expect point.status == if is_known { "found" } else { "at_or_below" }
    expect point.outdoor_c == report.ranges[first].from_c
  } else {
    is_known = report.ranges.all(range => range.group != "unsolved")
    expect point.status == if is_known { "never_keeps_up" } else { "unknown" }
    expect point.outdoor_c is none
  }

  for row in report.temperatures { expect groups_around(report, row) == [row.group] }
}

// The groups of the ranges that hold this row's temperature.
fn groups_around(report: Printed, row: PrintedRow) -> List<Text> {
  around = report.ranges.filter(
    range => (range.from_c else -300.0) <= row.outdoor_c <= (range.to_c else 1000.0)
  )
  around.map(range => range.group)
}

fn expect_rules_of_totals(report: Printed) {
  expect report.hours.size == 4 and report.hours.values().sum() == 8760.0
  for group, hours in report.hours {
    expect hours == report.temperatures.filter(row => row.group == group).sum(row => row.hours)
  }

  energy = report.energy
  accounted_kwh =
    energy["pump_heat_kwh"] + energy["backup_heat_kwh"] + energy["unsolved_demand_kwh"]
  expect accounted_kwh.is_near(energy["demand_kwh"], 1e-9 * energy["demand_kwh"])
}

fn expect_same_in_text(text: Str, report: Printed) {
  lines = single_spaced(text)
  for at, range in report.ranges { expect lines[3 + at].contains(range.group.replace("_", " ")) }
  for group, hours in report.hours { expect lines.has("{group.replace("_", " ")} {hours}") }

  for at, row in report.temperatures {
    figures = [row.output_w, row.electricity_w, row.supply?.get("backup_w")].map(
      figure => if figure is some(watts) { (watts / 1000.0).round_to(2).to_fixed(2) } else { "?" }
    )
    cells = lines[report.ranges.size + 6 + at].words().list()
    expect cells[0] == "{row.outdoor_c}" and cells[1] == "{row.hours}"
    expect cells[5] == figures[0] and cells[6] == figures[1] and cells[8] == figures[2]
    expect cells[9..].join(" ").starts_with(row.group.replace("_", " "))
  }

  energy = report.energy
  for (label, kwh) in [
    ("heat demand", energy["demand_kwh"]),
    ("met by the pump", energy["pump_heat_kwh"]),
    ("met by the backup", energy["backup_heat_kwh"]),
    ("unsolved", energy["unsolved_demand_kwh"]),
    ("electricity", energy["pump_electricity_kwh"] + energy["backup_heat_kwh"]),
    ("used by the pump", energy["pump_electricity_kwh"]),
    ("used by the backup", energy["backup_heat_kwh"]),
  ] {
    expect lines.has("{label} {kwh.round_to(1).to_fixed(1)}")
  }
}

// This goes by what's printed and nothing else, so it also covers how main joins the parts.
test "the rules hold in both printed reports" (variation: Variation) with scenarios {
  set_time_limit(120s)
  with_example(() => {
    variation.write_files()
    (as_text, as_json) = (run(), run_with_json())
    report = Printed.of(as_json)
    for row in report.temperatures { expect_rules_of_row(row, variation) }
    expect_rules_of_balance_point(report)
    expect_rules_of_totals(report)
    expect_same_in_text(as_text.stdout, report)

    exit_code = if report.hours["unsolved"] > 0.0 { 1 } else { 0 }
    expect as_text.exit_code == exit_code and as_json.exit_code == exit_code
  })
}

// Backups that between them are of both kinds, too small and large enough, and locked out or not.
data Offer { is_furnace: Bool, capacity: Choice, lockout: Choice, fuel_price: Choice }

const offer_efficiency = 0.8
const offer_electricity_price = 0.3

fn Offer.capacity_w(self) -> F64 { [1e12, 0.0, 3000.0, 8000.0][@capacity] }
fn Offer.lockout_c(self) -> F64 { [-100.0, -10.0, 2.05, 30.0][@lockout] }
fn Offer.fuel_per_kwh(self) -> F64 { [0.065, 0.0, 0.075, 0.2][@fuel_price] }

fn Offer.write_files(self) {
  set_field("backup", if @is_furnace { `{"kind": "furnace"}` } else { `{"kind": "electric"}` })
  set_number("backup.capacity_w", @capacity_w())
  set_number("backup.lockout_c", @lockout_c())
  set_number("prices.electricity_per_kwh", offer_electricity_price)
  if @is_furnace {
    set_number("backup.efficiency", offer_efficiency)
    set_number("prices.fuel_per_kwh", @fuel_per_kwh())
  }
}

// Works out a row's group and supply from what's printed for the pump with no `backup`.
fn Offer.model_row(self, plain: PrintedRow) -> PrintedRow {
  is_locked_out = plain.demand_w > 0.0 and plain.outdoor_c < @lockout_c()
  if plain.group == "unsolved" and not is_locked_out { return plain }

  output_w = plain.output_w else 0.0
  is_idle = is_locked_out or (@is_furnace and output_w < plain.demand_w)
  pump_w = if is_idle { 0.0 } else { min(output_w, plain.demand_w) }
  backup_w = min(plain.demand_w - pump_w, @capacity_w())
  running_share = if pump_w > 0.0 { pump_w / output_w } else { 0.0 }
  supply = Map<Text, F64>.of_pairs([
    ("pump_heat_w", pump_w),
    ("pump_electricity_w", (plain.electricity_w else 0.0) * running_share),
    ("backup_w", backup_w),
    ("unmet_w", plain.demand_w - pump_w - backup_w),
    ("fuel_w", if @is_furnace { backup_w / offer_efficiency } else { 0.0 }),
  ])

  PrintedRow { ..plain, supply, group: if is_locked_out { "backup_needed" } else { plain.group } }
}

// There has to be a row for each tenth of a degree at which the pump isn't off for the cold.
fn Offer.model_changeover(self, plain: [PrintedRow]) -> PrintedPoint? {
  if not @is_furnace { return none }
  for at, row in plain {
    if row.group != "pump_alone" { continue }
    (some(output_w), some(electricity_w)) = (row.output_w, row.electricity_w) else panic("it runs")
    if electricity_w * offer_electricity_price <= output_w / offer_efficiency * @fuel_per_kwh() {
      below = plain[..at].last_where(colder => colder.compressor != "off")
      status = if below?.compressor == "unsolved" { "at_or_below" } else { "found" }
      return PrintedPoint { status, outdoor_c: row.outdoor_c }
    }
  }

  status = if plain.any(row => row.group == "unsolved") { "unknown" } else { "none" }
  PrintedPoint { status, outdoor_c: none }
}

fn PrintedRow.supplied_w(self, name: Str) -> F64 {
  if @supply is some(supply) { supply[name] } else { 0.0 }
}

fn expect_close(printed: F64?, expected: F64) {
  expect printed is some(value) and value.is_near(expected, 1e-9 * expected)
}

fn Offer.expect_totals(self, report: Printed) {
  rows = report.temperatures.filter(row => row.hours > 0.0 and row.supply is not none)
  [pump, pump_electricity, backup, unmet, fuel] = [
    "pump_heat_w", "pump_electricity_w", "backup_w", "unmet_w", "fuel_w",
  ].map(name => rows.sum(row => row.supplied_w(name) * row.hours) / 1000.0)
    else panic("there are five")
  electricity = pump_electricity + if @is_furnace { 0.0 } else { backup }
  expect_close(report.energy["unmet_kwh"], unmet)
  expect_close(report.energy["fuel_kwh"], fuel)
  expect_close(
    report.energy["demand_kwh"],
    pump + backup + unmet + report.energy["unsolved_demand_kwh"],
  )
  expect_close(report.electricity_kwh, electricity)
  if pump + backup > 0.0 {
    expect_close(report.seasonal_cop, (pump + backup) / (electricity + fuel))
  } else {
    expect report.seasonal_cop is none
  }

  loads = rows.map(row => row.demand_w - row.supplied_w("pump_heat_w"))
  expect report.peak_backup_w == (loads.max() else 0.0)
  expect report.unmet_hours
    == rows.filter(row => row.supplied_w("unmet_w") > 0.0).sum(row => row.hours)

  cost = report.cost else panic("there are prices")
  heat_price = if @is_furnace {
    @fuel_per_kwh() / offer_efficiency
  } else {
    offer_electricity_price
  }

  expect_close(cost["electricity"], electricity * offer_electricity_price)
  expect_close(cost["fuel"], fuel * @fuel_per_kwh())
  expect_close(cost["total"], cost["electricity"] + cost["fuel"])
  expect_close(cost["backup_alone"], (pump + backup) * heat_price)
}

test "a backup and prices change the report as a plain model says" (
  variation: Variation,
  offer: Offer,
) with scenarios {
  set_time_limit(120s)
  with_example(() => {
    variation.write_files()
    var hours = ""
    for tenths in -255..=175 { hours += "{F64(tenths) / 10.0},{tenths.floor_mod(3)}\n" }
    set_hours(hours)
    plain = Printed.of(run_with_json())

    offer.write_files()
    result = run_with_json()
    report = Printed.of(result)
    expect report.temperatures.size == plain.temperatures.size
    for at, row in report.temperatures {
      expect row == offer.model_row(plain.temperatures[at])
      expect groups_around(report, row) == [row.group]
    }

    expect report.balance_point == plain.balance_point
    expect report.economic_changeover == offer.model_changeover(plain.temperatures)
    offer.expect_totals(report)

    has_unsolved = report.temperatures.any(row => row.group == "unsolved" and row.hours > 0.0)
    expect result.exit_code == if has_unsolved { 1 } else { 0 }
  })
}

fn model_average(rows: [PrintedRow], figure_of: fn(PrintedRow) -> F64?) -> F64? {
  var total = 0.0
  for row in rows { total += (try figure_of(row)) * row.hours }
  total / rows.sum(row => row.hours)
}

// A figure that's a hair from a tie may be rounded either way.
fn expect_cell(cell: Str, figure: F64?, places: Int, unit: F64 = 1.0) {
  if figure is some(value) {
    expect [-1e-9, 1e-9].any(
      hair => cell == (value / unit + hair).round_to(places).to_fixed(places)
    )
  } else {
    expect cell == "?"
  }
}

fn expect_figures_of_band(cells: [Text], rows: [PrintedRow], shows_unmet: Bool) {
  expect cells.size == if shows_unmet { 11 } else { 10 }
  expect cells[1] == "{rows.sum(row => row.hours)}"
  expect_cell(cells[2], model_average(rows, row => row.demand_w), 2, 1000.0)

  output_w = model_average(rows, row => row.output_w)
  electricity_w = model_average(rows, row => row.electricity_w)
  expect_cell(cells[5], output_w, 2, 1000.0)
  expect_cell(cells[6], electricity_w, 2, 1000.0)

  running = rows.filter(row => row.compressor == "running")
  if (output_w, electricity_w) is (some(output), some(electricity)) and not running.is_empty() {
    expect_cell(cells[3], model_average(running, row => row.cycle?.get("evaporating_c")), 1)
    expect_cell(cells[4], model_average(running, row => row.cycle?.get("condensing_c")), 1)
    expect_cell(cells[7], output / electricity, 2)
  } else {
    mark = if rows.all(row => row.compressor == "off") { "-" } else { "?" }
    expect cells[3] == mark and cells[4] == mark and cells[7] == mark
  }

  expect_cell(cells[8], model_average(rows, row => row.supply?.get("backup_w")), 2, 1000.0)
  if shows_unmet {
    expect_cell(cells[9], model_average(rows, row => row.supply?.get("unmet_w")), 2, 1000.0)
  }
}

test "bands change just that table, as a plain model says" (
  variation: Variation,
  offer: Offer?,
  width: Width,
) with scenarios {
  set_time_limit(120s)
  with_example(() => {
    variation.write_files()
    if offer is some(chosen) { chosen.write_files() }
    var hours = ""
    for halves in -60..=70 {
      hours += "{F64(halves) / 2.0},{F64(halves.floor_mod(7)) / 4.0}\n"
    }

    set_hours(hours)

    (plain, banded) = (run(), run("--band {width}"))
    (plain_table, plain_rest) = split_off_table(plain.stdout)
    (band_table, band_rest) = split_off_table(banded.stdout)
    expect band_rest == plain_rest and banded.exit_code == plain.exit_code and banded.stderr == ""

    // The figures come from the JSON, and each temperature's wording from the table with no bands.
    report = Printed.of(run_with_json())
    var model = Map<(Text, Text), List<PrintedRow>>()
    for at, row in report.temperatures {
      if row.hours == 0.0 { continue }
      var start = -100 * width
      while F64(start + width) <= row.outdoor_c { start += width }
      wording = plain_table[at].last() else panic("a line has cells")
      model.get_or_insert(("{start} to {start + width}", wording), []).push(row)
    }

    expect band_table.map(cells => (cells[0], cells[cells.size - 1])) == model.keys()
    for at, rows in model.values() {
      expect_figures_of_band(band_table[at], rows, offer is not none)
    }
  })
}
