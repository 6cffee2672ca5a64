// Checks the rules on what's printed, over variations of the example.
import server/scenarios
import ./example { run, run_with_json, with_example }
import ./printed { Printed, PrintedRow, groups_around, single_spaced }
import ./variations { Variation }

fn expect_rules_of_row(row: PrintedRow, variation: Variation) {
  expect row.demand_w == variation.heat_loss_w_k() * max(17.0 - row.outdoor_c, 0.0)
  if row.cycle is some(cycle) {
    (evaporating_c, condensing_c) = (cycle["evaporating_c"], cycle["condensing_c"])
    top_c = 40.0 + (variation.top_c() - 40.0) * min((evaporating_c + 25.0) / 15.0, 1.0)
    expect row.compressor == "running"
    expect -25.0 <= evaporating_c <= 15.0 and 20.0 <= condensing_c <= top_c
    expect evaporating_c + variation.superheat_k() <= row.outdoor_c
    expect evaporating_c >= -10.0 or not variation.has_short_table
  } else {
    figure: F64? = if row.compressor == "off" { 0.0 } else { none }
    expect row.output_w == figure and row.electricity_w == figure
  }

  if row.demand_w > 0.0 and row.compressor == "unsolved" {
    expect row.group == "unsolved" and row.supply is none
    return
  }

  supply = row.supply else panic("only an unsolved row has no supply")
  backup_w = max(row.demand_w - (row.output_w else 0.0), 0.0)
  expect supply["backup_w"] == backup_w
  expect (supply["pump_heat_w"] + backup_w).is_near(row.demand_w, 1e-6)
  expect (supply["pump_electricity_w"] > 0.0) == (row.demand_w > 0.0 and row.cycle is not none)
  expect row.group
    == if row.demand_w == 0.0 {
      "no_demand"
    } else if backup_w > 0.0 {
      "backup_needed"
    } else {
      "pump_alone"
    }
}

fn expect_rules_of_balance_point(report: Printed) {
  point = report.balance_point
  if report.ranges.find_where(range => range.group == "pump_alone") is some(first) {
    below = report.ranges[..first].last_where(range => {
      range.group != "backup_needed" or range.reason is none
    })

    is_known = below?.group != "unsolved"
    expect point.status == if is_known { "found" } else { "at_or_below" }
    expect point.outdoor_c == report.ranges[first].from_c
  } else {
    is_known = report.ranges.all(range => range.group != "unsolved")
    expect point.status == if is_known { "never_keeps_up" } else { "unknown" }
    expect point.outdoor_c is none
  }

  for row in report.temperatures { expect groups_around(report, row) == [row.group] }
}

fn expect_rules_of_totals(report: Printed) {
  expect report.hours.size == 4 and report.hours.values().sum() == 8760.0
  for group, hours in report.hours {
    expect hours == report.temperatures.filter(row => row.group == group).sum(row => row.hours)
  }

  energy = report.energy
  accounted_kwh =
    energy["pump_heat_kwh"] + energy["backup_heat_kwh"] + energy["unsolved_demand_kwh"]
  expect accounted_kwh.is_near(energy["demand_kwh"], 1e-9 * energy["demand_kwh"])
}

fn expect_same_in_text(text: Str, report: Printed) {
  lines = single_spaced(text)
  for at, range in report.ranges { expect lines[3 + at].contains(range.group.replace("_", " ")) }
  for group, hours in report.hours { expect lines.has("{group.replace("_", " ")} {hours}") }

  for at, row in report.temperatures {
    figures = [row.output_w, row.electricity_w, row.supply?.get("backup_w")].map(
      figure => if figure is some(watts) { (watts / 1000.0).round_to(2).to_fixed(2) } else { "?" }
    )
    cells = lines[report.ranges.size + 6 + at].words().list()
    expect cells[0] == "{row.outdoor_c}" and cells[1] == "{row.hours}"
    expect cells[5] == figures[0] and cells[6] == figures[1] and cells[8] == figures[2]
    expect cells[9..].join(" ").starts_with(row.group.replace("_", " "))
  }

  energy = report.energy
  for (label, kwh) in [
    ("heat demand", energy["demand_kwh"]),
    ("met by the pump", energy["pump_heat_kwh"]),
    ("met by the backup", energy["backup_heat_kwh"]),
    ("unsolved", energy["unsolved_demand_kwh"]),
    ("electricity", energy["pump_electricity_kwh"] + energy["backup_heat_kwh"]),
    ("used by the pump", energy["pump_electricity_kwh"]),
    ("used by the backup", energy["backup_heat_kwh"]),
  ] {
    expect lines.has("{label} {kwh.round_to(1).to_fixed(1)}")
  }
}

// This goes by what's printed and nothing else, so it also covers how main joins the parts.
test "the rules hold in both printed reports" (variation: Variation) with scenarios {
  set_time_limit(120s)
  with_example(() => {
    variation.write_files()
    (as_text, as_json) = (run(), run_with_json())
    report = Printed.of(as_json)
    for row in report.temperatures { expect_rules_of_row(row, variation) }
    expect_rules_of_balance_point(report)
    expect_rules_of_totals(report)
    expect_same_in_text(as_text.stdout, report)

    exit_code = if report.hours["unsolved"] > 0.0 { 1 } else { 0 }
    expect as_text.exit_code == exit_code and as_json.exit_code == exit_code
  })
}
