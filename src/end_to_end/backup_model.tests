// Compares the JSON report with a plain model of the backup and prices.
import server/scenarios
import ./edits { set_hours }
import ./example { run_with_json, with_example }
import ./printed { Printed, PrintedPoint, PrintedRow, groups_around }
import ./variations { Offer, Variation, offer_efficiency, offer_electricity_price }

// Works out a row's group and supply from what's printed for the pump with no `backup`.
fn Offer.model_row(self, plain: PrintedRow) -> PrintedRow {
  is_locked_out = plain.demand_w > 0.0 and plain.outdoor_c < @lockout_c()
  if plain.group == "unsolved" and not is_locked_out { return plain }

  output_w = plain.output_w else 0.0
  is_idle = is_locked_out or (@is_furnace and output_w < plain.demand_w)
  pump_w = if is_idle { 0.0 } else { min(output_w, plain.demand_w) }
  backup_w = min(plain.demand_w - pump_w, @capacity_w())
  running_share = if pump_w > 0.0 { pump_w / output_w } else { 0.0 }
  supply = Map<Text, F64>.of_pairs([
    ("pump_heat_w", pump_w),
    ("pump_electricity_w", (plain.electricity_w else 0.0) * running_share),
    ("backup_w", backup_w),
    ("unmet_w", plain.demand_w - pump_w - backup_w),
    ("fuel_w", if @is_furnace { backup_w / offer_efficiency } else { 0.0 }),
  ])

  PrintedRow { ..plain, supply, group: if is_locked_out { "backup_needed" } else { plain.group } }
}

// There has to be a row for each tenth of a degree at which the pump isn't off for the cold.
fn Offer.model_changeover(self, plain: [PrintedRow]) -> PrintedPoint? {
  if not @is_furnace { return none }
  for at, row in plain {
    if row.group != "pump_alone" { continue }
    (some(output_w), some(electricity_w)) = (row.output_w, row.electricity_w) else panic("it runs")
    if electricity_w * offer_electricity_price <= output_w / offer_efficiency * @fuel_per_kwh() {
      below = plain[..at].last_where(colder => colder.compressor != "off")
      status = if below?.compressor == "unsolved" { "at_or_below" } else { "found" }
      return PrintedPoint { status, outdoor_c: row.outdoor_c }
    }
  }

  status = if plain.any(row => row.group == "unsolved") { "unknown" } else { "none" }
  PrintedPoint { status, outdoor_c: none }
}

fn PrintedRow.supplied_w(self, name: Str) -> F64 {
  if @supply is some(supply) { supply[name] } else { 0.0 }
}

fn expect_close(printed: F64?, expected: F64) {
  expect printed is some(value) and value.is_near(expected, 1e-9 * expected)
}

fn Offer.expect_totals(self, report: Printed) {
  rows = report.temperatures.filter(row => row.hours > 0.0 and row.supply is not none)
  [pump, pump_electricity, backup, unmet, fuel] = [
    "pump_heat_w", "pump_electricity_w", "backup_w", "unmet_w", "fuel_w",
  ].map(name => rows.sum(row => row.supplied_w(name) * row.hours) / 1000.0)
    else panic("there are five")
  electricity = pump_electricity + if @is_furnace { 0.0 } else { backup }
  expect_close(report.energy["unmet_kwh"], unmet)
  expect_close(report.energy["fuel_kwh"], fuel)
  expect_close(
    report.energy["demand_kwh"],
    pump + backup + unmet + report.energy["unsolved_demand_kwh"],
  )
  expect_close(report.electricity_kwh, electricity)
  if pump + backup > 0.0 {
    expect_close(report.seasonal_cop, (pump + backup) / (electricity + fuel))
  } else {
    expect report.seasonal_cop is none
  }

  loads = rows.map(row => row.demand_w - row.supplied_w("pump_heat_w"))
  expect report.peak_backup_w == (loads.max() else 0.0)
  expect report.unmet_hours
    == rows.filter(row => row.supplied_w("unmet_w") > 0.0).sum(row => row.hours)

  cost = report.cost else panic("there are prices")
  heat_price = if @is_furnace {
    @fuel_per_kwh() / offer_efficiency
  } else {
    offer_electricity_price
  }

  expect_close(cost["electricity"], electricity * offer_electricity_price)
  expect_close(cost["fuel"], fuel * @fuel_per_kwh())
  expect_close(cost["total"], cost["electricity"] + cost["fuel"])
  expect_close(cost["backup_alone"], (pump + backup) * heat_price)
}

test "a backup and prices change the report as a plain model says" (
  variation: Variation,
  offer: Offer,
) with scenarios {
  set_time_limit(120s)
  with_example(() => {
    variation.write_files()
    var hours = ""
    for tenths in -255..=175 { hours += "{F64(tenths) / 10.0},{tenths.floor_mod(3)}\n" }
    set_hours(hours)
    plain = Printed.of(run_with_json())

    offer.write_files()
    result = run_with_json()
    report = Printed.of(result)
    expect report.temperatures.size == plain.temperatures.size
    for at, row in report.temperatures {
      expect row == offer.model_row(plain.temperatures[at])
      expect groups_around(report, row) == [row.group]
    }

    expect report.balance_point == plain.balance_point
    expect report.economic_changeover == offer.model_changeover(plain.temperatures)
    offer.expect_totals(report)

    has_unsolved = report.temperatures.any(row => row.group == "unsolved" and row.hours > 0.0)
    expect result.exit_code == if has_unsolved { 1 } else { 0 }
  })
}
