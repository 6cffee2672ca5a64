// The report for people.
part text_report_temperatures

import unicode { Align }
import ./backup { Kind }
import ./balance { BalancePoint, Range, Regime, Tenths }
import ./band { Band, Width, fold_into_bands }
import ./changeover { Changeover }
import ./duty { Group }
import ./findings { Findings }
import ./heat_pump { HeatPump }
import ./quantities { watts_per_kilowatt }
import ./quote { Cost }
import ./season { Energy, GroupHours, Line, Season }
import ./weather { Hours }

pub fn render(findings: Findings, band_width: Width?) -> Text {
  sections_of(findings, band_width).join("\n")
}

fn sections_of(findings: Findings, band_width: Width?) -> List<Text> {
  Findings { installation, season, survey, cost, changeover } = findings
  kind = installation.backup_in_use().kind
  shows_unmet = installation.backup is not none
  has_unsolved = season.hours.unsolved > 0
  var summary = headline(survey.point) + "\n"
  if changeover is some(point) { summary += changeover_line(point) + "\n" }
  var sections: List<Text> = [
    summary,
    range_table(survey.ranges),
    temperature_table(installation.pump, season.lines, band_width, shows_unmet),
    hours_table(season.hours),
    energy_table(season.energy, kind, shows_unmet, has_unsolved),
  ]

  if shows_unmet { sections.push(peak_line(season) + unmet_hours_line(season)) }
  if cost is some(known) { sections.push(cost_table(known, kind, has_unsolved)) }
  sections
}

// Bands change the third section, which is the table of temperatures, and no other.
pub proof fn bands_change_one_table(findings: Findings, width: Width) {
  claim if sections_of(findings, none) returns plain {
    if sections_of(findings, width) returns banded {
      banded.size == plain.size and every at in 0..plain.size { at == 2 or banded[at] == plain[at] }
    }
  }
}

fn headline(point: BalancePoint) -> Text {
  // What couldn't be solved is never worded as a known answer.
  claim if point is :unknown { result.starts_with("Balance point: unknown.") }
  claim if point is :never_keeps_up { result.starts_with("Balance point: none.") }
  claim if point is :at(tenths, _) {
    result.starts_with("Balance point: {fixed(balance.celsius(tenths), 1)} °C.")
  }

  claim if point is :at_or_below(tenths, _) {
    result.starts_with("Balance point: {fixed(balance.celsius(tenths), 1)} °C or colder.")
  }

  match point {
    :at(tenths, :output) => "Balance point: {degrees(tenths)} °C. "
      + "Below it the pump falls short, and backup is needed."
    :at(tenths, :envelope) => "Balance point: {degrees(tenths)} °C. "
      + "Below it the compressor is off, and backup is needed."
    :at_or_below(tenths, :unsolved) =>
      "Balance point: {degrees(tenths)} °C or colder. " + "Just below that is unsolved."
    :at_or_below(tenths, :off_then_unsolved) => "Balance point: {degrees(tenths)} °C or colder. "
      + "Just below that the compressor is off, and a colder range is unsolved."
    :never_keeps_up => "Balance point: none. Backup is needed whenever the house needs heat."
    :unknown =>
      "Balance point: unknown. The pump doesn't keep up at any temperature that was solved."
  }
}

fn changeover_line(point: Changeover) -> Text {
  match point {
    :at(tenths) => "Economic changeover: {degrees(tenths)} °C."
    :at_or_below(tenths) => "Economic changeover: {degrees(tenths)} °C or colder."
    :never_pays => "Economic changeover: none."
    :unknown => "Economic changeover: unknown."
  }
}

fn range_table(ranges: [Range]) -> Text {
  var rows: List<List<Text>> = [["Outdoor °C", "Group"]]
  for range in ranges {
    rows.push([describe_range(range), describe_regime(range.regime)])
  }

  unicode.format_table(rows, [])
}

fn describe_range(range: Range) -> Text {
  match (range.from_c(), range.to_c()) {
    (some(from_c), some(to_c)) => "{fixed(from_c, 1)} to {fixed(to_c, 1)}"
    (some(from_c), none) => "{fixed(from_c, 1)} and above"
    (none, some(to_c)) => "{fixed(to_c, 1)} and below"
    (none, none) => "any"
  }
}

table describe_regime(regime: Regime) -> Str {
  :no_demand                           => "no demand"
  :pump_alone                          => "pump alone"
  :falls_short                         => "backup needed"
  :locked_out                          => "backup needed: locked out"
  :off(:evaporating_low)               => "backup needed: off, evaporating too low"
  :off(:evaporating_high)              => "backup needed: off, evaporating too high"
  :off(:condensing_low)                => "backup needed: off, condensing too low"
  :off(:condensing_high)               => "backup needed: off, condensing too high"
  :unsolved(:beyond_compressor_map)    => "unsolved: beyond the compressor map"
  :unsolved(:beyond_refrigerant_table) => "unsolved: beyond the refrigerant table"
  :unsolved(:no_agreement)             => "unsolved: the parts don't agree"
  :unsolved(:impossible_cycle)         => "unsolved: impossible cycle, check the units"
}

// Whatever the reason, it follows the name of the group that the hours are counted in.
claim every regime: Regime { describe_regime(regime).starts_with(regime.group().label) }

fn hours_table(hours: GroupHours) -> Text {
  var rows: List<List<Text>> = [["Group", "Hours"]]
  for group in Group.all { rows.push([group.label, hours_text(hours.of(group))]) }
  rows.push(["total", hours_text(hours.total())])
  unicode.format_table(rows, [:left, :right])
}

fn energy_table(energy: Energy, kind: Kind, shows_unmet: Bool, has_unsolved: Bool) -> Text {
  var rows: List<List<Text>> = [
    ["Energy", "kWh"],
    ["heat demand", fixed(energy.demand_kwh, 1)],
    ["  met by the pump", fixed(energy.pump_heat_kwh, 1)],
    ["  met by the backup", fixed(energy.backup_heat_kwh, 1)],
  ]

  if shows_unmet { rows.push(["  unmet", fixed(energy.unmet_kwh, 1)]) }
  rows.append([
    ["  unsolved", fixed(energy.unsolved_demand_kwh, 1)],
    ["electricity", fixed(energy.electricity_kwh(kind), 1)],
    ["  used by the pump", fixed(energy.pump_electricity_kwh, 1)],
    ["  used by the backup", fixed(kind.electricity_for(energy.backup_heat_kwh), 1)],
  ])

  if kind is :furnace(_) { rows.push(["fuel", fixed(energy.fuel_kwh, 1)]) }
  var text = unicode.format_table(rows, [:left, :right])
  if energy.seasonal_cop(kind) is some(cop) {
    text += "\nSeasonal COP, with the backup: {fixed(cop, 2)}\n"
  }

  if has_unsolved {
    used = if kind is :furnace(_) { "electricity, the fuel" } else { "electricity" }
    text += "\nThe {used} and the COP leave out the unsolved hours.\n"
  }

  text
}

fn peak_line(season: Season) -> Text {
  claim if season.hours.unsolved > 0 { result.ends_with(" or more\n") }

  "Peak backup load: {kilowatts(season.peak_backup_w)} kW{or_more(season)}\n"
}

fn unmet_hours_line(season: Season) -> Text {
  claim if season.hours.unsolved > 0 { result.ends_with(" or more\n") }

  "Hours with unmet heat: {hours_text(season.unmet_hours)}{or_more(season)}\n"
}

// Unsolved hours may ask more of the backup than any that were solved.
fn or_more(season: Season) -> Str {
  if season.hours.unsolved > 0 { " or more" } else { "" }
}

fn cost_table(cost: Cost, kind: Kind, has_unsolved: Bool) -> Text {
  var rows: List<List<Text>> = [["Item", "Cost"], ["electricity", fixed(cost.electricity, 2)]]
  if kind is :furnace(_) { rows.push(["fuel", fixed(cost.fuel, 2)]) }
  rows.append([["total", fixed(cost.total, 2)], ["backup alone", fixed(cost.backup_alone, 2)]])

  var text = unicode.format_table(rows, [:left, :right])
  if has_unsolved { text += "\nThe costs leave out the unsolved hours.\n" }
  text
}

fn degrees(tenths: Tenths) -> Text { fixed(balance.celsius(tenths), 1) }

fn hours_text(hours: Hours) -> Text { hours.text().without_trailing_zeros() }

fn kilowatts(watts: F64) -> Text { fixed(watts / watts_per_kilowatt, 2) }

// Rounding first keeps a tiny negative number from printing as -0.0.
fn fixed(value: F64, places: Int) -> Text { value.round_to(places).to_fixed(places) }

expect fixed(-0.01, 1) == "0.0"
expect hours_text(100) == "100" and hours_text(0) == "0" and hours_text(0.25) == "0.25"
