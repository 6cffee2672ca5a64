// The report for other programs. Numbers aren't rounded, and what isn't known is null.
import json { Json }
import ./balance { BalancePoint, Limit, Range }
import ./changeover { Changeover }
import ./duty { Group, Supply }
import ./findings { Findings }
import ./heat_pump { Cycle, HeatPump }
import ./quote { Cost }
import ./season { Energy, GroupHours, Line, Season }
import ./weather { Hours }

data Report {
  balance_point: BalancePointEntry,
  ranges: List<RangeEntry>,
  temperatures: List<TemperatureEntry>,
  hours: GroupHours,
  energy: Energy,
  electricity_kwh: F64,
  seasonal_cop: F64?,
  peak_backup_w: F64,
  unmet_hours: Hours,
  cost: Cost?,
  economic_changeover: ChangeoverEntry?,
}

data BalancePointEntry { status: Status, outdoor_c: F64? = none, limit: Limit? = none }

data ChangeoverEntry { outdoor_c: F64? = none, status: Status }

type Status =
  | found
  | at_or_below     // `outdoor_c` is only a bound.
  | never_keeps_up  // There's no balance point.
  | never_pays      // There's no changeover.
  | unknown

data RangeEntry { from_c: F64?, to_c: F64?, group: Group, reason: Text? }

data TemperatureEntry {
  outdoor_c: F64,
  hours: Hours,
  group: Group,
  demand_w: F64,
  compressor: CompressorState,
  reason: Text? = none,
  output_w: F64? = none,
  electricity_w: F64? = none,
  cop: F64? = none,
  cycle: Cycle? = none,
  supply: Supply?,
}

type CompressorState = running | off | unsolved

const locked_out_reason = "locked_out"

Report is Json { writes_null = true }
BalancePointEntry is Json { writes_null = true }
ChangeoverEntry is Json { writes_null = true }
Status is Json { never_pays as "none" }
RangeEntry is Json { writes_null = true }
TemperatureEntry is Json { writes_null = true }

pub fn render(findings: Findings) -> Text {
  claim json.means(result, report_of(findings))

  json.pretty(json.encode(report_of(findings))) + "\n"
}

fn report_of(findings: Findings) -> Report {
  claim shows_point(result.balance_point, findings.survey.point)
  claim result.ranges.size == findings.survey.ranges.size
    and every at, range in findings.survey.ranges { shows_range(result.ranges[at], range) }
  claim result.temperatures.size == findings.season.lines.size
    and every at, line in findings.season.lines {
      shows_line(result.temperatures[at], findings.installation.pump, line)
    }

  claim result.hours == findings.season.hours and identical(result.energy, findings.season.energy)
  claim identical(result.peak_backup_w, findings.season.peak_backup_w)
    and result.unmet_hours == findings.season.unmet_hours
  claim identical(result.cost, findings.cost)
  claim shows_changeover(result.economic_changeover, findings.changeover)
  claim identical(
    result.electricity_kwh,
    findings.season.energy.pump_electricity_kwh
      + if findings.installation.backup?.kind is some(:furnace(_)) {
        0.0
      } else {
        findings.season.energy.backup_heat_kwh
      },
  )

  Findings { installation, season, survey, cost, changeover } = findings
  kind = installation.backup_in_use().kind
  Report {
    balance_point: balance_point_entry(survey.point),
    ranges: survey.ranges.map(range => range_entry(range)),
    temperatures: season.lines.map(line => temperature_entry(installation.pump, line)),
    hours: season.hours,
    energy: season.energy,
    electricity_kwh: season.energy.electricity_kwh(kind),
    seasonal_cop: season.energy.seasonal_cop(kind),
    peak_backup_w: season.peak_backup_w,
    unmet_hours: season.unmet_hours,
    cost,
    economic_changeover: changeover.map(known => changeover_entry(known)),
  }
}

// A balance point that's only a bound is never "found", and only a pump that was solved everywhere
// "never keeps up".
spec fn shows_point(entry: BalancePointEntry, point: BalancePoint) -> Bool {
  (entry.status == :found) == (point is :at(_, _))
    and (entry.status == :at_or_below) == (point is :at_or_below(_, _))
    and (entry.status == :never_keeps_up) == (point is :never_keeps_up)
    and (entry.status == :unknown) == (point is :unknown)
    and (if point is :at(_, limit) { entry.limit == limit } else { entry.limit is none })
    and if point is :at(tenths, _) | :at_or_below(tenths, _) {
      identical(entry.outdoor_c, some(balance.celsius(tenths)))
    } else {
      entry.outdoor_c is none
    }
}

spec fn shows_changeover(shown: ChangeoverEntry?, changeover: Changeover?) -> Bool {
  entry = shown else return changeover is none
  changeover is not none
    and (entry.status == :found) == (changeover is some(:at(_)))
    and (entry.status == :at_or_below) == (changeover is some(:at_or_below(_)))
    and (entry.status == :never_pays) == (changeover is some(:never_pays))
    and (entry.status == :unknown) == (changeover is some(:unknown))
    and if changeover is some(:at(tenths) | :at_or_below(tenths)) {
      identical(entry.outdoor_c, some(balance.celsius(tenths)))
    } else {
      entry.outdoor_c is none
    }
}

spec fn shows_range(entry: RangeEntry, range: Range) -> Bool {
  entry.group == range.regime.group()
    and identical(entry.from_c, range.from_c())
    and identical(entry.to_c, range.to_c())
}

// A compressor that's off gives and uses nothing, and one that's unsolved has no figures.
spec fn shows_line(entry: TemperatureEntry, pump: HeatPump, line: Line) -> Bool {
  figures = (entry.output_w, entry.electricity_w)
  identical(entry.outdoor_c, line.duty.outdoor_c)
    and entry.hours == line.hours
    and entry.group == line.duty.group
    and identical(entry.demand_w, line.duty.demand_w)
    and identical(entry.supply, line.duty.supply)
    and match line.duty.operation {
      :running(cycle) => entry.compressor == :running
        and identical(entry.cycle, some(cycle))
        and identical(figures, (some(pump.output_w(cycle)), some(pump.electricity_w(cycle))))
      :off(_) => entry.compressor == :off
        and figures == (0.0, 0.0)
        and entry.cop is none
        and entry.cycle is none
      :unsolved(_) => entry.compressor == :unsolved
        and figures is (none, none)
        and entry.cop is none
        and entry.cycle is none
    }
}

fn balance_point_entry(point: BalancePoint) -> BalancePointEntry {
  match point {
    :at(tenths, limit) => BalancePointEntry {
      status: :found,
      outdoor_c: balance.celsius(tenths),
      limit,
    }
    :at_or_below(tenths, _) => BalancePointEntry {
      status: :at_or_below,
      outdoor_c: balance.celsius(tenths),
    }
    :never_keeps_up => BalancePointEntry { status: :never_keeps_up }
    :unknown => BalancePointEntry { status: :unknown }
  }
}

fn changeover_entry(point: Changeover) -> ChangeoverEntry {
  match point {
    :at(tenths) => ChangeoverEntry { status: :found, outdoor_c: balance.celsius(tenths) }
    :at_or_below(tenths) => ChangeoverEntry {
      status: :at_or_below,
      outdoor_c: balance.celsius(tenths),
    }
    :never_pays => ChangeoverEntry { status: :never_pays }
    :unknown => ChangeoverEntry { status: :unknown }
  }
}

fn range_entry(range: Range) -> RangeEntry {
  entry = RangeEntry { from_c: range.from_c(), to_c: range.to_c(), group: :no_demand, reason: none }
  match range.regime {
    :no_demand => entry
    :pump_alone => RangeEntry { ..entry, group: :pump_alone }
    :falls_short => RangeEntry { ..entry, group: :backup_needed }
    :locked_out => RangeEntry { ..entry, group: :backup_needed, reason: locked_out_reason }
    :off(side) => RangeEntry { ..entry, group: :backup_needed, reason: side.name }
    :unsolved(obstacle) => RangeEntry { ..entry, group: :unsolved, reason: obstacle.name }
  }
}

fn temperature_entry(pump: HeatPump, line: Line) -> TemperatureEntry {
  entry = TemperatureEntry {
    outdoor_c: line.duty.outdoor_c,
    hours: line.hours,
    group: line.duty.group,
    demand_w: line.duty.demand_w,
    compressor: :unsolved,
    supply: line.duty.supply,
  }

  unlocked = match line.duty.operation {
    :running(cycle) => TemperatureEntry {
      ..entry,
      compressor: :running,
      output_w: pump.output_w(cycle),
      electricity_w: pump.electricity_w(cycle),
      cop: pump.cop(cycle),
      cycle,
    }
    :off(side) => TemperatureEntry {
      ..entry,
      compressor: :off,
      reason: side.name,
      output_w: 0.0,
      electricity_w: 0.0,
    }
    :unsolved(obstacle) => TemperatureEntry { ..entry, reason: obstacle.name }
  }

  if not line.duty.is_locked_out { return unlocked }
  TemperatureEntry { ..unlocked, reason: locked_out_reason }
}
