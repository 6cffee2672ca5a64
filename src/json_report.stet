// The report for other programs. Numbers aren't rounded, and what isn't known is null.
import json { Json }
import ./balance { BalancePoint, Limit, Range, Survey }
import ./duty { Group, Supply }
import ./heat_pump { Cycle, HeatPump }
import ./season { Energy, GroupHours, Line, Season }
import ./weather { Hours }

data Report {
  balance_point: Balance,
  ranges: List<RangeEntry>,
  temperatures: List<TemperatureEntry>,
  hours: GroupHours,
  energy: Energy,
  electricity_kwh: F64,
  seasonal_cop: F64?,
}

data Balance { status: Status, outdoor_c: F64? = none, limit: Limit? = none }

// With `at_or_below`, `outdoor_c` is only an upper bound.
type Status = found | at_or_below | never_keeps_up | unknown

data RangeEntry { from_c: F64?, to_c: F64?, group: Group, reason: Text? }

data TemperatureEntry {
  outdoor_c: F64,
  hours: Hours,
  group: Group,
  demand_w: F64,
  compressor: CompressorState,
  reason: Text? = none,
  output_w: F64? = none,
  electricity_w: F64? = none,
  cop: F64? = none,
  cycle: Cycle? = none,
  supply: Supply?,
}

type CompressorState = running | off | unsolved

Report is Json { writes_null = true }
Balance is Json { writes_null = true }
RangeEntry is Json { writes_null = true }
TemperatureEntry is Json { writes_null = true }

pub fn render(pump: HeatPump, season: Season, survey: Survey) -> Text {
  report = Report {
    balance_point: balance_entry(survey.point),
    ranges: survey.ranges.map(range => range_entry(range)),
    temperatures: season.lines.map(line => temperature_entry(pump, line)),
    hours: season.hours,
    energy: season.energy,
    electricity_kwh: season.energy.electricity_kwh(),
    seasonal_cop: season.energy.seasonal_cop(),
  }

  json.pretty(json.encode(report)) + "\n"
}

fn balance_entry(point: BalancePoint) -> Balance {
  match point {
    :at(tenths, :unsolved) => Balance { status: :at_or_below, outdoor_c: balance.celsius(tenths) }
    :at(tenths, limit) => Balance { status: :found, outdoor_c: balance.celsius(tenths), limit }
    :never_keeps_up => Balance { status: :never_keeps_up }
    :unknown => Balance { status: :unknown }
  }
}

fn range_entry(range: Range) -> RangeEntry {
  entry = RangeEntry { from_c: range.from_c(), to_c: range.to_c(), group: :no_demand, reason: none }
  match range.regime {
    :no_demand => entry
    :pump_alone => RangeEntry { ..entry, group: :pump_alone }
    :falls_short => RangeEntry { ..entry, group: :backup_needed }
    :off(side) => RangeEntry { ..entry, group: :backup_needed, reason: side.name }
    :unsolved(obstacle) => RangeEntry { ..entry, group: :unsolved, reason: obstacle.name }
  }
}

fn temperature_entry(pump: HeatPump, line: Line) -> TemperatureEntry {
  entry = TemperatureEntry {
    outdoor_c: line.duty.outdoor_c,
    hours: line.hours,
    group: line.duty.group,
    demand_w: line.duty.demand_w,
    compressor: :unsolved,
    supply: line.duty.supply,
  }

  match line.duty.operation {
    :running(cycle) => TemperatureEntry {
      ..entry,
      compressor: :running,
      output_w: pump.output_w(cycle),
      electricity_w: pump.electricity_w(cycle),
      cop: pump.cop(cycle),
      cycle,
    }
    :off(side) => TemperatureEntry {
      ..entry,
      compressor: :off,
      reason: side.name,
      output_w: 0.0,
      electricity_w: 0.0,
    }
    :unsolved(obstacle) => TemperatureEntry { ..entry, reason: obstacle.name }
  }
}
