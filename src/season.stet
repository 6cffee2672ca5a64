// Adds up a heating season.
import ./duty { Duty, Group, House, duty_at }
import ./heat_pump { HeatPump }
import ./quantities { watts_per_kilowatt }
import ./weather { Bin, Hours, merge_bins }

pub data Line { hours: Hours, duty: Duty }

pub data GroupHours { no_demand: Hours, pump_alone: Hours, backup_needed: Hours, unsolved: Hours }

// The demand is the sum of the pump's heat, the backup's heat and the unsolved demand.
pub data Energy {
  demand_kwh: F64,
  pump_heat_kwh: F64,
  backup_heat_kwh: F64,
  unsolved_demand_kwh: F64,
  pump_electricity_kwh: F64,
}

// There's a line for each outdoor temperature, coldest first.
pub data Season { lines: List<Line>, hours: GroupHours, energy: Energy }

pub fn Season.of(pump: HeatPump, house: House, bins: [Bin]) -> Season {
  // Every input hour lands in exactly one group.
  claim result.hours.no_demand
      + result.hours.pump_alone
      + result.hours.backup_needed
      + result.hours.unsolved
    == bins.sum(bin => bin.hours)
  claim every group: Group {
    result.hours.of(group)
      == result.lines.sum(line => if line.duty.group == group { line.hours } else { 0 })
  }

  // Each temperature's hours are judged at that temperature.
  claim result.lines.size == merge_bins(bins).size
  claim every at, bin in merge_bins(bins) {
    result.lines[at].hours == bin.hours
      and identical(result.lines[at].duty, duty_at(pump, house, bin.outdoor_c))
  }

  claim is_total_of(result.energy, result.lines)

  lines = merge_bins(bins)
    .map(bin => Line { hours: bin.hours, duty: duty_at(pump, house, bin.outdoor_c) })
  Season { lines, hours: count_hours(lines), energy: add_up_energy(lines) }
}

// Whether each total is the sum of its watts over the lines' hours. A line with no supply counts as
// unsolved demand, and as nobody's heat or electricity.
spec fn is_total_of(energy: Energy, lines: [Line]) -> Bool {
  identical(energy.demand_kwh, lines.sum(line => kwh(line, line.duty.demand_w)))
    and identical(energy.pump_heat_kwh, lines.sum(line => kwh(line, line.duty.supply?.pump_heat_w)))
    and identical(energy.backup_heat_kwh, lines.sum(line => kwh(line, line.duty.supply?.backup_w)))
    and identical(
      energy.pump_electricity_kwh,
      lines.sum(line => kwh(line, line.duty.supply?.pump_electricity_w)),
    )
    and identical(energy.unsolved_demand_kwh, lines.sum(line => if line.duty.supply is none {
      kwh(line, line.duty.demand_w)
    } else {
      0.0
    }))
}

spec fn kwh(line: Line, watts: F64?) -> F64 {
  if watts is some(known) { known * (F64(line.hours) / 1000.0) } else { 0.0 }
}

fn count_hours(lines: [Line]) -> GroupHours {
  GroupHours {
    no_demand: hours_in(lines, :no_demand),
    pump_alone: hours_in(lines, :pump_alone),
    backup_needed: hours_in(lines, :backup_needed),
    unsolved: hours_in(lines, :unsolved),
  }
}

fn hours_in(lines: [Line], group: Group) -> Hours {
  lines.sum(line => if line.duty.group == group { line.hours } else { 0 })
}

pub fn GroupHours.of(self, group: Group) -> Hours {
  match group {
    :no_demand => @no_demand
    :pump_alone => @pump_alone
    :backup_needed => @backup_needed
    :unsolved => @unsolved
  }
}

pub fn GroupHours.total(self) -> Hours { @no_demand + @pump_alone + @backup_needed + @unsolved }

fn add_up_energy(lines: [Line]) -> Energy {
  claim is_total_of(result, lines)

  Energy {
    demand_kwh: total_kwh(lines, duty => duty.demand_w),
    pump_heat_kwh: total_kwh(lines, duty => duty.supply?.pump_heat_w),
    backup_heat_kwh: total_kwh(lines, duty => duty.supply?.backup_w),
    unsolved_demand_kwh: total_kwh(lines, duty => if duty.supply is none {
      duty.demand_w
    } else {
      none
    }),
    pump_electricity_kwh: total_kwh(lines, duty => duty.supply?.pump_electricity_w),
  }
}

fn total_kwh(lines: [Line], watts_of: fn(Duty) -> F64?) -> F64 {
  lines.sum(line => {
    watts = watts_of(line.duty) else return 0.0
    watts * (F64(line.hours) / watts_per_kilowatt)
  })
}

// The backup is resistance heat, so it uses as much electricity as it gives heat.
pub fn Energy.electricity_kwh(self) -> F64 {
  claim identical(result, @pump_electricity_kwh + @backup_heat_kwh)

  @pump_electricity_kwh + @backup_heat_kwh
}

// The heat for each unit of electricity, with the backup counted. It's none if nothing was used.
pub fn Energy.seasonal_cop(self) -> F64? {
  if @electricity_kwh() == 0.0 { return none }
  (@pump_heat_kwh + @backup_heat_kwh) / @electricity_kwh()
}
