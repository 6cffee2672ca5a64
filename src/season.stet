// Adds up a heating season.
import ./backup { Backup, Kind }
import ./duty { Duty, Group, House, duty_at }
import ./heat_pump { HeatPump }
import ./quantities { Amount, watts_per_kilowatt }
import ./weather { Bin, Hours, merge_bins }

pub data Line { hours: Hours, duty: Duty }

pub data GroupHours { no_demand: Hours, pump_alone: Hours, backup_needed: Hours, unsolved: Hours }

// The demand is the sum of the pump's heat, the backup's, the unmet heat and the unsolved demand.
pub data Energy {
  demand_kwh: F64,
  pump_heat_kwh: F64,
  backup_heat_kwh: F64,
  unsolved_demand_kwh: F64,
  pump_electricity_kwh: F64,
  unmet_kwh: F64,
  fuel_kwh: F64,
}

// There's a line for each outdoor temperature, coldest first.
pub data Season {
  lines: List<Line>,
  hours: GroupHours,
  energy: Energy,
  peak_backup_w: F64,
  unmet_hours: Hours,
}

pub fn Season.of(pump: HeatPump, house: House, backup: Backup, bins: [Bin]) -> Season {
  // Every input hour lands in exactly one group.
  claim result.hours.no_demand
      + result.hours.pump_alone
      + result.hours.backup_needed
      + result.hours.unsolved
    == bins.sum(bin => bin.hours)
  claim every group: Group {
    result.hours.of(group)
      == result.lines.sum(line => if line.duty.group == group { line.hours } else { 0 })
  }

  // Each temperature's hours are judged at that temperature.
  claim result.lines.size == merge_bins(bins).size
  claim every at, bin in merge_bins(bins) {
    result.lines[at].hours == bin.hours
      and identical(result.lines[at].duty, duty_at(pump, house, backup, bin.outdoor_c))
  }

  claim is_total_of(result.energy, result.lines)
  claim is_peak_of(result.peak_backup_w, result.lines)
  claim result.unmet_hours == result.lines.sum(line => {
    if line.duty.supply is some(supply) and supply.unmet_w > 0.0 { line.hours } else { 0 }
  })

  lines = merge_bins(bins)
    .map(bin => Line { hours: bin.hours, duty: duty_at(pump, house, backup, bin.outdoor_c) })
  Season {
    lines,
    hours: count_hours(lines),
    energy: add_up_energy(lines),
    peak_backup_w: peak_backup_w(lines),
    unmet_hours: unmet_hours(lines),
  }
}

// Whether this is the largest backup load of any line that has hours, or 0 if none has a load.
spec fn is_peak_of(peak_w: F64, lines: [Line]) -> Bool {
  (every line in lines { line.hours <= 0 or line.duty.backup_load_w <= peak_w })
    and (peak_w == 0.0
      or any line in lines { line.hours > 0 and line.duty.backup_load_w == peak_w })
}

fn peak_backup_w(lines: [Line]) -> F64 {
  claim is_peak_of(result, lines)

  var peak_w: Amount = 0.0
  for line in lines {
    if line.hours > 0 { peak_w = max(peak_w, line.duty.backup_load_w) }
  }

  peak_w
}

fn unmet_hours(lines: [Line]) -> Hours {
  lines.sum(line => {
    if line.duty.supply is some(supply) and supply.unmet_w > 0.0 { line.hours } else { 0 }
  })
}

// Whether each total is the sum of its watts over the lines' hours. A line with no supply counts as
// unsolved demand, and as nobody's heat or electricity.
spec fn is_total_of(energy: Energy, lines: [Line]) -> Bool {
  identical(energy.demand_kwh, lines.sum(line => kwh(line, line.duty.demand_w)))
    and identical(energy.pump_heat_kwh, lines.sum(line => kwh(line, line.duty.supply?.pump_heat_w)))
    and identical(energy.backup_heat_kwh, lines.sum(line => kwh(line, line.duty.supply?.backup_w)))
    and identical(energy.unmet_kwh, lines.sum(line => kwh(line, line.duty.supply?.unmet_w)))
    and identical(energy.fuel_kwh, lines.sum(line => kwh(line, line.duty.supply?.fuel_w)))
    and identical(
      energy.pump_electricity_kwh,
      lines.sum(line => kwh(line, line.duty.supply?.pump_electricity_w)),
    )
    and identical(energy.unsolved_demand_kwh, lines.sum(line => if line.duty.supply is none {
      kwh(line, line.duty.demand_w)
    } else {
      0.0
    }))
}

spec fn kwh(line: Line, watts: F64?) -> F64 {
  if watts is some(known) { known * (F64(line.hours) / 1000.0) } else { 0.0 }
}

fn count_hours(lines: [Line]) -> GroupHours {
  GroupHours {
    no_demand: hours_in(lines, :no_demand),
    pump_alone: hours_in(lines, :pump_alone),
    backup_needed: hours_in(lines, :backup_needed),
    unsolved: hours_in(lines, :unsolved),
  }
}

fn hours_in(lines: [Line], group: Group) -> Hours {
  lines.sum(line => if line.duty.group == group { line.hours } else { 0 })
}

pub fn GroupHours.of(self, group: Group) -> Hours {
  match group {
    :no_demand => @no_demand
    :pump_alone => @pump_alone
    :backup_needed => @backup_needed
    :unsolved => @unsolved
  }
}

pub fn GroupHours.total(self) -> Hours { @no_demand + @pump_alone + @backup_needed + @unsolved }

fn add_up_energy(lines: [Line]) -> Energy {
  claim is_total_of(result, lines)

  Energy {
    demand_kwh: total_kwh(lines, duty => duty.demand_w),
    pump_heat_kwh: total_kwh(lines, duty => duty.supply?.pump_heat_w),
    backup_heat_kwh: total_kwh(lines, duty => duty.supply?.backup_w),
    unsolved_demand_kwh: total_kwh(lines, duty => if duty.supply is none {
      duty.demand_w
    } else {
      none
    }),
    pump_electricity_kwh: total_kwh(lines, duty => duty.supply?.pump_electricity_w),
    unmet_kwh: total_kwh(lines, duty => duty.supply?.unmet_w),
    fuel_kwh: total_kwh(lines, duty => duty.supply?.fuel_w),
  }
}

fn total_kwh(lines: [Line], watts_of: fn(Duty) -> F64?) -> F64 {
  lines.sum(line => {
    watts = watts_of(line.duty) else return 0.0
    watts * (F64(line.hours) / watts_per_kilowatt)
  })
}

// Resistance heat uses as much electricity as it gives heat, and a furnace uses none.
pub fn Energy.electricity_kwh(self, kind: Kind) -> F64 {
  claim identical(
    result,
    @pump_electricity_kwh + if kind is :electric { @backup_heat_kwh } else { 0.0 },
  )

  @pump_electricity_kwh + kind.electricity_for(@backup_heat_kwh)
}

pub fn Energy.delivered_kwh(self) -> F64 { @pump_heat_kwh + @backup_heat_kwh }

// The heat that's delivered for each unit of electricity or fuel. It's none if nothing was used.
pub fn Energy.seasonal_cop(self, kind: Kind) -> F64? {
  used_kwh = @electricity_kwh(kind) + @fuel_kwh
  if used_kwh == 0.0 { return none }
  @delivered_kwh() / used_kwh
}
