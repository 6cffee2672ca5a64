// Finds the ranges of outdoor temperature in each group, and reads the balance point off them.
//
// This tries every tenth of a degree, whatever hours were given. A bisection would be quicker, but
// could miss a range, since the envelope can stop the compressor in mild weather as well as cold.
import ./backup { Backup }
import ./duty { Duty, Group, House, duty_at }
import ./heat_pump { HeatPump }
import ./quantities { Celsius }
import ./region { Side }
import ./solver { Obstacle }

// An outdoor temperature in tenths of a degree.
pub type Tenths = Int where coldest <= it <= warmest

pub const coldest = -2731
pub const warmest = 10_000

pub type BalancePoint =
  | at(Tenths, Limit)
  | at_or_below(Tenths, Doubt)  // This is only a bound, and the true one may be colder.
  | never_keeps_up
  | unknown  // The pump wasn't found to keep up, but some temperatures are unsolved.

// What happens just below a balance point that's known.
pub type Limit =
  | output    // The house loses more heat than the pump gives.
  | envelope  // The compressor is off.

// What happens just below one that's only a bound.
pub type Doubt =
  | unsolved           // It isn't known.
  | off_then_unsolved  // The compressor is off, all the way down to a range that isn't known.

// A group, with the reason for it.
pub type Regime = no_demand | pump_alone | falls_short | locked_out | off(Side) | unsolved(Obstacle)

// A range that includes both of its ends.
pub data Range { from: Tenths, to: Tenths, regime: Regime }

// The ranges are coldest first. They show a lockout, but the point is the pump's without one.
pub data Survey { point: BalancePoint, ranges: List<Range> }

// Nothing else about a backup changes the group of an hour.
pub const no_lockout = Backup {}

pub fn Survey.of(pump: HeatPump, house: House, backup: Backup) -> Survey {
  // The ranges cover the whole scale, and each is true of every tenth of a degree in it.
  claim are_ranges_of(result.ranges, pump, house, backup, warmest + 1)

  // The pump keeps up at the balance point, and at no tenth of a degree below it.
  claim if result.point is :at(point, _) | :at_or_below(point, _) {
    regime_at(pump, house, point) == :pump_alone
      and every colder in coldest..point { regime_at(pump, house, colder) != :pump_alone }
  }

  // That's where a listed range begins, unless the pump is locked out there.
  claim if result.point is :at(point, _) | :at_or_below(point, _)
      and not backup.locks_out_pump(celsius(point)) {
    any range in result.ranges { range.from == point and range.regime == :pump_alone }
  }

  // The limit or the doubt is what happens a tenth of a degree below it.
  claim if result.point is :at(point, limit) and point > coldest {
    below = regime_at(pump, house, point - 1)
    match limit {
      :output => below == :falls_short
      :envelope => below is :off(_)
    }
  }

  claim if result.point is :at_or_below(point, doubt) and point > coldest {
    below = regime_at(pump, house, point - 1)
    match doubt {
      :unsolved => below is :unsolved(_)
      :off_then_unsolved => below is :off(_)
    }
  }

  // It's only a bound just when nothing but "off" lies between it and an unsolved temperature.
  claim if result.point is :at(point, _) | :at_or_below(point, _) {
    (result.point is :at_or_below(_, _)) == is_above_unsolved(pump, house, point)
  }

  // It's said never to keep up only if every tenth of a degree with demand needs backup.
  claim if result.point is :never_keeps_up {
    every tenths in coldest..=warmest {
      regime_at(pump, house, tenths) is :falls_short | :off(_) | :no_demand
    }
  }

  // It's unknown only if the pump keeps up nowhere, and some temperature is unsolved.
  claim if result.point is :unknown {
    every tenths in coldest..=warmest { regime_at(pump, house, tenths) != :pump_alone }
  }

  claim if result.point is :unknown {
    any tenths in coldest..=warmest { regime_at(pump, house, tenths) is :unsolved(_) }
  }

  unlocked = find_ranges(pump, house, no_lockout)
  prove every range in unlocked { regime_at(pump, house, range.from) == range.regime }

  point = balance_point_of(pump, house, unlocked)
  if backup == no_lockout { return Survey { point, ranges: unlocked } }
  ranges = find_ranges(pump, house, backup)
  prove if point is :at(tenths, _) | :at_or_below(tenths, _)
      and not backup.locks_out_pump(celsius(tenths)) {
    listed_regime_at(pump, house, backup, tenths) == :pump_alone
      and (tenths == coldest or listed_regime_at(pump, house, backup, tenths - 1) != :pump_alone)
  }

  Survey { point, ranges }
}

// Whether a colder tenth of a degree is unsolved, with the compressor off at every one between.
pub spec fn is_above_unsolved(pump: HeatPump, house: House, point: Tenths) -> Bool {
  any colder in coldest..point {
    regime_at(pump, house, colder) is :unsolved(_)
      and every between in colder + 1..point { regime_at(pump, house, between) is :off(_) }
  }
}

proof fn celsius_rises(colder: Tenths, warmer: Tenths) {
  require colder <= warmer
  claim celsius(colder) <= celsius(warmer)
}

// Whether the ranges hold each tenth of a degree below `end` once, in order, under its own regime.
spec fn are_ranges_of(
  ranges: [Range],
  pump: HeatPump,
  house: House,
  backup: Backup,
  end: Int,
) -> Bool {
  (every tenths in coldest..end {
    any range in ranges { range.from <= tenths <= range.to }
  })
    and (every range in ranges { range.from <= range.to < end })
    and (every later in 0..ranges.size {
      every earlier in 0..later { ranges[earlier].to < ranges[later].from }
    })
    and (every at in 1..ranges.size {
      ranges[at - 1].to + 1 == ranges[at].from and ranges[at - 1].regime != ranges[at].regime
    })
    and every range in ranges {
      every tenths in range.from..=range.to {
        listed_regime_at(pump, house, backup, tenths) == range.regime
      }
    }
}

fn find_ranges(pump: HeatPump, house: House, backup: Backup) -> List<Range> {
  claim are_ranges_of(result, pump, house, backup, warmest + 1)

  // Only the last range can be without demand.
  claim every at in 1..result.size { result[at - 1].regime != :no_demand }

  var ranges = List<Range>()
  for tenths in coldest..warmest + 1 {
    invariant are_ranges_of(ranges, pump, house, backup, tenths)
    invariant if ranges.is_empty() {
      tenths == coldest
    } else {
      ranges[ranges.size - 1].to == tenths - 1
    }

    invariant if ranges.last() is some(last) and last.regime == :no_demand {
      celsius(last.to) >= house.no_demand_from_c()
    }

    if tenths > coldest {
      proof celsius_rises(tenths - 1, tenths)
    }

    regime = listed_regime_at(pump, house, backup, tenths)
    if ranges.last()?.regime == regime {
      ranges[ranges.size - 1].to = tenths
    } else {
      ranges.push(Range { from: tenths, to: tenths, regime })
    }
  }

  ranges
}

fn listed_regime_at(pump: HeatPump, house: House, backup: Backup, tenths: Tenths) -> Regime {
  claim (result == :no_demand) == (celsius(tenths) >= house.no_demand_from_c())

  // A lockout changes nothing but the temperatures below it that have demand.
  claim if celsius(tenths) < house.no_demand_from_c() and backup.locks_out_pump(celsius(tenths)) {
    result == :locked_out
  } else {
    result == regime_at(pump, house, tenths)
  }

  // It's the group and the reason that a row of hours at this temperature gets.
  claim if duty_at(pump, house, backup, celsius(tenths)) returns duty { is_regime_of(result, duty) }

  outdoor_c = celsius(tenths)
  if outdoor_c < house.no_demand_from_c() and backup.locks_out_pump(outdoor_c) {
    return :locked_out
  }

  regime_at(pump, house, tenths)
}

// This is with no lockout. Most of the scale has no demand, and needs no solving.
fn regime_at(pump: HeatPump, house: House, tenths: Tenths) -> Regime {
  claim (result == :no_demand) == (celsius(tenths) >= house.no_demand_from_c())
  claim if duty_at(pump, house, no_lockout, celsius(tenths)) returns duty {
    is_regime_of(result, duty)
  }

  outdoor_c = celsius(tenths)
  if outdoor_c >= house.no_demand_from_c() { return :no_demand }
  regime_of(duty_at(pump, house, no_lockout, outdoor_c))
}

spec fn is_regime_of(regime: Regime, duty: Duty) -> Bool {
  regime.group() == duty.group and (regime == :locked_out) == duty.is_locked_out and match regime {
    :no_demand | :locked_out => true
    :pump_alone | :falls_short => duty.operation is :running(_)
    :off(side) => duty.operation == :off(side)
    :unsolved(obstacle) => duty.operation == :unsolved(obstacle)
  }
}

fn balance_point_of(pump: HeatPump, house: House, ranges: [Range]) -> BalancePoint {
  first = ranges.find_where(range => range.regime == :pump_alone) else {
    return if ranges.any(range => range.regime is :unsolved(_)) {
      :unknown
    } else {
      :never_keeps_up
    }
  }

  // Below the coldest tenth, the air is too cold for any envelope.
  point = ranges[first].from
  match ranges.get(first - 1)?.regime {
    some(:falls_short) => :at(point, :output)
    some(:unsolved(_)) => :at_or_below(point, :unsolved)
    _ if is_only_bound(pump, house, point) => :at_or_below(point, :off_then_unsolved)
    else => :at(point, :envelope)
  }
}

// Whether the true balance point or changeover may be colder than the one that was found here.
pub fn is_only_bound(pump: HeatPump, house: House, point: Tenths) -> Bool {
  claim result == is_above_unsolved(pump, house, point)

  for tenths in reverse coldest..point {
    regime = regime_at(pump, house, tenths)
    if regime is not :off(_) { return regime is :unsolved(_) }
  }

  false
}

pub fn regime_of(duty: Duty) -> Regime {
  if duty.group == :no_demand { return :no_demand }
  if duty.is_locked_out { return :locked_out }
  match duty.operation {
    :running(_) => if duty.group == :pump_alone { :pump_alone } else { :falls_short }
    :off(side) => :off(side)
    :unsolved(obstacle) => :unsolved(obstacle)
  }
}

pub fn Regime.group(self) -> Group {
  match self {
    :no_demand => :no_demand
    :pump_alone => :pump_alone
    :falls_short | :locked_out | :off(_) => :backup_needed
    :unsolved(_) => :unsolved
  }
}

// This is none for the coldest range, which has no lower end.
pub fn Range.from_c(self) -> Celsius? {
  claim (result is none) == (@from == -2731)
  claim if result is some(degrees) { (degrees * 10.0 - F64(@from)).abs() <= 1e-9 }

  if @from == coldest { none } else { celsius(@from) }
}

// This is none for the warmest, which is the one with no demand.
pub fn Range.to_c(self) -> Celsius? {
  claim (result is none) == (@to == 10_000)
  claim if result is some(degrees) { (degrees * 10.0 - F64(@to)).abs() <= 1e-9 }

  if @to == warmest { none } else { celsius(@to) }
}

pub fn celsius(tenths: Tenths) -> Celsius {
  claim (result * 10.0 - F64(tenths)).abs() <= 1e-9

  F64(tenths) / 10.0
}
