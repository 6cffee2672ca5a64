// Finds the balance point, and the ranges of outdoor temperature on either side of it.
//
// This tries every tenth of a degree, whatever hours were given. A bisection would be quicker, but
// could miss a range, since the envelope can stop the compressor in mild weather as well as cold.
import ./duty { Duty, Group, House, duty_at }
import ./heat_pump { HeatPump }
import ./quantities { Celsius }
import ./region { Side }
import ./solver { Obstacle }

// An outdoor temperature in tenths of a degree.
pub type Tenths = Int where coldest <= it <= warmest

const coldest = -2731
const warmest = 10_000

pub type BalancePoint =
  | at(Tenths, Limit)
  | never_keeps_up
  | unknown  // The pump wasn't found to keep up, but some temperatures are unsolved.

// What happens just below the balance point.
pub type Limit =
  | output    // The house loses more heat than the pump gives.
  | envelope  // The compressor is off.
  | unsolved  // It isn't known, so the true balance point may be colder.

// A group, with the reason for it.
pub type Regime = no_demand | pump_alone | falls_short | off(Side) | unsolved(Obstacle)

// A range that includes both of its ends. The coldest has no `from_c`, and the warmest no `to_c`.
pub data Range { from_c: Celsius?, to_c: Celsius?, regime: Regime }

pub fn find_balance_point(pump: HeatPump, house: House) -> BalancePoint {
  // The pump keeps up at the balance point, and at no tenth of a degree below it.
  claim if result is :at(point, _) {
    group_at(pump, house, point) == :pump_alone
      and every colder in coldest..point { group_at(pump, house, colder) != :pump_alone }
  }

  // Its output or its envelope is named as the limit only if backup is needed just below.
  claim if result is :at(point, :output | :envelope) and point > coldest {
    group_at(pump, house, point - 1) == :backup_needed
  }

  // It's said never to keep up only if every tenth of a degree with demand needs backup.
  claim if result is :never_keeps_up {
    every tenths in coldest..=warmest {
      group_at(pump, house, tenths) is :backup_needed | :no_demand
    }
  }

  var limit = Limit.unsolved, has_unsolved = false
  for tenths in coldest..warmest + 1 {
    invariant every colder in coldest..tenths { group_at(pump, house, colder) != :pump_alone }
    invariant has_unsolved
      or every colder in coldest..tenths { group_at(pump, house, colder) != :unsolved }
    invariant limit == :unsolved
      or (tenths > coldest and group_at(pump, house, tenths - 1) == :backup_needed)

    if celsius(tenths) >= house.no_demand_from_c() {
      prove every warmer in tenths..warmest + 1 { celsius(warmer) >= celsius(tenths) }
      break
    }

    duty = duty_at(pump, house, celsius(tenths))
    if duty.group == :pump_alone { return :at(tenths, limit) }
    if duty.group == :unsolved { has_unsolved = true }
    limit = match duty.operation {
      :running(_) => :output
      :off(_) => :envelope
      :unsolved(_) => :unsolved
    }
  }

  if has_unsolved { :unknown } else { :never_keeps_up }
}

fn group_at(pump: HeatPump, house: House, tenths: Tenths) -> Group {
  duty_at(pump, house, celsius(tenths)).group
}

// Returns the ranges coldest first. The last is the one with no demand.
pub fn find_ranges(pump: HeatPump, house: House) -> List<Range> {
  var ranges = List<Range>()
  for tenths in coldest..=warmest {
    outdoor_c = celsius(tenths)
    regime = regime_of(duty_at(pump, house, outdoor_c))
    if ranges.last()?.regime != regime {
      ranges.push(Range {
        from_c: if ranges.is_empty() { none } else { outdoor_c },
        to_c: none,
        regime,
      })
    }

    if regime == :no_demand { break }
    ranges[ranges.size - 1].to_c = outdoor_c
  }

  ranges
}

pub fn regime_of(duty: Duty) -> Regime {
  if duty.group == :no_demand { return :no_demand }
  match duty.operation {
    :running(_) => if duty.group == :pump_alone { :pump_alone } else { :falls_short }
    :off(side) => :off(side)
    :unsolved(obstacle) => :unsolved(obstacle)
  }
}

pub fn celsius(tenths: Tenths) -> Celsius { F64(tenths) / 10.0 }
