// Finds the coldest outdoor temperature at which the pump is a better buy than a furnace.
//
// Like the balance point, this comes from trying every tenth of a degree, since the pump's COP
// needn't rise all the way. It takes no account of the furnace's lockout or capacity.
import ./backup { Efficiency }
import ./balance { Tenths, celsius, coldest, is_only_bound, no_lockout, warmest }
import ./duty { House, duty_at }
import ./heat_pump { HeatPump }
import ./quote { Prices }

pub type Changeover =
  | at(Tenths)
  | at_or_below(Tenths)  // Going colder, the first tenth of a degree that isn't off is unsolved.
  | never_pays
  | unknown  // The pump wasn't found to pay, but some temperatures are unsolved.

// Which one should heat the house.
type Choice = no_demand | pump | furnace | unsolved

// A COP comes from many steps of arithmetic, so costs that are equal can come out this far apart.
const tie_share = 1e-12

pub fn Changeover.of(
  pump: HeatPump,
  house: House,
  efficiency: Efficiency,
  prices: Prices,
) -> Changeover {
  // The pump pays at the changeover, and at no tenth of a degree below it.
  claim if result is :at(point) | :at_or_below(point) {
    choice_at(pump, house, efficiency, prices, point) == :pump and every colder in coldest..point {
      choice_at(pump, house, efficiency, prices, colder) != :pump
    }
  }

  // It's only a bound just when nothing but "off" lies between it and an unsolved temperature.
  claim if result is :at(point) | :at_or_below(point) {
    (result is :at_or_below(_)) == balance.is_above_unsolved(pump, house, point)
  }

  // There's none only if the furnace is the choice at every tenth of a degree with demand.
  claim if result is :never_pays {
    every tenths in coldest..=warmest {
      choice_at(pump, house, efficiency, prices, tenths) is :furnace | :no_demand
    }
  }

  // It's unknown only if the pump pays nowhere, and some temperature is unsolved.
  claim if result is :unknown {
    (every tenths in coldest..=warmest {
      choice_at(pump, house, efficiency, prices, tenths) != :pump
    })
      and any tenths in coldest..=warmest {
        choice_at(pump, house, efficiency, prices, tenths) == :unsolved
      }
  }

  var has_unsolved = false
  for tenths in coldest..warmest + 1 {
    invariant has_unsolved == any colder in coldest..tenths {
      choice_at(pump, house, efficiency, prices, colder) == :unsolved
    }

    match choice_at(pump, house, efficiency, prices, tenths) {
      :pump => return if is_only_bound(pump, house, tenths) {
        :at_or_below(tenths)
      } else {
        :at(tenths)
      }
      :unsolved => has_unsolved = true
      :furnace | :no_demand => {}
    }
  }

  if has_unsolved { :unknown } else { :never_pays }
}

fn choice_at(
  pump: HeatPump,
  house: House,
  efficiency: Efficiency,
  prices: Prices,
  tenths: Tenths,
) -> Choice {
  // It goes by the group that a row of hours at this temperature gets with no lockout.
  claim if duty_at(pump, house, no_lockout, celsius(tenths)) returns duty {
    (result == :no_demand) == (duty.group == :no_demand)
      and (result == :unsolved) == (duty.group == :unsolved)
      and (result == :pump)
        == (duty.group == :pump_alone
          and duty.operation is :running(cycle)
          and is_no_dearer(pump.cop(cycle), efficiency, prices))
  }

  outdoor_c = celsius(tenths)
  if outdoor_c >= house.no_demand_from_c() { return :no_demand }
  duty = duty_at(pump, house, no_lockout, outdoor_c)
  if duty.group == :unsolved { return :unsolved }
  pays = duty.group == :pump_alone
    and duty.operation is :running(cycle)
    and is_no_dearer(pump.cop(cycle), efficiency, prices)
  if pays { :pump } else { :furnace }
}

// Whether a kilowatt-hour of the pump's heat costs no more than one of the furnace's.
fn is_no_dearer(cop: F64, efficiency: Efficiency, prices: Prices) -> Bool {
  claim result
    == (prices.electricity_per_kwh / cop <= prices.fuel_per_kwh / efficiency * (1.0 + 1e-12))

  prices.electricity_per_kwh / cop <= prices.fuel_per_kwh / efficiency * (1.0 + tie_share)
}
