// What a season's heat costs.
import ./backup { Kind }
import ./quantities { Amount }
import ./season { Energy }

// Only a furnace burns fuel, so any other backup has no price for it.
pub data Prices { electricity_per_kwh: Amount, fuel_per_kwh: Amount = 0.0 }

// `backup_alone` is for the same delivered heat, all from an unlimited backup of the same kind.
pub data Cost { electricity: F64, fuel: F64, total: F64, backup_alone: F64 }

pub fn Cost.of(energy: Energy, kind: Kind, prices: Prices) -> Cost {
  // Only what's used is paid for, so neither unsolved nor unmet heat has a price.
  claim identical(result.electricity, energy.electricity_kwh(kind) * prices.electricity_per_kwh)
  claim identical(result.fuel, energy.fuel_kwh * prices.fuel_per_kwh)
  claim identical(result.total, result.electricity + result.fuel)

  spec heat_kwh = energy.pump_heat_kwh + energy.backup_heat_kwh
  claim identical(result.backup_alone, match kind {
    :electric => heat_kwh * prices.electricity_per_kwh
    :furnace(efficiency) => heat_kwh / efficiency * prices.fuel_per_kwh
  })

  electricity = energy.electricity_kwh(kind) * prices.electricity_per_kwh
  fuel = energy.fuel_kwh * prices.fuel_per_kwh
  backup_alone = match kind {
    :electric => energy.delivered_kwh() * prices.electricity_per_kwh
    :furnace(_) => kind.fuel_for(energy.delivered_kwh()) * prices.fuel_per_kwh
  }

  Cost { electricity, fuel, total: electricity + fuel, backup_alone }
}
