// The heater that gives the heat that the pump doesn't.
import ./quantities { Amount, Celsius }

// An electric backup tops up the pump, and a furnace runs in its place.
pub type Kind = electric | furnace(Efficiency)

pub type Efficiency = F64 where 0.1 <= it <= 1.0, "must be from 0.1 to 1"

// What it takes to give this much heat, in the same unit.
pub fn Kind.electricity_for(self, heat: F64) -> F64 {
  if self is :electric { heat } else { 0.0 }
}

pub fn Kind.fuel_for(self, heat: F64) -> F64 {
  if self is :furnace(efficiency) { heat / efficiency } else { 0.0 }
}

// The defaults are for a system file with no `backup`: resistance heat of any size that's needed.
pub data Backup { kind: Kind = :electric, capacity_w: Amount? = none, lockout_c: Celsius? = none }

pub fn Backup.locks_out_pump(self, outdoor_c: Celsius) -> Bool {
  @lockout_c is some(lockout_c) and outdoor_c < lockout_c
}

// The heat that it gives when it's asked for this much.
pub fn Backup.heat_w(self, load_w: Amount) -> Amount {
  if @capacity_w is some(capacity_w) { min(load_w, capacity_w) } else { load_w }
}
