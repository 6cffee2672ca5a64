// The heater that gives the heat that the pump doesn't.
import ./quantities { Amount }

// The defaults are for a system file with no `backup`: resistance heat of any size that's needed.
pub data Backup { capacity_w: Amount? = none }

// The heat that it gives when it's asked for this much.
pub fn Backup.heat_w(self, load_w: Amount) -> Amount {
  if @capacity_w is some(capacity_w) { min(load_w, capacity_w) } else { load_w }
}
