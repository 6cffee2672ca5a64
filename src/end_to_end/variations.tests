// Changes to the example for tests to draw.
import ./edits { set_envelope, set_field, set_number, shorten_refrigerant_table }

pub type Choice = Int where 0 <= it <= 3

// Changes to the example that between them reach every group and every kind of balance point.
pub data Variation {
  heat_loss: Choice,
  superheat: Choice,
  top: Choice,
  has_high_bottom: Bool,
  has_short_table: Bool,
}

pub fn Variation.heat_loss_w_k(self) -> F64 { [250.0, 80.0, 600.0, 1e6][@heat_loss] }
pub fn Variation.superheat_k(self) -> F64 { [3.0, 0.0, 5.0, 30.0][@superheat] }
pub fn Variation.top_c(self) -> F64 { [60.0, 42.0, 36.0, 30.0][@top] }

pub fn Variation.bottom_c(self) -> F64 {
  if @has_high_bottom { min(38.0, @top_c()) } else { 20.0 }
}

pub fn Variation.write_files(self) {
  set_number("house.heat_loss_w_k", @heat_loss_w_k())
  set_number("superheat_k", @superheat_k())
  (bottom_c, top_c) = (@bottom_c(), @top_c())
  set_envelope([
    (-25.0, bottom_c, 40.0),
    (-10.0, bottom_c, top_c),
    (10.0, bottom_c, top_c),
    (15.0, 30.0, top_c),
  ])
  if @has_short_table { shorten_refrigerant_table() }
}

// Backups that between them are of both kinds, too small and large enough, and locked out or not.
pub data Offer { is_furnace: Bool, capacity: Choice, lockout: Choice, fuel_price: Choice }

pub const offer_efficiency = 0.8
pub const offer_electricity_price = 0.3

pub fn Offer.capacity_w(self) -> F64 { [1e12, 0.0, 3000.0, 8000.0][@capacity] }
pub fn Offer.lockout_c(self) -> F64 { [-100.0, -10.0, 2.05, 30.0][@lockout] }
pub fn Offer.fuel_per_kwh(self) -> F64 { [0.065, 0.0, 0.075, 0.2][@fuel_price] }

pub fn Offer.write_files(self) {
  set_field("backup", if @is_furnace { `{"kind": "furnace"}` } else { `{"kind": "electric"}` })
  set_number("backup.capacity_w", @capacity_w())
  set_number("backup.lockout_c", @lockout_c())
  set_number("prices.electricity_per_kwh", offer_electricity_price)
  if @is_furnace {
    set_number("backup.efficiency", offer_efficiency)
    set_number("prices.fuel_per_kwh", @fuel_per_kwh())
  }
}
