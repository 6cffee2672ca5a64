// The kinds of number that the input files hold. The ranges are far wider than any heat pump needs.
// They keep out NaN, and values whose products and quotients wouldn't be finite.

pub const absolute_zero_c = -273.15
pub const watts_per_kilowatt = 1000.0

// A little arithmetic on typed numbers is off by less than this share of their size. A limit allows
// for it, so that a value that's typed exactly on the limit is accepted.
pub const rounding_share = 1e-15

pub type Celsius = F64 where -273.15 <= it <= 1000.0, "must be from -273.15 to 1000"
pub type Positive = F64 where 1e-6 <= it <= 1e9, "must be from 0.000001 to 1000000000"
pub type NonNegative = F64 where 0.0 <= it <= 1e9, "must be from 0 to 1000000000"
pub type Signed = F64 where -1e9 <= it <= 1e9, "must be from -1000000000 to 1000000000"

// A size or a price, which has no limit but to be finite.
pub type Amount = F64 where 0.0 <= it <= F64.max_value(), "must be a finite number, 0 or more"

// An input that can't be used, with the reason in words for whoever wrote it.
pub data Invalid { message: Text }
