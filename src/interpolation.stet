// Straight-line interpolation between the rows of a table. Nothing here extrapolates.
import ./quantities { Celsius }

// A range of temperatures that includes both ends. It's empty if `low` is above `high`.
pub data Span { low: F64, high: F64 }

pub fn Span.has(self, value: F64) -> Bool { @low <= value <= @high }

pub fn Span.is_empty(self) -> Bool { @low > @high }

pub fn Span.overlap(self, other: Span) -> Span {
  Span { low: max(@low, other.low), high: min(@high, other.high) }
}

// A sum of typed temperatures can miss its exact value by rounding, but by far less than this.
pub const snap_k = 1e-10

// Moves a value onto the end of the span that it has missed only by rounding.
pub fn Span.snap(self, value: F64) -> F64 {
  if @low - snap_k <= value < @low { return @low }
  if @high < value <= @high + snap_k { return @high }
  value
}

// A place in a table, `fraction` of the way from the row at `index` to the next one.
pub data Position { index: Size, fraction: F64 }

// Finds `value` among rows whose keys rise strictly. Returns none if it's beyond either end.
pub fn locate<T>(rows: [T], value: F64, key: fn(T) -> Celsius) -> Position? {
  require rows.size >= 2

  claim (result is not none) == (key(rows[0]) <= value <= key(rows[rows.size - 1]))
  claim if result is some(at) {
    at.index + 1 < rows.size
      and key(rows[at.index]) <= value <= key(rows[at.index + 1])
      and identical(at.fraction, fraction_of(value, key(rows[at.index]), key(rows[at.index + 1])))
  }

  if not (key(rows[0]) <= value <= key(rows[rows.size - 1])) { return none }
  index = rows[1..rows.size - 1].partition_point(row => key(row) <= value)
  Position { index, fraction: fraction_of(value, key(rows[index]), key(rows[index + 1])) }
}

// Returns how far `value` is along the way from `start` to `end`.
pub fn fraction_of(value: F64, start: F64, end: F64) -> F64 {
  claim if -1000.0 <= start <= value <= end <= 1000.0 and start < end { 0.0 <= result <= 1.0 }
  claim if -1000.0 <= start <= value <= end <= 1000.0 and start < end {
    (start + result * (end - start) - value).abs() <= 1e-10
  }

  (value - start) / (end - start)
}

// Returns the value that's `fraction` of the way from `start` to `end`. Rounding never takes it
// past either one, so a value between two that are in a table is in the table too.
pub fn blend(start: F64, end: F64, fraction: F64) -> F64 {
  spec is_in_range = start.abs() <= 1e9 and end.abs() <= 1e9 and 0.0 <= fraction <= 1.0
  claim if is_in_range { min(start, end) <= result <= max(start, end) }
  claim if is_in_range {
    (result - (start * (1.0 - fraction) + end * fraction)).abs()
      <= 1e-14 * (start.abs() + end.abs()) + 1e-14
  }

  if fraction == 1.0 { return end }
  min(max(start + (end - start) * fraction, min(start, end)), max(start, end))
}

// Returns a key that two neighboring rows share, if there is one.
pub fn repeated_key<T>(rows: [T], key: fn(T) -> F64) -> F64? {
  claim (result is none) == every index in 1..rows.size { key(rows[index - 1]) != key(rows[index]) }

  for index in 1..rows.size {
    if key(rows[index - 1]) == key(rows[index]) { return key(rows[index]) }
  }

  none
}

test "a value is located between its two rows, and nowhere beyond the ends" {
  keys = [0.0, 10.0, 30.0]
  expect locate(keys, 0.0, key => key) == Position { index: 0, fraction: 0.0 }
  expect locate(keys, 10.0, key => key) == Position { index: 1, fraction: 0.0 }
  expect locate(keys, 15.0, key => key) == Position { index: 1, fraction: 0.25 }
  expect locate(keys, 30.0, key => key) == Position { index: 1, fraction: 1.0 }
  expect locate(keys, each(-0.001, 30.001, F64.nan()), key => key) is none
}

test "a blend is exact at both ends" (start: i16, end: i16) {
  (first, last) = (F64(start) / 10.0, F64(end) / 10.0)
  expect blend(first, last, 0.0) == first
  expect blend(first, last, 1.0) == last
  expect blend(first, last, 0.5).is_near((first + last) / 2.0, 1e-9)
}

expect repeated_key([1.0, 2.0, 2.0], key => key) == 2.0
expect repeated_key([1.0, 2.0, 3.0], key => key) is none
