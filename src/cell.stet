// A cell of a compressor's map, which is the area between two columns in which the same rows are
// read. The temperatures and the power are all linear along its top, along its bottom, and up the
// cell at any one evaporating temperature. So is any sum of them, which is what "linear" means
// here.
import ./interpolation { Span, blend, fraction_of }

pub data Point { evaporating_c: F64, condensing_c: F64, power_w: F64 }

// A straight line from one column to the next.
pub data Edge { colder: Point, warmer: Point }

// In a cut corner of the map, the two edges meet at one end.
pub data Cell { bottom: Edge, top: Edge }

pub fn Edge.at(self, evaporating_c: F64) -> Point {
  fraction = fraction_of(evaporating_c, @colder.evaporating_c, @warmer.evaporating_c)
  Point {
    evaporating_c,
    condensing_c: blend(@colder.condensing_c, @warmer.condensing_c, fraction),
    power_w: blend(@colder.power_w, @warmer.power_w, fraction),
  }
}

// The evaporating temperatures at which a linear function isn't negative on this edge.
pub fn Edge.span_where(self, linear: fn(Point) -> F64) -> Span {
  (low, high) = (@colder.evaporating_c, @warmer.evaporating_c)
  (at_low, at_high) = (linear(@colder), linear(@warmer))
  if at_low >= 0.0 and at_high >= 0.0 { return Span { low, high } }
  if at_low < 0.0 and at_high < 0.0 { return Span { low: high, high: low } }
  zero_c = blend(low, high, at_low / (at_low - at_high))
  if at_low < 0.0 { Span { low: zero_c, high } } else { Span { low, high: zero_c } }
}

// A linear function is at its least and at its greatest at corners.
pub fn Cell.any_corner(self, is_wanted: fn(Point) -> Bool) -> Bool {
  [@bottom.colder, @bottom.warmer, @top.colder, @top.warmer].any(is_wanted)
}

// The evaporating temperatures at which a linear function rises through zero on the way up the
// cell.
pub fn Cell.span_of_zero(self, linear: fn(Point) -> F64) -> Span {
  @bottom.span_where(point => -linear(point)).overlap(@top.span_where(linear))
}

// The condensing temperature at which it's zero, for an evaporating temperature in that span.
pub fn Cell.zero_at(self, evaporating_c: F64, linear: fn(Point) -> F64) -> F64 {
  (bottom, top) = (@bottom.at(evaporating_c), @top.at(evaporating_c))
  (at_bottom, at_top) = (linear(bottom), linear(top))

  // At an end of the span, rounding can leave the zero just outside the cell.
  if at_bottom >= 0.0 { return bottom.condensing_c }
  if at_top <= 0.0 { return top.condensing_c }
  blend(bottom.condensing_c, top.condensing_c, at_bottom / (at_bottom - at_top))
}

test "a zero is followed from where it enters a cell to where it leaves" {
  tip = Point { evaporating_c: 0.0, condensing_c: 30.0, power_w: 1000.0 }
  corner = Cell {
    bottom: Edge { colder: tip, warmer: Point { ..tip, evaporating_c: 10.0 } },
    top: Edge {
      colder: tip,
      warmer: Point { evaporating_c: 10.0, condensing_c: 50.0, power_w: 1400.0 },
    },
  }

  expect corner.span_of_zero(point => point.power_w - 1100.0) == Span { low: 2.5, high: 10.0 }
  expect corner.zero_at(each(2.5, 5.0, 10.0), point => point.power_w - 1100.0) == 35.0
  expect corner.span_of_zero(point => 1100.0 - point.power_w).is_empty()
  expect corner.span_of_zero(point => point.condensing_c - 50.1).is_empty()
}
