// Finds where a rising function crosses zero, without ever looking outside a span.
import ./interpolation { Span, blend }

pub type End = low | high

// If the crossing is outside the span, `past` names the end that it's beyond, and `at` is that end.
pub data Crossing { at: F64, past: End? = none }

// The search stops when `f` is within `tolerance` of zero, or when floats can't narrow it further.
// So if `f` may jump, the caller has to check the answer.
pub fn find_crossing<E>(span: Span, tolerance: F64, f: fn(F64) -> F64 fails E) -> Crossing {
  require -1e9 <= span.low <= span.high <= 1e9, tolerance >= 0.0

  // The crossing is put beyond an end only if `f` is still on the wrong side of zero there.
  claim if succeeds and result.past == :low {
    identical(result.at, span.low) and f(span.low) > tolerance
  }

  claim if succeeds and result.past == :high {
    identical(result.at, span.high) and f(span.high) < -tolerance
  }

  // It's inside the span whenever the ends are on either side of zero.
  claim if succeeds and f(span.low) <= 0.0 and f(span.high) >= 0.0 { result.past is none }

  // It only looks inside the span, so it succeeds if `f` does all along it.
  claim if succeeds { span.has(result.at) }
  claim if fails {
    any x: F64 { span.has(x) and f(x) fails }
  }

  var low = span.low, high = span.high, f_low = f(span.low), f_high = f(span.high)
  if f_low.abs() <= tolerance { return Crossing { at: low } }
  if f_high.abs() <= tolerance { return Crossing { at: high } }
  if f_low > 0.0 { return Crossing { at: low, past: :low } }
  if f_high < 0.0 { return Crossing { at: high, past: :high } }

  // Following the chord is quick on a smooth function. Halving on every other step makes sure that
  // the search ends on any function.
  var should_halve = false
  loop {
    invariant span.low <= low <= high <= span.high

    middle = blend(low, high, 0.5)
    if not (low < middle < high) { return Crossing { at: middle } }
    chord = blend(low, high, f_low / (f_low - f_high))
    guess = if not should_halve and low < chord < high { chord } else { middle }
    value = f(guess)
    if value.abs() <= tolerance { return Crossing { at: guess } }
    if value < 0.0 { (low, f_low) = (guess, value) } else { (high, f_high) = (guess, value) }
    should_halve = not should_halve
  }
}

// The same, for an answer that can't leave `allowed`. A crossing that's beyond an end of that is
// held there, and is past the span only if the place where it's held is.
pub fn find_held_crossing<E>(
  span: Span,
  allowed: Span,
  tolerance: F64,
  f: fn(F64) -> F64 fails E,
) -> Crossing {
  require -1e9 <= span.low <= span.high <= 1e9, allowed.low <= allowed.high, tolerance >= 0.0

  claim if succeeds and result.past == :low {
    result.at == span.low
      and allowed.low < span.low
      and (allowed.high < span.low or f(result.at) > tolerance)
  }

  claim if succeeds and result.past == :high {
    result.at == span.high
      and allowed.high > span.high
      and (allowed.low > span.high or f(result.at) < -tolerance)
  }

  claim if succeeds { span.has(result.at) }
  claim if fails {
    any x: F64 { span.has(x) and f(x) fails }
  }

  if allowed.high < span.low { return Crossing { at: span.low, past: :low } }
  if allowed.low > span.high { return Crossing { at: span.high, past: :high } }
  crossing = find_crossing(span.overlap(allowed), tolerance, f)
  is_held = (crossing.past == :low and allowed.low >= span.low)
    or (crossing.past == :high and allowed.high <= span.high)
  if is_held { Crossing { at: crossing.at } } else { crossing }
}

const zero_to_ten = Span { low: 0.0, high: 10.0 }

test "a crossing inside the span or on its end is found" {
  root = each(0.0, 0.001, 3.7, 10.0)
  crossing = find_crossing(zero_to_ten, 1e-9, x => x.exp() - root.exp())
  expect crossing.past is none and crossing.at.is_near(root, 1e-9)
}

test "a crossing outside the span is reported at the nearer end" {
  expect find_crossing(zero_to_ten, 1e-9, x => x + 1.0) == Crossing { at: 0.0, past: :low }
  expect find_crossing(zero_to_ten, 1e-9, x => x - 11.0) == Crossing { at: 10.0, past: :high }
}

test "the search ends at a jump" {
  crossing = find_crossing(zero_to_ten, 1e-9, x => if x < 4.0 { -1.0 } else { 1e9 })
  expect crossing.at.is_near(4.0, 1e-12)
}

test "the search stays inside the span, even if the function overflows" {
  crossing = find_crossing(zero_to_ten, 1e-9, x => (x - 4.0) * F64.max_value())
  expect crossing.at.is_near(4.0, 1e-12)
}

test "a crossing is held where it's allowed, even if that's outside the span" {
  (low, high, root, wanted) = each(
    (2.0, 8.0, 5.0, Crossing { at: 5.0 }),
    (2.0, 8.0, -1.0, Crossing { at: 2.0 }),
    (0.0, 10.0, 11.0, Crossing { at: 10.0 }),
    (2.0, 12.0, 11.0, Crossing { at: 10.0, past: :high }),
    (11.0, 12.0, 5.0, Crossing { at: 10.0, past: :high }),
    (-2.0, -1.0, 5.0, Crossing { at: 0.0, past: :low }),
  )

  expect find_held_crossing(zero_to_ten, Span { low, high }, 1e-9, x => x - root) == wanted
}
