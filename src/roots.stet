// Finds where a function crosses zero, without ever looking outside a span.
import ./interpolation { Span, blend }

pub type End = low | high

// If the crossing is outside the span, `past` names the end that it's beyond, and `at` is that end.
pub data Crossing { at: F64, past: End? = none }

// This is for a function that rises, and goes by its sign at the two ends.
//
// The search stops when `f` is within `tolerance` of zero, or when floats can't narrow it further.
// So if `f` may jump, the caller has to check the answer.
pub fn find_crossing<E>(span: Span, tolerance: F64, f: fn(F64) -> F64 fails E) -> Crossing {
  require -1e9 <= span.low <= span.high <= 1e9, tolerance >= 0.0

  // The crossing is put beyond an end only if `f` is still on the wrong side of zero there.
  claim if succeeds and result.past == :low {
    identical(result.at, span.low) and f(span.low) > tolerance
  }

  claim if succeeds and result.past == :high {
    identical(result.at, span.high) and f(span.high) < -tolerance
  }

  // It's inside the span whenever the ends are on either side of zero.
  claim if succeeds and f(span.low) <= 0.0 and f(span.high) >= 0.0 { result.past is none }

  // It only looks inside the span, so it succeeds if `f` does all along it.
  claim if succeeds { span.has(result.at) }
  claim if fails {
    any x: F64 { span.has(x) and f(x) fails }
  }

  var low = span.low, high = span.high, f_low = f(span.low), f_high = f(span.high)
  if f_low.abs() <= tolerance { return Crossing { at: low } }
  if f_high.abs() <= tolerance { return Crossing { at: high } }
  if f_low > 0.0 { return Crossing { at: low, past: :low } }
  if f_high < 0.0 { return Crossing { at: high, past: :high } }

  // Following the chord is quick on a smooth function. Halving on every other step makes sure that
  // the search ends on any function.
  var should_halve = false
  loop {
    invariant span.low <= low <= high <= span.high

    middle = blend(low, high, 0.5)
    if not (low < middle < high) { return Crossing { at: middle } }
    chord = blend(low, high, f_low / (f_low - f_high))
    guess = if not should_halve and low < chord < high { chord } else { middle }
    value = f(guess)
    if value.abs() <= tolerance { return Crossing { at: guess } }
    if value < 0.0 { (low, f_low) = (guess, value) } else { (high, f_high) = (guess, value) }
    should_halve = not should_halve
  }
}

// The same, for an answer that can't leave `allowed`. A crossing that's beyond an end of that is
// held there, and is past the span only if the place where it's held is.
pub fn find_held_crossing<E>(
  span: Span,
  allowed: Span,
  tolerance: F64,
  f: fn(F64) -> F64 fails E,
) -> Crossing {
  require -1e9 <= span.low <= span.high <= 1e9, allowed.low <= allowed.high, tolerance >= 0.0

  claim if succeeds and result.past == :low {
    result.at == span.low
      and allowed.low < span.low
      and (allowed.high < span.low or f(result.at) > tolerance)
  }

  claim if succeeds and result.past == :high {
    result.at == span.high
      and allowed.high > span.high
      and (allowed.low > span.high or f(result.at) < -tolerance)
  }

  claim if succeeds { span.has(result.at) }
  claim if fails {
    any x: F64 { span.has(x) and f(x) fails }
  }

  if allowed.high < span.low { return Crossing { at: span.low, past: :low } }
  if allowed.low > span.high { return Crossing { at: span.high, past: :high } }
  crossing = find_crossing(span.overlap(allowed), tolerance, f)
  is_held = (crossing.past == :low and allowed.low >= span.low)
    or (crossing.past == :high and allowed.high <= span.high)
  if is_held { Crossing { at: crossing.at } } else { crossing }
}

pub data Zero { at: F64, is_rising: Bool }

// Finds the zeros of a function of any shape, by going along the span in steps of at most `step`.
// Two that are within one step can both be missed, and one that ends a step is listed twice.
pub fn find_zeros<E>(
  span: Span,
  step: F64,
  tolerance: F64,
  f: fn(F64) -> F64 fails E,
) -> List<Zero> {
  var zeros = List<Zero>()
  if span.is_empty() { return zeros }
  steps = 1 + (((span.high - span.low) / step).floor().to_int() else panic("a span is finite"))
  var low = span.low, f_low = f(span.low)
  for done in 1..=steps {
    high = blend(span.low, span.high, F64(done) / F64(steps))
    f_high = f(high)
    if min(f_low, f_high) <= tolerance and max(f_low, f_high) >= -tolerance {
      is_rising = f_low <= f_high
      crossing =
        find_crossing(Span { low, high }, tolerance, x => if is_rising { f(x) } else { -f(x) })
      zeros.push(Zero { at: crossing.at, is_rising })
    }

    (low, f_low) = (high, f_high)
  }

  zeros
}

const zero_to_ten = Span { low: 0.0, high: 10.0 }

test "a crossing inside the span or on its end is found" {
  root = each(0.0, 0.001, 3.7, 10.0)
  crossing = find_crossing(zero_to_ten, 1e-9, x => x.exp() - root.exp())
  expect crossing.past is none and crossing.at.is_near(root, 1e-9)
}

test "a crossing outside the span is reported at the nearer end" {
  expect find_crossing(zero_to_ten, 1e-9, x => x + 1.0) == Crossing { at: 0.0, past: :low }
  expect find_crossing(zero_to_ten, 1e-9, x => x - 11.0) == Crossing { at: 10.0, past: :high }
}

test "the search ends at a jump" {
  crossing = find_crossing(zero_to_ten, 1e-9, x => if x < 4.0 { -1.0 } else { 1e9 })
  expect crossing.at.is_near(4.0, 1e-12)
}

test "the search stays inside the span, even if the function overflows" {
  crossing = find_crossing(zero_to_ten, 1e-9, x => (x - 4.0) * F64.max_value())
  expect crossing.at.is_near(4.0, 1e-12)
}

test "a crossing is held where it's allowed, even if that's outside the span" {
  (low, high, root, wanted) = each(
    (2.0, 8.0, 5.0, Crossing { at: 5.0 }),
    (2.0, 8.0, -1.0, Crossing { at: 2.0 }),
    (0.0, 10.0, 11.0, Crossing { at: 10.0 }),
    (2.0, 12.0, 11.0, Crossing { at: 10.0, past: :high }),
    (11.0, 12.0, 5.0, Crossing { at: 10.0, past: :high }),
    (-2.0, -1.0, 5.0, Crossing { at: 0.0, past: :low }),
  )

  expect find_held_crossing(zero_to_ten, Span { low, high }, 1e-9, x => x - root) == wanted
}

test "zeros that are more than a step apart are all found, whichever way they cross" {
  first = each(0.0, 0.1, 3.33, 8.99)
  roots = [first, first + 0.26, 10.0]
  zeros = find_zeros(zero_to_ten, 0.25, 1e-9, x => (x - roots[0]) * (x - roots[1]) * (x - roots[2]))
  expect zeros.map(zero => zero.is_rising) == [true, false, true]
  for at, zero in zeros { expect zero.at.is_near(roots[at], 1e-6) }
}

test "a span of one point can hold a zero, and an empty one can't" {
  expect find_zeros(Span { low: 2.0, high: 2.0 }, 0.25, 1e-9, x => x - 2.0).size == 1
  expect find_zeros(Span { low: 2.0, high: 1.0 }, 0.25, 1e-9, _ => 0.0).is_empty()
}
