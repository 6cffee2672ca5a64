// An area on the chart of condensing against evaporating temperature. A compressor has two: the
// envelope in which it may run, and the outline of what its map covers.
import json { Json }
import ./interpolation { Span, blend, locate, repeated_key }
import ./quantities { Celsius, Invalid }

// The region's extent at one evaporating temperature. Straight edges join it to its neighbors.
pub data Section { evaporating_c: Celsius, min_condensing_c: Celsius, max_condensing_c: Celsius }
  where min_condensing_c <= max_condensing_c, "min_condensing_c is above max_condensing_c"

pub Section is Json

pub type Region { pub readonly sections: List<Section> } where sections.size >= 2
  // The sections are in order of rising evaporating temperature.
  claim every warmer in 0..@sections.size {
    every colder in 0..warmer {
      @sections[colder].evaporating_c < @sections[warmer].evaporating_c
    }
  }

pub type Side = evaporating_low | evaporating_high | condensing_low | condensing_high

// Two regions that share a sloping edge can differ along it by rounding.
const rounding_k = 1e-9

// `name` is what a refusal calls the region.
pub fn Region.new(name: Str, unsorted: [Section]) -> Region {
  claim if succeeds {
    identical(result.sections, unsorted.sorted_by(section => section.evaporating_c))
  }

  sections = unsorted.sorted_by(section => section.evaporating_c)
  if sections.size < 2 {
    fail Invalid { message: "{name} needs at least two evaporating temperatures" }
  }

  if repeated_key(sections, section => section.evaporating_c) is some(repeated) {
    fail Invalid { message: "{name} lists evaporating at {repeated} °C twice" }
  }

  Region { sections }
}

pub fn Region.evaporating(self) -> Span {
  claim every section in @sections { result.has(section.evaporating_c) }
  claim any section in @sections { section.evaporating_c == result.low }
  claim any section in @sections { section.evaporating_c == result.high }

  Span { low: @sections[0].evaporating_c, high: @sections[@sections.size - 1].evaporating_c }
}

// Returns none if the region doesn't reach this evaporating temperature.
pub fn Region.condensing_at(self, evaporating_c: F64) -> Span? {
  claim (result is not none)
    == (@sections[0].evaporating_c <= evaporating_c <= @sections[@sections.size - 1].evaporating_c)
  claim if result is some(span) {
    -273.15 <= span.low <= 1000.0 and -273.15 <= span.high <= 1000.0
  }

  // The edges run straight between the sections on either side.
  claim if result is some(span) {
    any at in 0..@sections.size - 1 {
      is_on_edges(span, @sections[at], @sections[at + 1], evaporating_c)
    }
  }

  at = try locate(@sections, evaporating_c, section => section.evaporating_c)
  (colder, warmer) = (@sections[at.index], @sections[at.index + 1])
  span = Span {
    low: blend(colder.min_condensing_c, warmer.min_condensing_c, at.fraction),
    high: blend(colder.max_condensing_c, warmer.max_condensing_c, at.fraction),
  }

  prove 0.0 <= at.fraction <= 1.0
  prove is_along(span.low, colder.min_condensing_c, warmer.min_condensing_c, at.fraction)
  prove is_along(span.high, colder.max_condensing_c, warmer.max_condensing_c, at.fraction)
  prove is_on_edges(span, colder, warmer, evaporating_c)
  span
}

// Whether the span's ends are on the lines that join two sections, apart from rounding.
spec fn is_on_edges(span: Span, colder: Section, warmer: Section, evaporating_c: F64) -> Bool {
  share = (evaporating_c - colder.evaporating_c) / (warmer.evaporating_c - colder.evaporating_c)
  colder.evaporating_c <= evaporating_c <= warmer.evaporating_c
    and is_along(span.low, colder.min_condensing_c, warmer.min_condensing_c, share)
    and is_along(span.high, colder.max_condensing_c, warmer.max_condensing_c, share)
}

spec fn is_along(value: F64, start: F64, end: F64, share: F64) -> Bool {
  (value - (start * (1.0 - share) + end * share)).abs() <= 1e-9
}

// A point on the edge is inside.
pub fn Region.has(self, evaporating_c: F64, condensing_c: F64) -> Bool {
  claim result
    == (@condensing_at(evaporating_c) is some(span) and span.low <= condensing_c <= span.high)

  @condensing_at(evaporating_c) is some(span) and span.has(condensing_c)
}

// Returns the side that the point is past, or none if it's inside. One that's above the top or
// below the bottom, exactly at either end, isn't past that end.
pub fn Region.side_past(self, evaporating_c: F64, condensing_c: F64) -> Side? {
  claim (result is none) == @has(evaporating_c, condensing_c)
  claim if evaporating_c < @evaporating().low { result == :evaporating_low }
  claim if evaporating_c > @evaporating().high { result == :evaporating_high }
  claim if @condensing_at(evaporating_c) is some(span) {
    (if condensing_c < span.low { result == :condensing_low })
      and (if condensing_c > span.high and condensing_c >= span.low { result == :condensing_high })
  }

  span = @condensing_at(evaporating_c) else {
    return if evaporating_c < @evaporating().low { :evaporating_low } else { :evaporating_high }
  }

  if span.has(condensing_c) { return none }
  if condensing_c < span.low { :condensing_low } else { :condensing_high }
}

// Whether the point is on or past this side of the region.
pub fn Region.ends_by(self, side: Side, evaporating_c: F64, condensing_c: F64) -> Bool {
  // A point that's inside by more than rounding is past no side.
  claim if result and @condensing_at(evaporating_c) is some(span) {
    evaporating_c == @evaporating().low
      or evaporating_c == @evaporating().high
      or condensing_c <= span.low + 1e-9
      or condensing_c >= span.high - 1e-9
  }

  // One is found to be past a side just when it's on or past that one.
  claim if side == :evaporating_low { result == (evaporating_c <= @evaporating().low) }
  claim if side == :evaporating_high { result == (evaporating_c >= @evaporating().high) }

  // The top and the bottom go on level past the ends, and allow for rounding.
  claim if @condensing_at(evaporating_c.clamp(@evaporating().low, @evaporating().high))
      is some(span) {
    (if side == :condensing_low { result == (condensing_c <= span.low + 1e-9) })
      and (if side == :condensing_high { result == (condensing_c >= span.high - 1e-9) })
  }

  evaporating = @evaporating()
  nearest_c = evaporating_c.clamp(evaporating.low, evaporating.high)
  condensing = @condensing_at(nearest_c) else panic("a region covers its own span")
  match side {
    :evaporating_low => evaporating_c <= evaporating.low
    :evaporating_high => evaporating_c >= evaporating.high
    :condensing_low => condensing_c <= condensing.low + rounding_k
    :condensing_high => condensing_c >= condensing.high - rounding_k
  }
}
