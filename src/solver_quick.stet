// The quick search, which is one search inside another. For a trial evaporating temperature, the
// inner one finds the condensing temperature at which the indoor coil passes the heat that it's
// given. The outer one moves the evaporating temperature until the outdoor coil agrees too.
//
// Both stay within the tables, so a balance that's beyond them leaves the search stopped at their
// edge. And both take their mismatch to rise, so an odd row can mislead them.
part of solver

const no_limits = AirLimits {
  warmest_evaporating_c: F64.infinity(),
  coldest_condensing_c: -F64.infinity(),
}

// Makes one pass as if neither temperature could be held, and if need be another in which they can.
fn quick_search(pump: HeatPump, air: Air) -> (Cycle, List<Side>) {
  claim if has_every_cycle(pump) { succeeds }
  claim if succeeds {
    identical(result.0, pump.cycle_at(result.0.evaporating_c, result.0.condensing_c))
  }

  claim if succeeds {
    every side in result.1 {
      is_stopped(pump, air, AirLimits.of(pump, air), result.0, side)
    }
  }

  // A bumpy map can have several balances, and the air's limits would change which one the search
  // meets. So they only come in if the balance that's found without them won't do.
  limits = AirLimits.of(pump, air)
  if free_balance(pump, air) is some(cycle)
      and cycle.evaporating_c <= limits.warmest_evaporating_c
      and cycle.condensing_c >= limits.coldest_condensing_c {
    return (cycle, [])
  }

  quick_search_with_limits(pump, air, limits)
}

// The balance at which neither coil is held, if the tables have one.
fn free_balance(pump: HeatPump, air: Air) -> Cycle? {
  (cycle, stops) = quick_search_with_limits(pump, air, no_limits) catch _ { return none }
  if stops.is_empty() { cycle } else { none }
}

// One pass over all that the tables cover, first in one span and then, if need be, in pieces.
fn quick_search_with_limits(pump: HeatPump, air: Air, limits: AirLimits) -> (Cycle, List<Side>) {
  claim if has_every_cycle(pump) { succeeds }
  claim if succeeds {
    identical(result.0, pump.cycle_at(result.0.evaporating_c, result.0.condensing_c))
  }

  claim if succeeds {
    every side in result.1 { is_stopped(pump, air, limits, result.0, side) }
  }

  across = evaporating_span(pump)
  if across.is_empty() { fail Uncovered.refrigerant_table }
  var ending = quick_search_of_span(pump, air, limits, across)
  if ending is some((cycle, stops))
      and not stops.has(:condensing_low)
      and not stops.has(:condensing_high) {
    return (cycle, stops)
  }

  // It met a gap in the tables, or was stopped at their top or bottom. Either can hide a balance.
  for piece in split_evaporating_span(pump, air, limits) {
    (cycle, stops) = quick_search_of_span(pump, air, limits, piece) else continue
    if stops.is_empty() { return (cycle, stops) }

    // Beside a steep edge there can be several stops. The compressor is off only if all say so.
    looks_off = ending is some((at, sides)) and not may_run(pump, limits, at, sides)
    if ending is none or (looks_off and may_run(pump, limits, cycle, stops)) {
      ending = (cycle, stops)
    }
  }

  ending else fail Uncovered.refrigerant_table
}

// The outer search, over just these evaporating temperatures. Returns none if it meets one that has
// no cycle, or is stopped at an end of the span where the tables go on.
fn quick_search_of_span(
  pump: HeatPump,
  air: Air,
  limits: AirLimits,
  span: Span,
) -> (Cycle, List<Side>)? {
  claim if has_every_cycle(pump) and is_part_of(span, evaporating_span(pump)) { succeeds }
  claim if has_every_cycle(pump) and identical(span, evaporating_span(pump)) {
    succeeds and result is not none
  }

  claim if succeeds and result is some((cycle, stops)) {
    identical(cycle, pump.cycle_at(cycle.evaporating_c, cycle.condensing_c))
      and every side in stops { is_stopped(pump, air, limits, cycle, side) }
  }

  allowed = Span { low: -F64.infinity(), high: limits.warmest_evaporating_c }
  evaporating = find_held_crossing(span, allowed, search_tolerance_w, trial_c => {
    condensing = find_condensing(pump, air, limits, trial_c)
    outdoor_mismatch_w(pump, air, pump.cycle_at(trial_c, condensing.at))
  }) catch :refrigerant_table {
    return none
  }

  across = evaporating_span(pump)
  if evaporating.past == :low and span.low != across.low { return none }
  if evaporating.past == :high and span.high != across.high { return none }

  condensing = find_condensing(pump, air, limits, evaporating.at)
  cycle = pump.cycle_at(evaporating.at, condensing.at)
  prove if evaporating.past == :low { is_stopped(pump, air, limits, cycle, :evaporating_low) }
  prove if evaporating.past == :high { is_stopped(pump, air, limits, cycle, :evaporating_high) }
  var stops = List<Side>()
  if evaporating.past == :low { stops.push(:evaporating_low) }
  if evaporating.past == :high { stops.push(:evaporating_high) }
  if condensing.past == :low { stops.push(:condensing_low) }
  if condensing.past == :high { stops.push(:condensing_high) }
  (cycle, stops)
}

// The inner search.
fn find_condensing(pump: HeatPump, air: Air, limits: AirLimits, evaporating_c: F64) -> Crossing {
  claim if has_cycles_at(pump, evaporating_c) {
    succeeds and pump.cycle_at(evaporating_c, result.at) succeeds
  }

  claim if succeeds
      and result.past == :low
      and pump.cycle_at(evaporating_c, result.at) returns cycle {
    is_stopped(pump, air, limits, cycle, :condensing_low)
  }

  claim if succeeds
      and result.past == :high
      and pump.cycle_at(evaporating_c, result.at) returns cycle {
    is_stopped(pump, air, limits, cycle, :condensing_high)
  }

  span = condensing_span(pump, evaporating_c)
  if span.is_empty() { fail Uncovered.refrigerant_table }
  prove span.low.abs() <= 1000.0 and span.high.abs() <= 1000.0
  allowed = Span {
    low: coldest_condensing_c(pump, limits, evaporating_c, span),
    high: F64.infinity(),
  }

  prove if allowed.low > span.high { limits.coldest_condensing_c > span.high - 1e-9 }
  find_held_crossing(span, allowed, search_tolerance_w, trial_c => {
    indoor_mismatch_w(pump, air, pump.cycle_at(evaporating_c, trial_c))
  })
}
