// The quick search, which is one search inside another. For a trial evaporating temperature, the
// inner one finds the condensing temperature at which the indoor coil passes the heat that it's
// given. The outer one moves the evaporating temperature until the outdoor coil agrees too.
//
// Both stay within the tables, so a balance that's beyond them leaves the search stopped at their
// edge. And both take their mismatch to rise, so an odd row can mislead them.
part of solver

const no_limits = AirLimits {
  warmest_evaporating_c: F64.infinity(),
  coldest_condensing_c: -F64.infinity(),
}

// Makes one pass as if neither temperature could be held, and if need be another in which they can.
fn quick_search(pump: HeatPump, air: Air) -> Ending {
  claim if has_every_cycle(pump) { succeeds }
  claim if succeeds {
    is_true_to_tables(result, pump, air, AirLimits.of(pump, air))
  }

  // A bumpy map can have several balances, and the air's limits would change which one the search
  // meets. So they only come in if the balance that's found without them won't do.
  limits = AirLimits.of(pump, air)
  if free_balance(pump, air) is some(cycle)
      and cycle.evaporating_c <= limits.warmest_evaporating_c
      and cycle.condensing_c >= limits.coldest_condensing_c {
    return :inside(cycle)
  }

  quick_search_with_limits(pump, air, limits)
}

// The balance at which neither coil is held, if the tables have one.
fn free_balance(pump: HeatPump, air: Air) -> Cycle? {
  ending = quick_search_with_limits(pump, air, no_limits) catch _ { return none }
  if ending is :inside(cycle) { cycle } else { none }
}

// One pass over all that the tables cover, first in one span and then, if need be, in pieces.
fn quick_search_with_limits(pump: HeatPump, air: Air, limits: AirLimits) -> Ending {
  claim if has_every_cycle(pump) { succeeds }
  claim if succeeds { is_true_to_tables(result, pump, air, limits) }

  across = evaporating_span(pump)
  if across.is_empty() { fail Uncovered.refrigerant_table }
  var kept: Stop? = match quick_search_of_span(pump, air, limits, across) {
    some(:stopped(stop)) if stop.is_at_top_or_bottom() => stop
    some(ending) => return ending
    none => none
  }

  // It met a gap in the tables, or was stopped at their top or bottom. Either can hide a balance.
  for piece in split_evaporating_span(pump, air, limits) {
    ending = quick_search_of_span(pump, air, limits, piece) else continue
    :stopped(stop) = ending else return ending

    // Beside a steep edge there can be several stops. The compressor is off only if all say so.
    looks_off = kept is some(earlier) and not may_run(pump, limits, earlier)
    if kept is none or (looks_off and may_run(pump, limits, stop)) { kept = stop }
  }

  :stopped(kept else fail Uncovered.refrigerant_table)
}

fn Stop.is_at_top_or_bottom(self) -> Bool {
  @sides.has(:condensing_low) or @sides.has(:condensing_high)
}

// The outer search, over just these evaporating temperatures. Returns none if it meets one that has
// no cycle, or is stopped at an end of the span where the tables go on.
fn quick_search_of_span(pump: HeatPump, air: Air, limits: AirLimits, span: Span) -> Ending? {
  claim if has_every_cycle(pump) and is_part_of(span, evaporating_span(pump)) { succeeds }
  claim if has_every_cycle(pump) and identical(span, evaporating_span(pump)) {
    succeeds and result is not none
  }

  claim if succeeds and result is some(ending) { is_true_to_tables(ending, pump, air, limits) }

  allowed = Span { low: -F64.infinity(), high: limits.warmest_evaporating_c }
  evaporating = find_held_crossing(span, allowed, search_tolerance_w, trial_c => {
    condensing = find_condensing(pump, air, limits, trial_c)
    outdoor_mismatch_w(pump, air, pump.cycle_at(trial_c, condensing.at))
  }) catch :refrigerant_table {
    return none
  }

  across = evaporating_span(pump)
  if evaporating.past == :low and span.low != across.low { return none }
  if evaporating.past == :high and span.high != across.high { return none }

  condensing = find_condensing(pump, air, limits, evaporating.at)
  cycle = pump.cycle_at(evaporating.at, condensing.at)
  prove if evaporating.past == :low { is_stopped(pump, air, limits, cycle, :evaporating_low) }
  prove if evaporating.past == :high { is_stopped(pump, air, limits, cycle, :evaporating_high) }
  var sides = List<Side>()
  if evaporating.past == :low { sides.push(:evaporating_low) }
  if evaporating.past == :high { sides.push(:evaporating_high) }
  if condensing.past == :low { sides.push(:condensing_low) }
  if condensing.past == :high { sides.push(:condensing_high) }
  if sides.is_empty() { :inside(cycle) } else { :stopped(Stop { cycle, sides }) }
}

// The inner search.
fn find_condensing(pump: HeatPump, air: Air, limits: AirLimits, evaporating_c: F64) -> Crossing {
  claim if has_cycles_at(pump, evaporating_c) {
    succeeds and pump.cycle_at(evaporating_c, result.at) succeeds
  }

  claim if succeeds
      and result.past == :low
      and pump.cycle_at(evaporating_c, result.at) returns cycle {
    is_stopped(pump, air, limits, cycle, :condensing_low)
  }

  claim if succeeds
      and result.past == :high
      and pump.cycle_at(evaporating_c, result.at) returns cycle {
    is_stopped(pump, air, limits, cycle, :condensing_high)
  }

  span = condensing_span(pump, evaporating_c)
  if span.is_empty() { fail Uncovered.refrigerant_table }
  prove span.low.abs() <= 1000.0 and span.high.abs() <= 1000.0
  allowed = Span {
    low: coldest_condensing_c(pump, limits, evaporating_c, span),
    high: F64.infinity(),
  }

  prove if allowed.low > span.high { limits.coldest_condensing_c > span.high - 1e-9 }
  find_held_crossing(span, allowed, search_tolerance_w, trial_c => {
    indoor_mismatch_w(pump, air, pump.cycle_at(evaporating_c, trial_c))
  })
}
