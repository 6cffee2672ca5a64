// Finds the evaporating and condensing temperatures at which all of a heat pump's parts agree.
//
// There are two searches, one inside the other. For a trial evaporating temperature, the inner one
// finds the condensing temperature at which the indoor coil passes the heat that it's given. The
// outer one moves the evaporating temperature until the outdoor coil agrees too. Both stay within
// the tables, so a balance that's beyond them leaves the search stopped at their edge.
part solver_pieces, solver_terms

import ./heat_pump { Cycle, HeatPump, Uncovered }
import ./interpolation { Span }
import ./region { Side }
import ./roots { Crossing, End, find_crossing }

pub type Operation = running(Cycle) | off(Side) | unsolved(Obstacle)

pub type Obstacle =
  | beyond_compressor_map
  | beyond_refrigerant_table
  | no_agreement
  | impossible_cycle
  | superheat_too_high   // The vapor would leave the outdoor coil warmer than the outdoor air.
  | subcooling_too_high  // The liquid would leave the indoor coil colder than the indoor air.

// The temperatures of the air that enters each coil.
pub data Air { outdoor_c: F64, indoor_c: F64 }

// A cycle is accepted if each coil agrees with it this closely. The search aims much closer.
const agreement_w = 0.01
const search_tolerance_w = 1e-6

// The search keeps this far inside a limit that it has worked out, so rounding can't take it past.
const margin_k = 1e-9

pub fn solve(pump: HeatPump, air: Air) -> Operation {
  // The compressor only runs inside its envelope.
  claim if result is :running(cycle) { pump.envelope.has(cycle.evaporating_c, cycle.condensing_c) }

  // A running cycle is the one that the tables give, and each coil passes its heat to within 0.01
  // W.
  claim if result is :running(cycle) {
    identical(cycle, pump.cycle_at(cycle.evaporating_c, cycle.condensing_c))
  }

  claim if result is :running(cycle) {
    from_outdoors_w = pump.outdoor_coil.conductance_w_k() * (air.outdoor_c - cycle.evaporating_c)
    to_indoors_w = pump.indoor_coil.conductance_w_k() * (cycle.condensing_c - air.indoor_c)
    (cycle.absorbed_w - from_outdoors_w).abs() <= 0.01
      and (to_indoors_w - (cycle.absorbed_w + cycle.compressor_w)).abs() <= 0.01
  }

  // It's a possible cycle, and neither coil takes the refrigerant past the temperature of its air.
  claim if result is :running(cycle) {
    cycle.is_possible()
      and cycle.evaporating_c + pump.superheat_k <= air.outdoor_c
      and cycle.condensing_c - pump.subcooling_k >= air.indoor_c
  }

  // Air that's no warmer than the coldest allowed refrigerant can't heat it.
  spec is_too_cold = air.outdoor_c <= pump.envelope.evaporating().low
  claim if is_too_cold { result == :off(:evaporating_low) }

  // In warmer air, the answer is the one that's due for the place where the search ended.
  claim if not is_too_cold and search(pump, air) returns (cycle, stops) {
    if stops.is_empty() {
      is_due_at_balance(result, pump, air, cycle)
    } else {
      is_due_at_stop(result, pump, cycle, stops)
    }
  }

  claim if not is_too_cold and search(pump, air) fails :compressor_map {
    result == :unsolved(:beyond_compressor_map)
  }

  claim if not is_too_cold and search(pump, air) fails :refrigerant_table {
    result == :unsolved(:beyond_refrigerant_table)
  }

  // The refrigerant has to be colder than the outdoor air, so this needs no table.
  if air.outdoor_c <= pump.envelope.evaporating().low { return :off(:evaporating_low) }

  (cycle, stops) = search(pump, air) catch uncovered {
    return match uncovered {
      :compressor_map => :unsolved(:beyond_compressor_map)
      :refrigerant_table => :unsolved(:beyond_refrigerant_table)
    }
  }

  if stops.is_empty() { judge_balance(pump, air, cycle) } else { judge_stop(pump, cycle, stops) }
}

// Returns the cycle at which the search ended, and the sides of the tables that stopped it short.
fn search(pump: HeatPump, air: Air) -> (Cycle, List<Side>) {
  // It fails only if the tables lack a cycle somewhere inside the map's outline.
  claim if has_every_cycle(pump) { succeeds }
  claim if succeeds {
    identical(result.0, pump.cycle_at(result.0.evaporating_c, result.0.condensing_c))
  }

  claim if succeeds {
    every side in result.1 { is_stopped(pump, air, result.0, side) }
  }

  across = evaporating_span(pump)
  if across.is_empty() { fail Uncovered.refrigerant_table }
  var ending = search_within(pump, air, across)
  if ending is some((cycle, stops))
      and not stops.has(:condensing_low)
      and not stops.has(:condensing_high) {
    return (cycle, stops)
  }

  // It met a gap in the tables, or was held at their top or bottom. Either can hide a balance.
  for piece in split_evaporating_span(pump, air) {
    (cycle, stops) = search_within(pump, air, piece) else continue
    if stops.is_empty() { return (cycle, stops) }
    if ending is none { ending = (cycle, stops) }
  }

  ending else fail Uncovered.refrigerant_table
}

// Searches just these evaporating temperatures. Returns none if it meets one that has no cycle, or
// is stopped at an end of the span where the tables go on.
fn search_within(pump: HeatPump, air: Air, span: Span) -> (Cycle, List<Side>)? {
  claim if has_every_cycle(pump) and is_part_of(span, evaporating_span(pump)) { succeeds }
  claim if has_every_cycle(pump) and identical(span, evaporating_span(pump)) {
    succeeds and result is not none
  }

  claim if succeeds and result is some((cycle, stops)) {
    identical(cycle, pump.cycle_at(cycle.evaporating_c, cycle.condensing_c))
      and every side in stops { is_stopped(pump, air, cycle, side) }
  }

  evaporating = find_crossing(span, search_tolerance_w, trial_c => {
    condensing = find_condensing(pump, air, trial_c)
    outdoor_mismatch_w(pump, air, pump.cycle_at(trial_c, condensing.at))
  }) catch :refrigerant_table {
    return none
  }

  across = evaporating_span(pump)
  if evaporating.past == :low and span.low != across.low { return none }
  if evaporating.past == :high and span.high != across.high { return none }

  condensing = find_condensing(pump, air, evaporating.at)
  cycle = pump.cycle_at(evaporating.at, condensing.at)
  prove if evaporating.past == :low { is_stopped(pump, air, cycle, :evaporating_low) }
  prove if evaporating.past == :high { is_stopped(pump, air, cycle, :evaporating_high) }
  var stops = List<Side>()
  if evaporating.past == :low { stops.push(:evaporating_low) }
  if evaporating.past == :high { stops.push(:evaporating_high) }
  if condensing.past == :low { stops.push(:condensing_low) }
  if condensing.past == :high { stops.push(:condensing_high) }
  (cycle, stops)
}

fn find_condensing(pump: HeatPump, air: Air, evaporating_c: F64) -> Crossing {
  claim if has_cycles_at(pump, evaporating_c) {
    succeeds and pump.cycle_at(evaporating_c, result.at) succeeds
  }

  claim if succeeds and result.past == :low {
    is_stopped(pump, air, pump.cycle_at(evaporating_c, result.at), :condensing_low)
  }

  claim if succeeds and result.past == :high {
    is_stopped(pump, air, pump.cycle_at(evaporating_c, result.at), :condensing_high)
  }

  span = condensing_span(pump, evaporating_c)
  if span.is_empty() { fail Uncovered.refrigerant_table }
  find_crossing(span, search_tolerance_w, trial_c => {
    indoor_mismatch_w(pump, air, pump.cycle_at(evaporating_c, trial_c))
  })
}

// The evaporating temperatures that both tables cover.
fn evaporating_span(pump: HeatPump) -> Span {
  pump.map.outline.evaporating().overlap(pump.refrigerant.span())
}

// The condensing temperatures at which there's a cycle. The subcooled liquid is colder than that,
// and has to be in the refrigerant table too.
fn condensing_span(pump: HeatPump, evaporating_c: F64) -> Span {
  mapped = pump.map.outline.condensing_at(evaporating_c) else fail Uncovered.compressor_map
  listed = pump.refrigerant.span()
  span = mapped.overlap(listed)
  if span.low - pump.subcooling_k >= listed.low { return span }
  Span { ..span, low: subcools_to(listed.low, pump.subcooling_k) }
}

// The condensing temperature whose subcooled liquid is at `liquid_c`, or a hair warmer.
fn subcools_to(liquid_c: F64, subcooling_k: F64) -> F64 {
  claim if liquid_c.abs() <= 1000.0 and 0.0 <= subcooling_k <= 1e9 {
    result - subcooling_k <= liquid_c + 1e-6
  }

  liquid_c + subcooling_k + margin_k
}

// This rises with the evaporating temperature.
fn outdoor_mismatch_w(pump: HeatPump, air: Air, cycle: Cycle) -> F64 {
  cycle.absorbed_w - pump.outdoor_coil.conductance_w_k() * (air.outdoor_c - cycle.evaporating_c)
}

// This rises with the condensing temperature.
fn indoor_mismatch_w(pump: HeatPump, air: Air, cycle: Cycle) -> F64 {
  pump.indoor_coil.conductance_w_k() * (cycle.condensing_c - air.indoor_c) - cycle.rejected_w()
}

fn judge_balance(pump: HeatPump, air: Air, cycle: Cycle) -> Operation {
  claim is_due_at_balance(result, pump, air, cycle)

  agrees = outdoor_mismatch_w(pump, air, cycle).abs() <= agreement_w
    and indoor_mismatch_w(pump, air, cycle).abs() <= agreement_w
  if not agrees { return :unsolved(:no_agreement) }

  Cycle { evaporating_c, condensing_c, .. } = cycle
  if not pump.envelope.has(evaporating_c, condensing_c) {
    crossed = Side.all.first_where(side => pump.envelope.ends_by(side, evaporating_c, condensing_c))
    return :off(crossed else panic("a point outside a region is past one of its sides"))
  }

  if not cycle.is_possible() { return :unsolved(:impossible_cycle) }
  can_superheat = evaporating_c + pump.superheat_k <= air.outdoor_c
  can_subcool = condensing_c - pump.subcooling_k >= air.indoor_c
  if not can_superheat { return :unsolved(:superheat_too_high) }
  if not can_subcool { return :unsolved(:subcooling_too_high) }
  :running(cycle)
}

// The balance is beyond the tables. If the envelope has ended there too, the compressor is off. If
// the envelope goes on, the compressor may be running, and the tables can't say.
fn judge_stop(pump: HeatPump, cycle: Cycle, stops: [Side]) -> Operation {
  claim is_due_at_stop(result, pump, cycle, stops)

  Cycle { evaporating_c, condensing_c, .. } = cycle
  for side in stops {
    if pump.envelope.ends_by(side, evaporating_c, condensing_c) { continue }
    has_map_ended = pump.map.outline.ends_by(side, evaporating_c, condensing_c)
    return :unsolved(if has_map_ended { :beyond_compressor_map } else { :beyond_refrigerant_table })
  }

  :off(stops[0])
}
