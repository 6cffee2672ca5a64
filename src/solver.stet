// Finds the evaporating and condensing temperatures at which all of a heat pump's parts agree.
//
// The quick search (solver_quick) comes first, but an odd row can mislead it. So unless it finds
// the pump running, each cell of the map is then searched by itself (solver_cells). If that leaves
// the balance beyond the tables, a cautious rule tells off from unsolved (solver_stops).
//
// Neither coil can take the refrigerant past its air. Where one would, the valve throttles or
// liquid backs up indoors, which holds that temperature at its air's limit while the coil has
// capacity to spare.
part solver_cells, solver_pieces, solver_quick, solver_stops, solver_terms

import ./cell { Cell, Point }
import ./heat_pump { Cycle, HeatPump, Uncovered }
import ./interpolation { Span, snap_k }
import ./region { Side }
import ./roots { Crossing, End, find_crossing, find_held_crossing, find_zeros }

pub type Operation = running(Cycle) | off(Side) | unsolved(Obstacle)

pub type Obstacle =
  | beyond_compressor_map
  | beyond_refrigerant_table
  | no_agreement
  | impossible_cycle

// The temperatures of the air that enters each coil.
pub data Air { outdoor_c: F64, indoor_c: F64 }

// How far the superheat and the subcooling let each temperature go toward its air's.
data AirLimits { warmest_evaporating_c: F64, coldest_condensing_c: F64 }

// Where a search ended. Even at a cycle inside the tables, the coils may not agree.
type Ending = inside(Cycle) | stopped(Stop)

// A cycle at the edge of the tables, and each side that the search would have gone past.
data Stop { cycle: Cycle, sides: List<Side> } where sides.size > 0

// A cycle is accepted if each coil agrees with it this closely. The search aims much closer.
const agreement_w = 0.01
const search_tolerance_w = 1e-6

// A temperature that's this close to its air's limit is held there.
const held_k = 1e-9

// The search keeps this far inside an edge that it has worked out, so rounding can't take it past.
const margin_k = 1e-9

pub fn solve(pump: HeatPump, air: Air) -> Operation {
  // The compressor only runs inside its envelope.
  claim if result is :running(cycle) { pump.envelope.has(cycle.evaporating_c, cycle.condensing_c) }

  // A running cycle is the one that the tables give, and is possible.
  claim if result is :running(cycle) { is_from_tables(pump, cycle) and cycle.is_possible() }

  // Neither coil takes the refrigerant past its air, or passes more heat than its size allows. One
  // that could pass more is held at its air's limit.
  claim if result is :running(cycle) {
    from_outdoors_w = pump.outdoor_coil.conductance_w_k() * (air.outdoor_c - cycle.evaporating_c)
    shortfall_w = cycle.absorbed_w - from_outdoors_w
    vapor_past_air_k = cycle.evaporating_c - (air.outdoor_c - pump.superheat_k)
    vapor_past_air_k <= 1e-9
      and shortfall_w <= 0.01
      and (shortfall_w >= -0.01 or vapor_past_air_k >= -1e-9)
  }

  claim if result is :running(cycle) {
    to_indoors_w = pump.indoor_coil.conductance_w_k() * (cycle.condensing_c - air.indoor_c)
    surplus_w = to_indoors_w - (cycle.absorbed_w + cycle.compressor_w)
    liquid_past_air_k = (air.indoor_c + pump.subcooling_k) - cycle.condensing_c
    liquid_past_air_k <= 1e-9
      and surplus_w >= -0.01
      and (surplus_w <= 0.01 or liquid_past_air_k >= -1e-9)
  }

  // The air has to be warmer than the coldest allowed refrigerant, and by at least the superheat.
  spec coldest_c = pump.envelope.evaporating().low
  spec is_too_cold =
    air.outdoor_c <= coldest_c or air.outdoor_c - pump.superheat_k < coldest_c - 1e-10
  claim if is_too_cold { result == :off(:evaporating_low) }

  // In warmer air, the answer is the one that's due for the place where the search ended.
  claim if not is_too_cold and full_search(pump, air) returns ending {
    match ending {
      :inside(cycle) => is_due_at_balance(result, pump, air, cycle)
      :stopped(stop) => is_due_at_stop(result, pump, AirLimits.of(pump, air), stop)
    }
  }

  claim if not is_too_cold and full_search(pump, air) fails :compressor_map {
    result == :unsolved(:beyond_compressor_map)
  }

  claim if not is_too_cold and full_search(pump, air) fails :refrigerant_table {
    result == :unsolved(:beyond_refrigerant_table)
  }

  // This needs no table. Even with no superheat, the refrigerant has to be colder than the air.
  edge_c = pump.envelope.evaporating().low
  if air.outdoor_c <= edge_c or air.outdoor_c - pump.superheat_k < edge_c - snap_k {
    return :off(:evaporating_low)
  }

  ending = full_search(pump, air) catch uncovered {
    return match uncovered {
      :compressor_map => :unsolved(:beyond_compressor_map)
      :refrigerant_table => :unsolved(:beyond_refrigerant_table)
    }
  }

  match ending {
    :inside(cycle) => judge_balance(pump, air, cycle)
    :stopped(stop) => judge_stop(pump, AirLimits.of(pump, air), stop)
  }
}

fn AirLimits.of(pump: HeatPump, air: Air) -> AirLimits {
  claim identical(result.coldest_condensing_c, air.indoor_c + pump.subcooling_k)
  claim if air.outdoor_c.abs() <= 1000.0 {
    (result.warmest_evaporating_c - (air.outdoor_c - pump.superheat_k)).abs() <= 1e-9
  }

  warmest_c = pump.envelope.evaporating().snap(air.outdoor_c - pump.superheat_k)
  AirLimits {
    warmest_evaporating_c: evaporating_span(pump).snap(warmest_c),
    coldest_condensing_c: air.indoor_c + pump.subcooling_k,
  }
}

// Runs the quick search, and then searches the cells unless it found the pump running.
fn full_search(pump: HeatPump, air: Air) -> Ending {
  // It fails only if the tables lack a cycle somewhere inside the map's outline.
  claim if has_every_cycle(pump) { succeeds }
  claim if succeeds {
    is_true_to_tables(result, pump, air, AirLimits.of(pump, air))
  }

  // A pump that the quick search finds running keeps those figures.
  claim if quick_search(pump, air) returns :inside(first) and can_run(pump, air, first) {
    succeeds and result is :inside(cycle) and identical(cycle, first)
  }

  // Any other that runs does so at the balance that's chosen from the cells.
  claim if succeeds and result is :inside(cycle) and can_run(pump, air, cycle) {
    (quick_search(pump, air) returns :inside(first) and identical(cycle, first))
      or identical(choose_balance(pump, air, find_balances(pump, air)), some(cycle))
  }

  // The search never ends beyond the tables if a cell has a balance, and the pump runs if it can at
  // the one that's chosen.
  claim if choose_balance(pump, air, find_balances(pump, air)) is some(chosen) {
    succeeds
      and result is :inside(cycle)
      and (can_run(pump, air, cycle) or not can_run(pump, air, chosen))
  }

  quick = quick_search(pump, air) catch uncovered {
    return :inside(choose_balance(pump, air, find_balances(pump, air)) else fail uncovered)
  }

  if quick is :inside(cycle) and can_run(pump, air, cycle) { return quick }
  other = choose_balance(pump, air, find_balances(pump, air)) else return quick

  // A balance that's been found only gives way to one at which the pump runs.
  has_balance = quick is :inside(cycle) and is_balanced(pump, air, cycle)
  if has_balance and not can_run(pump, air, other) { quick } else { :inside(other) }
}

// The indoor air's limit, moved onto an edge of the envelope or of `covered` if only rounding has
// it outside.
fn coldest_condensing_c(
  pump: HeatPump,
  limits: AirLimits,
  evaporating_c: F64,
  covered: Span,
) -> F64 {
  claim if covered.low.abs() <= 1000.0 and covered.high.abs() <= 1000.0 {
    (if result < covered.low { limits.coldest_condensing_c < covered.low + 1e-9 })
      and (if result > covered.high { limits.coldest_condensing_c > covered.high - 1e-9 })
  }

  allowed = pump.envelope.condensing_at(evaporating_c) else covered
  covered.snap(allowed.snap(limits.coldest_condensing_c))
}

// The evaporating temperatures that both tables cover.
fn evaporating_span(pump: HeatPump) -> Span {
  pump.map.outline.evaporating().overlap(pump.refrigerant.span())
}

// The condensing temperatures at which there's a cycle. The subcooled liquid is colder than that,
// and has to be in the refrigerant table too.
fn condensing_span(pump: HeatPump, evaporating_c: F64) -> Span {
  claim succeeds == (pump.map.outline.condensing_at(evaporating_c) is not none)
  claim if succeeds and pump.map.outline.condensing_at(evaporating_c) is some(outline) {
    both = outline.overlap(pump.refrigerant.span())
    coldest_liquid_c = pump.refrigerant.span().low
    result.high == both.high
      and if both.low - pump.subcooling_k >= coldest_liquid_c {
        result.low == both.low
      } else {
        coldest_liquid_c - 1e-6 <= result.low - pump.subcooling_k <= coldest_liquid_c + 1e-6
      }
  }

  mapped = pump.map.outline.condensing_at(evaporating_c) else fail Uncovered.compressor_map
  listed = pump.refrigerant.span()
  span = mapped.overlap(listed)
  if span.low - pump.subcooling_k >= listed.low { return span }
  Span { ..span, low: subcools_to(listed.low, pump.subcooling_k) }
}

// The condensing temperature whose subcooled liquid is at `liquid_c`, or a hair warmer.
fn subcools_to(liquid_c: F64, subcooling_k: F64) -> F64 {
  claim if liquid_c.abs() <= 1000.0 and 0.0 <= subcooling_k <= 1e9 {
    liquid_c - 1e-6 <= result - subcooling_k <= liquid_c + 1e-6
  }

  liquid_c + subcooling_k + margin_k
}

// How much more heat the refrigerant takes up than the outdoor coil passes. With smooth tables this
// rises with the evaporating temperature, but an odd row can make it fall.
fn outdoor_mismatch_w(pump: HeatPump, air: Air, cycle: Cycle) -> F64 {
  cycle.absorbed_w - pump.outdoor_coil.conductance_w_k() * (air.outdoor_c - cycle.evaporating_c)
}

// How much more heat the indoor coil passes than the refrigerant gives up. With smooth tables this
// rises with the condensing temperature, but an odd row can make it fall.
fn indoor_mismatch_w(pump: HeatPump, air: Air, cycle: Cycle) -> F64 {
  pump.indoor_coil.conductance_w_k() * (cycle.condensing_c - air.indoor_c) - cycle.rejected_w()
}

fn judge_balance(pump: HeatPump, air: Air, cycle: Cycle) -> Operation {
  claim is_due_at_balance(result, pump, air, cycle)

  Cycle { evaporating_c, condensing_c, .. } = cycle
  if not is_balanced(pump, air, cycle) { return :unsolved(:no_agreement) }
  if pump.envelope.side_past(evaporating_c, condensing_c) is some(side) { return :off(side) }
  if not cycle.is_possible() { return :unsolved(:impossible_cycle) }
  :running(cycle)
}

fn is_balanced(pump: HeatPump, air: Air, cycle: Cycle) -> Bool {
  vapor_past_air_k = cycle.evaporating_c - (air.outdoor_c - pump.superheat_k)
  liquid_past_air_k = (air.indoor_c + pump.subcooling_k) - cycle.condensing_c
  is_settled(-outdoor_mismatch_w(pump, air, cycle), vapor_past_air_k)
    and is_settled(indoor_mismatch_w(pump, air, cycle), liquid_past_air_k)
}

// Whether a coil agrees with the cycle, or is held at its air's limit and could pass more heat.
fn is_settled(surplus_w: F64, past_air_k: F64) -> Bool {
  is_held = past_air_k >= -held_k
  past_air_k <= held_k and surplus_w >= -agreement_w and (surplus_w <= agreement_w or is_held)
}
