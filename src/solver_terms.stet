// The terms that the solver's claims use. They repeat some of its formulas on purpose, so that a
// slip in the code doesn't change the claims too.
part of solver

// What each answer means, for a cycle at which the search ended by itself. Only one of running,
// off and unsolved fits any cycle.
spec fn is_due_at_balance(answer: Operation, pump: HeatPump, air: Air, cycle: Cycle) -> Bool {
  Cycle { evaporating_c, condensing_c, .. } = cycle
  agrees = spare_outdoors_w(pump, air, cycle).abs() <= 0.01
    and spare_indoors_w(pump, air, cycle).abs() <= 0.01
  is_allowed = pump.envelope.has(evaporating_c, condensing_c)
  can_superheat = evaporating_c + pump.superheat_k <= air.outdoor_c
  can_subcool = condensing_c - pump.subcooling_k >= air.indoor_c
  match answer {
    :running(reported) => identical(reported, cycle)
      and agrees
      and is_allowed
      and cycle.is_possible()
      and can_superheat
      and can_subcool
    :off(side) =>
      agrees and not is_allowed and pump.envelope.ends_by(side, evaporating_c, condensing_c)
    :unsolved(:no_agreement) => not agrees
    :unsolved(:impossible_cycle) => agrees and is_allowed and not cycle.is_possible()
    :unsolved(:superheat_too_high) => agrees and is_allowed and not can_superheat
    :unsolved(:subcooling_too_high) => agrees and is_allowed and not can_subcool
    :unsolved(:beyond_compressor_map | :beyond_refrigerant_table) => false
  }
}

// The same, for a cycle at which the tables stopped the search.
spec fn is_due_at_stop(answer: Operation, pump: HeatPump, cycle: Cycle, stops: [Side]) -> Bool {
  Cycle { evaporating_c, condensing_c, .. } = cycle
  match answer {
    :off(named) => stops.has(named)
      and every side in stops { pump.envelope.ends_by(side, evaporating_c, condensing_c) }
    :unsolved(:beyond_compressor_map | :beyond_refrigerant_table) => any side in stops {
      not pump.envelope.ends_by(side, evaporating_c, condensing_c)
    }
    else => false
  }
}

// How much more heat the refrigerant takes up than the outdoor coil passes.
spec fn spare_outdoors_w(pump: HeatPump, air: Air, cycle: Cycle) -> F64 {
  cycle.absorbed_w - pump.outdoor_coil.conductance_w_k() * (air.outdoor_c - cycle.evaporating_c)
}

// How much more heat the indoor coil passes than the refrigerant gives up.
spec fn spare_indoors_w(pump: HeatPump, air: Air, cycle: Cycle) -> F64 {
  pump.indoor_coil.conductance_w_k() * (cycle.condensing_c - air.indoor_c)
    - (cycle.absorbed_w + cycle.compressor_w)
}

// Whether the tables end at this cycle on this side, while the coil there calls for going further.
spec fn is_stopped(pump: HeatPump, air: Air, cycle: Cycle, side: Side) -> Bool {
  Cycle { evaporating_c, condensing_c, .. } = cycle
  across = pump.map.outline.evaporating().overlap(pump.refrigerant.span())
  mapped = pump.map.outline.condensing_at(evaporating_c) else return false
  up = mapped.overlap(pump.refrigerant.span())
  has_coldest_liquid = condensing_c - pump.subcooling_k <= pump.refrigerant.span().low + 1e-6
  match side {
    :evaporating_low => evaporating_c == across.low and spare_outdoors_w(pump, air, cycle) > 0.0
    :evaporating_high => evaporating_c == across.high and spare_outdoors_w(pump, air, cycle) < 0.0
    :condensing_low =>
      (condensing_c == up.low or has_coldest_liquid) and spare_indoors_w(pump, air, cycle) > 0.0
    :condensing_high => condensing_c == up.high and spare_indoors_w(pump, air, cycle) < 0.0
  }
}

// Whether the tables give a cycle everywhere in the map's outline at this evaporating temperature.
spec fn has_cycles_at(pump: HeatPump, evaporating_c: F64) -> Bool {
  mapped = pump.map.outline.condensing_at(evaporating_c) else return false
  pump.cycle_at(evaporating_c, mapped.low) succeeds and every condensing_c: F64 {
    if mapped.has(condensing_c) { pump.cycle_at(evaporating_c, condensing_c) succeeds }
  }
}

spec fn has_every_cycle(pump: HeatPump) -> Bool {
  every evaporating_c: F64 {
    if pump.map.outline.evaporating().has(evaporating_c) { has_cycles_at(pump, evaporating_c) }
  }
}

spec fn is_part_of(piece: Span, whole: Span) -> Bool {
  whole.low <= piece.low <= piece.high <= whole.high
}
