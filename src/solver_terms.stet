// The terms that the solver's claims use. They repeat some of its formulas on purpose, so that a
// slip in the code doesn't change the claims too.
part of solver

// What each answer means, for a search that ended inside the tables. Only one of running,
// off and unsolved fits any cycle.
spec fn is_due_at_balance(answer: Operation, pump: HeatPump, air: Air, cycle: Cycle) -> Bool {
  Cycle { evaporating_c, condensing_c, .. } = cycle
  is_balanced = fits_outdoor_coil(pump, air, cycle) and fits_indoor_coil(pump, air, cycle)
  is_allowed = pump.envelope.has(evaporating_c, condensing_c)
  match answer {
    :running(reported) =>
      identical(reported, cycle) and is_balanced and is_allowed and cycle.is_possible()
    :off(side) => is_balanced
      and not is_allowed
      and pump.envelope.side_past(evaporating_c, condensing_c) == side
    :unsolved(:no_agreement) => not is_balanced
    :unsolved(:impossible_cycle) => is_balanced and is_allowed and not cycle.is_possible()
    :unsolved(:beyond_compressor_map | :beyond_refrigerant_table) => false
  }
}

// The same, for a search that the tables stopped.
spec fn is_due_at_stop(answer: Operation, pump: HeatPump, limits: AirLimits, stop: Stop) -> Bool {
  Stop { cycle, sides } = stop
  Cycle { evaporating_c, condensing_c, .. } = cycle
  match answer {
    :off(named) => (pump.envelope.ends_by(named, evaporating_c, condensing_c)
        or pump.envelope.side_past(evaporating_c, condensing_c) == named)
      and every side in sides { is_ruled_out(pump, limits, cycle, side) }
    :unsolved(:beyond_compressor_map | :beyond_refrigerant_table) => any side in sides {
      not is_ruled_out(pump, limits, cycle, side)
    }
    else => false
  }
}

// Whether the envelope has ended everywhere that a balance beyond this side of the tables could be.
spec fn is_ruled_out(pump: HeatPump, limits: AirLimits, cycle: Cycle, side: Side) -> Bool {
  Span { low: cold_end_c, high: warm_end_c } = pump.envelope.evaporating()
  stop_c = cycle.evaporating_c
  match side {
    :evaporating_low => stop_c <= cold_end_c
    :evaporating_high => stop_c >= warm_end_c
    :condensing_low => is_covered_between(pump, :low, cold_end_c, min(stop_c, warm_end_c))
    :condensing_high => is_covered_between(
      pump,
      :high,
      max(stop_c, cold_end_c),
      min(limits.warmest_evaporating_c, warm_end_c),
    )
  }
}

// Whether the tables reach this end of the envelope at both temperatures, and at every section of
// the envelope and column of the map between them.
spec fn is_covered_between(pump: HeatPump, end: End, from_c: F64, to_c: F64) -> Bool {
  (from_c > to_c or (is_covered_at(pump, end, from_c) and is_covered_at(pump, end, to_c)))
    and (every section in pump.envelope.sections {
      if from_c <= section.evaporating_c <= to_c { is_covered_at(pump, end, section.evaporating_c) }
    })
    and every column in pump.map.outline.sections {
      if from_c <= column.evaporating_c <= to_c { is_covered_at(pump, end, column.evaporating_c) }
    }
}

spec fn is_covered_at(pump: HeatPump, end: End, evaporating_c: F64) -> Bool {
  allowed = pump.envelope.condensing_at(evaporating_c) else return true
  pump.refrigerant.span().has(evaporating_c)
    and condensing_span(pump, evaporating_c) returns covered
    and not covered.is_empty()
    and if end == :low {
      covered.low <= allowed.low + 1e-9
    } else {
      covered.high >= allowed.high - 1e-9
    }
}

// The coil agrees short of its air's limit, or is at that limit and could pass at least the heat.
spec fn fits_outdoor_coil(pump: HeatPump, air: Air, cycle: Cycle) -> Bool {
  past_k = cycle.evaporating_c - (air.outdoor_c - pump.superheat_k)
  (past_k <= 1e-9 and outdoor_shortfall_w(pump, air, cycle).abs() <= 0.01)
    or (past_k.abs() <= 1e-9 and outdoor_shortfall_w(pump, air, cycle) <= 0.01)
}

spec fn fits_indoor_coil(pump: HeatPump, air: Air, cycle: Cycle) -> Bool {
  past_k = (air.indoor_c + pump.subcooling_k) - cycle.condensing_c
  (past_k <= 1e-9 and indoor_surplus_w(pump, air, cycle).abs() <= 0.01)
    or (past_k.abs() <= 1e-9 and indoor_surplus_w(pump, air, cycle) >= -0.01)
}

// How much more heat the refrigerant takes up than the outdoor coil passes.
spec fn outdoor_shortfall_w(pump: HeatPump, air: Air, cycle: Cycle) -> F64 {
  cycle.absorbed_w - pump.outdoor_coil.conductance_w_k() * (air.outdoor_c - cycle.evaporating_c)
}

// How much more heat the indoor coil passes than the refrigerant gives up.
spec fn indoor_surplus_w(pump: HeatPump, air: Air, cycle: Cycle) -> F64 {
  pump.indoor_coil.conductance_w_k() * (cycle.condensing_c - air.indoor_c)
    - (cycle.absorbed_w + cycle.compressor_w)
}

// Whether the search ended at a cycle that the tables give, and was stopped only where they end.
spec fn is_true_to_tables(ending: Ending, pump: HeatPump, air: Air, limits: AirLimits) -> Bool {
  match ending {
    :inside(cycle) => is_from_tables(pump, cycle)
    :stopped(stop) => is_from_tables(pump, stop.cycle)
      and every side in stop.sides { is_stopped(pump, air, limits, stop.cycle, side) }
  }
}

spec fn is_from_tables(pump: HeatPump, cycle: Cycle) -> Bool {
  pump.cycle_at(cycle.evaporating_c, cycle.condensing_c) returns tabled and identical(cycle, tabled)
}

// Whether the tables end at this cycle on this side, while the balance is further on. Either the
// coil there calls for going further and its air's limit allows that, or the limit is further on.
spec fn is_stopped(pump: HeatPump, air: Air, limits: AirLimits, cycle: Cycle, side: Side) -> Bool {
  Cycle { evaporating_c, condensing_c, .. } = cycle
  across = pump.map.outline.evaporating().overlap(pump.refrigerant.span())
  mapped = pump.map.outline.condensing_at(evaporating_c) else return false
  up = mapped.overlap(pump.refrigerant.span())
  has_coldest_liquid = condensing_c - pump.subcooling_k <= pump.refrigerant.span().low + 1e-6
  match side {
    :evaporating_low => evaporating_c == across.low
      and (outdoor_shortfall_w(pump, air, cycle) > 0.0
        or limits.warmest_evaporating_c < evaporating_c)
    :evaporating_high => evaporating_c == across.high
      and outdoor_shortfall_w(pump, air, cycle) < 0.0
      and limits.warmest_evaporating_c > evaporating_c
    :condensing_low => (condensing_c == up.low or has_coldest_liquid)
      and indoor_surplus_w(pump, air, cycle) > 0.0
      and limits.coldest_condensing_c < condensing_c + 1e-9
    :condensing_high => condensing_c == up.high
      and (indoor_surplus_w(pump, air, cycle) < 0.0
        or limits.coldest_condensing_c > condensing_c - 1e-9)
  }
}

// Whether the tables give a cycle everywhere in the map's outline at this evaporating temperature.
spec fn has_cycles_at(pump: HeatPump, evaporating_c: F64) -> Bool {
  mapped = pump.map.outline.condensing_at(evaporating_c) else return false
  pump.cycle_at(evaporating_c, mapped.low) succeeds and every condensing_c: F64 {
    if mapped.has(condensing_c) { pump.cycle_at(evaporating_c, condensing_c) succeeds }
  }
}

spec fn has_every_cycle(pump: HeatPump) -> Bool {
  every evaporating_c: F64 {
    if pump.map.outline.evaporating().has(evaporating_c) { has_cycles_at(pump, evaporating_c) }
  }
}

spec fn is_part_of(piece: Span, whole: Span) -> Bool {
  whole.low <= piece.low <= piece.high <= whole.high
}
