// Tells off from unsolved when the balance is beyond the tables, without extending them.
part of solver

// If the envelope has ended wherever the balance may be, the compressor is off. If the envelope
// goes on, the compressor may be running, and the tables can't say.
fn judge_stop(pump: HeatPump, limits: AirLimits, stop: Stop) -> Operation {
  claim is_due_at_stop(result, pump, limits, stop)

  Stop { cycle, sides } = stop
  Cycle { evaporating_c, condensing_c, .. } = cycle
  for side in sides {
    if not may_run_past(pump, limits, cycle, side) { continue }
    has_map_ended = pump.map.outline.ends_by(side, evaporating_c, condensing_c)
    return :unsolved(if has_map_ended { :beyond_compressor_map } else { :beyond_refrigerant_table })
  }

  if pump.envelope.ends_by(sides[0], evaporating_c, condensing_c) { return :off(sides[0]) }
  crossed = pump.envelope.side_past(evaporating_c, condensing_c)
  :off(crossed else panic("the envelope would go on from a stop that's inside it"))
}

fn may_run(pump: HeatPump, limits: AirLimits, stop: Stop) -> Bool {
  stop.sides.any(side => may_run_past(pump, limits, stop.cycle, side))
}

// Whether the envelope may hold a balance that's beyond this side of the tables.
fn may_run_past(pump: HeatPump, limits: AirLimits, cycle: Cycle, side: Side) -> Bool {
  claim result == not is_ruled_out(pump, limits, cycle, side)

  // Warmer condensing takes less heat from outdoors, so a balance above the tables evaporates
  // warmer than the cycle at their top. One that's below them evaporates colder than the one at
  // their bottom.
  Cycle { evaporating_c, condensing_c, .. } = cycle
  allowed = pump.envelope.evaporating()
  match side {
    :evaporating_low | :evaporating_high =>
      not pump.envelope.ends_by(side, evaporating_c, condensing_c)
    :condensing_high => {
      warmer = Span { low: evaporating_c, high: limits.warmest_evaporating_c }
      overhangs_within(pump, :high, warmer.overlap(allowed))
    }
    :condensing_low =>
      overhangs_within(pump, :low, Span { ..allowed, high: min(evaporating_c, allowed.high) })
  }
}

// Whether the envelope rises above the tables, or dips below them, at any of these evaporating
// temperatures. All edges are straight, so it's enough to look at the ends and the corners.
fn overhangs_within(pump: HeatPump, end: End, span: Span) -> Bool {
  claim result == not is_covered_between(pump, end, span.low, span.high)

  if span.is_empty() { return false }
  overhangs_at(pump, end, span.low)
    or overhangs_at(pump, end, span.high)
    or pump.envelope.sections.any(
      corner => span.has(corner.evaporating_c) and overhangs_at(pump, end, corner.evaporating_c)
    )
    or pump.map.outline.sections.any(
      corner => span.has(corner.evaporating_c) and overhangs_at(pump, end, corner.evaporating_c)
    )
}

// Where the tables have no cycle at all, any envelope is both above and below them.
fn overhangs_at(pump: HeatPump, end: End, evaporating_c: F64) -> Bool {
  claim result == not is_covered_at(pump, end, evaporating_c)

  if not pump.envelope.evaporating().has(evaporating_c) { return false }
  covered = condensing_span(pump, evaporating_c) catch _ { return true }
  if covered.is_empty() or not pump.refrigerant.span().has(evaporating_c) { return true }
  match end {
    :low => not pump.envelope.ends_by(:condensing_low, evaporating_c, covered.low)
    :high => not pump.envelope.ends_by(:condensing_high, evaporating_c, covered.high)
  }
}
