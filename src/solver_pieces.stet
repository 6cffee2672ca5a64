// Splits the evaporating temperatures into pieces that can each be searched from end to end.
//
// The outer search needs a mismatch that rises. It does while the indoor coil agrees, but it can
// fall while the inner search is held at a steep edge of the map. So each piece has just one hold.
part of solver

// What keeps the indoor coil from agreeing at an evaporating temperature. The bound has cases of
// its own, or one hold could come back on the other side of it.
type Hold = nothing | no_cycle | bound | bound_above_tables | map_edge(End) | table_edge(End)

// The pieces are coldest first, and those that are wholly past the bound are left out.
fn split_evaporating_span(pump: HeatPump, air: Air, bounds: Bounds) -> List<Span> {
  claim every piece in result { is_part_of(piece, evaporating_span(pump)) }

  sections = pump.map.outline.sections
  across = evaporating_span(pump)
  var pieces = List<Span>()
  for at in 1..sections.size {
    // The map's edges are straight between two columns, so a hold that ends doesn't come back.
    strip = Span { low: sections[at - 1].evaporating_c, high: sections[at].evaporating_c }
    var rest = strip.overlap(across)
    while not rest.is_empty() and rest.low <= bounds.warmest_evaporating_c {
      invariant across.low <= rest.low and rest.high <= across.high
      invariant every piece in pieces { is_part_of(piece, across) }

      first = hold_at(pump, air, bounds, rest.low)
      change = find_crossing(rest, 0.0, trial_c => {
        if hold_at(pump, air, bounds, trial_c) == first { -1.0 } else { 1.0 }
      })

      piece = if change.past is none { Span { ..rest, high: change.at - margin_k } } else { rest }
      if not piece.is_empty() { pieces.push(piece) }
      rest.low = change.at + margin_k
    }
  }

  pieces
}

fn hold_at(pump: HeatPump, air: Air, bounds: Bounds, evaporating_c: F64) -> Hold {
  condensing = find_condensing(pump, air, bounds, evaporating_c) catch _ { return :no_cycle }

  above_bound_k = condensing.at - bounds.coldest_condensing_c
  if above_bound_k < -held_k { return :bound_above_tables }
  end = condensing.past else return if above_bound_k <= held_k { :bound } else { :nothing }
  mapped = pump.map.outline.condensing_at(evaporating_c) else panic("it was just searched")
  edge_c = if end == :low { mapped.low } else { mapped.high }
  if condensing.at == edge_c { :map_edge(end) } else { :table_edge(end) }
}
