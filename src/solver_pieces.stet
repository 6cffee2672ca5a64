// Splits the evaporating temperatures into pieces that the quick search can take from end to end.
//
// The outer search needs a mismatch that rises. With smooth tables it does while the indoor coil
// agrees, but it can fall while the inner search is stopped at a steep edge of the map. So each
// piece has just one hindrance.
part of solver

// What keeps the indoor coil from agreeing at an evaporating temperature. The air's limit has cases
// of its own, or one hindrance could come back on the other side of it.
type Hindrance =
  | nothing
  | no_cycle
  | air_limit
  | air_limit_above_tables
  | map_edge(End)
  | table_edge(End)

// The pieces are coldest first, and those that are wholly past the air's limit are left out.
fn split_evaporating_span(pump: HeatPump, air: Air, limits: AirLimits) -> List<Span> {
  claim every piece in result { is_part_of(piece, evaporating_span(pump)) }

  sections = pump.map.outline.sections
  across = evaporating_span(pump)
  var pieces = List<Span>()
  for at in 1..sections.size {
    // The map's edges are straight between two columns, so no hindrance comes back once it ends.
    strip = Span { low: sections[at - 1].evaporating_c, high: sections[at].evaporating_c }
    var rest = strip.overlap(across)
    while not rest.is_empty() and rest.low <= limits.warmest_evaporating_c {
      invariant across.low <= rest.low and rest.high <= across.high
      invariant every piece in pieces { is_part_of(piece, across) }

      first = hindrance_at(pump, air, limits, rest.low)
      change = find_crossing(rest, 0.0, trial_c => {
        if hindrance_at(pump, air, limits, trial_c) == first { -1.0 } else { 1.0 }
      })

      piece = if change.past is none { Span { ..rest, high: change.at - margin_k } } else { rest }
      if not piece.is_empty() { pieces.push(piece) }
      rest.low = change.at + margin_k
    }
  }

  pieces
}

fn hindrance_at(pump: HeatPump, air: Air, limits: AirLimits, evaporating_c: F64) -> Hindrance {
  condensing = find_condensing(pump, air, limits, evaporating_c) catch _ { return :no_cycle }

  above_limit_k = condensing.at - limits.coldest_condensing_c
  if above_limit_k < -held_k { return :air_limit_above_tables }
  end = condensing.past else return if above_limit_k <= held_k { :air_limit } else { :nothing }
  mapped = pump.map.outline.condensing_at(evaporating_c) else panic("it was just searched")
  edge_c = if end == :low { mapped.low } else { mapped.high }
  if condensing.at == edge_c { :map_edge(end) } else { :table_edge(end) }
}
