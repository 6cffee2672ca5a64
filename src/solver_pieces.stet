// Splits the evaporating temperatures into pieces that can each be searched from end to end.
part of solver

// The pieces are coldest first. In each, every temperature has a cycle, or none does.
fn split_evaporating_span(pump: HeatPump) -> List<Span> {
  sections = pump.map.outline.sections
  var pieces = List<Span>()
  for at in 1..sections.size {
    // The map's edges are straight between two columns, so what has ended there doesn't come back.
    var rest = Span {
      low: sections[at - 1].evaporating_c,
      high: sections[at].evaporating_c,
    }.overlap(evaporating_span(pump))

    while not rest.is_empty() {
      first = has_cycle_at(pump, rest.low)
      change = find_crossing(rest, 0.0, trial_c => {
        if has_cycle_at(pump, trial_c) == first { -1.0 } else { 1.0 }
      })

      piece = if change.past is none { Span { ..rest, high: change.at - margin_k } } else { rest }
      if not piece.is_empty() { pieces.push(piece) }
      rest.low = change.at + margin_k
    }
  }

  pieces
}

fn has_cycle_at(pump: HeatPump, evaporating_c: F64) -> Bool {
  not condensing_span(pump, evaporating_c).is_empty()
}
