// Looks for balances in each cell of the map by itself, so that no row elsewhere can hide one.
//
// Where both coils agree, the heat that goes indoors is the heat from outdoors plus the
// compressor's power. That's linear in a cell, so it holds along one line, which is known without
// searching. A balance is on that line, or else on the line where one of the temperatures is held.
part of solver

// The lines are followed in steps of at most this much. README.md gives it as the search's limit.
const step_k = 0.25

// At an unstable balance, a small change in temperature would grow. Only a bumpy table has one.
data Balance { cycle: Cycle, is_stable: Bool }
  where not cycle.evaporating_c.is_nan() and not cycle.condensing_c.is_nan()

// The air, and the heat that each coil passes for each kelvin from it.
data Coils { air: Air, outdoor_w_k: F64, indoor_w_k: F64 }

// Returns the balance that evaporates warmest. But an odd row can make a warmer one at which the
// pump can't run, and that mustn't stop a pump that has a stable balance to run at.
fn choose_balance(pump: HeatPump, air: Air, balances: [Balance]) -> Cycle? {
  claim (result is none) == balances.is_empty()
  claim if result is some(chosen) {
    any balance in balances { identical(balance.cycle, chosen) }
  }

  // No other balance stops a pump that has a stable one to run at.
  claim every balance in balances {
    if balance.is_stable and can_run(pump, air, balance.cycle) {
      result is some(chosen)
        and can_run(pump, air, chosen)
        and balance.cycle.evaporating_c <= chosen.evaporating_c
    }
  }

  // The warmest is passed over only if the pump can't run there, and for a stable one where it can.
  claim if warmest_of(balances) is some(warmest) and result is some(chosen) {
    identical(chosen, warmest)
      or (can_run(pump, air, chosen)
        and not can_run(pump, air, warmest)
        and any balance in balances { balance.is_stable and identical(balance.cycle, chosen) })
  }

  warmest = try warmest_of(balances)
  if can_run(pump, air, warmest) { return warmest }
  stable = balances.filter(balance => balance.is_stable and can_run(pump, air, balance.cycle))
  warmest_of(stable) else warmest
}

fn warmest_of(balances: [Balance]) -> Cycle? {
  claim if result is some(warmest) {
    every balance in balances { balance.cycle.evaporating_c <= warmest.evaporating_c }
  }

  balances.min_by(balance => (-balance.cycle.evaporating_c, balance.cycle.condensing_c))?.cycle
}

fn can_run(pump: HeatPump, air: Air, cycle: Cycle) -> Bool {
  judge_balance(pump, air, cycle) is :running(_)
}

fn find_balances(pump: HeatPump, air: Air) -> List<Balance> {
  claim every balance in result { is_from_tables(pump, balance.cycle) }

  limits = AirLimits.of(pump, air)
  allowed = evaporating_span(pump)
    .overlap(Span { low: -F64.infinity(), high: limits.warmest_evaporating_c })
  coils = Coils {
    air,
    outdoor_w_k: pump.outdoor_coil.conductance_w_k(),
    indoor_w_k: pump.indoor_coil.conductance_w_k(),
  }

  var found = List<Balance>()
  for cell in pump.map.cells {
    invariant every balance in found { is_from_tables(pump, balance.cycle) }

    across = allowed.overlap(span_in_refrigerant_table(pump, cell))
    if across.is_empty() { continue }

    // A coil that's held could pass more heat, which leaves a surplus indoors or outdoors.
    may_hold_condensing = cell.any_corner(point => coils.surplus_w(point) >= 0.0)
    may_hold_evaporating = cell.any_corner(point => coils.surplus_w(point) <= 0.0)
    if may_hold_condensing {
      found.append(with_condensing_held(pump, air, limits, cell, across))
    }

    if may_hold_evaporating and across.high == limits.warmest_evaporating_c {
      found.append(with_evaporating_held(pump, air, cell, across.high))
    }

    if may_hold_condensing and may_hold_evaporating {
      for sign in [1.0, -1.0] {
        found.append(with_neither_held(pump, coils, cell, across, sign))
      }
    }
  }

  if with_both_held(pump, limits) is some(balance) { found.push(balance) }

  // Each line settles one coil. The other may disagree, or be past its air.
  found.filter(balance => is_balanced(pump, air, balance.cycle))
}

// How far the heat that the indoor coil can pass exceeds the outdoor coil's plus the power.
fn Coils.surplus_w(self, point: Point) -> F64 {
  @indoor_w_k * (point.condensing_c - @air.indoor_c)
    - @outdoor_w_k * (@air.outdoor_c - point.evaporating_c)
    - point.power_w
}

// The evaporating temperatures at which the refrigerant table has some of the cell's height.
fn span_in_refrigerant_table(pump: HeatPump, cell: Cell) -> Span {
  listed = pump.refrigerant.span()
  coldest_c = subcools_to(listed.low, pump.subcooling_k)
  cell.top
    .span_where(point => point.condensing_c - coldest_c - margin_k)
    .overlap(cell.bottom.span_where(point => listed.high - margin_k - point.condensing_c))
}

// This line has no surplus. `sign` is 1 for the part where the surplus rises up the cell, and -1
// for the part where it falls.
fn with_neither_held(
  pump: HeatPump,
  coils: Coils,
  cell: Cell,
  across: Span,
  sign: F64,
) -> List<Balance> {
  span = across.overlap(cell.span_of_zero(point => sign * coils.surplus_w(point)))
  follow_line(
    pump,
    span,
    cycle => sign * outdoor_mismatch_w(pump, coils.air, cycle),
    trial_c => (trial_c, cell.zero_at(trial_c, point => sign * coils.surplus_w(point))),
  )
}

fn with_condensing_held(
  pump: HeatPump,
  air: Air,
  limits: AirLimits,
  cell: Cell,
  across: Span,
) -> List<Balance> {
  held_c = limits.coldest_condensing_c
  span = across
    .overlap(cell.bottom.span_where(point => held_c + snap_k - point.condensing_c))
    .overlap(cell.top.span_where(point => point.condensing_c + snap_k - held_c))
  follow_line(
    pump,
    span,
    cycle => outdoor_mismatch_w(pump, air, cycle),
    trial_c => (trial_c, held_condensing_c(pump, limits, trial_c)),
  )
}

fn with_evaporating_held(pump: HeatPump, air: Air, cell: Cell, held_c: F64) -> List<Balance> {
  span = Span { low: cell.bottom.at(held_c).condensing_c, high: cell.top.at(held_c).condensing_c }
  follow_line(
    pump,
    span,
    cycle => indoor_mismatch_w(pump, air, cycle),
    trial_c => (held_c, trial_c),
  )
}

fn with_both_held(pump: HeatPump, limits: AirLimits) -> Balance? {
  held_c = limits.warmest_evaporating_c
  cycle = pump.cycle_at(held_c, held_condensing_c(pump, limits, held_c)) catch _ { return none }
  Balance { cycle, is_stable: true }
}

// Finds where a coil agrees along a line, for which `place_at` gives the evaporating and condensing
// temperatures. A line that the tables don't have gives no balance.
fn follow_line(
  pump: HeatPump,
  span: Span,
  mismatch_w: fn(Cycle) -> F64,
  place_at: fn(F64) -> (F64, F64) fails Uncovered,
) -> List<Balance> {
  claim every balance in result { is_from_tables(pump, balance.cycle) }

  zeros = find_zeros(
    span,
    step_k,
    search_tolerance_w,
    at => mismatch_w(nearest_cycle(pump, place_at(at))),
  ) catch _ {
    return []
  }

  var balances = List<Balance>()
  for zero in zeros {
    cycle = nearest_cycle(pump, place_at(zero.at)) catch _ { continue }
    balances.push(Balance { cycle, is_stable: zero.is_rising })
  }

  balances
}

// Where a line leaves the tables, this follows their edge.
fn nearest_cycle(pump: HeatPump, place: (F64, F64)) -> Cycle {
  (evaporating_c, condensing_c) = place
  covered = condensing_span(pump, evaporating_c)
  if covered.is_empty() { fail Uncovered.refrigerant_table }
  pump.cycle_at(evaporating_c, condensing_c.clamp(covered.low, covered.high))
}

fn held_condensing_c(pump: HeatPump, limits: AirLimits, evaporating_c: F64) -> F64 {
  coldest_condensing_c(pump, limits, evaporating_c, condensing_span(pump, evaporating_c))
}
