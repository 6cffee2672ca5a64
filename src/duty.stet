// How a house is heated at one outdoor temperature.
import json { Json }
import ./backup { Backup }
import ./heat_pump { HeatPump }
import ./quantities { Amount, Celsius, Positive }
import ./solver { Air, Operation, solve }

// `base_c` is the outdoor temperature at which sun, people and appliances are enough to heat the
// house. Without it, there's demand whenever it's colder outdoors than indoors.
pub data House { heat_loss_w_k: Positive, indoor_c: Celsius, base_c: Celsius? }
  where (base_c else indoor_c) <= indoor_c, "base_c is above indoor_c"

pub House is Json

pub fn House.no_demand_from_c(self) -> Celsius { @base_c else @indoor_c }

pub fn House.demand_w(self, outdoor_c: Celsius) -> F64 {
  base_c = @no_demand_from_c()
  if outdoor_c < base_c { @heat_loss_w_k * (base_c - outdoor_c) } else { 0.0 }
}

pub table Group | label: Str {
  no_demand     | "no demand"
  pump_alone    | "pump alone"
  backup_needed | "backup needed"
  unsolved      | "unsolved"
}

// These are averages over time, so they count only the part of it for which the pump runs.
pub data Supply {
  pump_heat_w: F64 = 0.0,
  pump_electricity_w: F64 = 0.0,
  backup_w: F64 = 0.0,
  unmet_w: F64 = 0.0,
  fuel_w: F64 = 0.0,
}

// The pump's part of a supply, and the load that it leaves to the backup.
data Share { pump_heat_w: F64 = 0.0, pump_electricity_w: F64 = 0.0, backup_load_w: Amount = 0.0 }

// Rounding moves the demand by less than a change of this much in the outdoor temperature would.
const demand_rounding_k = 1e-10

pub data Duty {
  outdoor_c: Celsius,
  demand_w: F64,
  operation: Operation,         // This is what the pump would do with no lockout.
  is_locked_out: Bool = false,  // This is false if there's no demand.
  group: Group,
  supply: Supply?,              // This is none in the unsolved group.
  backup_load_w: Amount = 0.0,  // This is what's asked of the backup, whatever its capacity.
}

pub fn duty_at(pump: HeatPump, house: House, backup: Backup, outdoor_c: Celsius) -> Duty {
  claim identical(result.operation, solve(pump, Air { outdoor_c, indoor_c: house.indoor_c }))
  claim identical(result.outdoor_c, outdoor_c)

  // The demand grows in a straight line below the base temperature.
  spec base_c = house.base_c else house.indoor_c
  spec has_demand = outdoor_c < base_c
  claim identical(
    result.demand_w,
    if has_demand { house.heat_loss_w_k * (base_c - outdoor_c) } else { 0.0 },
  )

  // The lockout holds strictly below its temperature, whatever the pump could do.
  spec is_below_lockout = backup.lockout_c is some(lockout_c) and outdoor_c < lockout_c
  spec calls_on_pump = has_demand and not is_below_lockout
  claim result.is_locked_out == (has_demand and is_below_lockout)

  // Each group means what it says.
  claim (result.group == :no_demand) == not has_demand
  claim (result.group == :unsolved) == (calls_on_pump and result.operation is :unsolved(_))
  claim (result.group == :pump_alone)
    == (calls_on_pump
      and result.operation is :running(cycle)
      and pump.output_w(cycle) >= result.demand_w)

  // No heat is credited to anything in the unsolved group.
  claim (result.supply is none) == (result.group == :unsolved)

  // Only hours that need backup ask anything of it.
  claim if result.group != :backup_needed { result.backup_load_w == 0.0 }

  // With no demand, nothing gives heat or uses electricity, whatever the pump could do.
  claim if not has_demand {
    identical(result.supply, some(Supply {
      pump_heat_w: 0.0,
      pump_electricity_w: 0.0,
      backup_w: 0.0,
      unmet_w: 0.0,
      fuel_w: 0.0,
    }))
  }

  // A compressor that's off gives nothing and uses nothing, and the demand falls to the backup. The
  // same goes for a pump that's locked out, or that falls short beside a furnace.
  spec gives_way =
    backup.kind is :furnace(_) and result.operation is :running(_) and result.group != :pump_alone
  claim if has_demand and (result.operation is :off(_) or is_below_lockout or gives_way) {
    result.group == :backup_needed and has_share(result, Share {
      pump_heat_w: 0.0,
      pump_electricity_w: 0.0,
      backup_load_w: result.demand_w,
    })
  }

  // Any other that's running shares the demand with the backup.
  claim if calls_on_pump and not gives_way and result.operation is :running(cycle) {
    has_share(
      result,
      share_demand(result.demand_w, pump.output_w(cycle), pump.electricity_w(cycle)),
    )
  }

  // The backup gives what it can of its load, and the rest is unmet.
  claim if result.supply is some(supply) { covers(supply, result.backup_load_w, backup, house) }

  // Only a furnace burns fuel, and only for the heat that it gives.
  claim if result.supply is some(supply) {
    supply.fuel_w
      == if backup.kind is :furnace(efficiency) { supply.backup_w / efficiency } else { 0.0 }
  }

  // The pump never gives heat alongside a furnace.
  claim if backup.kind is :furnace(_) and result.supply is some(supply) {
    supply.pump_heat_w == 0.0 or (supply.backup_w == 0.0 and supply.fuel_w == 0.0)
  }

  // Nor does it give or use anything below its lockout.
  claim if is_below_lockout {
    result.supply is some(supply) and supply.pump_heat_w == 0.0 and supply.pump_electricity_w == 0.0
  }

  // No heat goes missing or is counted twice, apart from rounding.
  claim if result.supply is some(supply) { is_all_of(supply, result.demand_w, house) }

  // The backup never exceeds its capacity, and nothing is unmet while it has some to spare.
  claim if result.supply is some(supply) {
    if backup.capacity_w is some(capacity_w) {
      supply.backup_w <= capacity_w and (supply.unmet_w == 0.0 or supply.backup_w == capacity_w)
    } else {
      supply.unmet_w == 0.0
    }
  }

  demand_w = house.demand_w(outdoor_c)
  operation = solve(pump, Air { outdoor_c, indoor_c: house.indoor_c })
  idle = Duty { outdoor_c, demand_w, operation, group: :no_demand, supply: Supply {} }
  if outdoor_c >= house.no_demand_from_c() { return idle }
  is_locked_out = backup.locks_out_pump(outdoor_c)
  keeps_up = not is_locked_out and operation is :running(cycle) and pump.output_w(cycle) >= demand_w
  share = match operation {
    _ if is_locked_out => Share { backup_load_w: demand_w }
    :unsolved(_) => return Duty { ..idle, group: :unsolved, supply: none }
    :running(cycle) if keeps_up or backup.kind is :electric =>
      share_demand(demand_w, pump.output_w(cycle), pump.electricity_w(cycle))
    :running(_) | :off(_) => Share { backup_load_w: demand_w }
  }

  prove adds_up(share, demand_w)
  Duty {
    ..idle,
    is_locked_out,
    group: if keeps_up { :pump_alone } else { :backup_needed },
    supply: supply_of(share, backup, house),
    backup_load_w: share.backup_load_w,
  }
}

spec fn has_share(duty: Duty, share: Share) -> Bool {
  duty.supply is some(supply)
    and identical(supply.pump_heat_w, share.pump_heat_w)
    and identical(supply.pump_electricity_w, share.pump_electricity_w)
    and identical(duty.backup_load_w, share.backup_load_w)
}

spec fn is_all_of(supply: Supply, demand_w: F64, house: House) -> Bool {
  (supply.pump_heat_w + supply.backup_w + supply.unmet_w - demand_w).abs()
    <= 2e-12 * demand_w + 2e-12 + 2e-10 * house.heat_loss_w_k
}

spec fn adds_up(share: Share, demand_w: F64) -> Bool {
  0.0 <= demand_w <= 1e20
    and 0.0 <= share.pump_heat_w <= 1e20
    and share.backup_load_w <= 1e20
    and (share.pump_heat_w + share.backup_load_w - demand_w).abs() <= 1e-12 * demand_w + 1e-12
}

// Whether the backup gives all of this load or else its capacity, and the rest is unmet unless it's
// only rounding.
spec fn covers(supply: Supply, load_w: F64, backup: Backup, house: House) -> Bool {
  if backup.capacity_w is some(capacity_w) and load_w > capacity_w {
    rest_w = load_w - capacity_w
    supply.backup_w == capacity_w
      and supply.unmet_w == if rest_w > 1e-10 * house.heat_loss_w_k { rest_w } else { 0.0 }
  } else {
    supply.backup_w == load_w and supply.unmet_w == 0.0
  }
}

fn supply_of(share: Share, backup: Backup, house: House) -> Supply {
  claim covers(result, share.backup_load_w, backup, house)
  claim every demand_w: F64 {
    if adds_up(share, demand_w) { is_all_of(result, demand_w, house) }
  }

  backup_w = backup.heat_w(share.backup_load_w)
  rest_w = share.backup_load_w - backup_w
  Supply {
    pump_heat_w: share.pump_heat_w,
    pump_electricity_w: share.pump_electricity_w,
    backup_w,
    unmet_w: if rest_w > demand_rounding_k * house.heat_loss_w_k { rest_w } else { 0.0 },
    fuel_w: backup.kind.fuel_for(backup_w),
  }
}

// A pump with output to spare runs for part of the time. The ranges of the inputs keep real values
// far below these bounds.
fn share_demand(demand_w: F64, output_w: F64, electricity_w: F64) -> Share {
  require 0.0 <= demand_w <= 1e20, 0.0 < output_w <= 1e20, 0.0 <= electricity_w <= 1e20

  // All of the demand is asked of one or the other, apart from rounding.
  claim (result.pump_heat_w + result.backup_load_w - demand_w).abs() <= 1e-12 * demand_w + 1e-12

  // The pump never gives more than it can, and the backup runs only when the pump is flat out.
  claim 0.0 <= result.pump_heat_w <= output_w and 0.0 <= result.backup_load_w <= demand_w
  claim result.backup_load_w == 0.0 or result.pump_heat_w == output_w

  // The backup runs just when the output falls short.
  claim (result.backup_load_w > 0.0) == (output_w < demand_w)

  // The pump uses its nonstop electricity for the share of the time that it has to run.
  spec running_share = result.pump_heat_w / output_w
  claim (result.pump_electricity_w - electricity_w * running_share).abs()
    <= 1e-12 * electricity_w + 1e-12

  // So it never uses less than nothing, or more than it would running nonstop.
  claim 0.0 <= result.pump_electricity_w <= electricity_w

  if output_w >= demand_w {
    Share { pump_heat_w: demand_w, pump_electricity_w: electricity_w * (demand_w / output_w) }
  } else {
    Share {
      pump_heat_w: output_w,
      pump_electricity_w: electricity_w,
      backup_load_w: demand_w - output_w,
    }
  }
}
