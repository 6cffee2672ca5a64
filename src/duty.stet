// How a house is heated at one outdoor temperature.
import json { Json }
import ./heat_pump { HeatPump }
import ./quantities { Celsius, Positive }
import ./solver { Air, Operation, solve }

// `base_c` is the outdoor temperature at which sun, people and appliances are enough to heat the
// house. Without it, there's demand whenever it's colder outdoors than indoors.
pub data House { heat_loss_w_k: Positive, indoor_c: Celsius, base_c: Celsius? }
  where (base_c else indoor_c) <= indoor_c, "base_c is above indoor_c"

pub House is Json

pub fn House.no_demand_from_c(self) -> Celsius { @base_c else @indoor_c }

pub fn House.demand_w(self, outdoor_c: Celsius) -> F64 {
  base_c = @no_demand_from_c()
  if outdoor_c < base_c { @heat_loss_w_k * (base_c - outdoor_c) } else { 0.0 }
}

pub table Group | label: Str {
  no_demand     | "no demand"
  pump_alone    | "pump alone"
  backup_needed | "backup needed"
  unsolved      | "unsolved"
}

// These are averages over time, so they count only the part of it for which the pump runs.
pub data Supply { pump_heat_w: F64 = 0.0, pump_electricity_w: F64 = 0.0, backup_w: F64 = 0.0 }

pub data Duty {
  outdoor_c: Celsius,
  demand_w: F64,
  operation: Operation,
  group: Group,
  supply: Supply?,  // This is none in the unsolved group.
}

pub fn duty_at(pump: HeatPump, house: House, outdoor_c: Celsius) -> Duty {
  claim identical(result.operation, solve(pump, Air { outdoor_c, indoor_c: house.indoor_c }))
  claim identical(result.outdoor_c, outdoor_c)

  // The demand grows in a straight line below the base temperature.
  spec base_c = house.base_c else house.indoor_c
  spec has_demand = outdoor_c < base_c
  claim identical(
    result.demand_w,
    if has_demand { house.heat_loss_w_k * (base_c - outdoor_c) } else { 0.0 },
  )

  // Each group means what it says.
  claim (result.group == :no_demand) == not has_demand
  claim (result.group == :unsolved) == (has_demand and result.operation is :unsolved(_))
  claim (result.group == :pump_alone)
    == (has_demand
      and result.operation is :running(cycle)
      and pump.output_w(cycle) >= result.demand_w)

  // No heat is credited to anything in the unsolved group.
  claim (result.supply is none) == (result.group == :unsolved)

  // With no demand, nothing gives heat or uses electricity, whatever the pump could do.
  claim if not has_demand {
    identical(result.supply, some(Supply {
      pump_heat_w: 0.0,
      pump_electricity_w: 0.0,
      backup_w: 0.0,
    }))
  }

  // A compressor that's off gives nothing and uses nothing, and the backup carries the house.
  claim if has_demand and result.operation is :off(_) {
    result.group == :backup_needed and identical(result.supply, some(Supply {
      pump_heat_w: 0.0,
      pump_electricity_w: 0.0,
      backup_w: result.demand_w,
    }))
  }

  // One that's running shares the demand with the backup.
  claim if has_demand and result.operation is :running(cycle) {
    identical(
      result.supply,
      some(share_demand(result.demand_w, pump.output_w(cycle), pump.electricity_w(cycle))),
    )
  }

  demand_w = house.demand_w(outdoor_c)
  operation = solve(pump, Air { outdoor_c, indoor_c: house.indoor_c })
  idle = Duty { outdoor_c, demand_w, operation, group: :no_demand, supply: Supply {} }
  if outdoor_c >= house.no_demand_from_c() { return idle }
  match operation {
    :unsolved(_) => Duty { ..idle, group: :unsolved, supply: none }
    :off(_) => Duty { ..idle, group: :backup_needed, supply: Supply { backup_w: demand_w } }
    :running(cycle) => {
      output_w = pump.output_w(cycle)
      Duty {
        ..idle,
        group: if output_w >= demand_w { :pump_alone } else { :backup_needed },
        supply: share_demand(demand_w, output_w, pump.electricity_w(cycle)),
      }
    }
  }
}

// A pump with output to spare runs for part of the time. The ranges of the inputs keep real values
// far below these bounds.
fn share_demand(demand_w: F64, output_w: F64, electricity_w: F64) -> Supply {
  require 0.0 <= demand_w <= 1e20, 0.0 < output_w <= 1e20, 0.0 <= electricity_w <= 1e20

  // The house gets the heat that it loses, apart from rounding.
  claim (result.pump_heat_w + result.backup_w - demand_w).abs() <= 1e-12 * demand_w + 1e-12

  // The pump never gives more than it can, and the backup runs only when the pump is flat out.
  claim 0.0 <= result.pump_heat_w <= output_w and result.backup_w >= 0.0
  claim result.backup_w == 0.0 or result.pump_heat_w == output_w

  // The backup runs just when the output falls short.
  claim (result.backup_w > 0.0) == (output_w < demand_w)

  // The pump uses its nonstop electricity for the share of the time that it has to run.
  spec running_share = result.pump_heat_w / output_w
  claim (result.pump_electricity_w - electricity_w * running_share).abs()
    <= 1e-12 * electricity_w + 1e-12

  // So it never uses less than nothing, or more than it would running nonstop.
  claim 0.0 <= result.pump_electricity_w <= electricity_w

  if output_w >= demand_w {
    Supply { pump_heat_w: demand_w, pump_electricity_w: electricity_w * (demand_w / output_w) }
  } else {
    Supply {
      pump_heat_w: output_w,
      pump_electricity_w: electricity_w,
      backup_w: demand_w - output_w,
    }
  }
}
