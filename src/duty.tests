import ./backup { Kind }
import ./coil { Coil }
import ./quantities { NonNegative }
import ./samples { Limits, house }

test "demand grows in a straight line below the base temperature" {
  expect house.demand_w(-4.0) == 6000.0
  expect house.demand_w(each(16.0, 30.0)) == 0.0
  expect House { ..house, base_c: none }.demand_w(-4.0) == 7500.0
}

test "a pump with output to spare runs for part of the time" {
  expect share_demand(2000.0, 8000.0, 2400.0)
    == Share { pump_heat_w: 2000.0, pump_electricity_w: 600.0 }
}

test "a pump that falls short runs all the time, and the backup gives the rest" {
  expect share_demand(9000.0, 8000.0, 2400.0)
    == Share { pump_heat_w: 8000.0, pump_electricity_w: 2400.0, backup_load_w: 1000.0 }
}

test "a pump that exactly meets the demand needs no backup" {
  pump = samples.pump()
  :running(cycle) = duty_at(pump, house, Backup {}, 15.0).operation else panic("it should run")
  exact = House { ..house, heat_loss_w_k: pump.output_w(cycle) }
  duty = duty_at(pump, exact, Backup { kind: each(Kind.electric, :furnace(0.9)) }, 15.0)
  expect duty.group == :pump_alone
  expect duty.supply
    == Supply { pump_heat_w: duty.demand_w, pump_electricity_w: pump.electricity_w(cycle) }
}

test "each group is reached" {
  pump = HeatPump { ..samples.pump(), map: samples.map(Limits { right: 5.0 }) }
  expect duty_at(pump, house, Backup {}, 16.0).group == :no_demand
  expect duty_at(pump, house, Backup {}, 15.9).group == :unsolved
  expect duty_at(pump, house, Backup {}, 5.0).group == :pump_alone
  expect duty_at(pump, house, Backup {}, -15.0).group == :backup_needed
  expect duty_at(pump, house, Backup {}, -24.0).supply == Supply { backup_w: 12_000.0 }
}

test "the house gets the heat that it loses" (quarters: i8, heat_loss_w_k: Positive) {
  duty = duty_at(samples.pump(), House { ..house, heat_loss_w_k }, Backup {}, F64(quarters) / 4.0)
  supply = duty.supply else panic("the sample's map covers its envelope")
  expect (supply.pump_heat_w + supply.backup_w).is_near(duty.demand_w, duty.demand_w * 1e-12)
  expect (supply.backup_w > 0.0) == (duty.group == :backup_needed)
  expect 0.0 <= supply.pump_electricity_w <= supply.pump_heat_w
}

test "any numbers that the input allows give a finite answer, or an unsolved one" (
  outdoor_coil: Coil,
  indoor_coil: Coil,
  superheat_k: NonNegative,
  subcooling_k: NonNegative,
  any_house: House,
  any_backup: Backup,
  outdoor_c: Celsius,
) {
  sample = samples.pump()
  pump = each(
    HeatPump { ..sample, outdoor_coil, indoor_coil },
    HeatPump { ..sample, superheat_k, subcooling_k },
  )

  duty = duty_at(pump, each(house, any_house), each(Backup {}, any_backup), outdoor_c)
  if duty.supply is some(supply) {
    expect (supply.pump_heat_w + supply.pump_electricity_w + supply.backup_w).is_finite()
    expect (supply.unmet_w + supply.fuel_w).is_finite()
  }

  if duty.operation is :running(cycle) { expect pump.cop(cycle).is_finite() }
}

test "what a small backup can't give is unmet" {
  (capacity_w, unmet_w) = each((0.0, 12_000.0), (5000.0, 7000.0), (12_000.0, 0.0))
  duty = duty_at(samples.pump(), house, Backup { capacity_w }, -24.0)
  expect duty.supply == Supply { backup_w: capacity_w, unmet_w }
  expect duty.group == :backup_needed and duty.backup_load_w == 12_000.0
}

// Each number is the float that's nearest to a decimal, as it is when it's read from a file.
test "an exactly sufficient backup leaves nothing unmet, however the decimals round" {
  always_off = samples.ideal_pump(allowed: Limits { left: 900.0, right: 901.0 })
  (loss_tenths, base_tenths) = (each(1, 2500, 3337, 9_999_999), each(-51, 170, 183))
  heated = House {
    ..house,
    heat_loss_w_k: F64(loss_tenths) / 10.0,
    base_c: F64(base_tenths) / 10.0,
  }

  for hundredths in -4000..base_tenths * 10 {
    outdoor_c = F64(hundredths) / 100.0
    capacity_w = F64(loss_tenths * (base_tenths * 10 - hundredths)) / 1000.0
    exact = duty_at(always_off, heated, Backup { capacity_w }, outdoor_c)
    expect exact.supply is some(supply) and supply.unmet_w == 0.0 and supply.backup_w <= capacity_w

    short = duty_at(always_off, heated, Backup { capacity_w: capacity_w - 0.001 }, outdoor_c)
    expect short.supply is some(supply) and supply.unmet_w.is_near(0.001, 1e-6)
  }
}

test "a pump that falls short gives way to a furnace, even one that's too small" {
  capacity_w = each(0.0, 1000.0, 9300.0)
  duty = duty_at(samples.pump(), house, Backup { kind: :furnace(0.5), capacity_w }, -15.0)
  expect duty.operation is :running(_) and duty.group == :backup_needed
  expect duty.supply
    == Supply { backup_w: capacity_w, unmet_w: 9300.0 - capacity_w, fuel_w: 2.0 * capacity_w }
}

test "a pump is locked out strictly below its lockout, whether it's off, running or unsolved" {
  pump = HeatPump { ..samples.pump(), map: samples.map(Limits { right: 5.0 }) }
  outdoor_c = each(-24.0, -15.0, 5.0, 15.0)
  unlocked = duty_at(pump, house, Backup {}, outdoor_c)
  expect duty_at(pump, house, Backup { lockout_c: outdoor_c }, outdoor_c) == unlocked

  locked = duty_at(pump, house, Backup { lockout_c: outdoor_c + 0.001 }, outdoor_c)
  expect locked.is_locked_out and locked.group == :backup_needed
  expect locked.supply == Supply { backup_w: 300.0 * (16.0 - outdoor_c) }
  expect locked.operation == unlocked.operation
}
