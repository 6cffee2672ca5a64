const prices = Prices { electricity_per_kwh: 0.25, fuel_per_kwh: 0.0625 }

const topped_up = Energy {
  demand_kwh: 1500.0,
  pump_heat_kwh: 600.0,
  backup_heat_kwh: 200.0,
  unsolved_demand_kwh: 400.0,
  pump_electricity_kwh: 160.0,
  unmet_kwh: 300.0,
  fuel_kwh: 0.0,
}

test "only heat that's delivered is paid for" {
  expect Cost.of(topped_up, :electric, prices)
    == Cost { electricity: 90.0, fuel: 0.0, total: 90.0, backup_alone: 200.0 }
  expect Cost.of(Energy { ..topped_up, fuel_kwh: 400.0 }, :furnace(0.5), prices)
    == Cost { electricity: 40.0, fuel: 25.0, total: 65.0, backup_alone: 100.0 }
}
