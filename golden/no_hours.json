{
  "balance_point": {
    "status": "found",
    "outdoor_c": -8,
    "limit": "output"
  },
  "ranges": [
    {
      "from_c": null,
      "to_c": -20.1,
      "group": "backup_needed",
      "reason": "evaporating_low"
    },
    {
      "from_c": -20,
      "to_c": -8.1,
      "group": "backup_needed",
      "reason": null
    },
    {
      "from_c": -8,
      "to_c": 16.9,
      "group": "pump_alone",
      "reason": null
    },
    {
      "from_c": 17,
      "to_c": null,
      "group": "no_demand",
      "reason": null
    }
  ],
  "temperatures": [],
  "hours": {
    "no_demand": 0.000000,
    "pump_alone": 0.000000,
    "backup_needed": 0.000000,
    "unsolved": 0.000000
  },
  "energy": {
    "demand_kwh": 0,
    "pump_heat_kwh": 0,
    "backup_heat_kwh": 0,
    "unsolved_demand_kwh": 0,
    "pump_electricity_kwh": 0,
    "unmet_kwh": 0,
    "fuel_kwh": 0
  },
  "electricity_kwh": 0,
  "seasonal_cop": null,
  "peak_backup_w": 0,
  "unmet_hours": 0.000000,
  "cost": null,
  "economic_changeover": null
}
