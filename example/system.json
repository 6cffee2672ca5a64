{
  "house": { "heat_loss_w_k": 250, "indoor_c": 21, "base_c": 17 },
  "outdoor_coil": { "ua_w_k": 1300, "airflow_m3_h": 4200, "fan_w": 120 },
  "indoor_coil": { "ua_w_k": 800, "airflow_m3_h": 1700, "fan_w": 250 },
  "superheat_k": 5,
  "subcooling_k": 4,
  "envelope": [
    { "evaporating_c": -25, "min_condensing_c": 20, "max_condensing_c": 40 },
    { "evaporating_c": -10, "min_condensing_c": 20, "max_condensing_c": 60 },
    { "evaporating_c": 10, "min_condensing_c": 20, "max_condensing_c": 60 },
    { "evaporating_c": 15, "min_condensing_c": 30, "max_condensing_c": 60 }
  ]
}
