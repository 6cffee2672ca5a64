import ./refusals { refusal }
import ./samples

const example: [u8] = embed "../example/system.json"

fn parse(text: Str) -> Installation {
  pump = samples.pump()
  Installation.parse(text, pump.refrigerant, pump.map)
}

fn example_with(from: Str, to: Str) -> Text { example.utf8_lossy().replace(from, to) }

fn example_adding(fields: Str) -> Text { example_with(`"house"`, fields + `, "house"`) }

test "each part of the file goes to its place" {
  Installation { pump, house, .. } = parse(example_with(`, "fan_w": 120`, ""))
  expect house == House { heat_loss_w_k: 250.0, indoor_c: 21.0, base_c: 17.0 }
  expect pump.outdoor_coil == Coil { ua_w_k: 1300.0, airflow_m3_h: 4200.0, fan_w: 0.0 }
  expect pump.indoor_coil == Coil { ua_w_k: 800.0, airflow_m3_h: 1700.0, fan_w: 250.0 }
  expect (pump.superheat_k, pump.subcooling_k) == (5.0, 4.0)
  expect pump.envelope.has(-25.0, 40.0) and not pump.envelope.has(-25.0, 41.0)
}

test "a mistake in the file is named" {
  expect refusal(parse, example_with("base_c", "bass_c")).contains("bass_c")
  expect refusal(parse, example_with("17 ", "22 ")).contains("base_c is above indoor_c")
  expect refusal(parse, example_with("1300", each("0", `"NaN"`, "1e999")))
    .contains("outdoor_coil.ua_w_k")
  expect refusal(parse, example_with(`: 40`, `: 19`))
    .contains("min_condensing_c is above max_condensing_c")
  expect refusal(parse, example_with("-25", "-10"))
    == "the envelope lists evaporating at -10 °C twice"
}

test "a backup's capacity is optional, and may be 0 or of any size" {
  expect parse(example.utf8_lossy()).backup is none
  expect parse(example_adding(`"backup": {"kind": "electric"}`)).backup == Backup {}
  capacity_w = each(0.0, 4000.0, 1e12)
  expect parse(
    example_adding(`"backup": {"kind": "electric", "capacity_w": ` + "{capacity_w}}")
  ).backup == Backup { capacity_w }
}

test "a furnace's efficiency may be at either end of its range" {
  efficiency = each(0.1, 1.0)
  expect parse(
    example_adding(`"backup": {"kind": "furnace", "efficiency": ` + "{efficiency}}")
  ).backup == Backup { kind: :furnace(efficiency) }
}

test "a mistake in the backup is named" {
  (fields, name) = each(
    (`{}`, "kind"),
    (`{"kind": "stove"}`, "backup.kind"),
    (`{"kind": "electric", "capacity_w": -1}`, "backup.capacity_w"),
    (`{"kind": "electric", "capacity_w": "NaN"}`, "backup.capacity_w"),
    (`{"kind": "electric", "capacity_kw": 4}`, "capacity_kw"),
    (`{"kind": "electric", "lockout_c": "NaN"}`, "backup.lockout_c"),
    (`{"kind": "electric", "efficiency": 1}`, "backup.efficiency"),
    (`{"kind": "furnace"}`, "backup.efficiency"),
    (`{"kind": "furnace", "efficiency": 0.099}`, "backup.efficiency"),
    (`{"kind": "furnace", "efficiency": 1.001}`, "backup.efficiency"),
  )

  expect refusal(parse, example_adding(`"backup": ` + fields)).contains(name)
}

const electric = `"backup": {"kind": "electric"}, `
const furnace = `"backup": {"kind": "furnace", "efficiency": 0.9}, `

test "prices need no backup, and may be 0" {
  expect parse(example_adding(each("", electric) + `"prices": {"electricity_per_kwh": 0}`)).prices
    == Prices { electricity_per_kwh: 0.0 }
  expect parse(
    example_adding(furnace + `"prices": {"electricity_per_kwh": 2, "fuel_per_kwh": 0}`)
  ).prices == Prices { electricity_per_kwh: 2.0, fuel_per_kwh: 0.0 }
}

test "a mistake in the prices is named" {
  (backup_field, prices, name) = each(
    ("", `{}`, "electricity_per_kwh"),
    ("", `{"electricity_per_kwh": -0.01}`, "prices.electricity_per_kwh"),
    ("", `{"electricity_per_kwh": 1e999}`, "prices.electricity_per_kwh"),
    ("", `{"electricity_per_kwh": 1, "fuel_per_kwh": 0}`, "prices.fuel_per_kwh"),
    (electric, `{"electricity_per_kwh": 1, "fuel_per_kwh": 1}`, "prices.fuel_per_kwh"),
    (furnace, `{"fuel_per_kwh": 1}`, "electricity_per_kwh"),
    (furnace, `{"electricity_per_kwh": 1}`, "prices.fuel_per_kwh"),
    (furnace, `{"electricity_per_kwh": 1, "fuel_per_kwh": -1}`, "prices.fuel_per_kwh"),
  )

  expect refusal(parse, example_adding(backup_field + `"prices": ` + prices)).contains(name)
}
