// Changes to the example's files, for a scene that's inside `with_example`.
import json
import server/scenarios { write_file }
import ./example { text_of }

// Sets or adds a field of the system file. The path is written as in "backup.kind".
pub fn set_field(path: Str, value_json: Str) {
  var system = json.parse(text_of("s.json")).tree()
  expect system.put_at(path.split('.').list(), json.parse(value_json).tree())
  write_file("s.json", system.json())
}

pub fn set_number(path: Str, value: F64) { set_field(path, "{value}") }

pub fn set_small_outdoor_and_large_indoor_coil() {
  set_number("outdoor_coil.ua_w_k", 300.0)
  set_number("indoor_coil.ua_w_k", 1600.0)
  set_number("indoor_coil.airflow_m3_h", 3000.0)
}

data Section is json.Json { evaporating_c: F64, min_condensing_c: F64, max_condensing_c: F64 }

// Each section is (evaporating, lowest condensing, highest condensing).
pub fn set_envelope(sections: [(F64, F64, F64)]) {
  entries = sections.map(((evaporating_c, min_condensing_c, max_condensing_c)) => {
    Section { evaporating_c, min_condensing_c, max_condensing_c }
  })

  set_field("envelope", json.encode(entries))
}

pub fn add_to_envelope(evaporating_c: F64, min_condensing_c: F64, max_condensing_c: F64) {
  var entries = json.decode<List<Section>>(json.parse(text_of("s.json")).at("envelope").json())
  entries.push(Section { evaporating_c, min_condensing_c, max_condensing_c })
  set_field("envelope", json.encode(entries))
}

pub fn set_hours(rows: Str) { write_file("h.csv", "outdoor_c,hours\n" + rows) }

// The text has to be there, or the test would go on with the file as it was.
pub fn change_file(name: Str, from: Str, to: Str) {
  text = text_of(name)
  expect text.contains(from)
  write_file(name, text.replace(from, to))
}

// Keeps a table's header, and the rows whose numbers are wanted.
fn keep_rows(name: Str, is_wanted: fn([F64]) -> Bool) {
  var kept = ""
  for at, line in text_of(name).lines() {
    if at == 0 or is_wanted(line.split(',').filter_map(cell => cell.to_float())) {
      kept += "{line}\n"
    }
  }

  write_file(name, kept)
}

pub fn keep_refrigerant_between(coldest_c: F64, warmest_c: F64) {
  keep_rows("r.csv", row => coldest_c <= row[0] <= warmest_c)
}

// `is_wanted` takes a row's evaporating and condensing temperatures.
pub fn keep_map_where(is_wanted: fn(F64, F64) -> Bool) {
  keep_rows("c.csv", row => is_wanted(row[0], row[1]))
}

// The table then starts well inside the envelope.
pub fn shorten_refrigerant_table() { keep_refrigerant_between(-10.0, 60.0) }

// The map then starts well inside the envelope.
pub fn shorten_compressor_map() {
  keep_map_where((evaporating_c, condensing_c) => evaporating_c >= -20.0 and condensing_c >= 40.0)
}

// The envelope still starts at -25 °C.
pub fn remove_coldest_column() { keep_map_where((evaporating_c, _) => evaporating_c >= -20.0) }
