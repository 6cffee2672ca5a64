// The system file, which holds every input that isn't a CSV table.
import json { Json }
import ./backup { Backup, Efficiency, Kind }
import ./coil { Coil }
import ./compressor { CompressorMap }
import ./duty { House }
import ./heat_pump { HeatPump }
import ./quantities { Amount, Celsius, Invalid, NonNegative }
import ./quote { Prices }
import ./refrigerant { Refrigerant }
import ./region { Region, Section }

data SystemFile {
  house: House,
  outdoor_coil: Coil,
  indoor_coil: Coil,
  superheat_k: NonNegative,
  subcooling_k: NonNegative,
  envelope: List<Section>,
  backup: BackupEntry?,
  prices: PricesEntry?,
}

data BackupEntry {
  kind: KindName,
  efficiency: Efficiency?,
  capacity_w: Amount?,
  lockout_c: Celsius?,
}

type KindName = electric | furnace

data PricesEntry { electricity_per_kwh: Amount, fuel_per_kwh: Amount? }

SystemFile is Json

// `backup` is none if the file has none, and the text report then says nothing of its size.
pub data Installation { pump: HeatPump, house: House, backup: Backup?, prices: Prices? }

pub fn Installation.backup_in_use(self) -> Backup { @backup else Backup {} }

// An unknown name is refused, or a misspelled optional one would silently take its default.
pub fn Installation.parse(text: Str, refrigerant: Refrigerant, map: CompressorMap) -> Installation {
  file = json.decode_strict<SystemFile>(text) catch e { fail Invalid { message: "{e}" } }
  pump = HeatPump {
    refrigerant,
    map,
    envelope: Region("the envelope", file.envelope),
    outdoor_coil: file.outdoor_coil,
    indoor_coil: file.indoor_coil,
    superheat_k: file.superheat_k,
    subcooling_k: file.subcooling_k,
  }

  backup = file.backup.map(entry => backup_of(entry))
  has_furnace = backup?.kind is some(:furnace(_))
  prices = file.prices.map(entry => prices_of(entry, has_furnace))
  Installation { pump, house: file.house, backup, prices }
}

fn backup_of(entry: BackupEntry) -> Backup {
  kind: Kind = match (entry.kind, entry.efficiency) {
    (:electric, none) => :electric
    (:furnace, some(efficiency)) => :furnace(efficiency)
    (:electric, some(_)) => fail Invalid { message: `"backup.efficiency": is only for a furnace` }
    (:furnace, none) => fail Invalid { message: `"backup.efficiency": is needed for a furnace` }
  }

  Backup { kind, capacity_w: entry.capacity_w, lockout_c: entry.lockout_c }
}

fn prices_of(entry: PricesEntry, has_furnace: Bool) -> Prices {
  PricesEntry { electricity_per_kwh, .. } = entry
  match (has_furnace, entry.fuel_per_kwh) {
    (false, none) => Prices { electricity_per_kwh }
    (true, some(fuel_per_kwh)) => Prices { electricity_per_kwh, fuel_per_kwh }
    (false, some(_)) => fail Invalid { message: `"prices.fuel_per_kwh": is only for a furnace` }
    (true, none) => fail Invalid { message: `"prices.fuel_per_kwh": is needed for a furnace` }
  }
}
