// The system file, which holds every input that isn't a CSV table.
import json { Json }
import ./coil { Coil }
import ./compressor { CompressorMap }
import ./duty { House }
import ./heat_pump { HeatPump }
import ./quantities { Invalid, NonNegative }
import ./refrigerant { Refrigerant }
import ./region { Region, Section }

data SystemFile {
  house: House,
  outdoor_coil: Coil,
  indoor_coil: Coil,
  superheat_k: NonNegative,
  subcooling_k: NonNegative,
  envelope: List<Section>,
}

SystemFile is Json

pub data Installation { pump: HeatPump, house: House }

// An unknown name is refused, or a misspelled optional one would silently take its default.
pub fn Installation.parse(text: Str, refrigerant: Refrigerant, map: CompressorMap) -> Installation {
  file = json.decode_strict<SystemFile>(text) catch e { fail Invalid { message: "{e}" } }
  pump = HeatPump {
    refrigerant,
    map,
    envelope: Region("the envelope", file.envelope),
    outdoor_coil: file.outdoor_coil,
    indoor_coil: file.indoor_coil,
    superheat_k: file.superheat_k,
    subcooling_k: file.subcooling_k,
  }

  Installation { pump, house: file.house }
}
