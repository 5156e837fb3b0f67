// The operator's list of the gauges that may call.
import json { Json }
import settings { Secret }
import system { Setting }
import ./gauges { Level, Name, Stretch }

const min_key_size = 16

// One entry in the operator's file.
data Entry is Json { id: u32, name: Name, key: Setting, flood_level: Level, wanted: Stretch? }

pub data Station { id: u32, name: Name, key: Secret, flood_level: Level, wanted: Stretch? }

// The stations, by their ids.
pub type Stations = Map<u32, Station>

// Call this inside `settings.load`.
pub fn read(file: Path) -> Stations {
  var stations = Stations(), names = Set<Text>(), keys = Set<Text>()
  for entry in settings.read_json<List<Entry>>(file) {
    Entry { id, name, key, flood_level, wanted } = entry
    if stations.has(id) { fail invalid("two gauges have the id {id}") }
    if not names.add(name) { fail invalid("two gauges have the name {name}") }
    if key.size < min_key_size {
      fail invalid("the key of {name} is under {min_key_size} bytes")
    }

    // Two gauges with one key could each write the other's record.
    if not keys.add(key) { fail invalid("{name} has the same key as another gauge") }
    stations[id] = Station { id, name, key: Secret.of(key), flood_level, wanted }
  }

  stations
}

fn invalid(reason: LogLine) -> settings.Invalid { settings.invalid("--gauges", reason) }
