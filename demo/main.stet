// Checks a TV station's configuration against the network's zones. Both are JSON files.

import groupscope { Group, Pool, Zone }
import io
import json { Json }

data Station is Json { discovery: Group, channels: List<Channel>, pools: List<Pool> = [] }
data Channel { name: Text, group: Group, port: u16, backup: Group? = none }

data Network is Json { zones: List<Zone> }

fn main() -> u8 {
  [station_file, network_file] = Env.args() else {
    Log.line("usage: demo STATION.json NETWORK.json")
    return 2
  }

  // A strict read refuses a misspelled field, whose group would otherwise go unchecked.
  station = json.decode_strict<Station>(io.read("{station_file}"))
  network = json.decode_strict<Network>(io.read("{network_file}"))

  groupscope.check_config(station, network.zones) catch refused {
    for problem in refused.problems { Console.print("{problem}") }
    return 1
  }

  Console.print("accepted")
  0
}
