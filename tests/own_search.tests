// Types whose `collect_groups` a user wrote.
import groupscope { Config, Field, Group, Refused, check_config }

const stray = Group(239, 9, 0, 1)

// Its search sets the list, where it should add to it.
type Packed { words: List<u32> }

Packed is Config {
  fn collect_groups(self, path: Str, edit found: List<Field>) {
    found = @words.map(bits => Field { path, group: Group { bits } })
  }
}

data Station { discovery: Group, packed: Packed }

test "a search that replaces its list doesn't hide the field before it" {
  station = Station { discovery: stray, packed: Packed { words: [Group(224, 0, 0, 251).bits] } }
  refused = Refused { problems: [:no_zone(Field { path: "discovery", group: stray })] }
  expect check_config(station, []) fails refused
}
