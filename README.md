# groupscope

A Stet package that refuses a configuration whose administratively scoped multicast groups (239.0.0.0/8) would leak out of their zones. It walks any configuration record, finds the fields of type `Group`, and names the field, the group and the boundary of each leak.

Add it to your program, where DIR is this folder. It needs no permissions.

    stet add DIR net/groupscope

```stet
import net/groupscope { Boundary, Group, Prefix, Zone }

data Feed { name: Text, group: Group }
data Station { discovery: Group, feeds: List<Feed> }

fn main() {
  campus = Zone {
    name: "campus",
    prefix: Prefix(Group(239, 1, 0, 0), 16),
    boundaries: [
      Boundary { name: "wan0", filters: [Prefix(Group(239, 0, 0, 0), 8)] },
      Boundary { name: "lab1", filters: [Prefix(Group(239, 1, 0, 0), 17)] },
    ],
  }

  station = Station {
    discovery: Group(224, 0, 0, 251),
    feeds: [Feed { name: "sport", group: Group(239, 1, 200, 2) }],
  }

  groupscope.check_config(station, [campus])
}
```

That fails with:

    field "feeds[0].group": group 239.1.200.2 leaks out of zone campus through boundary lab1

A configuration is accepted if each of its scoped groups is owned by some zone, and is filtered at every boundary of every zone that owns it. A boundary filters the groups that match any of its `filters`.

| Call | What it does |
|-|-|
| `check_config(config, zones)` | Fails with `Refused`, whose `problems` has a `:leak` for each open boundary, and a `:no_zone` for each scoped group that no zone owns. |
| `find_groups(config)` | Lists every group with its path, and checks nothing. |
| `check_fields(fields, zones)` | Checks such a list. |
| `Group.parse(text)`, `Prefix.parse(text)` | Read `239.1.2.3` and `239.192.0.0/14`, or return none. JSON uses the same text. Only IPv4 is read. |
| `Prefix(first, length)` | Makes a prefix in code. It panics if `first` has bits set past the length, so use `parse` for input. |

The demo reads a configuration and its zones from JSON files. These two have a leak and a group with no zone:

    stet build demo/main.stet -o tmp/demo
    tmp/demo demo/station.json demo/network.json

## What a configuration can hold
**Only a `Group` is checked.** An address that's kept as a `Text` or an `addr.Addr` isn't.

**Nor is a `Group` in a column of a `table`,** such as `table Channel | group: Group { … }`, until you give the table a `collect_groups`. Stet shows a table to a package as a plain variant with no columns, so there's no error to warn you.

The search goes through `data` records, variants, tuples, optionals, lists, arrays, sets, deques, a map's keys and values, boxes, and refined or distinct types. Numbers, text, times, paths, URLs and hosts can sit beside the groups. Apart from a table, a type that it can't see into is a compile error, so that no group is passed over silently. Import `Config`, and add a line beside your type:

| For | Write |
|-|-|
| A type of yours with private fields | `pub Sender is Config { may read }` |
| A field that holds no group, such as a `settings.Secret` | `Sender is Config { skip key }` |
| Another package's container of groups | A distinct type with its own `collect_groups`, as at the end of tests/standard_types.tests |
| A table with a column that holds groups | Its own `collect_groups`, as at the end of tests/own_search.tests |

A map's key goes into the path, and so into a refusal and any log of it. So don't key groups by a secret. The key's type has to be printable, which rules out a bare optional or bytes until you wrap it in a record.

## What's proved
**The rule**
- An address is scoped exactly when its top eight bits are 239.
- A zone owns an address, and a filter stops it, exactly when the prefix matches its leading bits.
- The groups that were found are accepted exactly when each scoped one has a zone, and is filtered at every boundary of every zone that owns it. So an address outside the block is never the reason for a refusal.
- A refusal's `problems` has every leak and every scoped group without a zone, among the groups that were found. Each is there once, with the right field, group, zone and boundary, and nothing else is listed. They're in the order of the fields, then the zones, then the boundaries.

**The search**
- It finds every group that's stored in a configuration, in order and with its path, and nothing else, however large or deep the configuration is.
- For a tree of sections that has every kind of holder (proved.stet), a configuration is accepted exactly when all of its groups keep the rule. That claim lists the groups by hand, without the search's own definitions.

**Text**
- `Group.parse` reads exactly the dotted decimal spelling of an address, and `Prefix.parse` exactly that of a prefix, or a lone address as a /32. Neither panics. Groups and prefixes are printed in the same spelling.

### Where the proofs stop
- The search of optionals, lists, sets, deques and maps is proved for items of any type, and that of arrays at a few sizes. Stet proves the search of a record, a variant or a wrapper for one type at a time, and here those are the types in proved.stet, the demo and test/large.stet. Your own `stet prove` may repeat it for yours, which takes some seconds if they have hundreds of fields.
- A `collect_groups` that you write is trusted to find its own value's groups, unless you also give it a `groups_at` and prove that the two agree. Without that, it's proved that the configuration's other groups are all found, with their paths. Their order, and that nothing else is found, are then only tested.
- A field that you `skip` is taken to hold no group, as are a table's columns and the plain types that standard_types.stet lists.
- A map's key goes into a path as its own type prints it. That the search uses that text is only tested.
- The proofs are about calls that return. A very deep configuration can run out of stack or memory. Memory grows with the square of the depth, to about 400 MB at 10,000 levels.

### Only tested, or checked at run time
- A type that the search can't see into doesn't compile (test/hidden_groups.sh).
- A program that adds the package still passes `stet prove`, with wide types, types that hold themselves and a search of its own (test/importer.sh).
- The wording of a refusal, that a log gets all of its problems, and the demo are only tested.
- `Prefix(first, length)` checks at run time that no bit is set past the length.

Each scoped group is compared with every zone. test/large.stet checks 65,536 groups against 256 zones twice, in about a quarter of a second.
