# groupscope

A Stet package that refuses a configuration whose administratively scoped multicast groups (239.0.0.0/8) would leak out of their zones. It walks any configuration record, finds the fields of type `Group` or `Pool`, and names the field, the addresses and the boundary of each leak.

Add it to your program, where DIR is this folder. It needs no permissions.

    stet add DIR net/groupscope

```stet
import net/groupscope { Boundary, Group, Pool, Prefix, Zone }

data Feed { name: Text, group: Group }
data Station { discovery: Group, feeds: List<Feed>, video: Pool }

fn main() {
  campus = Zone {
    name: "campus",
    prefix: Prefix(Group(239, 1, 0, 0), 16),
    boundaries: [
      Boundary { name: "wan0", filters: [Prefix(Group(239, 0, 0, 0), 8)] },
      Boundary { name: "lab1", filters: [Prefix(Group(239, 1, 0, 0), 17)] },
    ],
  }

  station = Station {
    discovery: Group(224, 0, 0, 251),
    feeds: [Feed { name: "sport", group: Group(239, 1, 200, 2) }],
    video: Pool(Group(239, 1, 100, 0), Group(239, 1, 255, 255)),
  }

  groupscope.check_config(station, [campus])
}
```

That fails with two problems:

    field "feeds[0].group": group 239.1.200.2 leaks out of zone campus through boundary lab1
    field video: groups 239.1.128.0/17 leak out of zone campus through boundary lab1

A configuration is accepted if each of its scoped groups is owned by some zone, and is filtered at every boundary of every zone that owns it. A boundary filters the groups that match any of its `filters`.

A `Pool` is every address from its `first` to its `last`, and each of them is judged as a group would be. Its problems name runs of consecutive addresses, so a large pool costs no more than a small one that meets the same zones and filters.

A run is worded as a prefix, which you can paste into the boundary's `filters`, or use as a new zone's `prefix`. If no one prefix has exactly the run's addresses, it's worded as the fewest that do, so that no sound address is blamed. Paste each as a filter, or a zone, of its own:

    field video: groups 239.1.200.0/24, 239.1.201.0/25 leak out of zone campus through boundary lab1

A path of over 1,000 bytes is worded as its two ends, with `...` between them. The problem's `Field` still has all of it.

| Call | What it does |
|-|-|
| `check_config(config, zones)` | Fails with `Refused`, whose `problems` has a `:leak` for each run that a boundary lets through, and a `:no_zone` for each scoped run that no zone owns. A problem's `Field` has the `path`, and the run as `pool.first` and `pool.last`. |
| `find_groups(config)` | Lists every group and pool as a `Field { path, pool }`, and checks nothing. A group is a pool of one address. |
| `check_fields(fields, zones)` | Checks such a list. |
| `Group.parse(text)`, `Prefix.parse(text)` | Read `239.1.2.3` and `239.192.0.0/14`, or return none. JSON uses the same text. Only IPv4 is read. |
| `Pool.parse(text)` | Reads `239.1.0.10-239.1.0.200`, a prefix or a lone address, or returns none. JSON uses the same text. |
| `Prefix(first, length)` | Makes a prefix in code. It panics if `first` has bits set past the length, so use `parse` for input. |
| `Pool(first, last)`, `prefix.to_pool()`, `group.to_pool()` | Make a pool in code. The first panics if `last` is below `first`, so use `parse` for input. |

The demo reads a configuration and its zones from JSON files. These two have a leak and a group with no zone:

    stet build demo/main.stet -o tmp/demo
    tmp/demo demo/station.json demo/network.json

The station may also have a list of pools. With `"pools": ["239.1.0.10-239.1.0.200", "239.1.0.0/16"]`, the demo also prints:

    field "pools[1]": groups 239.1.128.0/17 leak out of zone campus through boundary lab1

## Logging a refusal
A log gets all of a refusal's problems if `main` fails with the `Refused` itself, or if you write `Log.line("{refused}")`.

**Inside a value of your own, a log cuts it at 1,000 bytes,** which is about 14 problems. That's Stet's limit on any variant, record or `Text` in a log, and a package can't lift it. To log every problem, give your failure a `text` that returns a `LogLine`. This program logs all 100:

```stet
import net/groupscope { Group, Refused }

data Station { groups: List<Group> }
type StartError = bad_config(Refused) | no_network

StartError is Shown {
  // If this returned a Text, it would still be cut.
  fn text(self) -> LogLine {
    match self {
      :bad_config(refused) => "bad configuration: {refused}"
      :no_network => "no network"
    }
  }
}

fn main() {
  station = Station { groups: List.filled_by(100, n => Group(239, 9, 0, u8(n))) }
  groupscope.check_config(station, []) catch refused { fail StartError.bad_config(refused) }
}
```

If another failure holds that one, it needs such a `text` too.

## If you imported it before it had pools
A program that just calls `check_config` and prints the refusal needs no change. But `Field` now has a `pool` in place of its `group`, so that no code can take a run for a single address. The compiler points out each place:

| If you have | Write |
|-|-|
| `Field { path, group }`, as in your own `collect_groups` | `Field { path, pool: group.to_pool() }` |
| `field.group`, from a problem or from `find_groups` | `field.pool.first` and `field.pool.last`, which are equal for a group |
| `is_allowed(field.group, zones)` in a claim | `is_pool_allowed(field.pool, zones)` |
| `:group(path, group)` in your own `groups_at` | `:pool(path, group.to_pool())` |

It can't point out two other things. If you write a `Field` as JSON, its `group` key is now `pool`. And a pool that you keep as a `Prefix` stays unchecked until you make it a `Pool`, which reads the same text.

## What a configuration can hold
**Only a `Group` or a `Pool` is checked.** A `Prefix` isn't, and nor is an address that's kept as a `Text` or an `addr.Addr`. What this section says of groups holds for pools too, and your own `collect_groups` can report either.

**Nor is a `Group` in a column of a `table`,** such as `table Channel | group: Group { … }`, until you give the table a `collect_groups`. Stet shows a table to a package as a plain variant with no columns, so there's no error to warn you.

The search goes through `data` records, variants, tuples, optionals, lists, arrays, sets, deques, a map's keys and values, boxes, and refined or distinct types. Numbers, text, times, paths, URLs and hosts can sit beside the groups. Apart from a table, a type that it can't see into is a compile error, so that its groups aren't passed over silently. Import `Config`, and add a line beside your type:

| For | Write |
|-|-|
| A type of yours with private fields | `pub Sender is Config { may read }` |
| A field that holds no group, such as a `settings.Secret` | `Sender is Config { skip key }` |
| Another package's container of groups | A distinct type with its own `collect_groups`, as at the end of tests/standard_types.tests |
| A table with a column that holds groups | Its own `collect_groups`, as at the end of tests/own_search.tests |

A map's key goes into the path, and so into a refusal and any log of it. So don't key groups by a secret. The key's type has to be printable, which rules out a bare optional or bytes until you wrap it in a record.

## If a library has its own copy of this package
Your program has a second copy if a library added this package under another name, such as `mc/groupscope`, or if you added the library `--with-its net/groupscope`.

That copy's `Group` and `Pool` are found and checked like any other, wherever your configuration holds them, and its `Prefix` isn't checked. They're known by their module, `groupscope`, so a record of yours that's just called `Group` or `Pool` is searched as any record is. A fork that renames the module isn't known as a copy.

Two things from a second copy are compile errors, whose message says so:
- A `Group`, `Pool` or `Prefix` from a version that gives it other fields.
- A library's type that has private or skipped fields, since its `is Config` line is only for its own copy.

**A `collect_groups` that the library wrote for its own copy isn't run, and nothing can warn you.** Its type is searched by its fields instead. So an address that only that search would report, such as a table's column or the rest of a pool that it works out, is accepted unchecked.

The cure for all three is to have one copy: have the program and its libraries add the same version, under the same name. If you can't, wrap the library's type in a distinct type with a `collect_groups` of your own.

It's the copy whose `check_config` you call that does the search, and older versions pass over another copy's groups.

## What's proved
**The rule**
- An address is scoped exactly when its top eight bits are 239.
- A zone owns an address, and a filter stops it, exactly when the prefix matches its leading bits.
- The groups and pools that the search found are accepted exactly when each of their scoped addresses has a zone, and is filtered at every boundary of every zone that owns it. So an address outside the block is never the reason for a refusal.
- A pool is accepted exactly when a list of its addresses would be.
- Of the addresses that were found, a refusal's `problems` has each one that leaks, once for each boundary that it leaks through, and each scoped one that has no zone. Each has the right field, zone and boundary, and no sound address is listed.
- Each run is as long as it can be, within its field, zone and boundary. The problems are in the order of the fields. A field's runs with no zone come first, and then its leaks by zone and boundary, each lowest first.
- A prefix's pool has exactly the addresses that the prefix matches.

**The search**
- It finds each group and pool, whole, in order and with its path, and nothing else. That's proved for optionals, lists, sets, deques and maps of any size, given that their items are searched correctly.
- For records, variants, tuples, wrappers and arrays, the same is proved only for this package's sample types. To prove it for yours, see below.
- One sample is a tree of sections, of any depth, with groups in each kind of holder and pools in a record and a list (proved.stet). It's accepted exactly when all of its addresses keep the rule.
- Another sample has groups, a pool and a prefix from two second copies (test/second_copy.sh). It's accepted exactly when its groups and its pool keep the rule.

**Text**
- `Group.parse` reads exactly the dotted decimal spelling of an address, and `Prefix.parse` exactly that of a prefix, or a lone address as a /32. `Pool.parse` reads exactly a prefix, a lone address, or two addresses joined by `-` of which the second isn't lower. None of them panics. Groups and prefixes are printed in the same spelling, and a pool as `first-last` or as its only address.
- The prefixes that a run is split into have exactly its addresses, each once, lowest first. So as a boundary's filters they stop all of the run, and nothing else. A run that's exactly one prefix gives just that one. That they're the fewest, and that a problem's wording shows them, are only tested.
- Shortening a path leaves one of up to 1,000 bytes whole. A longer one then fits in 1,000, and starts and ends with the whole characters of its first and last 480 bytes. The `...` between them, and that a problem's wording shows all this, are only tested.

### Where the proofs stop
**The search isn't proved for your own types until you ask.** They're searched by the same code as the samples, but Stet proves that code for one type at a time, and only where a claim relies on it. Passing `stet prove` or `stet release` isn't enough. Put a claim on your call, and `stet prove` then proves the search of your types too, which takes some seconds if they have hundreds of fields:

```stet
fn check_station(station: Station, zones: [Zone]) {
  claim if succeeds {
    every field in groupscope.find_groups(station) { groupscope.is_pool_allowed(field.pool, zones) }
  }

  groupscope.check_config(station, zones)
}
```

These gaps remain even then:
- No proof covers a group in a table's column, or in a field that you `skip`. The search doesn't look there, so such a group is accepted unchecked. The plain types in standard_types.stet are also taken to hold no group.
- Your claim doesn't show that a second copy's types are recognized, or their addresses read correctly. Beyond the sample above, that's only tested.
- A `collect_groups` that you write is trusted to find its own value's groups and pools. The configuration's others are still proved to be found, with their paths, but their order, and that nothing else is found, are only tested. To close this gap, also give your type a `groups_at` that lists what it holds, and prove that the two agree.
- That a path shows a map's key as the key's own type prints it is only tested.
- The proofs are about calls that return. A very deep configuration can run out of stack or memory. Memory grows with the square of the depth, to 400 or 500 MB at 10,000 levels.

### Only tested, or checked at run time
- A type that the search can't see into doesn't compile (test/hidden_groups.sh), and nor does a second copy's that it can't read (test/unreadable_copy.sh).
- A program that adds the package still passes `stet prove`, with wide types, types that hold themselves and a search of its own (test/importer.sh).
- The wording of a refusal, including how its paths are quoted, that a log gets all of its problems in the ways shown above (test/own_failure.sh runs that program), and the demo are only tested.
- `Prefix(first, length)` checks at run time that no bit is set past the length, and `Pool(first, last)` that `last` isn't below `first`.
- That a check's time doesn't grow with a pool's size is only tested (test/large.stet), and its memory was only measured by hand.

Each scoped group or pool is compared with every zone. test/large.stet checks 65,536 groups, and then 100 pools of the whole scoped block, against 256 zones. It does each twice, and then words 10,000 runs of 46 prefixes, in under half a second altogether.
