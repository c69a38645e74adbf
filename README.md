# groupscope

A multicast group in the administratively scoped block, 239.0.0.0/8, is meant to stay inside its zone, so every interface on the zone's boundary has to filter it. groupscope is a Stet package that checks this for a program's configuration, before the program sends anything.

You declare a configuration's addresses as `Group`, or as `Pool` for a range of them, and you describe your network's zones. The package finds those fields however deep they are. If any would leak, it refuses the configuration, and names the field, the addresses and the boundary.

## Checking a configuration
Run `stet add DIR net/groupscope` in your program's folder, where DIR is this folder. The package needs no permissions. Then pass your configuration and your zones to `check_config`:

```stet
import net/groupscope { Boundary, Group, Pool, Prefix, Zone }

data Feed { name: Text, group: Group }
data Station { discovery: Group, feeds: List<Feed>, video: Pool }

fn main() {
  campus = Zone {
    name: "campus",
    prefix: Prefix(Group(239, 1, 0, 0), 16),
    boundaries: [
      Boundary { name: "wan0", filters: [Prefix(Group(239, 0, 0, 0), 8)] },
      Boundary { name: "lab1", filters: [Prefix(Group(239, 1, 0, 0), 17)] },
    ],
  }

  station = Station {
    discovery: Group(224, 0, 0, 251),
    feeds: [Feed { name: "sport", group: Group(239, 1, 200, 2) }],
    video: Pool(Group(239, 1, 100, 0), Group(239, 1, 255, 255)),
  }

  groupscope.check_config(station, [campus])
}
```

The boundary lab1 filters only half of the zone, so the program fails, and logs both problems on this one line. Under `stet run`, the calls that led to the failure follow it.

```text
error: field "feeds[0].group": group 239.1.200.2 leaks out of zone campus through boundary lab1; field video: groups 239.1.128.0/17 leak out of zone campus through boundary lab1
```

A configuration is accepted if each of its scoped groups is owned by some zone, and is filtered at every boundary of every zone that owns it. A zone owns the groups that match its `prefix`. A boundary filters those that match any of its `filters`, which have no order and no exceptions.

A `Pool` is every address from its `first` to its `last`, and each of them is judged as a group would be. Its problems name runs of consecutive addresses, so a large pool takes no more time or memory than a small one that meets the same zones and filters.

A run is worded as a prefix, which you can paste into the boundary's `filters`, or use as a new zone's `prefix`. If no one prefix has exactly the run's addresses, it's worded as the fewest that do, so that no sound address is blamed. Paste each of those as a filter, or a zone, of its own.

A path of over 1,000 bytes is worded as its two ends, with `...` between them. The problem's `Field` still has all of it.

| Call | What it does |
|-|-|
| `check_config(config, zones)` | It fails with `Refused`, whose `problems` has a `:leak` for each run that a boundary lets through, and a `:no_zone` for each scoped run that no zone owns. A problem's `Field` has the `path`, and the run as `pool.first` and `pool.last`. |
| `find_groups(config)` | It lists every group and pool as a `Field { path, pool }`, and checks nothing. A group is listed as a pool of one address. |
| `check_fields(fields, zones)` | It checks such a list. |
| `Group.parse(text)`, `Prefix.parse(text)` | They read `239.1.2.3` and `239.192.0.0/14`, or return none. JSON uses the same text. Only IPv4 is read. |
| `Pool.parse(text)` | It reads `239.1.0.10-239.1.0.200`, a prefix or a lone address, or returns none. JSON uses the same text. |
| `Prefix(first, length)` | It makes a prefix in code. It panics if `first` has bits set past the length, so use `parse` for input. |
| `Pool(first, last)`, `prefix.to_pool()`, `group.to_pool()` | They make a pool in code. The first panics if `last` is below `first`, so use `parse` for input. |

## Trying the demo
The demo reads a configuration and its zones from JSON files, and prints each problem on a line of its own. Run these commands in this folder:

```sh
stet build demo/main.stet -o tmp/demo
tmp/demo demo/station.json demo/network.json
tmp/demo demo/pools.json demo/network.json
```

The first station has a group that leaks and one that has no zone. The second has two pools that leak, and the last of those isn't exactly one prefix.

```text
field "channels[1].backup": group 239.1.200.2 leaks out of zone campus through boundary lab1
field "channels[2].group": group 239.9.0.1 is scoped, but no zone owns it
field "pools[1]": groups 239.1.128.0/17 leak out of zone campus through boundary lab1
field "pools[2]": groups 239.1.200.0/24, 239.1.201.0/25 leak out of zone campus through boundary lab1
```

## What a configuration can hold
The search goes through `data` records, variants, tuples, optionals, lists, arrays, sets, deques, a map's keys and values, boxes, and refined or distinct types. It finds a pool wherever it would find a group. Numbers, text, times, paths, URLs and hosts can sit beside them.

Apart from a table, a type that the search can't see into is a compile error, so that its groups aren't passed over silently. Import `Config`, and add a line beside your type:

| If you have | Write |
|-|-|
| A type of yours that has private fields, or skips one for another trait | `pub Sender is Config { may read }` |
| A field that holds no group, such as a `settings.Secret` | `Sender is Config { skip key }` |
| Another package's container of groups | A distinct type with its own `collect_groups`, as `Routes` has in tests/standard_types.tests |
| A table with a column that holds groups | Its own `collect_groups`, as `Channel` has in tests/own_search.tests |

A map's key goes into the path, and so into a refusal and any log of it. So don't key groups by a secret. The key's type has to be printable, which rules out a bare optional or bytes until you wrap it in a record.

## What is accepted unchecked
In each of these cases, a scoped address can be accepted with no check, and nothing warns you.

- **It isn't declared as a `Group` or a `Pool`.** An address in a `Text`, a `u32` or an `addr.Addr` isn't checked. Nor is a `Prefix`, so that a configuration can carry its own zones. If you send to a prefix's addresses, make the field a `Pool`, which reads the same text.
- **It's in a column of a `table`,** such as `table Channel | group: Group { … }`. Stet shows a table to a package as a plain variant with no columns, so give the table a `collect_groups`.
- **It's in a field that your `Config` line skips.**
- **Your own `collect_groups` leaves it out.** The package trusts that search to report its value's groups and pools.
- **Only a library's own search would report it, and that search was written for a second copy of this package.** It isn't run, and its type is searched by its fields. That misses a table's column, or the rest of a pool that the search works out. The next section has the cure.
- **It comes from a copy of this package that the search doesn't know.** A fork that renames the module `groupscope` isn't known as a copy. And it's the copy whose `check_config` is called that does the search, so an older version still passes over another copy's groups.

## If a library has its own copy of this package
Your program has a second copy if a library added this package under another name, such as `mc/groupscope`, or if you added the library `--with-its net/groupscope`.

That copy's `Group` and `Pool` are found and checked like any other, wherever your configuration holds them, and its `Prefix` is treated as this copy's is. They're known by their module, `groupscope`, so a record of yours that's just called `Group` or `Pool` is searched as any record is.

Three things don't work across copies:
- A `Group`, `Pool` or `Prefix` from a version that gives it other fields is a compile error, whose message names the second copy.
- So is a library's type that has private or skipped fields, since its `is Config` line is only for its own copy.
- A `collect_groups` that the library wrote for its own copy isn't run, as the section above warns.

The cure for all three is to have one copy, so have the program and its libraries add the same version, under the same name. If you can't, wrap the library's type in a distinct type with a `collect_groups` of your own.

## Logging a refusal
A log gets all of a refusal's problems if `main` fails with the `Refused` itself, or if you write `Log.line("{refused}")`.

**Inside a value of your own, a log cuts it at 1,000 bytes,** which is about 14 problems. That's Stet's limit on any variant, record or `Text` in a log, and a package can't lift it. To log every problem, give your failure a `text` that returns a `LogLine`. This program logs all 100:

```stet
import net/groupscope { Group, Refused }

data Station { groups: List<Group> }
type StartError = bad_config(Refused) | no_network

StartError is Shown {
  // If this returned a Text, it would still be cut.
  fn text(self) -> LogLine {
    match self {
      :bad_config(refused) => "bad configuration: {refused}"
      :no_network => "no network"
    }
  }
}

fn main() {
  station = Station { groups: List.filled_by(100, n => Group(239, 9, 0, u8(n))) }
  groupscope.check_config(station, []) catch refused { fail StartError.bad_config(refused) }
}
```

If another failure holds that one, it needs such a `text` too.

## What is proved
These are proved about the rule:
- An address is scoped exactly when its top eight bits are 239.
- A zone owns an address, and a filter stops it, exactly when the prefix matches its leading bits.
- The groups and pools that the search found are accepted exactly when each of their scoped addresses has a zone, and is filtered at every boundary of every zone that owns it. So an address outside the block is never the reason for a refusal.
- A pool is accepted exactly when a list of its addresses would be.
- Of the addresses that were found, a refusal's `problems` has each one that leaks, once for each boundary that it leaks through, and each scoped one that has no zone. Each has the right field, zone and boundary, and no sound address is listed.
- Each run is as long as it can be, within its field, zone and boundary. The problems are in the order of the fields. A field's runs with no zone come first, and then its leaks in the order of the zones and their boundaries, each lowest first.
- A prefix's pool has exactly the addresses that the prefix matches.

These are proved about the search:
- It finds each group and pool in an optional, a list, a set, a deque or a map of any size, given that the items are searched correctly. It finds them whole, in order and with their paths, and finds nothing else.
- For records, variants, tuples, wrappers and arrays, the same is proved only for this package's sample types. The next section shows how to prove it for yours.
- One sample is a tree of sections, of any depth, with groups in each kind of holder and pools in a record and a list (proved.stet). It's accepted exactly when all of its addresses keep the rule.
- Another sample has groups, a pool and a prefix from two second copies (fixtures/second_copy). It's accepted exactly when its groups and its pool keep the rule.

These are proved about text:
- `Group.parse` reads exactly the dotted decimal spelling of an address, and `Prefix.parse` exactly that of a prefix, or a lone address as a /32. `Pool.parse` reads exactly a prefix, a lone address, or two addresses joined by `-` of which the second isn't lower. None of them panics.
- Groups and prefixes are printed in that same spelling, and a pool as `first-last` or as its only address.
- The prefixes that a run is split into have exactly its addresses, each once, lowest first. So as a boundary's filters they stop all of the run, and nothing else. A run that's exactly one prefix gives just that one.
- Shortening a path leaves one of up to 1,000 bytes whole. A longer one then fits in 1,000, and starts and ends with the whole characters of its first and last 480 bytes.

No proof covers what is accepted unchecked, and the proofs take the plain types in standard_types.stet to hold no group. They're also only about calls that return. A very deep configuration can run out of stack or memory, which grows with the square of the depth, to 400 or 500 MB at 10,000 levels.

## Proving the search for your own types
Your types are searched by the same code as the samples, but Stet proves that code for one type at a time, and only where a claim relies on it. So passing `stet prove` or `stet release` isn't enough. Put a claim on your call, as this program does, and `stet prove` then proves the search of your types too. That takes some seconds if they have hundreds of fields.

```stet
import net/groupscope { Group, Zone }

data Station { discovery: Group, feeds: List<Group> }

fn check_station(station: Station, zones: [Zone]) {
  claim if succeeds {
    every field in groupscope.find_groups(station) { groupscope.is_pool_allowed(field.pool, zones) }
  }

  groupscope.check_config(station, zones)
}

fn main() { check_station(Station { discovery: Group(224, 0, 0, 251), feeds: [] }, []) }
```

The proof trusts a `collect_groups` that you write, and still shows that the configuration's other groups and pools are found, with their paths. To prove your search too, give your type a `groups_at` that lists what it holds, and prove that the two agree.

## What is only tested
- A problem's wording is only tested. That includes how its path and names are quoted, the `...` in a long path, and that it shows the shortened path and the run's prefixes. That those prefixes are the fewest is only tested too.
- That a log gets all of a refusal's problems, in the ways shown above, is only tested (test/own_failure.sh). So are the demo and this page's other examples (test/readme.sh).
- That a path shows a map's key as the key's own type prints it is only tested.
- If a configuration has a `collect_groups` of yours with no `groups_at`, the order of its other groups, and that nothing else is found, are only tested.
- Beyond the one sample, it's only tested that a second copy's types are recognized, and their addresses read correctly (test/second_copy.sh). A claim of your own doesn't show it.
- Scripts test that a type that the search can't see into doesn't compile (test/hidden_groups.sh), and nor does a second copy's that it can't read (test/unreadable_copy.sh).
- A script tests that a program that adds the package still passes `stet prove`, with wide types, types that hold themselves and a search of its own (test/importer.sh).
- That a check's time doesn't grow with a pool's size is only tested (test/large.stet), and its memory was only measured by hand.

Two rules are checked on every call: `Prefix(first, length)` checks that no bit is set past the length, and `Pool(first, last)` that `last` isn't below `first`.

Each scoped group or pool is compared with every zone. test/large.stet checks 65,536 groups, and then 100 pools of the whole scoped block, against 256 zones. It does each twice, and then words 10,000 runs of 46 prefixes, in about half a second altogether.
