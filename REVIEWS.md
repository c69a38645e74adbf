# Reviews

## 2027-01-07, at e8de65e
**One bug found.**

### Bug: a library's groups are accepted unchecked if it has its own copy of this package
**Input.** A library adds this package, and declares a section of a configuration. In its folder, run `stet new . package --name feeds` and `stet add DIR mc/groupscope`, and put this in feeds.stet:

```stet
pub module

import mc/groupscope { Group, Pool }

pub data Feed { name: Text, group: Group, video: Pool }

pub fn sport() -> Feed {
  Feed {
    name: "sport",
    group: Group(239, 9, 0, 1),
    video: Pool(Group(239, 9, 1, 0), Group(239, 9, 1, 255)),
  }
}
```

A program runs `stet add DIR net/groupscope`, with the same DIR, and `stet add LIBRARY tv/feeds`. It checks its configuration with no zones:

```stet
import net/groupscope { Group }
import tv/feeds { Feed }

data Station { discovery: Group, feed: Feed }

fn main() {
  station = Station { discovery: Group(224, 0, 0, 251), feed: feeds.sport() }
  groupscope.check_config(station, [])
  Console.print("accepted")
}
```

**The right answer** is the refusal below, or else a compile error. Both fields are declared as group addresses, they're scoped, and no zone owns them (SPEC.md, and rules 1 and 2 of NOTES.md). README.md says that "no group is passed over silently" apart from a table's, and doesn't name this gap. The program does give this refusal if the library also calls the package `net/groupscope`.

    field feed.group: group 239.9.0.1 is scoped, but no zone owns it; field feed.video: groups 239.9.1.0/24 are scoped, but no zone owns them

**What it did.** It printed `accepted`, and `find_groups` listed only `discovery`. `stet check` gave no warning. With the claim that README.md recommends on the call, the program still passed `stet prove` and `stet release`, and the release printed `accepted` too.

**It also happens when both use the README's name.** I built a library against 2fcfbbe, from before pools, and had it read `field.group`. Adding it to a program with today's package fails, and `stet add` says to run it again with `--with-its net/groupscope`. That passes, with a note that the second copy has its own types, and the library's 239.9.0.1 is then accepted with no zones. So a user can get here just by following the tool's advice.

### For the owner to decide
The five gaps in the review below are still open. These are new, and the worst is first.

1. **An address that's kept in one of Stet's own types is accepted unchecked.** A record with 239.9.0.1 as an `addr.Addr`, an `addr.Endpoint`, a `net.Host`, a `Url` and a `Text` is accepted with no zones. README.md says so, but an `addr.Endpoint` such as 239.9.0.1:5004 is a natural way to write where a service sends.
2. **A refusal inside a program's own failure is cut in the log.** If main fails with `StartError.bad_config(refused)`, the log has 16 of 100 problems, and ends in `...`. A record that holds it is cut too. That's Stet's limit of 1,000 bytes for a value in a log, and the configuration is still refused. But README.md says that a log gets all of the problems, with no exception.
3. **A `Refused` or a `Problem` can't be written as JSON,** though a `Field` can. It's a compile error, so a service that returns a refusal has to copy it into types of its own. Nothing promises this.

### What I tried
I used programs that add the package, and didn't repeat the last review's model of the rule.

- **One project inside another.** A library with the same copy of the package, or an older one that `stet add` replaces with the program's, has its groups found. Only a second copy hides them.
- **Searches of the user's own,** on a refined `Text`, `u32` and `Prefix`, on refined and distinct types over those, and on a table. Each was found in all 12 places of a record with every kind of holder. A search that's private to another module, or is written as a plain method, is a compile error.
- **Other types beside the groups.** Big numbers, `u128`, local times, file names and money compile. `MonotonicTime`, `zone.Zone`, `zone.Cron`, `decimal.Unbounded`, `cli.File` and `json.Value` are compile errors, with the advice on `skip`.
- **JSON.** Two spellings of one pool, as a map's keys or in a set, are refused as a repeat, so neither is lost. A `Field` reads back. I couldn't try TOML, since this toolchain doesn't have it.
- **A real log.** A refusal of 1,000,000 problems is printed whole, in under 1.5 s, by a main that fails, `Log.line` and `Console.line`.
- **Size.** 10,000 groups against 8 boundaries of 10,000 filters take 0.4 s, or 0.8 s as pools. 30,000 against 30,000 take 4 s, or 9 s. A field of 100,000,000 bytes beside a group takes 1.2 s.

## 2027-01-07, at 2db803e
**No bug found.**

### For the owner to decide
README.md or NOTES.md names each of these gaps. I saw each one, and each could hurt a user. The worst is first.

1. **A group in a table's column is accepted unchecked, with no warning.** Take `table Channel | group: Group { sport | Group(239, 9, 0, 1) }` and `data Receiver { channel: Channel }`. `check_config(Receiver { channel: :sport }, [])` succeeds, though no zone owns that group. The column is declared as a `Group`, so SPEC.md and rule 2 of NOTES.md would have it refused. It is refused once the table has its own `collect_groups`. Is a warning in the README enough?
2. **So is a pool that's kept as a `Prefix`.** A record with `video: Prefix` set to 239.0.0.0/8 is accepted with no zones. A `Prefix` reads the same text as a `Pool`, so the mistake doesn't show in a configuration file. The same goes for a `Pool` in a field that has a `skip`, though there the user asked for it.
3. **`"boundaries": []` accepts everything that the zone owns.** An operator who pastes a run that has no zone into a new zone, and leaves its boundaries for later, gets "accepted".
4. **A run that isn't one prefix isn't worded as the ticket says** (the open question in NOTES.md). 239.1.200.0-239.1.201.127 gives `239.1.200.0/24, 239.1.201.0/25`, and not the narrowest prefix that holds it, 239.1.200.0/23. I'd keep it, since the /23 blames 128 addresses that aren't in the run. Pasted as one filter, the list is refused with an error, so no leak is left open silently.
5. **A very long path loses its end in the wording.** 300 levels down a chain of `next` fields, the path is cut at 1,000 bytes to `"next.next.….next...."`, which no longer names the field. The `Problem` has all of it. Such depth also costs memory: 490 MB at 10,000 levels, and 1.9 GB at 20,000.

### What I tried
- **The rule and the wording.** I ran 3,000 random networks through the demo, against a Python model that looks at every address. They had pools across both ends of 239.0.0.0/8 and of all addresses, nested and repeated zones, repeated names, and filters from /0 to /32. All 8,992 problems matched, in order and word for word. Pasting each leak's wording into its boundary left no leak.
- **The search,** from a program that adds the package. I tried refined, distinct and boxed pools, types that hold each other, generic types, nested arrays, records and lists as keys, a set after a removal, and searches of the user's own. Each group was found with the path that NOTES.md gives, and the program passed `stet prove`. Keys that contain `][` can give two fields the same path.
- **Input.** The demo refuses a repeated key, a null list, a file that's empty or cut short, two documents in one file, an address as a record, and `/08`. It reads a pipe and a link. Names that are empty, aren't ASCII or look like a second problem are quoted.
- **Size.** One pool against 500,000 filters, shuffled or all the same, takes under a second. 4,096 groups against 4,096 zones take 0.1 s. 65,536 against 65,536 take 21 s, or 32 s as pools, since each is compared with every zone.
- **The proofs' reach.** In a copy of the package, I made the search pass over any field named `zzz`. The copy still passed `stet prove`. A program with such a field passed `stet prove`, `stet prove deps` and `stet release`, and accepted a group with no zone. It was caught once that program had a claim of its own about `check_config`. So the search is proved for a user's records only if they write such a claim.
