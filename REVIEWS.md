# Reviews

## 2027-01-07, at 2db803e
**No bug found.**

### For the owner to decide
README.md or NOTES.md names each of these gaps. I saw each one, and each could hurt a user. The worst is first.

1. **A group in a table's column is accepted unchecked, with no warning.** Take `table Channel | group: Group { sport | Group(239, 9, 0, 1) }` and `data Receiver { channel: Channel }`. `check_config(Receiver { channel: :sport }, [])` succeeds, though no zone owns that group. The column is declared as a `Group`, so SPEC.md and rule 2 of NOTES.md would have it refused. It is refused once the table has its own `collect_groups`. Is a warning in the README enough?
2. **So is a pool that's kept as a `Prefix`.** A record with `video: Prefix` set to 239.0.0.0/8 is accepted with no zones. A `Prefix` reads the same text as a `Pool`, so the mistake doesn't show in a configuration file. The same goes for a `Pool` in a field that has a `skip`, though there the user asked for it.
3. **`"boundaries": []` accepts everything that the zone owns.** An operator who pastes a run that has no zone into a new zone, and leaves its boundaries for later, gets "accepted".
4. **A run that isn't one prefix isn't worded as the ticket says** (the open question in NOTES.md). 239.1.200.0-239.1.201.127 gives `239.1.200.0/24, 239.1.201.0/25`, and not the narrowest prefix that holds it, 239.1.200.0/23. I'd keep it, since the /23 blames 128 addresses that aren't in the run. Pasted as one filter, the list is refused with an error, so no leak is left open silently.
5. **A very long path loses its end in the wording.** 300 levels down a chain of `next` fields, the path is cut at 1,000 bytes to `"next.next.….next...."`, which no longer names the field. The `Problem` has all of it. Such depth also costs memory: 490 MB at 10,000 levels, and 1.9 GB at 20,000.

### What I tried
- **The rule and the wording.** I ran 3,000 random networks through the demo, against a Python model that looks at every address. They had pools across both ends of 239.0.0.0/8 and of all addresses, nested and repeated zones, repeated names, and filters from /0 to /32. All 8,992 problems matched, in order and word for word. Pasting each leak's wording into its boundary left no leak.
- **The search,** from a program that adds the package. I tried refined, distinct and boxed pools, types that hold each other, generic types, nested arrays, records and lists as keys, a set after a removal, and searches of the user's own. Each group was found with the path that NOTES.md gives, and the program passed `stet prove`. Keys that contain `][` can give two fields the same path.
- **Input.** The demo refuses a repeated key, a null list, a file that's empty or cut short, two documents in one file, an address as a record, and `/08`. It reads a pipe and a link. Names that are empty, aren't ASCII or look like a second problem are quoted.
- **Size.** One pool against 500,000 filters, shuffled or all the same, takes under a second. 4,096 groups against 4,096 zones take 0.1 s. 65,536 against 65,536 take 21 s, or 32 s as pools, since each is compared with every zone.
- **The proofs' reach.** In a copy of the package, I made the search pass over any field named `zzz`. The copy still passed `stet prove`. A program with such a field passed `stet prove`, `stet prove deps` and `stet release`, and accepted a group with no zone. It was caught once that program had a claim of its own about `check_config`. So the search is proved for a user's records only if they write such a claim.
