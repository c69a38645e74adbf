# Notes

## Open questions about the spec
- **Is a warning in the README enough for a library's own search, when the library has a second copy of this package?** Its `collect_groups` answers that copy's `Config`. Stet lets this copy neither call it nor see that it's there, so it can't be a compile error either, unless the type hides or skips a field. The type is searched as if it had no search of its own. So a group that only that search knows of, as in a table's column, is accepted unchecked, which falls short of rule 10.

## Rules that must always hold
1. If my configuration is accepted, each of its scoped groups has a zone, and every boundary of that zone filters it.
2. No group address field or pool is overlooked, however deep it is in my configuration, and whatever another field's `collect_groups` does.
3. An address is scoped exactly when its top eight bits are 239, and no other address is ever refused on scope grounds.
4. A zone owns an address exactly when the zone's prefix matches its leading bits.
5. A refusal names the field, the group and the boundary of every leak, and blames nothing that's sound.
6. A configuration with a pool is accepted exactly when it would be with each of the pool's addresses listed as a group.
7. A refusal's runs cover every address of a pool that leaks or has no zone, once for each boundary that it leaks through, and no address that's sound.
8. If I copy what a leak's wording gives into that boundary's filters, that leak is gone.
9. A path is written the same way whether its problem has one address or many.
10. A group or pool from another copy of this package is never accepted unchecked.
11. However long a path is, a problem's wording shows how it starts and how it ends.

## Other rules
- A scoped group that no zone owns is refused. That problem has no boundary to name.
- Every zone that owns a group is checked, and not just the one with the longest prefix.
- A zone with an empty list of boundaries is isolated, so its groups are accepted. The list has no default, so an operator has to write it on purpose.
- A `table`'s column is checked only if the table has a `collect_groups` of its own.
- A `Group` may be any IPv4 address, and a `Pool` may cover any, even all of them. One that isn't multicast is outside the scoped block, so it's accepted.
- A boundary's filters only deny. They have no order, and there are no exceptions to them. They may cover a pool between them.
- Text with a leading zero in a number isn't read, and nor is a prefix with bits set past its length. A lone address is read as a /32.
- A pool is read as `first-last`, a prefix or a lone address, with no spaces. Its last address is never below its first. It's printed as `first-last`, or as the lone address if it has only one. That goes for JSON and a map's key too, but not for a problem's wording.
- A `Prefix` in a configuration isn't checked, so a configuration can carry its own zones.
- A type is a second copy's if its module is called `groupscope`, and either it's read from text or its package's name starts with `groupscope`.
- A pool is found wherever a group would be, by the same path, and is listed whole. A group is listed as a pool of one address.
- Problems come in the order of the fields. A field's runs that have no zone come first, and then its leaks, in the order of the zones and then the boundaries. Within each of those, the lowest run comes first.
- Each run is as long as it can be, but runs of different fields, zones or boundaries are never joined. Names needn't be unique.
- Time and memory don't grow with the number of addresses in a pool.
- The list that a user's `collect_groups` is given has none of the groups from other fields, items or entries.
- A path has `.name` for a field or a variant's case, `.0` for a part with no name, `[2]` for a position from 0, `[east]` for a map's value and `.keys[239.1.2.3]` for its key. Optionals, wrappers and a case's only unnamed value add nothing.
- A problem's wording gives a run of one address as a group, with no /32. It gives a longer run as the fewest prefixes that have exactly its addresses, lowest first, with `, ` between them. There a single address has its /32. The list is never cut.
- In a problem's wording, a path or a name is in quotes unless it's a plain word, which is 1 to 63 ASCII letters, digits and `- _ . : /`. A zone's or a boundary's name is cut after 1,000 bytes, and ends in `...`. The `Problem` itself has all of it.
- A path of over 1,000 bytes is worded as its first 480 bytes, `...` and its last 480 bytes, counted before they're escaped. A character that either cut would split is left out.
