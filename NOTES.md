# Notes

## Rules that must always hold
1. If my configuration is accepted, each of its scoped groups has a zone, and every boundary of that zone filters it.
2. No group or pool is overlooked, however deep it is in my configuration, whichever copy of this package it comes from, and whatever another field's `collect_groups` does. This rule has three limits:
   - A `table`'s column is searched only if the table has a `collect_groups` of its own.
   - A field that my `Config` line skips isn't searched.
   - A type whose own search was written for a second copy is searched by its fields, so what only that search would report is missed.
3. An address is scoped exactly when its top eight bits are 239, and no other address is ever refused on scope grounds.
4. A zone owns an address exactly when the zone's prefix matches its leading bits.
5. A refusal names every address that has no zone, with its field, and every address that leaks, with its field and once for each boundary that it leaks through. It blames nothing that's sound.
6. A configuration with a pool is accepted exactly when it would be with each of the pool's addresses listed as a group.
7. If I copy what a leak's wording gives into that boundary's filters, that leak is gone.
8. A problem's wording shows how its path starts and how it ends, however long the path is, and in the same way whether the problem has one address or many.

## Other rules
- A zone with an empty list of boundaries is isolated, so its groups are accepted. The list has no default, so an operator has to write it on purpose.
- Fields, zones and boundaries may share a name. Each is still checked and reported by itself.
- A `Group` may be any IPv4 address, and a `Pool` may cover any, even all of them. One that isn't multicast is outside the scoped block, so it's accepted.
- Text with a space, or with a leading zero in a number, isn't read. Nor is a prefix with bits set past its length.
- A type is a second copy's if its module is called `groupscope`, and either it's read from text or its package's name starts with `groupscope`.
- The list that a user's `collect_groups` is given has none of the groups from other fields, items or entries.
- A path has `.name` for a field or a variant's case, `.0` for a part with no name, `[2]` for a position from 0, `[east]` for a map's value and `.keys[239.1.2.3]` for its key. Optionals, wrappers and a case's only unnamed value add nothing. A key is written as its type prints it, so a pool there is a range, and never a prefix.
- A problem's wording gives a run of one address as a group, with no /32. Among a longer run's prefixes, a single address has its /32. That list is never cut.
- In a problem's wording, a path or a name is in quotes unless it's a plain word, which is 1 to 63 ASCII letters, digits and `- _ . : /`. A zone's or a boundary's name is cut after 1,000 bytes, and ends in `...`. The `Problem` itself has all of it.
- The two ends of a path that's too long to be worded whole are its first and last 480 bytes, counted before they're escaped. A character that either cut would split is left out.
