# Notes

## Open questions about the spec
- **What if no zone owns a scoped group?** It's refused, since nothing is known to keep it in. That refusal names the field and the group, and has no boundary to name.
- **What if several zones own it?** The spec speaks of one zone, but its rule for owning lets prefixes overlap. The group has to be filtered at every boundary of every zone that owns it, and not just the one with the longest prefix.
- **What if a zone has no boundaries?** It's taken to be an isolated network, with no edge to leak past, so its groups are accepted. The list of boundaries has no default, so an operator has to write the empty list on purpose.
- **Is a `table`'s column a group address field?** It reads like one, as `config.channel.group`, but the search can't see it or tell a table from another variant. So a leak there is accepted, with no warning, unless the table has its own `collect_groups`. The alternative is to make users write a line for every variant, which would prompt them but still wouldn't find the column.

## Rules that must always hold
1. If my configuration is accepted, each of its scoped groups has a zone, and every boundary of that zone filters it.
2. No group address field is overlooked, however deep it is in my configuration, and whatever another field's `collect_groups` does.
3. An address is scoped exactly when its top eight bits are 239, and no other address is ever refused on scope grounds.
4. A zone owns an address exactly when the zone's prefix matches its leading bits.
5. A refusal names the field, the group and the boundary of every leak, and blames nothing that's sound.

## Other rules
- A `Group` may be any IPv4 address. One that isn't multicast is outside the scoped block, so it's accepted.
- A boundary's filters only deny. They have no order, and there are no exceptions to them.
- Text with a leading zero in a number isn't read, and nor is a prefix with bits set past its length. A lone address is read as a /32.
- A `Prefix` in a configuration isn't a group address field, so a configuration can carry its own zones.
- Problems come in the order of the fields, then the zones, then the boundaries. Names needn't be unique.
- The list that a user's `collect_groups` is given has none of the groups from other fields, items or entries.
- A path has `.name` for a field or a variant's case, `.0` for a part with no name, `[2]` for a position from 0, `[east]` for a map's value and `.keys[239.1.2.3]` for its key. Optionals, wrappers and a case's only unnamed value add nothing.
- In a problem's wording, a path or a name is cut after 1,000 bytes, and ends in `...`. The `Problem` itself has all of it.
