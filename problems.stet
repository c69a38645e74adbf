// What a check is given, and what it refuses a configuration with.

part of groupscope

// A pool, and where the configuration has it, such as `feeds[2].group`. A group is a pool of one.
pub data Field { path: Text, pool: Pool }

// A reason to refuse a configuration. Its Field's `pool` is just the run of addresses that it's
// about. A `no_zone` is a run that's scoped, but that no zone owns.
pub type Problem = leak(Leak) | no_zone(Field)

// The zone owns the field's addresses, and this boundary of it lets them through.
pub data Leak { field: Field, zone: Text, boundary: Text }

// Everything that's wrong with a configuration, in the order of its fields.
pub data Refused { problems: List<Problem> }
