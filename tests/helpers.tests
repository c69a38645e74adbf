// What the tests share: short ways to write addresses and zones, and to get a check's problems.
import groupscope {
  Boundary, Config, Field, Group, Leak, Pool, Prefix, Problem, Zone, check_config, check_fields,
}

pub fn pool(text: Str) -> Pool { Pool.parse(text) else panic("{text} isn't a pool") }

pub fn prefix(text: Str) -> Prefix { Prefix.parse(text) else panic("{text} isn't a prefix") }

pub fn boundary(name: Str, filters: [Str]) -> Boundary {
  Boundary { name, filters: filters.map(text => prefix(text)) }
}

pub fn zone(name: Str, owned: Str, take boundaries: List<Boundary>) -> Zone {
  Zone { name, prefix: prefix(owned), boundaries }
}

// The upper half of this zone, 239.1.128.0/17, leaks through lab1.
pub fn campus() -> Zone {
  zone("campus", "239.1.0.0/16", [
    boundary("wan0", ["239.0.0.0/8"]),
    boundary("lab1", ["239.1.0.0/17"]),
  ])
}

// The one boundary of this zone has the filters that are given.
pub fn studio(filters: [Str]) -> Zone { zone("studio", "239.2.0.0/24", [boundary("up", filters)]) }

// A scoped group that campus doesn't own.
pub const stray: Group = Group(239, 9, 0, 1)

pub data Service { video: Pool }

pub fn video(text: Str) -> Service { Service { video: pool(text) } }

pub fn leak(field: Field, zone: Str, boundary: Str) -> Problem {
  :leak(Leak { field, zone, boundary })
}

// Each of these returns an empty list if the check passes.

pub fn config_problems(config: any Config, zones: [Zone]) -> List<Problem> {
  problems_from(() => check_config(config, zones))
}

pub fn field_problems(fields: [Field], zones: [Zone]) -> List<Problem> {
  problems_from(() => check_fields(fields, zones))
}

pub fn worded_problems(config: any Config, zones: [Zone]) -> List<Text> {
  config_problems(config, zones).map(problem => "{problem}")
}

fn problems_from(run_check: fn() fails groupscope.Refused) -> List<Problem> {
  run_check() catch refused { return refused.problems }
  []
}
