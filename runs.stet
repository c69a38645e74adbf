// Splits a pool into runs of consecutive addresses, without visiting each one.

part of groupscope

// The addresses that are in both pools, or none if they share none.
fn Pool.overlap(self, other: Pool) -> Pool? {
  claim every group: Group {
    (result is some(both) and is_in(group, both)) == (is_in(group, self) and is_in(group, other))
  }

  if other.last.bits < @first.bits or @last.bits < other.first.bits { return none }
  span(max(@first.bits, other.first.bits), min(@last.bits, other.last.bits))
}

// The runs of this pool that match none of the prefixes, lowest first.
fn Pool.runs_outside(self, prefixes: [Prefix]) -> List<Pool> {
  claim are_runs(result, group => is_in(group, self) and not matches_any(group, prefixes))

  var covers = prefixes.filter_map(prefix => @overlap(prefix.to_pool()))
  covers.sort_by_int(cover => cover.first.bits)

  // `next` is the lowest address that's still undecided. It's an Int, since it can pass the last.
  var runs = List<Pool>(), next = Int(@first.bits)
  for cover in covers {
    if next < cover.first.bits { runs.push(span(u32(next), cover.first.bits - 1)) }
    next = max(next, Int(cover.last.bits) + 1)
  }

  if next <= @last.bits { runs.push(span(u32(next), @last.bits)) }
  runs
}

fn span(first: u32, last: u32) -> Pool {
  require first <= last

  Pool { first: Group { bits: first }, last: Group { bits: last } }
}

// The claims' definitions, which call none of the code above.

spec fn matches_any(group: Group, prefixes: [Prefix]) -> Bool {
  any prefix in prefixes { has_prefix(group, prefix) }
}

// Whether the runs have just the wanted addresses, and come lowest first. There's a gap after each,
// so no address is in two of them, and none could be longer.
spec fn are_runs(runs: [Pool], is_wanted: fn(Group) -> Bool) -> Bool {
  (every group: Group {
    is_wanted(group) == any run in runs { is_in(group, run) }
  })
    and every later in 0..runs.size {
      every earlier in 0..later { runs[earlier].last.bits + 1 < runs[later].first.bits }
    }
}

// The runs of the wanted addresses, found by looking at every address that there is.
spec fn runs_where(is_wanted: fn(Group) -> Bool) -> [Pool] {
  claim are_runs(result, is_wanted)

  runs_below(0x1_0000_0000, is_wanted)
}

spec fn runs_below(end: Int, is_wanted: fn(Group) -> Bool) -> [Pool] {
  require end <= 0x1_0000_0000

  if end <= 0 { return [] }
  runs = runs_below(end - 1, is_wanted)
  group = Group { bits: u32(end - 1) }
  if not is_wanted(group) { return runs }
  if runs.last() is some(run) and run.last.bits + 1 == group.bits {
    runs[..runs.size - 1] + [Pool { first: run.first, last: group }]
  } else {
    runs + [Pool { first: group, last: group }]
  }
}
