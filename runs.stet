// Splits a pool into runs of consecutive addresses or into prefixes, without visiting each address.

part of groupscope

// The addresses that are in both pools, or none if they share none.
fn Pool.overlap(self, other: Pool) -> Pool? {
  claim every group: Group {
    (result is some(both) and is_in(group, both)) == (is_in(group, self) and is_in(group, other))
  }

  if other.last.bits < @first.bits or @last.bits < other.first.bits { return none }
  span(max(@first.bits, other.first.bits), min(@last.bits, other.last.bits))
}

// The runs of this pool that match none of the prefixes, lowest first.
fn Pool.runs_outside(self, prefixes: [Prefix]) -> List<Pool> {
  claim are_runs(result, group => is_in(group, self) and not matches_any(group, prefixes))

  var covers = prefixes.filter_map(prefix => @overlap(prefix.to_pool()))
  covers.sort_by_int(cover => cover.first.bits)
  @gaps(covers)
}

// The runs of this pool that lie before, between and after some parts of it, which may overlap.
fn Pool.gaps(self, covers: [Pool]) -> List<Pool> {
  proved require covers.sorted((a, b) => a.first.bits < b.first.bits)
  proved require every cover in covers { is_in(cover.first, self) and is_in(cover.last, self) }

  claim are_runs(result, group => is_in(group, self) and not is_in_any(group, covers))

  // `next` is the lowest address that's still undecided. It's an Int, since it can pass the last.
  var runs = List<Pool>(), next = Int(@first.bits)
  for at, cover in covers {
    invariant @first.bits <= next <= @last.bits + 1
    invariant every done in 0..at { covers[done].last.bits < next }
    invariant are_apart(runs), every run in runs { run.last.bits + 1 < next }
    invariant every group: Group {
      is_in_any(group, runs) == (@first.bits <= group.bits < next and not is_in_any(group, covers))
    }

    if next < cover.first.bits { runs.push(span(u32(next), cover.first.bits - 1)) }
    next = max(next, Int(cover.last.bits) + 1)
  }

  if next <= @last.bits { runs.push(span(u32(next), @last.bits)) }
  runs
}

// The fewest prefixes that have exactly this pool's addresses between them, lowest first.
fn Pool.prefixes(self) -> List<Prefix> {
  claim result.size > 0
  claim every group: Group { matches_any(group, result) == is_in(group, self) }
  claim are_rising(result)

  // A pool that's exactly a prefix isn't split.
  claim every whole: Prefix {
    if whole.to_pool() == self { result == [whole] }
  }

  var prefixes = List<Prefix>(), next = Int(@first.bits)
  while next <= @last.bits {
    decreases @last.bits + 1 - next
    invariant @first.bits <= next <= @last.bits + 1
    invariant prefixes.size > 0 or next == @first.bits
    invariant every group: Group {
      matches_any(group, prefixes) == (@first.bits <= group.bits < next)
    }

    invariant are_rising(prefixes), every done in prefixes { done.to_pool().last.bits < next }
    invariant every whole: Prefix {
      if whole.to_pool() == self and prefixes.size > 0 { prefixes == [whole] and next > @last.bits }
    }

    prefix = span(u32(next), @last.bits).leading_prefix()
    prefixes.push(prefix)
    next = Int(prefix.to_pool().last.bits) + 1
  }

  prefixes
}

// The widest prefix that starts where this pool does, and doesn't pass its end.
fn Pool.leading_prefix(self) -> Prefix {
  claim result.first == @first and result.to_pool().last.bits <= @last.bits
  claim every other: Prefix {
    if other.first == @first and other.to_pool().last.bits <= @last.bits {
      result.length <= other.length
    }
  }

  claim every whole: Prefix {
    if whole.to_pool() == self { result == whole }
  }

  for length in 0..32 {
    invariant every other: Prefix {
      if other.first == @first and other.to_pool().last.bits <= @last.bits {
        length <= other.length
      }
    }

    host_bits = ~mask(length)
    if (@first.bits & host_bits) == 0 and (@first.bits | host_bits) <= @last.bits {
      return Prefix(@first, length)
    }
  }

  Prefix(@first, 32)
}

fn span(first: u32, last: u32) -> Pool {
  require first <= last

  Pool { first: Group { bits: first }, last: Group { bits: last } }
}

// The claims' definitions, which call none of the code above.

spec fn matches_any(group: Group, prefixes: [Prefix]) -> Bool {
  any prefix in prefixes { has_prefix(group, prefix) }
}

spec fn is_in_any(group: Group, pools: [Pool]) -> Bool {
  any pool in pools { is_in(group, pool) }
}

// Whether the runs come lowest first, with a gap after each. Then no address is in two of them, and
// no two could be joined.
spec fn are_apart(runs: [Pool]) -> Bool {
  every later in 0..runs.size {
    every earlier in 0..later { runs[earlier].last.bits + 1 < runs[later].first.bits }
  }
}

// Whether each prefix ends before the next one starts.
spec fn are_rising(prefixes: [Prefix]) -> Bool {
  every later in 0..prefixes.size {
    every earlier in 0..later {
      prefixes[earlier].to_pool().last.bits < prefixes[later].first.bits
    }
  }
}

spec fn are_runs(runs: [Pool], is_wanted: fn(Group) -> Bool) -> Bool {
  are_apart(runs) and every group: Group { is_in_any(group, runs) == is_wanted(group) }
}

// The runs of the wanted addresses, found by looking at every address that there is.
spec fn runs_where(is_wanted: fn(Group) -> Bool) -> [Pool] {
  opaque

  claim are_runs(result, is_wanted)

  runs_below(0x1_0000_0000, is_wanted)
}

spec fn runs_below(end: Int, is_wanted: fn(Group) -> Bool) -> [Pool] {
  require end <= 0x1_0000_0000

  claim every run in result { run.last.bits < end }
  claim are_apart(result)
  claim every group: Group {
    is_in_any(group, result) == (group.bits < end and is_wanted(group))
  }

  if end <= 0 { return [] }
  runs = runs_below(end - 1, is_wanted)
  group = Group { bits: u32(end - 1) }
  if not is_wanted(group) { return runs }
  if runs.last() is some(run) and run.last.bits + 1 == group.bits {
    runs[..runs.size - 1] + [Pool { first: run.first, last: group }]
  } else {
    runs + [Pool { first: group, last: group }]
  }
}
