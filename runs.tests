import ./tests/helpers { pool }

fn outside(text: Str, prefixes: [Str]) -> List<Text> {
  pool(text).runs_outside(prefixes.map(each => helpers.prefix(each))).map(run => "{run}")
}

test "two pools overlap if they share even one address" {
  expect pool("239.0.0.1-239.0.0.5").overlap(pool("239.0.0.5-239.0.0.9")) == pool("239.0.0.5")
  expect pool("239.0.0.5-239.0.0.9").overlap(pool("239.0.0.1-239.0.0.5")) == pool("239.0.0.5")
  expect pool("239.0.0.1-239.0.0.4").overlap(pool("239.0.0.5-239.0.0.9")) is none
  expect pool("239.0.0.5-239.0.0.9").overlap(pool("239.0.0.1-239.0.0.4")) is none
}

test "a prefix inside another doesn't reopen the rest of it" {
  expect outside("239.0.0.0/24", ["239.0.0.16/28", "239.0.0.0/25", "239.0.0.0/30"])
    == ["239.0.0.128-239.0.0.255"]
}

test "runs reach both ends of the address space" {
  expect outside("0.0.0.0/0", []) == ["0.0.0.0-255.255.255.255"]
  expect outside("0.0.0.0/0", ["128.0.0.0/1", "0.0.0.0/1"]).is_empty()
  expect outside("0.0.0.0/0", ["255.255.255.255", "0.0.0.0"]) == ["0.0.0.1-255.255.255.254"]
  expect outside("255.255.255.254/31", ["255.255.255.254"]) == ["255.255.255.255"]
  expect outside("0.0.0.0/31", ["0.0.0.1"]) == ["0.0.0.0"]
}

fn split(text: Str) -> List<Text> { pool(text).prefixes().map(prefix => "{prefix}") }

test "a pool that's exactly a prefix splits into just that one" (group: Group) {
  for length in 0..=32 {
    prefix = Prefix(Group { bits: group.bits & mask(length) }, length)
    expect prefix.to_pool().prefixes() == [prefix]
  }
}

test "a pool that isn't one prefix splits into prefixes that stay inside it" {
  expect split("239.0.0.10-239.0.0.63")
    == ["239.0.0.10/31", "239.0.0.12/30", "239.0.0.16/28", "239.0.0.32/27"]
  expect split("239.0.0.0-239.0.0.6") == ["239.0.0.0/30", "239.0.0.4/31", "239.0.0.6/32"]
  expect split("239.0.1.0-239.0.2.255") == ["239.0.1.0/24", "239.0.2.0/24"]
  expect split("127.255.255.255-128.0.0.0") == ["127.255.255.255/32", "128.0.0.0/32"]
}

test "prefixes reach both ends of the address space" {
  expect split("0.0.0.0-0.0.0.2") == ["0.0.0.0/31", "0.0.0.2/32"]
  expect split("255.255.255.253-255.255.255.255") == ["255.255.255.253/32", "255.255.255.254/31"]
  expect split("0.0.0.1-255.255.255.254").size == 62
  expect split("239.0.0.1-239.255.255.254").size == 46
}

// Starts from a /0, and halves each prefix that's only partly in the pool.
fn halved(run: Pool, first: Int, length: Int) -> List<Prefix> {
  size = 1 << (32 - length)
  last = first + size - 1
  if last < run.first.bits or run.last.bits < first { return [] }
  if run.first.bits <= first and last <= run.last.bits {
    return [Prefix(Group { bits: u32(first) }, length)]
  }

  halved(run, first, length + 1) + halved(run, first + size / 2, length + 1)
}

test "a pool's prefixes are those that halving finds" (run: Pool) {
  expect run.prefixes() == halved(run, 0, 0)
}
