fn pool(text: Str) -> Pool { Pool.parse(text) else panic("{text} isn't a pool") }

fn outside(text: Str, prefixes: [Str]) -> List<Text> {
  parsed = prefixes.map(each => Prefix.parse(each) else panic("{each} isn't a prefix"))
  pool(text).runs_outside(parsed).map(run => "{run}")
}

test "two pools overlap if they share even one address" {
  expect pool("239.0.0.1-239.0.0.5").overlap(pool("239.0.0.5-239.0.0.9")) == pool("239.0.0.5")
  expect pool("239.0.0.5-239.0.0.9").overlap(pool("239.0.0.1-239.0.0.5")) == pool("239.0.0.5")
  expect pool("239.0.0.1-239.0.0.4").overlap(pool("239.0.0.5-239.0.0.9")) is none
  expect pool("239.0.0.5-239.0.0.9").overlap(pool("239.0.0.1-239.0.0.4")) is none
}

test "a prefix inside another doesn't reopen the rest of it" {
  expect outside("239.0.0.0/24", ["239.0.0.16/28", "239.0.0.0/25", "239.0.0.0/30"])
    == ["239.0.0.128-239.0.0.255"]
}

test "runs reach both ends of the address space" {
  expect outside("0.0.0.0/0", []) == ["0.0.0.0-255.255.255.255"]
  expect outside("0.0.0.0/0", ["128.0.0.0/1", "0.0.0.0/1"]).is_empty()
  expect outside("0.0.0.0/0", ["255.255.255.255", "0.0.0.0"]) == ["0.0.0.1-255.255.255.254"]
  expect outside("255.255.255.254/31", ["255.255.255.254"]) == ["255.255.255.255"]
  expect outside("0.0.0.0/31", ["0.0.0.1"]) == ["0.0.0.0"]
}
