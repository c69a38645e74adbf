import server/scenarios { CommandResult, run_command }

const station: [u8] = embed "station.json"
const network: [u8] = embed "network.json"

fn run_demo(station_json: Str, network_json: Str, check_result: fn(CommandResult)) {
  files = [("station", station_json.bytes), ("network", network_json.bytes)]
  scenarios.run(
    main,
    autostart: false,
    files: files,
    () => check_result(run_command("station network")),
  )
}

test "the sample station is refused" with scenarios {
  stdout = """
    field "channels[1].backup": group 239.1.200.2 leaks out of zone campus through boundary lab1
    field "channels[2].group": group 239.9.0.1 is scoped, but no zone owns it

    """
  run_demo(station.utf8_lossy(), network.utf8_lossy(), outcome => {
    expect outcome == CommandResult { exit_code: 1, stdout }
  })
}

test "the sample is accepted once its filter is widened and its stray group is moved"
    with scenarios {
  moved = station.utf8_lossy().replace("239.9.0.1", "239.1.0.3")
  run_demo(moved, network.utf8_lossy().replace("/17", "/16"), outcome => {
    expect outcome == CommandResult { stdout: "accepted\n" }
  })
}

test "the demo logs its usage if it has no arguments" with scenarios {
  scenarios.run(main, autostart: false, () => {
    expect run_command("")
      == CommandResult { exit_code: 2, stderr: "usage: demo STATION.json NETWORK.json\n" }
  })
}

test "a zone can't leave out its boundaries" {
  expect json.decode_strict<Network>(
    `{"zones":[{"name":"a","prefix":"239.0.0.0/8"}]}`
  ) fails json.Error { path: "zones[0].boundaries", .. }
}

test "a bad group is reported with its field" {
  expect json.decode_strict<Station>(`{"discovery":"239.1.2","channels":[]}`) fails json.Error {
    path: "discovery",
    ..,
  }
}

// Without the strict read, `backup` would be none and the leak would be accepted.
test "a misspelled field stops the demo" with scenarios {
  misspelled = station.utf8_lossy().replace("239.9.0.1", "239.1.0.3").replace("backup", "bakup")
  run_demo(misspelled, network.utf8_lossy(), outcome => {
    expect outcome.exit_code == 1 and outcome.stdout.is_empty()
    expect outcome.stderr.contains("bakup")
  })
}

test "a filter with bits set past its length isn't read as a wider one" {
  expect json.decode_strict<Network>(
    network.utf8_lossy().replace("239.1.0.0/17", "239.1.0.0/8")
  ) fails json.Error { path: "zones[0].boundaries[1].filters[0]", .. }
}

fn with_pools(pools: Str) -> Text {
  `{"pools":` + pools + `,"discovery":"239.9.0.1","channels":[]}`
}

test "a station's pools are checked after its groups" with scenarios {
  stdout = """
    field discovery: group 239.9.0.1 is scoped, but no zone owns it
    field "pools[1]": groups 239.1.128.0/17 leak out of zone campus through boundary lab1
    field "pools[2]": group 239.9.0.2 is scoped, but no zone owns it

    """
  pools = `["239.1.0.10-239.1.0.200", "239.1.0.0/16", "239.9.0.2"]`
  run_demo(with_pools(pools), network.utf8_lossy(), outcome => {
    expect outcome == CommandResult { exit_code: 1, stdout }
  })
}

test "a bad pool is reported with its field" {
  expect json.decode_strict<Station>(
    with_pools(`["239.1.0.7", "239.1.0.9-239.1.0.8"]`)
  ) fails json.Error { path: "pools[1]", .. }
}
