// These tests run the real main against two fake servers, on a simulated network and clock.
import json
import server/scenarios {
  Behavior, CommandResult, Peers, checkpoint, run_command, set_peer, set_peer_behavior,
}
import ./fake_servers { Servers, report_json, server_settings, table_json }
import ./reports { Crash, Image, Release, crash, image }
import ./symbols { symbol }

with scenarios
with Peers = shop()

fn shop_crash(id: Str, build: Int, load_address: u64, offsets: [u64]) -> Text {
  // Each of these crashes ends in the system's `abort`.
  var addresses: List<u64> = [0x9008]
  addresses.extend(offsets.map(offset => load_address + offset))
  crashed = crash([image("Shop", "a{build}", load_address), image("libc", "c1", 0x9000)], addresses)
  report_json(id, Crash {
    ..crashed,
    app: Release { build, version: "1.{build}" },
    reason: "SIGABRT",
  })
}

// Build 2 moved every function and inlined `round`. Build 3 has no table.
fn shop() -> Servers {
  var servers = Servers {}
  servers.tables["c1"] = table_json("c1", 0, [symbol("abort", 0, 0x10)])
  servers.tables["a1"] = table_json("a1", 0, [
    symbol("round", 0, 0x10),
    symbol("total", 0x10, 0x20),
    symbol("sync", 0x20, 0x30),
    symbol("pay", 0x30, 0x40),
  ])
  servers.tables["a2"] = table_json("a2", 0x400, [
    symbol("pay", 0x400, 0x410),
    symbol("total", 0x420, 0x440),
    symbol("round", 0x424, 0x428, depth: 1),
  ])
  servers.reports = [
    shop_crash("r1", 2, 0x1000, [0x28, 0x08]),
    shop_crash("r2", 1, 0x2000, [0x28]),
    shop_crash("r3", 1, 0x3000, [0x08, 0x18, 0x1c, 0x38]),
    shop_crash("r4", 3, 0x4000, [0x08, 0x18, 0x38]),
    shop_crash("r4", 3, 0x4000, [0x08, 0x18, 0x38]),
    shop_crash("r5", 3, 0x5000, [0x08, 0x18, 0x38]),
    shop_crash("r6", 2, 0x6000, [0x28, 0x08]),
    `{"id":"r7"}`,
  ]
  servers
}

fn with_servers(scene: fn()) {
  settings = server_settings()
  scenarios.run(main, autostart: false, settings: settings.map(each => each[..]), scene)
}

const shop_output = """
  7 reports in 4 groups

  1. 3 reports, SIGABRT, first seen in 1.1 (build 1)
     Report r3:
       abort (libc)
     * round (Shop)
     * total (Shop) x2
     * pay (Shop)

  2. 2 reports, SIGABRT, first seen in 1.3 (build 3)
     Report r4:
     * abort (libc)
     * Shop+0x7 (build ID a3)
     * Shop+0x17 (build ID a3)
     * Shop+0x37 (build ID a3)
     Names are missing, so this crash may be in other groups too, and in older builds.

  3. 1 report, SIGABRT, first seen in 1.1 (build 1)
     Report r2:
     * abort (libc)
     * sync (Shop)

  4. 1 report, unreadable
     Report r7: "app": is needed

  Missing symbol tables:
    Shop (build ID a3): the symbol server doesn't have it

  """

test "it prints the groups, and asks for each table once" {
  with_servers(() => {
    since = checkpoint()
    expect run_command("") == CommandResult { stdout: shop_output }
    expect since.outgoing_calls("GET /symbols").size == 4
  })
}

test "an empty server is an empty list" with Peers = Servers {} {
  with_servers(() => {
    expect run_command("") == CommandResult { stdout: "0 reports in 0 groups\n" }
  })
}

test "with no symbols at all, every report is still counted" {
  with_servers(() => {
    set_peer("symbols", each(:down, :stall, :drop, :status(500), :status(401)))
    run = run_command("")
    expect run.exit_code == 3
      and run.stderr == "crashgroups: some symbol tables failed to load: 4\n"
    expect run.stdout.starts_with("7 reports in 5 groups\n")
  })
}

test "a server that sends one table for every build names only that build" {
  with_servers(() => {
    set_peer_behavior("symbols", Behavior { body: Peers.tables["a2"] })
    run = run_command("")
    expect run.exit_code == 3
    expect run.stdout.count("(Shop)") == 3
    expect run.stdout.contains("1. 2 reports, SIGABRT, first seen in 1.3")
    expect run.stdout.contains("Shop (build ID a1): the server sent the table of a2")
  })
}

test "if the crashes can't be listed, nothing is printed" {
  with_servers(() => {
    set_peer("crashes", each(:down, :stall, :drop, :status(500), :status(404)))
    run = run_command("")
    expect run.exit_code == 1 and run.stdout == ""
    expect run.stderr.starts_with("crashgroups: can't list the crashes: ")
  })
}

fn expect_honest(run: CommandResult) {
  match run.exit_code {
    0 => expect run.stdout == shop_output
    1 | 137 => expect run.stdout == ""  // A simulation also kills the program, which gives 137.
    else => expect run.exit_code == 3 and run.stdout.starts_with("7 reports in ")
  }
}

test "whatever the network does, the list has every report or isn't printed" {
  with_servers(() => expect_honest(simulate(() => run_command(""))))
}

type Percent = Int where 0 <= it <= 80

test "the same holds of servers that often fail" (crashes: Percent, symbols: Percent) {
  with_servers(() => {
    set_peer("crashes", :flaky(crashes))
    set_peer("symbols", :flaky(symbols))
    expect_honest(run_command(""))
  })
}

test "a slow server can be given longer" {
  with_servers(() => {
    set_peer("symbols", :slow(90s))
    expect run_command("").exit_code == 3
    expect run_command("--timeout 2m") == CommandResult { stdout: shop_output }
    expect run_command("--timeout 0s").exit_code == 2
  })
}

test "each token goes only to its own server" {
  with_servers(() => {
    since = checkpoint()
    expect run_command("CRASH_TOKEN=token-one SYMBOL_TOKEN=token-two").exit_code == 0
    for (path, own, other) in [("GET /crashes", "-one", "-two"), ("GET /symbols", "-two", "-one")] {
      calls = since.outgoing_calls(path)
      expect calls.size == 4
      expect calls.all(call => call.contains("Bearer token{own}") and not call.contains(other))
    }
  })
}

test "a server's address is needed" {
  scenarios.run(main, autostart: false, () => {
    expect run_command("")
      == CommandResult { exit_code: 2, stderr: "crashgroups: CRASH_URL isn't set\n" }
  })
}

test "a report can't add lines or drive the terminal"
    with Peers = Servers { reports: [shop_crash("x\n\u{1b}[2J", 1, 0, [])] } {
  with_servers(() => {
    expect run_command("").stdout.contains("Report x\u{fffd}\u{fffd}[2J:\n")
  })
}

test "--json has the same groups, with their reports" {
  with_servers(() => {
    document = json.parse(run_command("--json").stdout)
    expect document.at("report_count").int() == 7
    listed = document.at("groups")
    expect listed.list(f: group => group.at("reports").json()).join("")
      == `["r1","r3","r6"]["r4","r5"]["r2"]["r7"]`
    expect listed.item(0).at("first_seen").json() == `{"build":1,"version":"1.1"}`
    expect listed.item(0).at("stack").item(2).json()
      == `{"library":"Shop","function":"total","times":2,"shared":true}`
    expect listed.item(1).at("stack").item(1).json()
      == `{"library":"Shop","build_id":"a3","offset":"0x7","times":1,"shared":true}`
    expect listed.item(3).json()
      == `{"count":1,"unreadable":"\"app\": is needed","reports":["r7"],"example":"r7","stack":[],"cautions":[]}`
    expect document.at("missing_tables").json()
      == `[{"library":"Shop","build_id":"a3","problem":"the symbol server doesn't have it"}]`
  })
}

fn odd_crashes() -> Servers {
  images: List<Image> = [image("Ads", "", 0x1000), image("libc", "c1", 0x9000)]
  var servers = shop()
  servers.tables["c1"] =
    table_json("c1", 0, [symbol("abort", 0, 16), symbol("draw", 16, 32), symbol("start", 32, 48)])
  servers.reports = [
    report_json("ads1", crash(images, [0x9008, 0x1011, 0x9028])),
    report_json("ads2", crash(images, [0x9008, 0x1021, 0x9028])),
    report_json("system", crash(images, [0x9008, 0x9018, 0x9028])),
    report_json("lost", crash(images, [0x9008, 0x5000])),
    report_json("jump1", crash(images, [0x5000, 0x9008, 0x6000, 0x9028])),
    report_json("jump2", crash(images, [0x5000, 0x9008, 0x7000, 0x9028])),
  ]
  servers
}

const odd_output = """
  6 reports in 6 groups

  1. 1 report, SIGSEGV, first seen in 1.0 (build 1)
     Report ads1:
     * abort (libc)
     * Ads+0x10 (no build ID)
       start (libc)
     Names are missing, so this crash may be in other groups too, and in older builds.

  2. 1 report, SIGSEGV, first seen in 1.0 (build 1)
     Report ads2:
     * abort (libc)
     * Ads+0x20 (no build ID)
       start (libc)
     Names are missing, so this crash may be in other groups too, and in older builds.

  3. 1 report, SIGSEGV, first seen in 1.0 (build 1)
     Report system:
     * abort (libc)
     * draw (libc)
     * start (libc)
     None of the app's code is on this stack, so these crashes may have several causes.

  4. 1 report, SIGSEGV, first seen in 1.0 (build 1)
     Report lost:
       abort (libc)
       ?
     This stack says too little to be compared with others.

  5. 1 report, SIGSEGV, first seen in 1.0 (build 1)
     Report jump1:
       ?
       abort (libc)
       ?
       start (libc)
     This stack says too little to be compared with others.

  6. 1 report, SIGSEGV, first seen in 1.0 (build 1)
     Report jump2:
       ?
       abort (libc)
       ?
       start (libc)
     This stack says too little to be compared with others.

  """

test "a group that's in doubt says why" with Peers = odd_crashes() {
  with_servers(() => {
    expect run_command("") == CommandResult { stdout: odd_output }
  })
}

test "a group with none of the app's code says so when its names are missing too"
    with Peers = odd_crashes() {
  with_servers(() => {
    set_peer("symbols", :status(404))
    expect run_command("").stdout.contains("None of the app's code is on this stack")
  })
}

test "--json says which groups are in doubt" with Peers = odd_crashes() {
  with_servers(() => {
    listed = json.parse(run_command("--json").stdout).at("groups")
    expect listed.list(f: group => group.at("cautions").json()).first_items(4)
      == [`["names_missing"]`, `["names_missing"]`, `["no_app_code"]`, `["not_comparable"]`]
  })
}
