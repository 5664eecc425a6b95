// Starts from stacks whose functions are known, compiles them to addresses as several builds would,
// and checks that the survey finds its way back. The model calls none of the program's rules.
import ./fake_servers { report_json, table_json }
import ./reports { Crash, Release, crash, image }
import ./service
import ./symbols { Symbol, symbol }

type Function = pay | total | walk
type Build = Int where 1 <= it <= 3
type Calls = List<Function> where 1 <= it.size <= 5

// Each crash was called from the system's event loop, which `main` started.
data Incident { build: Build, slide: u32, ends_in_system: Bool, calls: Calls }

type Incidents = List<Incident> where it.size <= 12

const build_without_table = 3

// Each build has its functions in a different order, with no gaps.
fn start_of(function: Function, build: Int) -> u64 { u64((Int(function) + build) % 3 * 16) }

const main_start: u64 = 48

// Build 2 has inlined `total` into the first bytes of `pay`.
fn symbols_of(build: Int) -> List<Symbol> {
  base = u64(build * 0x1000)
  var all = Function.all.map(function => {
    start = base + start_of(function, build)
    symbol(function.name, start, start + 16)
  })

  all.push(symbol("main", base + main_start, base + main_start + 16))
  pay = base + start_of(:pay, build)
  if build == 2 { all.push(symbol("total", pay, pay + 4, depth: 1)) }
  all
}

// Each call is the last thing in its function, so it returns to the start of the next one.
fn compile(incident: Incident) -> Crash {
  load = 0x10_0000 + u64(incident.slide)
  var running = List<u64>(), calls = incident.calls[..]
  if incident.ends_in_system { running.push(0x9000) }
  while calls.first() is some(function) {
    is_inlined = incident.build == 2 and function == :total and calls.get(1) == Function.pay
    running.push(
      load
        + if is_inlined { start_of(:pay, 2) + 3 } else { start_of(function, incident.build) + 15 }
    )
    calls = calls[if is_inlined { 2 } else { 1 }..]
  }

  running.extend([0x9010, load + main_start + 15])
  for edit address in running[1..] { address += 1 }
  images = [image("App", "a{incident.build}", load), image("libc", "c{incident.slide % 9}", 0x9000)]
  Crash { ..crash(copy images[..], running), app: Release { build: incident.build, version: "v" } }
}

fn expected_cause(incident: Incident) -> Text {
  var names = List<Text>()
  for function in incident.calls { names.push_unique(function.name) }
  names.push("main")
  "{names.first_items(3).join(" ")}, {incident.build == build_without_table}"
}

fn surveyed(incidents: [Incident]) -> Survey {
  var listed = List<Text>()
  for i, incident in incidents { listed.push(report_json("{i}", compile(incident))) }
  page = `{"crashes":[` + listed.join(",") + "]\}"

  var http = web.FakeHttp { replies: [web.reply(200, page)] }
  for build in 1..build_without_table {
    table = table_json("a{build}", u64(build * 0x1000), symbols_of(build))
    http.by_url["https://example.com/symbols/a{build}"] = web.reply(200, table)
  }

  api = service.client("https://example.com", none, 5s)
  with Http = edit http { run(api, api) }
}

test "the groups are those of the stacks that were compiled" (incidents: Incidents) {
  found = surveyed(incidents)
  expect found.report_count == incidents.size
  expect found.groups.map(group => -group.members.size).is_sorted()

  numbers = List.filled_by(incidents.size, i => i)
  expected = numbers.group_by(i => expected_cause(incidents[i]))
  expect found.groups.size == expected.size
  for cause, members in expected {
    ids = members.map(i => "{i}")
    group = found.groups.first_where(each => each.members.map(member => "{member.id}") == ids)
      else panic("no group has just the reports {ids}")
    expect group.first_release()?.build == members.map(i => Int(incidents[i].build)).min()

    names =
      group.shared_frames().filter_map(frame => if frame is :named(_, name) { name } else { none })
    expect if cause.ends_with("true") {
      names.is_empty()
    } else {
      cause == "{names.join(" ")}, false"
    }
  }
}
