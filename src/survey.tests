// Starts from stacks whose functions are known, compiles them to addresses as several builds would,
// and checks that the survey finds its way back. The model calls none of the program's rules.
import ./fake_servers { report_json, table_json }
import ./recursion { Call }
import ./reports { Crash, Image, Release, crash, image }
import ./service
import ./symbols { Symbol, symbol }

// The first five are the app's, and the rest are the system's, but `stray` code is in no library.
type Function = pay | total | walk | main | entry | abort | raise | alloc | run_loop | start | stray

fn Function.is_in_app(self) -> Bool { Int(self) < 5 }

// These have types of their own, since few drawn lists of Functions would pass a `where` on them.
type AppCall = pay | total | walk
type LastCall = abort | raise | alloc | stray
type Calls = List<AppCall> where it.size <= 5
type Ending = List<LastCall> where it.size <= 3

fn function_named(name: Str) -> Function { Function.from_name(name) else panic("not a function") }

// The app's calls come from the event loop that `main` started, or from a thread of their own.
type Thread = main | main_above_entry | worker

data Bug { calls: Calls, thread: Thread, is_overflow: Bool }

// The app and the system each have builds 1 to 4, and only the first two have tables.
type Build = Int where 1 <= it <= 4

fn has_table(build: Int) -> Bool { build <= 2 }

// One time that a bug struck. `ending` is what was running above the app's code.
data Incident { build: Build, os: Build, slide: u32, ending: Ending, extra_rounds: Rounds }

type Rounds = Int where 0 <= it <= 2

data Crashed { bug: Bug, incident: Incident }

fn Crashed.functions(self) -> List<Function> {
  var all = @incident.ending.map(call => function_named(call.name))
  for _ in 0..=@incident.extra_rounds {
    all.extend(@bug.calls.map(call => function_named(call.name)))
  }

  match @bug.thread {
    :main => all.extend([:run_loop, :main])
    :main_above_entry => all.extend([:run_loop, :main, :start, :entry])
    :worker => all.push(:start)
  }

  all
}

fn Crashed.build_of(self, function: Function) -> Int {
  if function.is_in_app() { @incident.build } else { @incident.os }
}

// Each build has its functions in a different order, with no gaps. Both libraries use the same
// offsets, so a table that's used for the wrong one gives a wrong name.
fn start_of(function: Function, build: Int) -> u64 { u64((Int(function) + build) % 5 * 16) }

// The app's build 2 has inlined `total` into the first bytes of `pay`.
fn table_of(id: Str, is_app: Bool, build: Int) -> Text {
  base = u64(build * 0x1000)
  functions = Function.all.filter(each => each is not :stray and each.is_in_app() == is_app)
  var all: List<Symbol> = functions.map(function => {
    start = base + start_of(function, build)
    symbol(function.name, start, start + 16)
  })

  pay = base + start_of(:pay, build)
  if is_app and build == 2 { all.push(symbol("total", pay, pay + 4, depth: 1)) }
  table_json(id, base, all)
}

// Each call is the last thing in its function, so it returns to the start of the next one.
fn Crashed.compile(self) -> Crash {
  app_load = 0x10_0000 + u64(@incident.slide)
  system_load = 0x9000 + u64(@incident.slide % 0x1000)
  all = @functions()
  var running = List<u64>(), left = all[..]
  while left.first() is some(function) {
    is_inlined = @incident.build == 2 and function == :total and left.get(1) == Function.pay
    offset = if is_inlined {
      start_of(:pay, 2) + 3
    } else {
      start_of(function, @build_of(function)) + 15
    }

    load = if function is :stray {
      0x100
    } else if function.is_in_app() {
      app_load
    } else {
      system_load
    }

    running.push(load + offset)
    left = left[if is_inlined { 2 } else { 1 }..]
  }

  for edit address in running[1..] { address += 1 }
  images: List<Image> = [
    image("App", "a{@incident.build}", app_load),
    image("libc", "c{@incident.os}", system_load),
  ]
  Crash {
    ..crash(images, running),
    app: Release { build: @incident.build, version: "v" },
    reason: @reason(),
  }
}

fn Crashed.reason(self) -> Str {
  if @bug.is_overflow { "stack_overflow" } else { "SIGSEGV" }
}

// What a person should see for each of its functions. A ! marks a first frame that's unknown.
fn Crashed.labels(self) -> List<Text> {
  var labels = List<Text>()
  for function in @functions() {
    (library, letter) = if function.is_in_app() { ("App", "a") } else { ("libc", "c") }
    build = @build_of(function)
    labels.push(
      if function is :stray {
        if labels.is_empty() { "!" } else { "?" }
      } else if has_table(build) {
        "{function.name} ({library})"
      } else {
        "{library}+0x{(start_of(function, build) + 15).hex(1)} (build ID {letter}{build})"
      }
    )
  }

  labels
}

fn distinct(labels: [Text]) -> List<Text> {
  var kept = List<Text>()
  for label in labels { kept.push_unique(label) }
  kept
}

// NOTES.md's cycle, found by peeling calls off both ends of the stack.
fn Crashed.cycle(self) -> List<Text> {
  labels = @labels()
  counts = labels.map(label => labels.count(each => each == label))
  most = counts.max() else 0
  if not @bug.is_overflow or most < 2 { return [] }

  top = labels[counts.find(most) else panic("it's one of the counts")]
  var middle = labels[..]
  for _ in 0..=(most - 1) / 4 {
    from = middle.find(top) else panic("some calls are left")
    to = middle.find_last_where(label => label == top) else panic("some calls are left")
    middle = middle[from + 1..to]
  }

  distinct(labels).filter(label => {
    (label == top or middle.has(label)) and labels.count(each => each == label) > 1
  })
}

// README.md's table, worked out from how the stack was made. It's none for a report by itself.
fn Crashed.shared(self) -> List<Text>? {
  labels = @labels()
  in_app = labels.filter(label => label.contains("App"))
  recurring = @cycle().filter(label => label.contains("App"))
  if not recurring.is_empty() { return recurring.sorted() }

  innermost = copy distinct(in_app).first_items(3)
  has_names = has_table(@incident.build)
  system_counts = match @bug.thread {
    :main | :main_above_entry => @bug.calls.is_empty()
    :worker => innermost.size < 3
  }

  if has_names and not system_counts { return innermost }
  above = distinct(labels[..labels.find_where(label => label.contains("App")) else labels.size])
  if above.has("?") or (innermost.is_empty() and above.size < 3) { return none }

  // An ending is so short that it's all one function if its cycle is most of the stack.
  cycle = @cycle()
  is_mostly_cycle = 2 * labels.count(label => cycle.has(label)) > labels.size
  if is_mostly_cycle { above.sorted() + innermost } else { above + innermost }
}

fn Crashed.expected_group(self, number: Int) -> Text {
  shared = @shared() else return "report {number}"
  recurs = @cycle().any(label => label.contains("App"))
  "{@reason()} {recurs} {shared}"
}

fn label_of(call: Call) -> Text {
  if call.frame is :unknown_site { "!" } else { "{call.frame}" }
}

type PageSize = Int where 1 <= it <= 12

// With `overlap`, each later page repeats the report before it, as when a new crash has arrived.
data Paging { size: PageSize, overlap: Bool }

fn surveyed(crashes: [Crashed], paging: Paging) -> Survey {
  listed = List.filled_by(crashes.size, i => report_json("{i}", crashes[i].compile()))
  var http = web.FakeHttp {}
  for at in 0..max(listed.size, 1) by paging.size {
    from = if paging.overlap { max(at - 1, 0) } else { at }
    end = min(at + paging.size, listed.size)
    next = if end < listed.size { "\"{end}\"" } else { "null" }
    query = if at == 0 { "" } else { "?cursor={at}" }
    page = `{"next":` + next + `,"crashes":[` + listed[from..end].join(",") + "]\}"
    http.by_url["https://example.com/crashes{query}"] = web.reply(200, page)
  }

  for build in [1, 2] {
    for (id, is_app) in [("a{build}", true), ("c{build}", false)] {
      http.by_url["https://example.com/symbols/{id}"] = web.reply(200, table_of(id, is_app, build))
    }
  }

  api = service.client("https://example.com", none, 5s)
  with Http = edit http { run(api, api) }
}

fn expect_groups_of(crashes: [Crashed], paging: Paging) {
  found = surveyed(crashes, paging)
  expect found.report_count == crashes.size
  expect found.groups.map(group => -group.members.size).is_sorted()

  expected = List.filled_by(crashes.size, i => i).group_by(i => crashes[i].expected_group(i))
  by_ids = Map.of(found.groups, group => (group.members.map(member => "{member.id}"), group))
  expect found.groups.size == expected.size
  for _, members in expected {
    ids = members.map(i => "{i}")
    group = by_ids.get(ids) else panic("no group has just the reports {ids}")
    oldest = members.min_by(i => crashes[i].incident.build) else panic("a group has a member")
    expect group.first_release()?.build == crashes[oldest].incident.build
    expect "{group.example_id()}" == "{oldest}"

    :crash(example) = group.example else panic("every report can be read")
    labels = crashes[oldest].labels()
    expect example.stack.map(call => (label_of(call), call.times))
      == distinct(labels).map(label => (label, labels.count(each => each == label)))

    starred = example.stack.filter(call => group.shared_frames().has(call.frame))
    expect starred.map(call => label_of(call)).sorted()
      == (crashes[oldest].shared() else []).sorted()
  }

  var missing = Set<Text>()
  for each in crashes {
    for function in each.functions() {
      build = each.build_of(function)
      if function is :stray or has_table(build) { continue }
      missing.add(if function.is_in_app() { "App a{build}" } else { "libc c{build}" })
    }
  }

  expect found.missing_tables.map(each => "{each.library} {each.build}").sorted()
    == missing.keys().sorted()
}

// There are few bugs, so that several reports often come from the same one.
type Bugs = List<Bug> where 1 <= it.size <= 4
type Incidents = List<(u8, Incident)> where it.size <= 12

test "the groups are those of the stacks that were compiled" (
  bugs: Bugs,
  incidents: Incidents,
  paging: Paging,
) {
  crashes = incidents.map(((pick, incident)) => Crashed { bug: bugs[pick % bugs.size], incident })
  expect_groups_of(crashes, paging)
}

// Drawn stacks are seldom nearly alike, and that's where a wrong merge or split would be.
test "so are those of stacks that differ in one thing" {
  thread = each(Thread.all)
  is_overflow = each(false, true)
  all_calls: List<Calls> = [[], [:pay], [:total, :pay], [:pay, :total], [:walk, :total, :pay]]
  endings: List<Ending> = [
    [],
    [:abort],
    [:alloc],
    [:raise, :abort],
    [:abort, :stray],
    [:stray, :abort],
    [:stray, :abort, :stray],
  ]

  var crashes = List<Crashed>()
  for calls in all_calls {
    for ending in endings {
      for (build, os, extra_rounds) in [
        (2, 1, 0),
        (1, 2, 0),
        (2, 2, 1),
        (1, 3, 2),
        (3, 1, 0),
        (3, 1, 1),
      ] {
        incident = Incident { build, os, slide: u32(crashes.size), ending, extra_rounds }
        crashes.push(Crashed { bug: Bug { calls, thread, is_overflow }, incident })
      }
    }
  }

  expect_groups_of(crashes, Paging { size: 12, overlap: true })
}
