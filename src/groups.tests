import ./frames { stack_of }
import ./recursion { collapse }

pub fn found(build: Int, names: Str) -> Finding {
  release = Release { build, version: "{build}.0" }
  :crash(Diagnosis { release, reason: "SIGSEGV", stack: collapse(stack_of(names)) })
}

// Returns each group's first build and its reports.
fn ranking(reports: [(Str, Finding)]) -> Text {
  var tally = Tally()
  for (id, finding) in reports { tally.add(:given(id), finding) }
  lines = tally.ranked().map(group => {
    "{group.first_release()?.version else "?"}:{group.members.map(each => "{each.id}").join(",")}"
  })

  lines.join(" ")
}

test "the first build is the lowest number, whenever it was listed" {
  expect ranking([("a", found(10, "pay")), ("b", found(9, "pay")), ("c", found(11, "pay"))])
    == "9.0:a,b,c"
}

test "larger groups come first, and then newer ones" {
  expect ranking([
    ("a", :unreadable("bad")),
    ("b", found(1, "sync")),
    ("c", found(2, "draw")),
    ("d", found(1, "pay")),
    ("e", found(1, "pay")),
  ]) == "1.0:d,e 2.0:c 1.0:b ?:a"
}

test "an unreadable report comes after even the lowest build" {
  lowest = Int.min_value()
  expect ranking([("a", :unreadable("bad")), ("b", found(lowest, "pay"))]) == "{lowest}.0:b ?:a"
}

test "a report that's listed again is counted once" {
  expect ranking([("a", found(2, "pay")), ("a", found(1, each("pay", "sync")))]) == "2.0:a"
}

test "reports that can't be compared are each a group" {
  finding = each(found(1, ""), found(1, "_abort"), Finding.unreadable("bad"))
  version = finding.release()?.version else "?"
  expect ranking([("a", finding), ("b", finding)]) == "{version}:a {version}:b"
}

test "no reports make no groups" { expect ranking([]) == "" }
