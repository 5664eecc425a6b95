import json
import ./frames { Frame, Library }
import ./groups { Diagnosis, Tally }
import ./json_output
import ./recursion { collapse }
import ./reports { Release }
import ./plain_tally { Listing, Row, expected_rows, tallied }

fn counted(count: Int, noun: Str) -> Text { "{count} {noun}{if count == 1 { "" } else { "s" }}" }

fn expected_text(rank: Int, row: Row) -> Text {
  heading = "\n{rank}. {counted(row.reports.size, "report")}"
  first = row.first_seen else return "{heading}, unreadable\n   Report {row.example}: bad\n"
  stack = if row.bug is :no_stack {
    "This stack says too little to be compared with others."
  } else {
    "* {row.bug.name} (App)"
  }

  "{heading}, SIGSEGV, first seen in {first.version} (build {first.build})\n"
    + "   Report {row.example}:\n   {stack}\n"
}

test "the text has each group's count, example and first build" (listing: Listing) {
  rows = expected_rows(listing)
  total = rows.sum(row => row.reports.size)
  var expected = "{counted(total, "report")} in {counted(rows.size, "group")}\n"
  for i, row in rows { expected.add(expected_text(i + 1, row)) }
  expect render(tallied(listing)) == expected
}

data Drawn { is_system: Bool, has_name: Bool, number: u8 }

fn Drawn.frame(self) -> Frame {
  library = Library { name: "Lib", is_system: @is_system }
  if @has_name { :named(library, "f{@number}") } else { :unnamed(library, :app_build(1), @number) }
}

test "both outputs give every doubt about a group, and no other" (drawn: List<Drawn>) {
  stack = collapse(drawn.map(each => each.frame()))
  release = Release { build: 1, version: "1.0" }
  var tally = Tally()
  tally.add(:given("r1"), :crash(Diagnosis { release, reason: "SIGSEGV", stack }))
  found = Survey { report_count: 1, groups: tally.ranked(), missing_tables: [] }
  text = render(found)
  printed = json.parse(json_output.render(found))
  starred = text.lines().filter(line => line.starts_with("   * "))

  for (applies, words, name) in [
    (starred.is_empty(), "This stack says too little", "not_comparable"),
    (starred.any(line => line.contains("+0x")), "Names are missing", "names_missing"),
    (
      not starred.is_empty() and drawn.all(each => each.is_system),
      "None of the app",
      "no_app_code",
    ),
  ] {
    expect text.contains(words) == applies
    expect printed.at("groups").item(0).json().contains(name) == applies
  }
}
