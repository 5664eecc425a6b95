import ./plain_tally { Listing, Row, expected_rows, tallied }

fn counted(count: Int, noun: Str) -> Text { "{count} {noun}{if count == 1 { "" } else { "s" }}" }

fn expected_text(rank: Int, row: Row) -> Text {
  heading = "\n{rank}. {counted(row.reports.size, "report")}"
  first = row.first_seen else return "{heading}, unreadable\n   Report {row.example}: bad\n"
  stack = if row.bug is :no_stack {
    "This stack says too little to be compared with others."
  } else {
    "* {row.bug.name} (App)"
  }

  "{heading}, SIGSEGV, first seen in {first.version} (build {first.build})\n"
    + "   Report {row.example}:\n   {stack}\n"
}

test "the text has each group's count, example and first build" (listing: Listing) {
  rows = expected_rows(listing)
  total = rows.sum(row => row.reports.size)
  var expected = "{counted(total, "report")} in {counted(rows.size, "group")}\n"
  for i, row in rows { expected.add(expected_text(i + 1, row)) }
  expect render(tallied(listing)) == expected
}
