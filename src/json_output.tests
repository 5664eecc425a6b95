import ./plain_tally { Listing, expected_rows, tallied }
import ./frames { Frame, Library }

// It reads the JSON by its keys and not as a Document, so that a renamed field is noticed.
test "the JSON has each group's count, reports and first build" (listing: Listing) {
  rows = expected_rows(listing)
  printed = json.parse(render(tallied(listing)))
  expect printed.at("report_count").int() == rows.sum(row => row.reports.size)
  expect printed.at("groups").list(f: group => group.at("reports").json())
    == rows.map(row => json.encode(row.reports))

  for i, row in rows {
    group = printed.at("groups").item(i)
    expect group.at("count").int() == row.reports.size
    expect group.at("example").json() == json.quote(row.example)
    if row.first_seen is some(first) {
      expect group.at("first_seen").at("build").int() == first.build
      expect group.at("first_seen").at("version").json() == json.quote(first.version)
    } else {
      expect not group.json().contains("first_seen")
    }
  }
}

fn entry_for(frame: Frame) -> Text {
  json.encode(frame_entry(Call { frame, times: 1, place: :elsewhere }, false))
}

test "a frame leaves out what isn't known of it" {
  expect entry_for(each(Frame.unknown_site, :unknown_caller)) == `{"times":1,"shared":false}`
  expect entry_for(:unnamed(Library { name: "Ads", is_system: false }, :app_build(7), 16))
    == `{"library":"Ads","offset":"0x10","times":1,"shared":false}`
}
