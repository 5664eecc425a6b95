// Pages through the crash server's list of reports.
import error
import json { Json, RawJson }
import web
import ./groups { ReportId }
import ./reports { Crash }
import ./service

// The reports are read one at a time, so that a damaged one doesn't take its page with it.
data Page is Json { crashes: List<RawJson>, next: Text? = none }

data Identity is Json { id: Id }

type Id = Text where not it.is_empty(), "can't be empty"

pub data Report { id: ReportId, content: Content }

pub type Content = crash(Crash) | unreadable(Text)

fn read_report(raw: RawJson, position: Int) -> Report {
  identity = raw.decode<Identity>() catch e {
    return Report { id: :position(position), content: :unreadable("{e}") }
  }

  content = Content.crash(raw.decode<Crash>()) catch e { Content.unreadable("{e}") }
  Report { id: :given(identity.id), content }
}

// Fails unless it reached the last page.
pub fn each_page<E>(api: web.Client, handle: fn([Report]) fails E) {
  var page = service.get_json<Page>(api, "/crashes")
  var cursors = Set<Text>(), listed = 0
  loop {
    handle(List.filled_by(page.crashes.size, i => read_report(page.crashes[i], listed + i + 1)))
    listed += page.crashes.size

    cursor = page.next else return
    if cursor.is_empty() { return }
    if not cursors.add(cursor) { fail error.new(502, "its pages go round in a circle") }
    page = service.get_json<Page>(api, "/crashes?cursor={cursor}")
  }
}
