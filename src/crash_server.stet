// Pages through the crash server's list of reports.
import error
import json { Json, RawJson }
import web
import ./groups { ReportId }
import ./reports { Crash }
import ./service

// The reports are read one at a time, so that a damaged one doesn't take its page with it.
data Page is Json { crashes: List<RawJson>, next: Exact? = none }

data Identity is Json { id: Id }

type Id = Exact where not it.is_empty(), "can't be empty"

// U+FFFD stands in for any character that was lost, so a text with one may have been another.
type Exact = Text where not it.contains("\u{fffd}"), "has a damaged character"

pub data Report { id: ReportId, content: Content }

pub type Content = crash(Crash) | unreadable(Text)

fn read_report(raw: RawJson, position: Int) -> Report {
  identity = raw.decode<Identity>() catch e {
    return Report { id: :position(position), content: :unreadable("{e}") }
  }

  content = Content.crash(raw.decode<Crash>()) catch e { Content.unreadable("{e}") }
  Report { id: :given(identity.id), content }
}

// A page whose reports have been read. `next` is none on the last one.
pub data Listing { reports: List<Report>, next: Text? }

// `listed` is how many reports came before this page.
pub fn fetch_page(api: web.Client, cursor: Text?, listed: Size) -> Listing {
  claim if succeeds {
    any service.get_json<Page>(_, _) returned page {
      result.reports.size == page.crashes.size
        and (every i, report in result.reports {
          report == read_report(page.crashes[i], listed + i + 1)
        })
        and if page.next is none | some("") {
          result.next is none
        } else {
          result.next == page.next
        }
    }
  }

  path: Url = if cursor is some(text) { "/crashes?cursor={text}" } else { "/crashes" }
  page = service.get_json<Page>(api, path)
  reports = List.filled_by(page.crashes.size, i => read_report(page.crashes[i], listed + i + 1))
  Listing { reports, next: if page.next == "" { none } else { page.next } }
}

// A place in the server's list. `cursor` is none at the first page.
pub type Pages {
  api: web.Client,
  pub readonly cursor: Text? = none,
  pub readonly is_done: Bool = false,
  followed: Set<Text> = Set(),
  listed: Size = 0,
}

pub fn Pages.new(take api: web.Client) -> Pages { Pages { api } }

pub fn Pages.read_next(edit self) -> List<Report> {
  require not @is_done

  // Reports with no ID never share a position, so none is taken for a repeat of another.
  claim if succeeds {
    @listed == old @listed + result.size and every i, report in result {
      if report.id is :position(number) { number == old @listed + i + 1 }
    }
  }

  Listing { reports, next } = fetch_page(@api, @cursor, @listed)
  @listed += reports.size
  if next is some(cursor) and not @followed.add(cursor) {
    fail error.new(502, "its pages go round in a circle")
  }

  @is_done = next is none
  @cursor = next
  reports
}
