const rest = `"app":{"build":1,"version":"1.0"},"reason":"SIGSEGV","images":[],"frames":["0x10"]`

fn report(id: Str) -> Text { `{"id":"` + id + `",` + rest + "\}" }

fn page(reports: [Str], next: Str = "null") -> web.SendResult {
  web.reply(200, `{"crashes":[` + reports.join(",") + `],"next":` + next + "\}")
}

// Returns the IDs that were listed, with a ! after each report that couldn't be read.
fn listed(edit http: web.FakeHttp) -> Text {
  var ids = List<Text>()
  var pages = Pages(service.client("https://crashes.example", none, 5s))
  with Http = edit http {
    while not pages.is_done {
      for each in pages.read_next() {
        ids.push("{each.id}{if each.content is :crash(_) { "" } else { "!" }}")
      }
    }
  }

  ids.join(" ")
}

test "it follows the cursors to the end, even past an empty page" {
  var http = web.FakeHttp {
    replies: [
      page([report("a"), report("b")], `"x&y=/.."`),
      page([], `"z"`),
      page([report("c")], each("null", `""`)),
    ],
  }

  expect listed(edit http) == "a b c"
  expect http.sent[1].url == "https://crashes.example/crashes?cursor=x%26y%3D%2F.."
}

test "a damaged report is kept, and so are its neighbors" {
  var http = web.FakeHttp {
    replies: [
      page([report("a").replace("0x10", "oops"), "null"], `"2"`),
      page([report(""), report("b")]),
    ],
  }

  expect listed(edit http) == "a! #2! #3! b"
}

test "IDs that aren't valid Unicode aren't taken for one another" {
  cut_reason = report("c").replace("SIGSEGV", `SIG\ud83d`)
  reports = [report(`a\ud800`), report(`a\ud801`), report(`a\ufffd`), cut_reason]
  var http = web.FakeHttp { replies: [page(reports.map(each => each[..]))] }
  expect listed(edit http) == "#1! #2! #3! c"
}

type Unit = letter | high | other_high | low | replacement

table escape(unit: Unit) -> Str {
  :letter      => "a"
  :high        => `\ud800`
  :other_high  => `\ud801`
  :low         => `\udc00`
  :replacement => `\ufffd`
}

test "reports that were sent with different IDs never share one" (sent: List<List<Unit>>) {
  ids = Set.of(sent).keys().map(units => units.map(unit => escape(unit)).join(""))
  reports = ids.map(id => report(id))
  var http = web.FakeHttp { replies: [page(reports.map(each => each[..]))] }
  expect Set.of(listed(edit http).words().list()).size == ids.size
}

test "a cursor that isn't valid Unicode isn't sent as another" {
  var http = web.FakeHttp { replies: [page([], `"a\ud800"`), page([])] }
  expect listed(edit http) fails error.Error { .. }
}

test "a page that fails is asked for again" {
  var http = web.FakeHttp { replies: [web.reply(each(429, 500, 503)), page([report("a")])] }
  expect listed(edit http) == "a"
}

test "a page that can't be had isn't taken for the end" {
  bad = each(web.reply(404), web.reply(200, "<html>"), web.reply(200, `{"error":"busy"}`))
  var http = web.FakeHttp { replies: [page([report("a")], `"2"`), bad] }
  expect listed(edit http) fails error.Error { .. }
}

test "pages that go round in a circle are refused" {
  var http = web.FakeHttp { replies: [page([], `"1"`), page([], `"2"`), page([], `"1"`)] }
  expect listed(edit http) fails error.Error { .. }
  expect http.sent.size == 3
}
