import ./frames { stack_of }
import ./ids { build_id }
import ./reports { crash, image }

const table_a1 = `{"build_id":"A1","base_address":"0x4000","symbols":[{"name":"pay","start":"0x4000","end":"0x4020"}]}`

fn loaded(edit http: web.FakeHttp, builds: [Str]) -> Cache {
  var cache = Cache(service.client("https://symbols.example", none, 5s))
  with Http = edit http {
    for build in builds { cache.load(Map.of_pairs([(build_id(build), Text("App"))])) }
  }

  cache
}

fn Cache.can_name(self, build: Str) -> Bool {
  @tables.name_stack(crash([image("App", build, 0x9000)], [0x9010])) == stack_of("pay")
}

test "each build is asked for once, whether or not the server has it" {
  var http = web.FakeHttp { replies: [web.reply(200, table_a1), web.reply(404)] }
  cache = loaded(edit http, ["a1", "b1", "A1", "b1"])
  expect http.sent.map(call => call.url)
    == ["https://symbols.example/symbols/a1", "https://symbols.example/symbols/b1"]
  expect cache.can_name("a1") and not cache.can_name("b1")
  expect cache.missing
    == [MissingTable { library: "App", build: build_id("b1"), problem: :not_on_server }]
}

test "another build's table is thrown away" {
  var http = web.FakeHttp { replies: [web.reply(200, table_a1)] }
  cache = loaded(edit http, ["a2"])
  expect not cache.can_name("a2") and not cache.can_name("a1")
  expect cache.missing[0].problem == :failed("the server sent the table of a1")
}

test "a table that's refused, damaged or anonymous is a failure" {
  reply = each(
    web.reply(401),
    web.reply(200, table_a1[..60]),
    web.reply(200, table_a1.replace("0x4020", "0x20")),
    web.reply(200, table_a1.replace(`"build_id":"A1",`, "")),
  )
  var http = web.FakeHttp { replies: [reply] }
  cache = loaded(edit http, ["a1"])
  expect not cache.can_name("a1") and cache.missing[0].problem is :failed(_)
}
