// Both servers as they behave on a good day, for the tests that run the whole program.
import json
import server/scenarios { FakeResponse, PeerRequest, Peers, peer_address }

// `reports` and `tables` hold JSON. The crash server sends two reports on each page.
pub shared data Servers { reports: List<Text> = [], tables: Map<Text, Text> = Map() }

pub Servers is Peers {
  fn respond(edit self, request: PeerRequest) -> FakeResponse {
    match request.route {
      ["GET", "crashes"] if request.peer == "crashes" => {
        start = (request.query.get("cursor") else "0").to_int() else panic("not our cursor")
        var page = json.object().raw_list("crashes", @reports[start..].first_items(2))
        if start + 2 < @reports.size { page = page.put("next", "{start + 2}") }
        FakeResponse { body: page.finish() }
      }
      ["GET", "symbols", build] if request.peer == "symbols" => {
        FakeResponse { body: @tables.get(build) else return FakeResponse { status: 404 } }
      }
      else => FakeResponse { status: 404 }
    }
  }
}

pub fn server_settings() -> List<Text> {
  ["CRASH_URL={peer_address("crashes")}", "SYMBOL_URL={peer_address("symbols")}"]
}

pub fn report_json<T: json.Json>(id: Str, crash: T) -> Text {
  `{"id":` + json.quote(id) + "," + json.encode(crash)[1..]
}

pub fn table_json<T: json.Json>(build: Str, base: u64, symbols: List<T>) -> Text {
  json.object()
    .put("build_id", build)
    .put("base_address", "0x{base.hex(1)}")
    .put("symbols", symbols)
    .finish()
}
