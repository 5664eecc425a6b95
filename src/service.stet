// What the calls to both servers have in common.
import json { Json }
import web

// Every call only reads, so it's safe to try again after any failure that may pass.
pub fn client(url: Url, take auth: web.Auth?, timeout: Duration) -> web.Client {
  retry = web.Retry { max_attempts: 4, statuses: [408, 429, 500, 502, 503, 504] }
  web.Client { site: web.site(url), auth, timeout, retry }
}

// Like the client's own get_json, whose limit of 16 MB is too small for an app's symbol table.
pub fn get_json<T: Json + Owned>(api: web.Client, path: Url) -> T {
  call = web.Request { max_body: json.max_size, decompress: true, allow_close_delimited: true }
  api.request(path, call).parse_json<T>()
}
