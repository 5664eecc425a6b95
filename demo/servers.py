"""Stand-ins for the crash server and the symbol server, for the demo and the test scripts."""
import http.server
import json
import os
import subprocess
import threading
import urllib.parse


def run_against(command, page_at, tables, port=0):
    """Serves page_at(number) and tables[build_id] on this machine for one run of the command."""

    class Handler(http.server.BaseHTTPRequestHandler):
        def do_GET(self):
            url = urllib.parse.urlsplit(self.path)
            if url.path == "/crashes":
                answer = page_at(int(urllib.parse.parse_qs(url.query).get("cursor", ["0"])[0]))
            else:
                answer = tables.get(url.path.removeprefix("/symbols/"))
            body = json.dumps(answer).encode()
            self.send_response(404 if answer is None else 200)
            self.send_header("Content-Length", str(len(body)))
            self.end_headers()
            self.wfile.write(body)

        def log_message(self, *_):
            pass

    with http.server.ThreadingHTTPServer(("127.0.0.1", port), Handler) as server:
        threading.Thread(target=server.serve_forever, daemon=True).start()
        url = f"http://127.0.0.1:{server.server_port}"
        settings = {**os.environ, "CRASH_URL": url, "SYMBOL_URL": url}
        try:
            return subprocess.run(command, env=settings, stdout=subprocess.PIPE, text=True, timeout=300)
        finally:
            server.shutdown()


def symbol(name, start, end, depth=0):
    return {"name": name, "start": hex(start), "end": hex(end), "depth": depth}


def image(name, build_id, load_address, size, system=False):
    return {"name": name, "build_id": build_id, "load_address": hex(load_address), "size": size, "system": system}
