"""Runs a command while both providers serve a made-up match on the loopback address.

    python3 demo/run.py tmp/main 1001 ash-bex
"""
import contextlib
import http.server
import json
import os
import subprocess
import sys
import threading
import urllib.parse

import made_up_match

PAGE_SIZE = 500


class Providers(http.server.BaseHTTPRequestHandler):
    def do_GET(self):
        url = urllib.parse.urlsplit(self.path)
        if url.path not in self.server.feeds:
            return self.send_error(404)

        answer = self.server.feeds[url.path]
        if isinstance(answer, list):
            page_of = arrow_page if url.path.startswith("/matches/") else beacon_page
            answer = page_of(answer, dict(urllib.parse.parse_qsl(url.query)))

        body = json.dumps(answer).encode()
        self.send_response(200)
        self.send_header("Content-Length", str(len(body)))
        self.end_headers()
        self.wfile.write(body)

    def handle(self):
        # When one download fails, the program hangs up on the other.
        with contextlib.suppress(ConnectionError):
            super().handle()

    def log_message(self, *_):
        pass


def arrow_page(items, query):
    page = int(query["page"])
    return {"page": page, "total": len(items), "items": items[(page - 1) * PAGE_SIZE:page * PAGE_SIZE]}


def beacon_page(items, query):
    start = int(query.get("cursor", 0))
    end = start + PAGE_SIZE
    return {"items": items[start:end], "next": str(end) if end < len(items) else None}


def run(command, feeds, **options):
    with http.server.ThreadingHTTPServer(("127.0.0.1", 0), Providers) as server:
        server.feeds = feeds
        threading.Thread(target=server.serve_forever, args=[0.01], daemon=True).start()
        url = f"http://127.0.0.1:{server.server_port}"
        settings = {"ARROW_URL": url, "ARROW_TOKEN": "placeholder", "BEACON_URL": url, "BEACON_KEY": "placeholder"}
        try:
            return subprocess.run(command, env={**os.environ, **settings}, **options)
        finally:
            server.shutdown()


if __name__ == "__main__":
    sys.exit(run(sys.argv[1:], made_up_match.feeds()).returncode)
