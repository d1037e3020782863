#!/usr/bin/env python3
"""Opens the built page in Chromium with mute/listener.js in it, and reports what that heard.

A page test can't hear anything, so this is the test of the sound itself.
"""
import json
import pathlib
import queue
import sys

import chromium

LISTENER = pathlib.Path(__file__).parent / "mute" / "listener.js"
reports = queue.Queue()


class Handler(chromium.SiteHandler):
    def do_GET(self):
        if self.path == "/listener.js":
            self.reply("text/javascript", LISTENER.read_bytes())
        elif self.path.startswith("/?"):
            page = (chromium.SITE / "index.html").read_bytes()
            self.reply("text/html", page.replace(b"<title>", b'<script src="/listener.js"></script><title>', 1))
        else:
            super().do_GET()

    def do_POST(self):
        reports.put(json.loads(self.rfile.read(int(self.headers["Content-Length"]))))
        self.reply("text/plain", b"")

    def reply(self, content_type, body):
        self.send_response(200)
        self.send_header("Content-Type", content_type)
        self.end_headers()
        self.wfile.write(body)


# A small window is quick to paint.
with chromium.running("--window-size=500,200", f"{chromium.serve(Handler)}/?woodland=15"):
    faults = reports.get(timeout=300)

print("\n".join(faults) or "Mute stopped every sound.")
sys.exit(1 if faults else 0)
