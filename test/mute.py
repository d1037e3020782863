#!/usr/bin/env python3
"""Opens the built page in Chromium with mute/listener.js in it, and reports what that heard.

A page test can't hear anything, so this is the test of the sound itself.
"""
import http.server
import json
import os
import pathlib
import queue
import subprocess
import sys
import tempfile
import threading

SITE = pathlib.Path(os.environ["SITE"])
LISTENER = pathlib.Path(__file__).parent / "mute" / "listener.js"
reports = queue.Queue()


class Handler(http.server.SimpleHTTPRequestHandler):
    def __init__(self, *args):
        super().__init__(*args, directory=SITE)

    def do_GET(self):
        if self.path == "/listener.js":
            self.reply("text/javascript", LISTENER.read_bytes())
        elif self.path.startswith("/?"):
            page = (SITE / "index.html").read_bytes()
            self.reply("text/html", page.replace(b"<title>", b'<script src="/listener.js"></script><title>', 1))
        else:
            super().do_GET()

    def do_POST(self):
        reports.put(json.loads(self.rfile.read(int(self.headers["Content-Length"]))))
        self.reply("text/plain", b"")

    def reply(self, content_type, body):
        self.send_response(200)
        self.send_header("Content-Type", content_type)
        self.end_headers()
        self.wfile.write(body)

    def log_message(self, *args):
        pass


server = http.server.ThreadingHTTPServer(("127.0.0.1", 0), Handler)
threading.Thread(target=server.serve_forever, daemon=True).start()
with tempfile.TemporaryDirectory(ignore_cleanup_errors=True) as profile:
    # Chromium won't start as root with its sandbox on. A small window is quick to paint.
    browser = subprocess.Popen(
        [
            os.environ.get("CHROME_PATH") or os.environ.get("CHROME") or "chromium",
            "--headless",
            *(["--no-sandbox"] if os.geteuid() == 0 else []),
            "--disable-background-networking",
            "--disable-gpu",
            "--window-size=500,200",
            f"--user-data-dir={profile}",
            f"http://127.0.0.1:{server.server_port}/?woodland=15",
        ],
        stderr=subprocess.DEVNULL,
    )
    try:
        faults = reports.get(timeout=300)
    finally:
        browser.terminate()
        browser.wait()

print("\n".join(faults) or "Mute stopped every sound.")
sys.exit(1 if faults else 0)
