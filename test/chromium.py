"""What the scripts here share: serving the built page, and starting Chromium."""
import contextlib
import http.server
import os
import pathlib
import subprocess
import tempfile
import threading

SITE = pathlib.Path(os.environ["SITE"])


class SiteHandler(http.server.SimpleHTTPRequestHandler):
    def __init__(self, *args):
        super().__init__(*args, directory=SITE)

    def log_message(self, *args):
        pass


def serve(handler=SiteHandler):
    """Serves the site until the script ends, and returns its address."""
    server = http.server.ThreadingHTTPServer(("127.0.0.1", 0), handler)
    threading.Thread(target=server.serve_forever, daemon=True).start()
    return f"http://127.0.0.1:{server.server_port}"


@contextlib.contextmanager
def running(*arguments):
    """Runs a fresh Chromium for the length of a `with` block, and gives its process.

    With --remote-debugging-pipe it reads commands from file 3 and answers on file 4, so those are
    joined to that process's stdin and stdout.
    """
    with tempfile.TemporaryDirectory(ignore_cleanup_errors=True) as profile:
        browser = subprocess.Popen(
            [
                "sh", "-c", 'exec "$@" 3<&0 4>&1 </dev/null >/dev/null 2>&1', "sh",
                os.environ.get("CHROME_PATH") or os.environ.get("CHROME") or "chromium",
                "--headless",
                # Chromium won't start as root with its sandbox on.
                *(["--no-sandbox"] if os.geteuid() == 0 else []),
                "--disable-background-networking",
                "--disable-gpu",
                f"--user-data-dir={profile}",
                *arguments,
            ],
            stdin=subprocess.PIPE,
            stdout=subprocess.PIPE,
        )
        try:
            yield browser
        finally:
            browser.terminate()
            browser.wait()
