#!/usr/bin/env python3
"""Runs wiped_canvases.js inside the built page, since a page test can't wipe a canvas."""
import http.server
import os
import shutil
import signal
import subprocess
import sys
import tempfile
import time
from pathlib import Path

site = Path(os.environ["SITE"])
page = (site / "index.html").read_text()
additions = {
    "/": ("text/html", page.replace("</head>", '<script type="module" src="check.js"></script></head>')),
    "/check.js": ("text/javascript", Path(__file__).with_suffix(".js").read_text()),
}
verdicts = []


class Handler(http.server.SimpleHTTPRequestHandler):
    timeout = 5

    def do_GET(self):
        addition = additions.get(self.path.partition("?")[0])
        if addition is None:
            return super().do_GET()
        self.send_response(200)
        self.send_header("Content-Type", addition[0])
        self.end_headers()
        self.wfile.write(addition[1].encode())

    def do_POST(self):
        verdicts.append(self.rfile.read(int(self.headers["Content-Length"])).decode())
        self.send_response(204)
        self.end_headers()


server = http.server.ThreadingHTTPServer(
    ("127.0.0.1", 0), lambda *request: Handler(*request, directory=site)
)
server.timeout = 0.2
chromium = os.environ.get("CHROME_PATH") or shutil.which("chromium") or sys.exit("This needs Chromium.")

# With less motion, the practice drive and the replay hold still. Without a GPU, a picture that's
# drawn again has exactly the same pixels.
flags = ["--headless", "--no-sandbox", "--force-prefers-reduced-motion", "--disable-gpu"]
with tempfile.TemporaryDirectory(ignore_cleanup_errors=True) as profile:
    address = f"http://127.0.0.1:{server.server_port}/?night=1&town=2"
    browser = subprocess.Popen(
        [chromium, *flags, "--remote-debugging-port=0", f"--user-data-dir={profile}", address],
        stderr=subprocess.DEVNULL,
        start_new_session=True,
    )
    try:
        deadline = time.monotonic() + 180
        while not verdicts and time.monotonic() < deadline:
            server.handle_request()
    finally:
        os.killpg(browser.pid, signal.SIGKILL)
        browser.wait()

if verdicts != ["ok"]:
    sys.exit(verdicts[0] if verdicts else "The page gave no verdict in three minutes.")
