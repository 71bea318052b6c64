#!/usr/bin/env python3
"""Runs the built demo on a healthy stream, beside 40 whose endpoints each send 16 MB of nonsense."""

import http.server
import os
import queue
import statistics
import subprocess
import threading
import time

NAMES = [f"huge-{copy}" for copy in range(40)]
GOOD = b'{"loss_fraction": 0, "round_trip_ms": 20}'
NONSENSE = b'{"a":[' + b"0," * (8_000_000 - 3)
healthy_polls = queue.Queue()


class Handler(http.server.BaseHTTPRequestHandler):
    def do_GET(self):
        is_healthy = "healthy" in self.path
        if is_healthy:
            healthy_polls.put(time.monotonic())
        body = GOOD if is_healthy else NONSENSE
        try:
            self.send_response(200)
            # Half of them give no length, so the limit is only met by reading up to it.
            if self.path.split("/")[2] not in NAMES[::2]:
                self.send_header("content-length", len(body))
            self.end_headers()
            self.wfile.write(body)
        except ConnectionError:
            pass

    def log_message(self, *_):
        pass


class Server(http.server.ThreadingHTTPServer):
    request_queue_size = 128


server = Server(("127.0.0.1", 0), Handler)
threading.Thread(target=server.serve_forever, daemon=True).start()
demo = subprocess.Popen(
    [os.environ["PROGRAM"], *NAMES, "healthy"],
    env={**os.environ, "RELAY_URL": f"http://127.0.0.1:{server.server_port}"},
    stderr=subprocess.PIPE,
    text=True,
)
try:
    times = [healthy_polls.get(timeout=20) for _ in range(8)]
finally:
    demo.kill()
    log = demo.communicate()[1].splitlines()

# The interval is 1 s. This takes the median, since a busy machine may delay any one poll.
delays = [round(later - earlier - 1, 3) for earlier, later in zip(times, times[1:])]
print("the healthy stream's polls were late by", delays)
assert statistics.median(delays) < 0.1, delays

# The HTTP client logs a line of its own for a call that fails.
log = [line for line in log if not line.startswith("client: ")]
assert sorted(line.split(": ")[1] for line in log) == sorted(f"no reports for {n}" for n in NAMES), log
assert all("too large" in line for line in log), log
