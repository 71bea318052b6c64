"""A toy relay for the demo: python3 relay.py PORT

How a stream behaves depends on its name, up to any "-". Each plays its script, one reply for each
poll, and then repeats the last. The relay stops by itself after two minutes.
"""

import asyncio
import collections
import json
import sys


def report(loss, ms):
    return 200, json.dumps({"loss_fraction": loss, "round_trip_ms": ms})


GOOD, BAD = report(0.01, 40), report(0.2, 800)
SCRIPTS = {
    "healthy": [GOOD],
    "degraded": [GOOD, BAD],
    "hiccup": [BAD, BAD, GOOD],
    "flaky": [BAD, (503, "busy"), BAD, (200, "<html>"), BAD],
}


class Relay:
    def __init__(self):
        self.polls = collections.Counter()
        self.halts = collections.Counter()

    def answer(self, method, path):
        match method, path.split("/"):
            case "GET", ["", "streams", name, "report"] if name.split("-")[0] in SCRIPTS:
                script = SCRIPTS[name.split("-")[0]]
                self.polls[name] += 1
                return script[min(self.polls[name], len(script)) - 1]
            case "POST", ["", "streams", name, "halt"]:
                self.halts[name] += 1
                return 200, ""
        return 404, ""

    async def serve(self, reader, writer):
        try:
            while True:
                head = await reader.readuntil(b"\r\n\r\n")
                status, body = self.answer(*head.decode().split()[:2])
                writer.write(f"HTTP/1.1 {status} \r\ncontent-length: {len(body)}\r\n\r\n{body}".encode())
        except (asyncio.IncompleteReadError, ConnectionError):
            writer.close()

    async def start(self, port):
        return await asyncio.start_server(self.serve, "127.0.0.1", port, backlog=4096)


async def main():
    await Relay().start(int(sys.argv[1]))
    await asyncio.sleep(120)


if __name__ == "__main__":
    asyncio.run(main())
