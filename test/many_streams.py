#!/usr/bin/env python3
"""Runs the built demo on 400 streams of the toy relay, over real connections."""

import asyncio
import os
import pathlib
import sys

sys.dont_write_bytecode = True
sys.path.insert(0, str(pathlib.Path(__file__).resolve().parents[1] / "src" / "demo"))
from relay import SCRIPTS, Relay

COPIES = int(os.environ.get("COPIES", 100))
POLLS_TO_HALT = {"degraded": 4, "flaky": 5}


async def main():
    relay = Relay()
    server = await relay.start(0)
    url = f"http://127.0.0.1:{server.sockets[0].getsockname()[1]}"
    names = [f"{kind}-{copy}" for kind in SCRIPTS for copy in range(COPIES)]
    doomed = {f"{kind}-{copy}": n for kind, n in POLLS_TO_HALT.items() for copy in range(COPIES)}
    others = [name for name in names if name not in doomed]

    demo = await asyncio.create_subprocess_exec(
        os.environ["PROGRAM"],
        *names,
        env={**os.environ, "RELAY_URL": url},
        stdout=asyncio.subprocess.PIPE,
        stderr=asyncio.subprocess.DEVNULL,
    )

    async def watch():
        printed = [(await demo.stdout.readline()).decode() for _ in doomed]
        assert sorted(printed) == sorted(f"halted {name}\n" for name in doomed), printed

        # A halted stream would be polled again in this time, if it were ever going to be.
        while any(relay.polls[name] < 8 for name in others):
            await asyncio.sleep(0.1)

    try:
        await asyncio.wait_for(watch(), 50)
    finally:
        demo.kill()
        await demo.wait()

    assert relay.halts == {name: 1 for name in doomed}, relay.halts
    assert {name: relay.polls[name] for name in doomed} == doomed, relay.polls


asyncio.run(main())
