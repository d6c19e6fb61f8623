#!/usr/bin/env python3
"""Sends two crowds at once to the built server, on the first budget. It takes six minutes.

Run it in an empty folder, with PROGRAM naming the built server and PORT a free port.
"""
import asyncio
import contextlib
import os
import sys
import time

sys.dont_write_bytecode = True
sys.path.append(os.path.join(os.path.dirname(__file__), "../test"))
from load import as_staff, release, start
from surge import Crowd, prepare_for_crowd

SHARE = 875_000


@contextlib.contextmanager
def server_with(sizes, urgency="critical"):
    server = start(DATA=f"data-{time.monotonic_ns()}", STET_MEMORY="1G")
    try:
        for name, size in sizes.items():
            release(name, {"only": os.urandom(size)})
            as_staff("PATCH", f"/notices/{name}/versions/1", {"urgency": urgency})
        yield
    finally:
        server.kill()
        server.wait()


async def steadily(crowd, path, per_second, since, until):
    """Each person asks once. Returns their tasks, which may not have ended."""
    people = []
    for number in range(per_second * (until - since)):
        if (early := since + number / per_second - crowd.elapsed()) > 0:
            await asyncio.sleep(early)
        people.append(asyncio.create_task(crowd.ask_once(path)))
    return people


async def crowd_and_others(per_second, wanted, other):
    """Returns how many of the 100 got all of the other notice, and the crowd's part of the share."""
    crowd, others = Crowd(SHARE), Crowd(SHARE)
    people, few = await asyncio.gather(
        steadily(crowd, f"/notices/{wanted}", per_second, 0, 60),
        steadily(others, f"/notices/{other}", 2, 10, 60),
    )
    assert crowd.total + others.total <= SHARE * (crowd.elapsed() + 0.1)
    part = crowd.notice_bytes / (SHARE * crowd.elapsed())
    await asyncio.gather(*few)
    assert not [each for each in people if each.done() and each.exception()]
    print(f"{per_second}/s for {wanted} took {part:.0%}, and {others.served} got {other}", flush=True)
    return others.served, part


prepare_for_crowd()
for urgency, size, per_second in [
    ("critical", 2_000, 800),
    ("routine", 2_000, 800),
    ("critical", 300, 1_500),
    ("critical", 3_000_000, 800),
]:
    with server_with({"evac": size, "shelters": 60_000}, urgency):
        served, part = asyncio.run(crowd_and_others(per_second, "evac", "shelters"))
        assert served >= 10 and part > 0.5

with server_with({"evac": 2_000, "shelters": 60_000}):
    assert asyncio.run(crowd_and_others(800, "shelters", "evac"))[0] == 100
