#!/usr/bin/env python3
"""Sends two crowds at once to the built server, on the first budget. It takes nine minutes.

Run it in an empty folder, with PROGRAM naming the built server and PORT a free port.
"""
import asyncio
import os
import sys
import time

sys.dont_write_bytecode = True
sys.path.append(os.path.join(os.path.dirname(__file__), "../test"))
from helpers.crowd import FIRST_SHARE, Crowd, prepare_for_crowd
from helpers.server import as_staff, release, running_afresh, translate


def release_sized(sizes, urgency="critical"):
    for name, size in sizes.items():
        release(name, {"only": os.urandom(size)}, urgency=urgency)


def release_in_languages(en, es, vi):
    release("evac", {"map": os.urandom(3_000_000), "text": os.urandom(2_000)}, en)
    translate("evac", es, {"map-es": os.urandom(3_100_000), "text-es": os.urandom(2_300)})
    translate("evac", vi, {"list-vi": os.urandom(60_000)})


async def crowd_and_others(per_second, wanted, other, language=None):
    """Returns how many of the 100 got all of their notice, and the crowd's part of the share."""
    crowd, others = Crowd(), Crowd()
    people, few = await asyncio.gather(
        crowd.steadily(per_second, 0, 60, lambda: crowd.ask_once(f"/notices/{wanted}")),
        others.steadily(2, 10, 60, lambda: others.ask_once(f"/notices/{other}")),
    )
    assert crowd.total + others.total <= FIRST_SHARE * (crowd.elapsed() + 0.1)
    part = crowd.notice_bytes / (FIRST_SHARE * crowd.elapsed())
    await asyncio.gather(*few)
    assert others.languages <= {language} and others.statuses <= {200, 503}
    assert not [each for each in people if each.done() and each.exception()]
    print(f"{per_second}/s for {wanted} took {part:.0%}, and {others.served} got {other}")
    return others.served, part


async def crowd_and_strangers(path):
    crowd, strangers = Crowd(), Crowd()

    def slowest_for_staff():
        times = []
        while crowd.elapsed() < 20:
            asked = time.monotonic()
            as_staff("GET", "/status")
            times.append(time.monotonic() - asked)
            time.sleep(0.2)
        return max(times)

    _, refused, slowest = await asyncio.gather(
        crowd.steadily(800, 0, 20, lambda: crowd.ask_once("/notices/evac")),
        strangers.steadily(1_000, 0, 20, lambda: strangers.ask_once(path)),
        asyncio.to_thread(slowest_for_staff),
    )
    await asyncio.gather(*refused)
    whole = FIRST_SHARE * (crowd.elapsed() + 0.1)
    used, in_notices = (crowd.total + strangers.total) / whole, crowd.notice_bytes / whole
    print(f"{path}: {used:.0%} of the share, {in_notices:.0%} in notices; staff: {slowest:.2f} s")
    assert strangers.statuses == {401} and used <= 1 and in_notices >= 0.25 and slowest < 1


prepare_for_crowd()
for path in ["/status", "/notices/evac/versions"]:
    with running_afresh(STET_MEMORY="1G"):
        release_sized({"evac": 2_000})
        asyncio.run(crowd_and_strangers(path))

for urgency, size, per_second in [
    ("critical", 2_000, 800),
    ("routine", 2_000, 800),
    ("critical", 300, 1_500),
    ("critical", 3_000_000, 800),
]:
    with running_afresh(STET_MEMORY="1G"):
        release_sized({"evac": size, "shelters": 60_000}, urgency)
        served, part = asyncio.run(crowd_and_others(per_second, "evac", "shelters"))
        assert served >= 10 and part > 0.5

with running_afresh(STET_MEMORY="1G"):
    release_sized({"evac": 2_000, "shelters": 60_000})
    assert asyncio.run(crowd_and_others(800, "shelters", "evac"))[0] == 100

for suffix in ["", "-abcdefgh-abcdefgh-abcdefgh-abcde"]:
    with running_afresh(STET_MEMORY="1G"):
        release_in_languages(f"en{suffix}", f"es{suffix}", f"vi{suffix}")
        assert asyncio.run(crowd_and_others(800, "evac", "evac?lang=vi", f"vi{suffix}"))[0] >= 10
