#!/usr/bin/env python3
"""Tries the ways that people have missed a notice, on the built server and at their full size.

Run it in an empty folder, with PROGRAM naming the built server and PORT a free port. It takes
thirteen minutes. To run only some of the checks, name them.
"""
import asyncio
import os
import statistics
import sys
import time

sys.dont_write_bytecode = True
sys.path.append(os.path.join(os.path.dirname(__file__), "../test"))
from helpers.crowd import BROWSER, FIRST_SHARE, Crowd, prepare_for_crowd
from helpers.server import as_staff, release, running_afresh, set_budget, translate

MAP, LEAFLET, TEXT = bytes(3_000_000), bytes(60_000), bytes(2_000)


def ended(tasks):
    return [each.result() for each in tasks if each.done() and each.result()]


async def surge(per_second, patience, accept, obeys_retry_after):
    release("evac", {"map": MAP, "text": TEXT})
    people = Crowd(accept=accept)
    ask = people.ask_until_served if obeys_retry_after else people.ask_once
    replies = ended(await people.steadily(per_second, 0, 60, lambda: ask("/notices/evac", patience=patience)))
    texts = [each for each in replies if each.has("text") and 20 <= each.ended <= 60]
    part = sum(each.size for each in texts) / (FIRST_SHARE * 40)
    longest = max((each.began - each.asked for each in texts), default=0)
    print(f"{per_second}/s who wait {patience} s: {part:.1%} in texts, after up to {longest:.1f} s")
    assert part >= 0.25 and people.excess == 0


async def hang_ups():
    """They stay for 5 ms, or the library would drop most of their requests unread."""
    release("evac", {"text": TEXT}, "en")
    translate("evac", "es", {"text-es": TEXT})
    people = Crowd()
    _, en, es = await asyncio.gather(
        people.steadily(800, 0, 60, lambda: people.hang_up("/notices/evac", 0.005)),
        people.steadily(2, 10, 60, lambda: people.ask_once("/notices/evac")),
        people.steadily(2, 10, 60, lambda: people.ask_once("/notices/evac?lang=es")),
    )
    en, es = [[each.status for each in await asyncio.gather(*tasks)].count(200) for tasks in (en, es)]
    print(f"Beside callers who hang up, {en} got the English and {es} the Spanish")
    assert en >= 15 and es >= 50 and people.excess == 0


async def correction(is_deleted):
    release("evac", {"first": TEXT})
    people = Crowd(accept=BROWSER)

    def correct():
        time.sleep(15)
        release("evac", {"second": TEXT})
        published = people.elapsed()
        if is_deleted:
            as_staff("DELETE", "/notices/evac/versions/1")
        return published

    tasks, published = await asyncio.gather(
        people.steadily(800, 0, 25, lambda: people.ask_once("/notices/evac")),
        asyncio.to_thread(correct),
    )
    replies = await asyncio.gather(*tasks)
    latest = max(each.began for each in replies if each.has("first")) - published
    print(f"The last reply with version 1 began {latest:+.2f} s from the correction")
    assert all(each.status == 200 or (each.status == 503 and "refresh" in each.headers) for each in replies)
    assert latest <= 0.5 and any(each.has("second") for each in replies) and people.excess == 0


async def spanish_maps():
    release("evac", {"map": MAP, "text": TEXT}, "en")
    translate("evac", "es", {"map-es": bytes(3_100_000), "leaflet-es": LEAFLET})
    people = Crowd()
    _, _, spanish = await asyncio.gather(
        people.steadily(800, 0, 0.01, lambda: people.ask_once("/notices/evac?lang=es")),
        people.steadily(800, 0.3, 120, lambda: people.ask_once("/notices/evac")),
        people.steadily(2, 0.3, 120.3, lambda: people.ask_once("/notices/evac?lang=es")),
    )
    served = sum(each.has("leaflet-es") for each in await asyncio.gather(*spanish[60:]))
    print(f"Beside eight Spanish maps and a crowd in English, {served} got the leaflet")
    assert served >= 30 and people.excess == 0


async def superseded_maps():
    set_budget(2_500_000, 30)
    release("evac", {"map": MAP})
    people = Crowd()
    maps = await people.steadily(600, 0, 0.1, lambda: people.ask_once("/notices/evac"))
    await asyncio.sleep(3 - people.elapsed())
    set_budget(1_250_000, 30)
    release("evac", {"leaflet": LEAFLET})
    tasks = await people.steadily(1, 8, 68, lambda: people.ask_once("/notices/evac"))
    served = sum(each.has("leaflet") for each in await asyncio.gather(*tasks))
    going = sum(not each.done() for each in maps)
    print(f"Beside {going} downloads of the old map, {served} got the correction")
    assert served >= 30 and all(each.status == 503 for each in ended(maps)) and going > 50


async def atlas_and_map():
    release("atlas", {"only": bytes(30_000_000)}, urgency="routine")
    release("evac", {"map": bytes(300_000), "text": TEXT})
    people = Crowd()
    _, tasks = await asyncio.gather(
        people.steadily(1 / 25, 0, 100, lambda: people.hang_up("/notices/atlas", 0.005)),
        people.steadily(1 / 2, 0, 100, lambda: people.ask_once("/notices/evac")),
    )
    served = sum(each.has("map") for each in await asyncio.gather(*tasks))
    print(f"Beside requests for the atlas, {served} got the map")
    assert served == 50 and not [each for each in as_staff("GET", "/history")["entries"] if each["event"] == "reduced"]


async def atlas_and_retry_times():
    release("atlas", {"only": bytes(30_000_000)}, urgency="routine")
    release("evac", {"text": TEXT})
    people = Crowd()
    _, tasks = await asyncio.gather(
        people.steadily(1 / 3, 10, 60, lambda: people.ask_once("/notices/atlas")),
        people.steadily(400, 0, 60, lambda: people.ask_once("/notices/evac")),
    )
    replies = await asyncio.gather(*tasks[400 * 35:])
    times = [each.retry_after() for each in replies if each.status == 503]
    print(f"Beside requests for the atlas, retry times were {statistics.median(times)} s, up to {max(times)}")
    assert statistics.median(times) <= 25 and max(times) <= 40


async def routine_text_and_map():
    release("roads", {"only": TEXT}, urgency="routine")
    release("evac", {"map": bytes(300_000), "text": TEXT})
    people = Crowd()
    _, tasks = await asyncio.gather(
        people.steadily(300, 0, 40, lambda: people.ask_once("/notices/roads")),
        people.steadily(1, 0, 40, lambda: people.ask_once("/notices/evac")),
    )
    assert all(each.has("text") for each in await asyncio.gather(*tasks[35:]))


CHECKS = [
    (surge, 2_000, 10, "*/*", True),
    (surge, 1_200, 5, "*/*", True),
    (surge, 1_300, 10, BROWSER, False),
    (surge, 2_800, 5, BROWSER, False),
    (hang_ups,),
    (correction, True),
    (correction, False),
    (spanish_maps,),
    (superseded_maps,),
    (atlas_and_map,),
    (atlas_and_retry_times,),
    (routine_text_and_map,),
]

prepare_for_crowd()
for check, *arguments in CHECKS:
    if check.__name__ in sys.argv[1:] or len(sys.argv) == 1:
        with running_afresh(STET_MEMORY="1G"):
            asyncio.run(check(*arguments))
