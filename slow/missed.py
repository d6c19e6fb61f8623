#!/usr/bin/env python3
"""Tries the ways that people have missed a notice, on the built server and at their full size.

Run it in an empty folder, with PROGRAM naming the built server and PORT a free port. It takes
thirteen minutes. To run only some of the checks, name them.
"""
import asyncio
import contextlib
import dataclasses
import os
import statistics
import sys
import time

sys.dont_write_bytecode = True
sys.path.append(os.path.join(os.path.dirname(__file__), "../test"))
from load import as_staff, release, start, translate
from surge import BROWSER, Crowd, prepare_for_crowd

SHARE = 875_000
MAP, LEAFLET, TEXT = bytes(3_000_000), bytes(60_000), bytes(2_000)


@dataclasses.dataclass
class Reply:
    """Its times are in seconds since the crowd began."""

    asked: float
    began: float
    ended: float
    status: int
    headers: dict
    size: int

    def has(self, edition):
        return self.headers.get("notice-edition") == edition


class People(Crowd):
    def __init__(self):
        super().__init__(SHARE)
        self.tasks = []

    async def get(self, path, patience=None, accept="*/*"):
        """Returns the whole reply, or None if no byte came for `patience` seconds."""
        asked = self.elapsed()
        reader, writer = await self.connect()
        try:
            writer.write(f"GET {path} HTTP/1.1\r\nhost: localhost\r\naccept: {accept}\r\n\r\n".encode())
            head = await asyncio.wait_for(reader.readuntil(b"\r\n\r\n"), patience)
            began, lines = self.elapsed(), head.decode().strip().split("\r\n")
            self.count(len(head), False)
            headers = dict(line.split(": ", 1) for line in lines[1:])
            left = length = int(headers["content-length"])
            while left:
                piece = await asyncio.wait_for(reader.read(left), patience)
                assert piece, "a reply broke off"
                self.count(len(piece), False)
                left -= len(piece)
            return Reply(asked, began, self.elapsed(), int(lines[0].split()[1]), headers, len(head) + length)
        except asyncio.TimeoutError:
            return None
        finally:
            writer.close()

    async def steadily(self, per_second, since, until, person):
        """Starts people at this rate, and returns their tasks, which may not have ended."""
        tasks = []
        for number in range(round(per_second * (until - since))):
            if (early := since + number / per_second - self.elapsed()) > 0:
                await asyncio.sleep(early)
            tasks.append(asyncio.create_task(person()))
        self.tasks += tasks
        return tasks


def ended(tasks):
    return [each.result() for each in tasks if each.done() and each.result()]


@contextlib.contextmanager
def new_server():
    server = start(DATA=f"data-{time.monotonic_ns()}", STET_MEMORY="1G")
    try:
        yield
    finally:
        server.kill()
        server.wait()


async def surge(per_second, patience, accept, obeys_retry_after):
    release("evac", {"map": MAP, "text": TEXT})
    people = People()

    async def person():
        while (reply := await people.get("/notices/evac", patience, accept)) and reply.status == 503:
            if not obeys_retry_after:
                break
            await asyncio.sleep(int(reply.headers["retry-after"]))
        return reply

    replies = ended(await people.steadily(per_second, 0, 60, person))
    texts = [each for each in replies if each.has("text") and 20 <= each.ended <= 60]
    part = sum(each.size for each in texts) / (SHARE * 40)
    longest = max((each.began - each.asked for each in texts), default=0)
    print(f"{per_second}/s who wait {patience} s: {part:.1%} in texts, after up to {longest:.1f} s")
    assert part >= 0.25 and people.excess == 0


async def hang_ups():
    """They stay for 5 ms, or the library would drop most of their requests unread."""
    release("evac", {"text": TEXT}, "en")
    translate("evac", "es", {"text-es": TEXT})
    people = People()
    _, en, es = await asyncio.gather(
        people.steadily(800, 0, 60, lambda: people.hang_up("/notices/evac", 0.005)),
        people.steadily(2, 10, 60, lambda: people.get("/notices/evac")),
        people.steadily(2, 10, 60, lambda: people.get("/notices/evac?lang=es")),
    )
    en, es = [[each.status for each in await asyncio.gather(*tasks)].count(200) for tasks in (en, es)]
    print(f"Beside callers who hang up, {en} got the English and {es} the Spanish")
    assert en >= 15 and es >= 50 and people.excess == 0


async def correction(is_deleted):
    release("evac", {"first": TEXT})
    people = People()

    def correct():
        time.sleep(15)
        release("evac", {"second": TEXT})
        published = people.elapsed()
        if is_deleted:
            as_staff("DELETE", "/notices/evac/versions/1")
        return published

    tasks, published = await asyncio.gather(
        people.steadily(800, 0, 25, lambda: people.get("/notices/evac", accept=BROWSER)),
        asyncio.to_thread(correct),
    )
    replies = await asyncio.gather(*tasks)
    latest = max(each.began for each in replies if each.has("first")) - published
    print(f"The last reply with version 1 began {latest:+.2f} s from the correction")
    assert all(each.status == 200 or (each.status == 503 and "refresh" in each.headers) for each in replies)
    assert latest <= 0.5 and any(each.has("second") for each in replies) and people.excess == 0


async def spanish_maps():
    release("evac", {"map": MAP, "text": TEXT}, "en")
    translate("evac", "es", {"map-es": bytes(3_100_000), "leaflet-es": LEAFLET})
    people = People()
    _, _, spanish = await asyncio.gather(
        people.steadily(800, 0, 0.01, lambda: people.get("/notices/evac?lang=es")),
        people.steadily(800, 0.3, 120, lambda: people.get("/notices/evac")),
        people.steadily(2, 0.3, 120.3, lambda: people.get("/notices/evac?lang=es")),
    )
    served = sum(each.has("leaflet-es") for each in await asyncio.gather(*spanish[60:]))
    print(f"Beside eight Spanish maps and a crowd in English, {served} got the leaflet")
    assert served >= 30 and people.excess == 0


async def superseded_maps():
    as_staff("PUT", "/budget", {"bytes_per_second": 2_500_000, "responder_percent": 30})
    release("evac", {"map": MAP})
    people = People()
    maps = await people.steadily(600, 0, 0.1, lambda: people.get("/notices/evac"))
    await asyncio.sleep(3 - people.elapsed())
    as_staff("PUT", "/budget", {"bytes_per_second": 1_250_000, "responder_percent": 30})
    release("evac", {"leaflet": LEAFLET})
    tasks = await people.steadily(1, 8, 68, lambda: people.get("/notices/evac"))
    served = sum(each.has("leaflet") for each in await asyncio.gather(*tasks))
    going = sum(not each.done() for each in maps)
    print(f"Beside {going} downloads of the old map, {served} got the correction")
    assert served >= 30 and all(each.status == 503 for each in ended(maps)) and going > 50


def release_routine(name, contents):
    release(name, {"only": contents})
    as_staff("PATCH", f"/notices/{name}/versions/1", {"urgency": "routine"})


async def atlas_and_map():
    release_routine("atlas", bytes(30_000_000))
    release("evac", {"map": bytes(300_000), "text": TEXT})
    people = People()
    _, tasks = await asyncio.gather(
        people.steadily(1 / 25, 0, 100, lambda: people.hang_up("/notices/atlas", 0.005)),
        people.steadily(1 / 2, 0, 100, lambda: people.get("/notices/evac")),
    )
    served = sum(each.has("map") for each in await asyncio.gather(*tasks))
    print(f"Beside requests for the atlas, {served} got the map")
    assert served == 50 and not [each for each in as_staff("GET", "/history")["entries"] if each["event"] == "reduced"]


async def atlas_and_retry_times():
    release_routine("atlas", bytes(30_000_000))
    release("evac", {"text": TEXT})
    people = People()
    _, tasks = await asyncio.gather(
        people.steadily(1 / 3, 10, 60, lambda: people.get("/notices/atlas")),
        people.steadily(400, 0, 60, lambda: people.get("/notices/evac")),
    )
    replies = await asyncio.gather(*tasks[400 * 35:])
    times = [int(each.headers["retry-after"]) for each in replies if each.status == 503]
    print(f"Beside requests for the atlas, retry times were {statistics.median(times)} s, up to {max(times)}")
    assert statistics.median(times) <= 25 and max(times) <= 40


async def routine_text_and_map():
    release_routine("roads", TEXT)
    release("evac", {"map": bytes(300_000), "text": TEXT})
    people = People()
    _, tasks = await asyncio.gather(
        people.steadily(300, 0, 40, lambda: people.get("/notices/roads")),
        people.steadily(1, 0, 40, lambda: people.get("/notices/evac")),
    )
    assert all(each.has("text") for each in await asyncio.gather(*tasks[35:]))


CHECKS = [
    (surge, 2_000, 10, "*/*", True),
    (surge, 1_200, 5, "*/*", True),
    (surge, 1_300, 10, BROWSER, False),
    (surge, 2_800, 5, BROWSER, False),
    (hang_ups,),
    (correction, True),
    (correction, False),
    (spanish_maps,),
    (superseded_maps,),
    (atlas_and_map,),
    (atlas_and_retry_times,),
    (routine_text_and_map,),
]

prepare_for_crowd()
for check, *arguments in CHECKS:
    if check.__name__ in sys.argv[1:] or len(sys.argv) == 1:
        with new_server():
            asyncio.run(check(*arguments))
