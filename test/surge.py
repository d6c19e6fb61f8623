#!/usr/bin/env python3
"""Counts every byte that the built server sends the public in a surge, as it arrives."""
import asyncio
import gc
import os
import re
import resource
import socket
import struct
import sys
import time

sys.dont_write_bytecode = True
from load import PORT, as_staff, call, release, start

EDITIONS = {"map": 3_000_000, "leaflet": 150_000, "text": 2_000}
BROWSER = "text/html,application/xhtml+xml,application/xml;q=0.9,*/*;q=0.8"


class Crowd:
    """Members of the public, and what they've been sent since the first of them asked."""

    def __init__(self, share, accept=None):
        self.share, self.began = share, time.monotonic()
        self.headers = "host: localhost\r\n" + (f"accept: {accept}\r\n" if accept else "")
        self.refused = self.pages = self.refreshes = 0
        self.total = self.notice_bytes = self.excess = self.requests = self.served = 0
        self.statuses, self.languages = set(), set()

    def elapsed(self):
        return time.monotonic() - self.began

    def count(self, size, is_notice):
        self.total += size
        self.notice_bytes += size if is_notice else 0
        self.excess = max(self.excess, self.total - self.share * (self.elapsed() + 0.1))

    async def connect(self):
        reader, writer = await asyncio.open_connection("127.0.0.1", PORT)
        # Closing with a reset frees the port at once, and a surge would run out of them otherwise.
        no_linger = struct.pack("ii", 1, 0)
        writer.get_extra_info("socket").setsockopt(socket.SOL_SOCKET, socket.SO_LINGER, no_linger)
        return reader, writer

    async def ask(self, reader, writer, path, method="GET"):
        """Returns the seconds until a retry, or None if the reply wasn't a 503."""
        self.requests += 1
        writer.write(f"{method} {path} HTTP/1.1\r\n{self.headers}\r\n".encode())
        head = (await reader.readuntil(b"\r\n\r\n")).decode()
        status, left = head.split()[1], int(re.search(r"content-length: (\d+)", head)[1])
        self.statuses.add(status)
        is_notice = "notice-edition:" in head and method == "GET"
        if is_notice:
            self.languages.update(re.findall(r"content-language: (\S+)", head) or [None])
        self.count(len(head), is_notice)
        while left and method == "GET":
            piece = await reader.read(left)
            assert piece, "a reply broke off"
            self.count(len(piece), is_notice)
            left -= len(piece)
        self.served += is_notice
        if status != "503":
            return None
        seconds = int(re.search(r"retry-after: (\d+)", head)[1])
        self.refused += 1
        self.pages += "content-type: text/html" in head
        self.refreshes += f"refresh: {seconds}\r\n" in head
        return seconds

    async def ask_once(self, path, method="GET"):
        reader, writer = await self.connect()
        try:
            return await self.ask(reader, writer, path, method)
        finally:
            writer.close()

    async def ask_until_served(self, path):
        while retry_after := await self.ask_once(path):
            await asyncio.sleep(retry_after)

    async def keep_asking(self, path):
        reader, writer = await self.connect()
        try:
            while True:
                await self.ask(reader, writer, path)
        finally:
            writer.close()

    async def hang_up(self, path, after):
        """Closes only the sending side, which looks the same, so as to count what's still sent."""
        reader, writer = await self.connect()
        self.requests += 1
        try:
            writer.write(f"GET {path} HTTP/1.1\r\nhost: localhost\r\n\r\n".encode())
            if after:
                await asyncio.sleep(after)
            writer.write_eof()
            while piece := await reader.read(65_536):
                self.count(len(piece), False)
        finally:
            writer.close()

    async def run(self, person, count, per_second, seconds, responder):
        """Starts `count` people at this rate, and sends a responder in halfway through."""
        def time_responder():
            time.sleep(seconds / 2)
            asked = time.monotonic()
            assert call("GET", "/notices/brief", key=responder)[0].status == 200
            return time.monotonic() - asked

        timing, people = asyncio.create_task(asyncio.to_thread(time_responder)), []
        while self.elapsed() < seconds:
            due = min(count, int(self.elapsed() * per_second) + 1)
            people += [asyncio.create_task(person()) for _ in range(due - len(people))]
            await asyncio.sleep(0.002)

        self.seconds = self.elapsed()
        for each in people:
            each.cancel()
        for outcome in await asyncio.gather(*people, return_exceptions=True):
            assert not isinstance(outcome, Exception), repr(outcome)
        self.responder_took = await timing

    def __str__(self):
        whole = self.share * self.seconds
        return (
            f"{self.requests / self.seconds:.0f} requests/s, {self.total / whole:.0%} of the share, "
            f"{self.notice_bytes / whole:.0%} in notices, {self.served} served, "
            f"{self.pages} pages in {self.refused} retry times, "
            f"{self.excess:.0f} bytes over at worst; responder: {self.responder_took:.2f} s"
        )


def prepare_for_crowd():
    most_files = resource.getrlimit(resource.RLIMIT_NOFILE)[1]
    resource.setrlimit(resource.RLIMIT_NOFILE, (most_files, most_files))
    gc.disable()  # Its pauses would bunch the crowd's requests together.


def measure(person, count, per_second, seconds, budget=1_250_000, prepare=None, accept=None, **settings):
    """Runs a crowd against a new server, which keeps 30% of the budget for responders."""
    prepare_for_crowd()
    server = start(DATA=f"data-{time.monotonic_ns()}", **settings)
    try:
        release("flood", {name: os.urandom(size) for name, size in EDITIONS.items()})
        release("brief", {"text": os.urandom(20_000)})
        if prepare:
            prepare()
        responder = as_staff("POST", "/responders", {"name": "medic"})["key"]
        as_staff("PUT", "/budget", {"bytes_per_second": budget, "responder_percent": 30})
        crowd = Crowd(budget * 70 // 100, accept)
        asyncio.run(crowd.run(lambda: person(crowd), count, per_second, seconds, responder))
        return crowd
    finally:
        server.kill()
        server.wait()


def new_people(per_second, seconds, **settings):
    """Each of them obeys Retry-After."""
    def person(crowd):
        return crowd.ask_until_served("/notices/flood")

    return measure(person, per_second * seconds, per_second, seconds, **settings)


def impatient_clients(count, seconds, **settings):
    """Each of them asks again as soon as it's answered."""
    return measure(lambda crowd: crowd.keep_asking("/notices/flood"), count, 2_000, seconds, **settings)


def main():
    crowd = new_people(1_000, 40)
    print("1,000 new people a second:", crowd)
    assert crowd.excess == 0 and crowd.served >= 4_000 and crowd.responder_took < 2

    for path, after in [("/notices/flood", 0.05), ("/notices/missing", 0)]:
        crowd = measure(lambda crowd: crowd.hang_up(path, after), 250, 1_000, 2, budget=50_000)
        print("Callers who hang up:", crowd)
        assert crowd.excess == 0

    # With this much memory, 288 callers can wait. The rest are answered at once, over the share.
    crowd = impatient_clients(1_000, 6, STET_MEMORY="256M")
    print("More callers than can wait:", crowd)
    assert crowd.notice_bytes >= crowd.share * 6 / 4 and crowd.responder_took < 2


if __name__ == "__main__":
    main()
