"""Sends crowds to the built server, and counts every byte that they're sent as it arrives."""
import asyncio
import dataclasses
import gc
import os
import socket
import struct
import time

from .server import PORT, allow_many_files, as_staff, call, release, running_afresh, set_budget

FIRST_SHARE = 875_000  # The public's, on the first budget.
EDITIONS = {"map": 3_000_000, "leaflet": 150_000, "text": 2_000}
BROWSER = "text/html,application/xhtml+xml,application/xml;q=0.9,*/*;q=0.8"


@dataclasses.dataclass
class Reply:
    """Its times are in seconds since the crowd began."""

    asked: float
    began: float
    ended: float
    status: int
    headers: dict
    size: int

    def has(self, edition):
        return self.headers.get("notice-edition") == edition

    def retry_after(self):
        return int(self.headers["retry-after"])


class Crowd:
    """Members of the public, and what they've been sent since the first of them asked."""

    def __init__(self, share=FIRST_SHARE, accept=None):
        self.share, self.began = share, time.monotonic()
        self.headers = "host: localhost\r\n" + (f"accept: {accept}\r\n" if accept else "")
        self.refused = self.pages = self.refreshes = 0
        self.total = self.notice_bytes = self.excess = self.requests = self.served = 0
        self.statuses, self.languages = set(), set()
        self.tasks = []  # asyncio may drop a task that nothing else refers to.

    def elapsed(self):
        return time.monotonic() - self.began

    def count(self, size, is_notice):
        self.total += size
        self.notice_bytes += size if is_notice else 0
        self.excess = max(self.excess, self.total - self.share * (self.elapsed() + 0.1))

    async def connect(self):
        reader, writer = await asyncio.open_connection("127.0.0.1", PORT)
        # Closing with a reset frees the port at once, and a surge would run out of them otherwise.
        no_linger = struct.pack("ii", 1, 0)
        writer.get_extra_info("socket").setsockopt(socket.SOL_SOCKET, socket.SO_LINGER, no_linger)
        return reader, writer

    async def ask(self, reader, writer, path, method="GET", patience=None):
        """Reads the whole reply. It times out if no byte comes for `patience` seconds."""
        self.requests += 1
        asked = self.elapsed()
        writer.write(f"{method} {path} HTTP/1.1\r\n{self.headers}\r\n".encode())
        head = await asyncio.wait_for(reader.readuntil(b"\r\n\r\n"), patience)
        began, lines = self.elapsed(), head.decode().strip().split("\r\n")
        status, headers = int(lines[0].split()[1]), dict(line.split(": ", 1) for line in lines[1:])
        self.statuses.add(status)
        is_notice = "notice-edition" in headers and method == "GET"
        if is_notice:
            self.languages.add(headers.get("content-language"))
        self.count(len(head), is_notice)

        length = int(headers["content-length"])
        left = body_size = length if method == "GET" else 0
        while left:
            piece = await asyncio.wait_for(reader.read(left), patience)
            assert piece, "a reply broke off"
            self.count(len(piece), is_notice)
            left -= len(piece)

        reply = Reply(asked, began, self.elapsed(), status, headers, len(head) + body_size)
        self.served += is_notice
        if status == 503:
            self.refused += 1
            self.pages += headers["content-type"].startswith("text/html")
            self.refreshes += str(reply.retry_after()) == headers.get("refresh")
        return reply

    async def ask_once(self, path, method="GET", patience=None):
        """Returns None if the caller gives up."""
        reader, writer = await self.connect()
        try:
            return await self.ask(reader, writer, path, method, patience)
        except asyncio.TimeoutError:
            if patience is None:
                raise
            return None
        finally:
            writer.close()

    async def ask_until_served(self, path, patience=None):
        """Obeys Retry-After, and returns the last reply."""
        while (reply := await self.ask_once(path, patience=patience)) and reply.status == 503:
            await asyncio.sleep(reply.retry_after())
        return reply

    async def keep_asking(self, path):
        reader, writer = await self.connect()
        try:
            while True:
                await self.ask(reader, writer, path)
        finally:
            writer.close()

    async def hang_up(self, path, after):
        """Closes only the sending side, which looks the same, so as to count what's still sent."""
        reader, writer = await self.connect()
        self.requests += 1
        try:
            writer.write(f"GET {path} HTTP/1.1\r\nhost: localhost\r\n\r\n".encode())
            if after:
                await asyncio.sleep(after)
            writer.write_eof()
            while piece := await reader.read(65_536):
                self.count(len(piece), False)
        finally:
            writer.close()

    async def steadily(self, per_second, since, until, person):
        """Starts people at this rate, and returns their tasks, which may not have ended."""
        tasks = []
        for number in range(round(per_second * (until - since))):
            if (early := since + number / per_second - self.elapsed()) > 0:
                await asyncio.sleep(early)
            tasks.append(asyncio.create_task(person()))
        self.tasks += tasks
        return tasks

    async def run(self, person, count, per_second, seconds, responder):
        """Starts `count` people at this rate, and sends a responder in halfway through."""
        def time_responder():
            time.sleep(seconds / 2)
            asked = time.monotonic()
            assert call("GET", "/notices/brief", key=responder)[0].status == 200
            return time.monotonic() - asked

        timing, people = asyncio.create_task(asyncio.to_thread(time_responder)), []
        while self.elapsed() < seconds:
            due = min(count, int(self.elapsed() * per_second) + 1)
            people += [asyncio.create_task(person()) for _ in range(due - len(people))]
            await asyncio.sleep(0.002)

        self.seconds = self.elapsed()
        for each in people:
            each.cancel()
        for outcome in await asyncio.gather(*people, return_exceptions=True):
            assert not isinstance(outcome, Exception), repr(outcome)
        self.responder_took = await timing

    def __str__(self):
        whole = self.share * self.seconds
        return (
            f"{self.requests / self.seconds:.0f} requests/s, {self.total / whole:.0%} of the share, "
            f"{self.notice_bytes / whole:.0%} in notices, {self.served} served, "
            f"{self.pages} pages in {self.refused} retry times, "
            f"{self.excess:.0f} bytes over at worst; responder: {self.responder_took:.2f} s"
        )


def prepare_for_crowd():
    allow_many_files()
    gc.disable()  # Its pauses would bunch the crowd's requests together.


def measure(person, count, per_second, seconds, budget=1_250_000, prepare=None, accept=None, **settings):
    """Runs a crowd against a new server, which keeps 30% of the budget for responders."""
    prepare_for_crowd()
    with running_afresh(**settings):
        release("flood", {name: os.urandom(size) for name, size in EDITIONS.items()})
        release("brief", {"text": os.urandom(20_000)})
        if prepare:
            prepare()
        responder = as_staff("POST", "/responders", {"name": "medic"})["key"]
        set_budget(budget, 30)
        crowd = Crowd(budget * 70 // 100, accept)
        asyncio.run(crowd.run(lambda: person(crowd), count, per_second, seconds, responder))
        return crowd


def new_people(per_second, seconds, **settings):
    """Each of them obeys Retry-After."""
    def person(crowd):
        return crowd.ask_until_served("/notices/flood")

    return measure(person, per_second * seconds, per_second, seconds, **settings)


def impatient_clients(count, seconds, **settings):
    """Each of them asks again as soon as it's answered."""
    return measure(lambda crowd: crowd.keep_asking("/notices/flood"), count, 2_000, seconds, **settings)
