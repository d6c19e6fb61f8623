#!/usr/bin/env python3
"""Has 2,000 clients ask the built server for a large routine notice, and then stop reading."""
import http.client
import os
import socket
import sys
import time
from concurrent.futures import ThreadPoolExecutor

sys.dont_write_bytecode = True
from helpers.server import PORT, allow_many_files, as_staff, call, release, running, set_budget

MAP, TEXT, LEAFLET = os.urandom(20_000_000), os.urandom(1_500), os.urandom(3_000_000)


def stall(per_second, seconds):
    """Returns the clients' sockets."""
    began, clients = time.monotonic(), []
    for number in range(per_second * seconds):
        time.sleep(max(0, began + number / per_second - time.monotonic()))
        clients.append(socket.socket())
        clients[-1].setsockopt(socket.SOL_SOCKET, socket.SO_RCVBUF, 4096)
        clients[-1].connect(("127.0.0.1", PORT))
        clients[-1].sendall(b"GET /notices/bins HTTP/1.1\r\nhost: localhost\r\n\r\n")
    return clients


def read_slowly(path):
    """Reads 100 KB a second, as a phone might."""
    connection = http.client.HTTPConnection("127.0.0.1", PORT, timeout=40)
    connection.request("GET", path)
    reply, pieces = connection.getresponse(), []
    while piece := reply.read(10_000):
        pieces.append(piece)
        time.sleep(0.1)
    return b"".join(pieces)


def main():
    allow_many_files()
    with running(STET_MEMORY="1G"):
        release("flood", {"text": TEXT})
        for name, contents in [("bins", MAP), ("roads", LEAFLET)]:
            release(name, {"map": contents}, urgency="routine")
        set_budget(125_000_000, 30)

        with ThreadPoolExecutor(2) as pool:
            slow_read = pool.submit(read_slowly, "/notices/roads")
            crowd = pool.submit(stall, 100, 20)
            while not slow_read.done():
                assert call("GET", "/notices/flood")[1] == TEXT
                time.sleep(0.2)
            assert slow_read.result() == LEAFLET and len(crowd.result()) == 2_000

        # The crowd is still connected, but has had to make room even for its own notice.
        assert call("GET", "/notices/bins")[1] == MAP
        assert all(entry["notice"] != "flood" for entry in as_staff("GET", "/history")["entries"])


main()
