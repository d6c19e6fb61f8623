#!/usr/bin/env python3
"""Tries the built server with real sockets: the largest edition, a flood, and stalled clients."""
import hashlib
import os
import select
import socket
import sys
import time
from concurrent.futures import ThreadPoolExecutor

sys.dont_write_bytecode = True
from helpers.server import LARGEST, PORT, STAFF, as_staff, call, release, running, set_budget


def check_largest_edition(atlas, responder):
    reply, contents = call("GET", "/notices/atlas", key=responder)
    assert contents == atlas

    resume = {"range": "bytes=49000001-", "if-range": reply.headers["etag"]}
    assert call("GET", "/notices/atlas", headers=resume)[1] == atlas[49_000_001:]
    too_large = call("PUT", "/notices/atlas/versions/1/editions/more", atlas + b"!", STAFF)
    assert too_large[0].status == 413


def check_flood(responder):
    share, seconds = 100_000, 5
    editions = {"map": os.urandom(200_000), "text": os.urandom(9_000)}
    release("flood", editions)
    set_budget(2 * share, 50)
    began = time.monotonic()

    def keep_asking(_):
        received = refused = 0
        while time.monotonic() < began + seconds:
            reply, contents = call("GET", "/notices/flood")
            if reply.status == 503:
                assert int(reply.headers["retry-after"]) > 0
                refused += 1
                time.sleep(0.05)
            else:
                assert contents == editions[reply.headers["notice-edition"]]
                received += len(contents)
        return received, refused

    with ThreadPoolExecutor(100) as pool:
        crowd = pool.map(keep_asking, range(100))
        time.sleep(1)
        asked = time.monotonic()
        assert call("GET", "/notices/flood", key=responder)[1] == editions["map"]
        responder_took = time.monotonic() - asked
        received, refused = map(sum, zip(*crowd))

    took = time.monotonic() - began
    print(f"public: {received / took:.0f} bytes/s, {refused} refused; responder: {responder_took:.1f} s")
    assert received <= share * (took + 0.1) and refused > 0
    assert as_staff("GET", "/history")["entries"][-1]["event"] == "reduced"

    # The map takes 2 s of the responders' share, and would take over a minute in the public's queue.
    assert responder_took < 10


def check_stalled_crowd(responder):
    set_budget(100_000_000_000, 50)
    stalled = []
    for _ in range(900):
        client = socket.socket()
        client.setsockopt(socket.SOL_SOCKET, socket.SO_RCVBUF, 4096)
        client.connect(("127.0.0.1", PORT))
        client.sendall(b"GET /notices/atlas HTTP/1.1\r\nhost: localhost\r\n\r\n")
        stalled.append(client)

    for client in stalled:
        client.settimeout(20)
    statuses = [client.recv(12)[-3:] for client in stalled]
    assert set(statuses) == {b"200", b"503"}
    assert call("GET", "/notices/flood", key=responder)[0].status == 200

    # On this share of 1,000 bytes/s, refusals take the rest of the streams that the public may hold.
    set_budget(100_000, 99)
    answered = select.poll()
    for _ in range(400):
        stalled.append(socket.create_connection(("127.0.0.1", PORT)))
        stalled[-1].sendall(b"GET /notices/missing HTTP/1.1\r\nhost: localhost\r\n\r\n")
        answered.register(stalled[-1], select.POLLIN)

    # 288 of them can wait, and the others are answered at once.
    deadline = time.monotonic() + 20
    while len(answered.poll(0)) < 400 - 288:
        assert time.monotonic() < deadline
        time.sleep(0.05)

    for _ in range(20):
        asked = time.monotonic()
        assert call("GET", "/notices/missing", key=responder)[0].status == 404
        assert time.monotonic() - asked < 2
    for client in stalled:
        client.close()


def main():
    atlas = os.urandom(LARGEST)
    with running():
        responder = as_staff("POST", "/responders", {"name": "medic"})["key"]
        set_budget(100_000_000_000, 50)
        saved = release("atlas", {"map": atlas})["editions"][0]
        assert saved["sha256"] == hashlib.sha256(atlas).hexdigest()

    with running() as server:
        check_largest_edition(atlas, responder)
        check_flood(responder)
        server.terminate()
        assert server.wait(15) == 0

    # With this much memory, the server has room for fewer downloads than will stall.
    with running(STET_MEMORY="256M"):
        check_stalled_crowd(responder)
        as_staff("DELETE", "/notices/atlas/versions/1")


main()
