#!/usr/bin/env python3
"""Tries the built server with the largest page, the longest Accept, and a surge of browsers."""
import html
import socket
import sys
import time

sys.dont_write_bytecode = True
from helpers.crowd import BROWSER, new_people
from helpers.server import PORT, call, release, running, timed

TITLE = '"' * 200  # Each of its characters takes six bytes in a page.


def check_largest():
    with running():
        release("roads", {"text": b"Closed"}, urgency="routine", title=TITLE)
        release("evac", {"map": bytes(3_000_000)})
        crowd = [socket.create_connection(("127.0.0.1", PORT)) for _ in range(60)]
        for client in crowd:
            client.sendall(b"GET /notices/evac HTTP/1.1\r\nhost: localhost\r\n\r\n")
        time.sleep(1)

        # The request's line and headers may take 32 KB.
        for what, others in [
            ("16,000 items", "a," * 16_000),
            ("8,000 parameters", "text/html" + ";a=b" * 8_000 + ";q=0,"),
            ("10,000 quoted values", '=""' * 10_000 + ","),
            ("a quote that's never closed", '="' + '=\\"' * 10_000 + ","),
        ]:
            accept = {"accept": f"{others}text/html"}
            reply, page = timed(what, lambda: call("GET", "/notices/roads", headers=accept))
            assert reply.status == 503 and reply.headers["refresh"] == reply.headers["retry-after"]
            assert TITLE in html.unescape(page.decode()) and len(page) < 1_500


def check_surge():
    # With this much memory and a quarter of the first budget, the limit is 700 a second.
    crowd = new_people(500, 8, budget=312_500, accept=BROWSER, STET_MEMORY="256M")
    print("500 new browsers a second:", crowd)
    assert crowd.excess == 0 and 0 < crowd.pages < crowd.refused == crowd.refreshes


check_largest()
check_surge()
