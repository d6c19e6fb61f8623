#!/usr/bin/env python3
"""Has the built server delete the largest version that it accepts, with the memory that it's allowed."""
import os
import sys

sys.dont_write_bytecode = True
from helpers.server import LARGEST, STAFF, as_staff, call, release, running


def main():
    with running(STET_MEMORY="1G"):
        atlas = os.urandom(LARGEST)
        release("atlas", {f"map-{number}": atlas for number in range(16)}, language="en")
        one_more = call("PUT", "/notices/atlas/versions/1/editions/es", b"!", STAFF, {"content-language": "es"})
        assert one_more[0].status == 409 and b"too_many_bytes" in one_more[1]

        resume = {"range": "bytes=-10", "if-range": call("HEAD", "/notices/atlas")[0].headers["etag"]}
        assert call("GET", "/notices/atlas", headers=resume)[1] == atlas[-10:]

        as_staff("DELETE", "/notices/atlas/versions/1")
        assert call("GET", "/notices/atlas")[0].status == 404
        assert call("GET", "/notices/atlas", headers=resume)[0].status == 410

        release("atlas", {"text": b"Use the south road"})
        assert call("GET", "/notices/atlas")[1] == b"Use the south road"


main()
