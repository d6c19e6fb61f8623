#!/usr/bin/env python3
"""Tries the built server with a full page of notices in 64 languages, and the longest wishes."""
import sys
import time

sys.dont_write_bytecode = True
from helpers.server import NAMES, TAGS, as_staff, call, release_full_page, running, set_budget, timed


def main():
    with running(STET_MEMORY="1G"):
        set_budget(100_000_000_000, 50)
        release_full_page()
        listed = timed("the list", lambda: as_staff("GET", "/notices"))["notices"]
        assert [each["languages"] for each in listed] == [TAGS] * 50

        # The request's line and headers may take 32 KB.
        for what, query, accepted in [
            ("one wish", "", "l0000063"),
            ("16,000 wishes", "", "a," * 16_000 + "l0000063"),
            ("3,500 weights", "", "a;q=0.5,b;q=0.7," * 1_750 + "l0000063;q=0.1"),
            ("16,000 parameters", "?" + "a&" * 16_000 + "lang=l0000063", "a"),
        ]:
            path, wishes = f"/notices/area-00{query}", {"accept-language": accepted}
            assert timed(what, lambda: call("GET", path, headers=wishes))[1] == TAGS[63].encode()

        for name in NAMES:
            for tag in TAGS:
                assert call("GET", f"/notices/{name}?lang={tag}")[1] == tag.encode()

        time.sleep(2)
        rows = timed("the status", lambda: as_staff("GET", "/status"))["public"]["notices"]
        assert [row["language"] for row in rows if row["name"] == NAMES[-1]] == TAGS


main()
