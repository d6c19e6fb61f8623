#!/usr/bin/env python3
"""Measures the limits that README.md gives, and what happens past them. It takes nine minutes.

Run it in an empty folder, with PROGRAM naming the built server and PORT a free port.
"""
import itertools
import os
import sys

sys.dont_write_bytecode = True
sys.path.append(os.path.join(os.path.dirname(__file__), "../test"))
from helpers.crowd import BROWSER, EDITIONS, impatient_clients, measure, new_people
from helpers.server import TAGS, release, release_full_page

MEMORY = {"STET_MEMORY": "1G"}


def steady(per_second, path, method="GET", prepare=None, accept=None):
    """Each person asks once. 150 a second ask for the notice, which keeps its third busy."""
    numbers = itertools.count()

    def person(crowd):
        wants_notice = next(numbers) * 150 % per_second < 150
        return crowd.ask_once("/notices/flood") if wants_notice else crowd.ask_once(path, method)

    return measure(person, per_second * 30, per_second, 30, prepare=prepare, accept=accept, **MEMORY)


def use_longest_tag():
    release("flood", {name: os.urandom(size) for name, size in EDITIONS.items()}, TAGS[0])


def use_longest_title():
    """Each of its characters takes six bytes in a page."""
    release("flood", {name: os.urandom(size) for name, size in EDITIONS.items()}, title='"' * 200)


def report(name, crowd, is_within):
    print(f"{name}: {crowd}", flush=True)
    assert (crowd.excess == 0) == is_within
    assert crowd.notice_bytes >= crowd.share * crowd.seconds / 4 and crowd.responder_took < 2


report("1,150 waiting", impatient_clients(1_150, 20, **MEMORY), True)
report("4,000 waiting", impatient_clients(4_000, 20, **MEMORY), False)
report("2,000 new people a second", new_people(2_000, 40, **MEMORY), True)
report("2,800 a second for the notice", steady(2_800, "/notices/flood"), True)
report("5,000 a second for the notice", steady(5_000, "/notices/flood"), False)
report("1,900 a second for a missing notice", steady(1_900, "/notices/missing"), True)
report("2,600 a second for the list", steady(2_600, "/notices"), True)
report("2,000 a second for a list in 64 languages", steady(2_000, "/notices", prepare=release_full_page), True)
report("1,000 HEADs a second", steady(1_000, "/notices/flood", "HEAD"), True)
report("1,000 with the longest tag", steady(1_000, "/notices/flood", "HEAD", use_longest_tag), True)
report("1,900 a second for another path", steady(1_900, "/favicon.ico"), True)
report("1,900 a second for a staff route", steady(1_900, "/status"), True)

report("1,150 browsers waiting", impatient_clients(1_150, 20, accept=BROWSER, **MEMORY), True)
report("2,000 new browsers a second", new_people(2_000, 40, accept=BROWSER, **MEMORY), True)
for title, prepare, pages_fit in [("a short title", None, 1_100), ("the longest", use_longest_title, 350)]:
    for per_second in [pages_fit, 2_800]:
        crowd = steady(per_second, "/notices/flood", prepare=prepare, accept=BROWSER)
        report(f"{per_second:,} browsers a second, with {title}", crowd, True)
        assert crowd.refreshes == crowd.refused and (crowd.pages == crowd.refused) == (per_second == pages_fit)
