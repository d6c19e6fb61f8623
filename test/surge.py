#!/usr/bin/env python3
"""Counts every byte that the built server sends the public in a surge, as it arrives."""
import sys

sys.dont_write_bytecode = True
from helpers.crowd import impatient_clients, measure, new_people


def main():
    crowd = new_people(1_000, 40)
    print("1,000 new people a second:", crowd)
    assert crowd.excess == 0 and crowd.served >= 4_000 and crowd.responder_took < 2

    for path, after in [("/notices/flood", 0.05), ("/notices/missing", 0)]:
        crowd = measure(lambda crowd: crowd.hang_up(path, after), 250, 1_000, 2, budget=50_000)
        print("Callers who hang up:", crowd)
        assert crowd.excess == 0

    # With this much memory, 288 callers can wait. The rest are answered at once, over the share.
    crowd = impatient_clients(1_000, 6, STET_MEMORY="256M")
    print("More callers than can wait:", crowd)
    assert crowd.notice_bytes >= crowd.share * 6 / 4 and crowd.responder_took < 2


main()
