#!/usr/bin/env python3
"""Tries the built server with more browsers than pages fit."""
import sys

sys.dont_write_bytecode = True
from surge import BROWSER, new_people


def check_surge():
    # With this much memory and a quarter of the first budget, the limit is 700 a second.
    crowd = new_people(500, 8, budget=312_500, accept=BROWSER, STET_MEMORY="256M")
    print("500 new browsers a second:", crowd)
    assert crowd.excess == 0 and 0 < crowd.pages < crowd.refused == crowd.refreshes


check_surge()
