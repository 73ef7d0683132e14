#!/usr/bin/env python3
"""Times the scheduler's two largest searches in the built site. A page test's clock isn't real."""
import os, sys, time

sys.dont_write_bytecode = True
from chromium import expect, new_tab, serve
from plans import PEAKIEST


def main():
    with new_tab() as tab:
        tab.visit(serve(os.environ["SITE"]))

        # If nothing can connect, every timing ties, and none can be passed over.
        for plan in [PEAKIEST, {**PEAKIEST, "changing_time": 10, "longest_wait": 1}]:
            tab.open_plan(plan)
            asked = time.monotonic()
            tab.press("Find a better plan")
            tab.wait_for("document.querySelector('.suggestion') != null")
            seconds = time.monotonic() - asked
            expect(seconds < 3, True, f"The scheduler's {seconds:.1f} seconds are under 3")


main()
