#!/usr/bin/env python3
"""Checks that the left mouse button drags a departure, and that the right one doesn't. A page test
can only hold down the left."""
import os, sys

sys.dont_write_bytecode = True
from chromium import expect, new_tab, serve

# Route 3's first minute, and whether there's anything to undo.
READ_STATE = """[document.querySelector('[aria-label="Route 3 departure"]').value,
  !document.querySelector('[aria-label=Undo]').disabled]"""


def middle_of(tab, selector):
    box = tab.evaluate(f"document.querySelector('{selector}').getBoundingClientRect().toJSON()")
    return box["x"] + box["width"] / 2, box["y"] + box["height"] / 2


def drag_a_quarter_turn(tab, button):
    """Takes route 3's 00 mark from the top of its ring to the right of it."""
    (clock_x, clock_y), (mark_x, mark_y) = middle_of(tab, ".dial"), middle_of(tab, ".route-3 .departure")
    end = (clock_x + clock_y - mark_y, clock_y)
    for kind, (x, y) in [("mousePressed", (mark_x, mark_y)), ("mouseMoved", end), ("mouseReleased", end)]:
        tab.send("Input.dispatchMouseEvent", type=kind, x=x, y=y, button=button, clickCount=1)
    tab.evaluate("new Promise(requestAnimationFrame)")


def main():
    with new_tab() as tab:
        tab.send("Emulation.setDeviceMetricsOverride", width=1366, height=768, deviceScaleFactor=1, mobile=False)
        tab.visit(serve(os.environ["SITE"]))
        drag_a_quarter_turn(tab, "right")
        expect(tab.evaluate(READ_STATE), ["0", False], "After a drag with the right button")
        drag_a_quarter_turn(tab, "left")
        expect(tab.evaluate(READ_STATE), ["15", True], "After a drag with the left button")


main()
