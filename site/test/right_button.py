#!/usr/bin/env python3
"""Drags with the mouse's right button on the built page, since a page test only drags with the left."""
import sys

sys.dont_write_bytecode = True
from support import chromium
from support.reading import hour_of


def drag(page, button, *selectors):
    """Presses on the first element, and lets go on the last. With just one, that's a click."""
    def send(kind, selector, **details):
        box = page.on(selector, "it.getBoundingClientRect().toJSON()")
        page.send("Input.dispatchMouseEvent", type=kind,
                  x=box["x"] + box["width"] / 2, y=box["y"] + box["height"] / 2, **details)
        page.settle()

    send("mouseMoved", selectors[0])
    send("mousePressed", selectors[0], button=button, clickCount=1)
    for selector in selectors[1:]:
        send("mouseMoved", selector, button=button)
    send("mouseReleased", selectors[-1], button=button, clickCount=1)


def expect_idris(page, shut, left):
    marked = page.run("[...document.querySelectorAll('.cell:has(.mark-shut)')].map(it => it.ariaLabel)")
    assert marked == [f"Idris at {hour}:00" for hour in shut], f"{marked} are marked Shut"
    assert page.on("#count-1", "it.textContent") == f"{left} left", f"Idris should have {left} left"
    assert page.on(".flowing, .mark-open", "it === null"), "nothing else should be drawn"
    assert page.on(".toolbar [aria-pressed='true']", "it.textContent") == "Water", "Water should stay in hand"


with chromium.page() as page:
    page.open({}, 1280, "light")
    drag(page, "right", hour_of("Idris", 8), hour_of("Idris", 10))
    expect_idris(page, shut=[8, 9, 10], left=2)
    drag(page, "right", hour_of("Idris", 10))
    expect_idris(page, shut=[8, 9], left=4)
    drag(page, "left", "[aria-label='Undo']")
    expect_idris(page, shut=[8, 9, 10], left=2)
    drag(page, "left", "[aria-label='Undo']")
    expect_idris(page, shut=[], left=8)
