#!/usr/bin/env python3
"""Checks what the built page paints in a high-contrast theme, which drops backgrounds and shadows."""
import sys

sys.dont_write_bytecode = True
from support import chromium
from support.reading import NOTES, TWO_SPILLS, cell, contrast, expect_readable, hour_of, is_flagged, key_for


def ink(page, **box):
    """The share of a box that stands out from the page behind it."""
    paper = page.color_at(1, box["y"])
    pixels = page.capture(**box)
    return sum(contrast(pixel, paper) >= 3 for pixel in pixels) / len(pixels)


def ink_inside(page, selector):
    x, y, width, height = page.box(selector).values()
    return ink(page, x=x + 3, y=y + 3, width=width - 6, height=height - 6)


def change_with(page, selector, classes, least=3):
    """The share of an element that changes by the least contrast when it has other classes."""
    box, own = page.box(selector), page.on(selector, "(window.changed = it).className")
    before = page.capture(**box)
    page.run(f"changed.className = '{classes}'")
    page.settle()
    after = page.capture(**box)
    page.run(f"changed.className = '{own}'")
    page.settle()
    return sum(contrast(*pair) >= least for pair in zip(before, after)) / len(before)


def the_cells_and_early_hours_show(page):
    for place in [hour_of("Amina", 9), hour_of("Yusuf", 17), cell("D", 14), cell("H", 17)]:
        x, y, width, height = page.box(place).values()
        for side in [x, x + width]:
            assert ink(page, x=side - 2, y=y + 4, width=4, height=4) > 0.15, f"{place} lacks a side"
        for side in [y, y + height]:
            assert ink(page, x=x + 4, y=side - 2, width=4, height=4) > 0.15, f"{place} lacks a top or foot"
    for hour in [6, 7]:
        assert ink_inside(page, hour_of("Amina", hour)) > 0.1, f"{hour}:00 should be hatched"
    assert ink_inside(page, hour_of("Amina", 8)) == 0, "8:00 should be blank"


def a_turn_is_one_bar(page):
    x, y, width, _ = page.box(hour_of("Omar", 13)).values()
    assert ink(page, x=x + width / 2, y=y + 5, width=width, height=2) == 1, "the bar should be unbroken"
    for hour in [13, 14]:
        expect_readable(page, f"{hour_of('Omar', hour)} .flowing", "3")
    assert ink_inside(page, hour_of("Omar", 12)) == ink_inside(page, hour_of("Omar", 15)) == 0


def a_gauge_needs_no_color(page):
    look = "['color', 'background', 'boxShadow', 'border', 'borderRadius'].map(name => getComputedStyle(it)[name])"
    states = {"gauge": "a gauge reading", "gauge met": "matched", "gauge exceeded": "sent too much"}
    for place, reading, state in zip([cell("B", 12), cell("B", 7), cell("C", 12)], "332", states):
        gauge, key = f"{place} .gauge", key_for(page, states[state])
        assert page.on(gauge, look) == page.on(key, look), f"{gauge} should look like its key"
        for shown, text in [(gauge, reading), (key, "3")]:
            expect_readable(page, shown, text)
            for other in {*states, "load"} - {state}:
                assert change_with(page, shown, other) > 0.1, f"{shown} looks like a {other}"
    expect_readable(page, f"{cell('F', 12)} .load", "3")


def a_spill_needs_no_color(page):
    expect_readable(page, f"{cell('A', 10)} .gauge", "2")
    for place, amount, sent in [(cell("A", 10), ".sent", "15"), (cell("B", 11), ".load", "12")]:
        expect_readable(page, f"{place} {amount}", sent)
        assert is_flagged(page, f"{place} {amount}"), "a spill should have a !"
        assert change_with(page, place, "cell") > 0.5, f"{place} should stand out"


def press(page, *selectors):
    for selector in selectors:
        page.on(selector, "it.click()")
        page.settle()


def half_pick(page, name, first, last):
    page.on(hour_of(name, first), "it.focus()")
    page.on(hour_of(name, first), "it.dispatchEvent(new KeyboardEvent('keydown', {key: 'Enter', bubbles: true}))")
    page.on(hour_of(name, last), "it.focus()")
    page.settle()


def no_state_is_lost(page, scheme, seen):
    """Any class that shows in ordinary colors shows in forced ones. Only the farmers' tints may go."""
    parts = ":is(.cell, .cell > :not(.layers), .hour, .count, .turn-list li)"
    kinds = page.run(f"[...new Set([...document.querySelectorAll('{parts}')].map(it => it.className))]")
    for kind in [kind for kind in kinds if kind not in seen]:
        seen.add(kind)
        part = f"{parts}[class='{kind}']"

        # A cell shares its edges with its neighbors, so they're checked apart from this.
        for name in [name for name in kind.split() if name != "cell"]:
            rest = " ".join(other for other in kind.split() if other != name)
            page.set_colors(scheme, True)
            if change_with(page, part, rest) < 0.01:
                page.set_colors(scheme, False)
                assert change_with(page, part, rest, least=1.05) < 0.01, f"{name} is lost from '{kind}'"


CHECKS = [the_cells_and_early_hours_show, a_turn_is_one_bar, a_gauge_needs_no_color, a_spill_needs_no_color]

# Between them, these put the parts of the grid and of a list in each of their states.
STATES = [
    (TWO_SPILLS, lambda page: half_pick(page, "Idris", 9, 10)),
    (NOTES, lambda page: (press(page, "#count-1", "li.turn-left .draw"), half_pick(page, "Leila", 9, 9))),
    ({"last_opened": "spring-1"}, lambda page: press(page, ".next", ".next")),
]

with chromium.page() as page:
    for width, scheme in [(1280, "light"), (1280, "dark"), (390, "light")]:
        page.open(TWO_SPILLS, width, scheme, is_forced=True)
        for check in CHECKS:
            print(f"{check.__name__}, {width} wide, {scheme}", flush=True)
            check(page)

    seen = set()
    for progress, prepare in STATES:
        print(f"no_state_is_lost, {progress['last_opened']}", flush=True)
        page.open(progress, 1280, "dark")
        prepare(page)
        no_state_is_lost(page, "dark", seen)
