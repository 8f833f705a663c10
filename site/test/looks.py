#!/usr/bin/env python3
"""Checks what the built page paints, since a page test sees classes and boxes but no colors."""
import itertools
import sys

sys.dont_write_bytecode = True
from support import chromium
from support.reading import NOTES, TWO_SPILLS, cell, expect_readable, is_flagged, key_for

# Every share passes A's gauge at 13:00, which puts the largest amount in the smallest cell.
FLOOD = {
    "last_opened": "valley-1893",
    "sheets": {"valley-1893": {"turns": [
        {"gate": gate, "start": 9 + gate // 2, "hours": 1} for gate in range(8)
    ]}},
}


def is_red(r, g, b):
    return r > 160 and g < 75 and b < 75


def is_green(r, g, b):
    return r < 70 and 100 < g < 150 and b < 90


def is_brass(r, g, b):
    return r > 220 and 170 < g < 220 and b < 110


def share(page, selector, has_color):
    pixels = page.pixels(selector)
    return sum(has_color(*pixel) for pixel in pixels) / len(pixels)


def a_spill_shows_in_the_grid(page):
    assert share(page, cell("B", 11), is_red) > 0.6, "a spill's cell should be red"
    expect_readable(page, f"{cell('B', 11)} .load", "12")
    assert is_flagged(page, f"{cell('B', 11)} .load"), "a spill should have a !"
    assert share(page, cell("F", 12), is_red) == 0, "a cell that doesn't spill should have no red"
    expect_readable(page, f"{cell('F', 12)} .load", "3")


def expect_gauged(page, place, reading, sent, spills):
    expect_readable(page, f"{place} .sent", sent)
    expect_readable(page, f"{place} .gauge", reading)
    red = share(page, place, is_red)
    assert red > 0.5 if spills else red < 0.2, f"{place} is {red:.0%} red"
    assert is_flagged(page, f"{place} .sent") == spills, f"just a spill should have a !, unlike {place}"


def a_gauge_hides_no_spill(page):
    expect_gauged(page, cell("A", 10), "2", "15", spills=True)
    expect_gauged(page, cell("C", 12), "2", "3", spills=False)


def a_gauge_hides_no_flood(page):
    expect_gauged(page, cell("A", 13), "7", "89", spills=True)


def colors_of(page, selector):
    colors = {"brass": is_brass, "green": is_green, "red": is_red}
    return [name for name, has_color in colors.items() if share(page, selector, has_color) > 0.1]


def a_gauge_shows_whether_it_is_matched(page):
    for place, reading, meaning, colors in [
        (cell("A", 11), "7", "a gauge reading", ["brass"]),
        (cell("B", 7), "3", "matched", ["green"]),
        (cell("C", 12), "2", "sent too much", ["brass", "red"]),
    ]:
        for gauge, text in [(f"{place} .gauge", reading), (key_for(page, meaning), "3")]:
            assert colors_of(page, gauge) == colors, f"{gauge} should be {colors}"
            expect_readable(page, gauge, text)


def show_hour(page, hour):
    page.on(f":nth-child({hour - 5} of .hour)", "it.click()")
    page.settle()


def a_dial_shows_whether_it_is_matched(page):
    for hour, reading, colors in [(7, "3", ["green"]), (10, "2", ["brass"])]:
        show_hour(page, hour)
        assert colors_of(page, ".dial") == colors, f"the dial at {hour}:00 should be {colors}"
        expect_readable(page, ".dial text", reading)


def middle_of_bank(page, reach):
    """The map's color at each edge of a reach's bank, halfway along it."""
    return [page.color_at(x, y) for x, y in page.on(".map svg", f"""{{
        it.scrollIntoView({{block: "center", behavior: "instant"}})
        const bank = it.querySelectorAll(".bank")[{"AB".index(reach)}]
        const [from, to] = [0, 1].map(step => bank.getPointAtLength(bank.getTotalLength() / 2 + step))
        const out = bank.getAttribute("stroke-width") / 2 - 1.5
        return [out, -out]
            .map(by => new DOMPoint(from.x + (to.y - from.y) * by, from.y - (to.x - from.x) * by))
            .map(point => point.matrixTransform(bank.getScreenCTM()))
            .map(point => [point.x + scrollX, point.y + scrollY])
    }}""")]


def a_spill_shows_on_the_map(page):
    for hour, spilling, signs in [(10, "A", ["A 15/8", "B 0/8"]), (11, "B", ["A 3/8", "B 12/8"])]:
        show_hour(page, hour)
        for at, (reach, text) in enumerate(zip("AB", signs)):
            sign, spills = f":nth-child({at + 1} of .sign)", reach == spilling
            red = share(page, sign, is_red)
            assert red > 0.5 if spills else red == 0, f"{reach}'s sign at {hour}:00 is {red:.0%} red"
            expect_readable(page, f"{sign} text", text)
            bank = middle_of_bank(page, reach)
            assert all(is_red(*edge) == spills for edge in bank), f"{reach}'s bank at {hour}:00 is {bank}"


def an_empty_list_is_a_warning(page):
    assert share(page, "#count-0", is_red) > 0.6, "a count of 0 should be red"
    assert share(page, "#count-1", is_red) == 0, "any other count should have no red"
    expect_readable(page, "#count-0", "0 left")


def a_list_needs_no_color(page):
    page.on("#count-1", "it.click()")
    page.settle()
    for standing, start, shape in [
        ("left", "10:00", ["none", "normal"]),
        ("crossed", "9:00", ["line-through", "normal"]),
        ("marked", "8:00", ["none", "italic"]),
    ]:
        button = f"li.turn-{standing} .start"
        found = page.on(button, "['textDecorationLine', 'fontStyle'].map(name => getComputedStyle(it)[name])")
        assert found == shape, f"a turn that's {standing} is lettered as {found}"
        expect_readable(page, button, start)


CHECKS = [
    (TWO_SPILLS, [
        a_spill_shows_in_the_grid,
        a_spill_shows_on_the_map,
        a_gauge_hides_no_spill,
        a_gauge_shows_whether_it_is_matched,
        a_dial_shows_whether_it_is_matched,
    ]),
    (FLOOD, [a_gauge_hides_no_flood]),
    (NOTES, [an_empty_list_is_a_warning, a_list_needs_no_color]),
]

with chromium.page() as page:
    for (progress, checks), width, scheme in itertools.product(CHECKS, [1280, 390], ["light", "dark"]):
        page.open(progress, width, scheme)
        for check in checks:
            print(f"{check.__name__}, {width} wide, {scheme}", flush=True)
            check(page)
