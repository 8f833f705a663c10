#!/usr/bin/env python3
"""Checks what the built page paints, since a page test sees classes and boxes but no colors."""
import itertools
import sys

sys.dont_write_bytecode = True
from support import chromium

# Amina at 12:00, Omar from 13:00 to 14:00 and Zahra from 10:00 to 11:00. Reach A spills at 10:00,
# where there's a gauge, and B at 11:00, where there isn't.
TWO_SPILLS = {
    "last_opened": "village-3",
    "sheets": {"village-3": {"turns": [
        {"gate": 0, "start": 6, "hours": 1},
        {"gate": 3, "start": 7, "hours": 2},
        {"gate": 4, "start": 4, "hours": 2},
    ]}},
}

# Every share passes A's gauge at 13:00, which puts the largest amount in the smallest cell.
FLOOD = {
    "last_opened": "valley-1893",
    "sheets": {"valley-1893": {"turns": [
        {"gate": gate, "start": 9 + gate // 2, "hours": 1} for gate in range(8)
    ]}},
}

# Amina's mark leaves her no turn. Of Idris's, 8:00 is against a mark, and 9:00 is crossed off.
NOTES = {
    "last_opened": "spring-1",
    "sheets": {"spring-1": {
        "marks": [
            {"cell": {"gate": 0, "hour": 5}, "mark": "shut"},
            {"cell": {"gate": 1, "hour": 2}, "mark": "shut"},
        ],
        "crossed": [{"gate": 1, "start": 3, "hours": 2}],
    }},
}


def cell(reach, hour):
    return f"[aria-label='Reach {reach} at {hour}:00']"


def is_red(r, g, b):
    return r > 160 and g < 75 and b < 75


def is_green(r, g, b):
    return r < 70 and 100 < g < 150 and b < 90


def is_brass(r, g, b):
    return r > 220 and 170 < g < 220 and b < 110


def share(page, selector, has_color):
    pixels = page.pixels(selector)
    return sum(has_color(*pixel) for pixel in pixels) / len(pixels)


def contrast(one, other):
    """WCAG's ratio, which goes by lightness alone."""
    def lightness(color):
        r, g, b = (c / 3294 if c <= 10 else ((c / 255 + 0.055) / 1.055) ** 2.4 for c in color)
        return 0.2126 * r + 0.7152 * g + 0.0722 * b + 0.05
    darker, lighter = sorted([lightness(one), lightness(other)])
    return lighter / darker


def expect_readable(page, selector, text):
    """Every stroke of the text stands out from what's behind it, and none is covered."""
    assert page.on(selector, "it.textContent") == text, f"{selector} should say {text}"
    shown = page.pixels(selector)
    page.on(selector, "it.style = 'color: #f0f; fill: #f0f; z-index: 9; transition: none'")
    strokes = [at for at, pixel in enumerate(page.pixels(selector)) if pixel == (255, 0, 255)]
    page.on(selector, "it.style = 'color: transparent; fill: transparent; transition: none'")
    behind = page.pixels(selector)
    page.on(selector, "it.style = ''")
    assert strokes, f"{selector} isn't drawn"
    least = min(contrast(shown[at], behind[at]) for at in strokes)
    assert least >= 4.5, f"part of {selector} has a contrast of only {least:.1f}"


def a_spill_shows_in_the_grid(page):
    assert share(page, cell("B", 11), is_red) > 0.6, "a spill's cell should be red"
    expect_readable(page, f"{cell('B', 11)} .load", "12")
    assert is_flagged(page, f"{cell('B', 11)} .load"), "a spill should have a !"
    assert share(page, cell("F", 12), is_red) == 0, "a cell that doesn't spill should have no red"
    expect_readable(page, f"{cell('F', 12)} .load", "3")


def is_flagged(page, selector):
    return page.on(selector, "getComputedStyle(it, '::after').content") == '"!"'


def expect_gauged(page, place, reading, sent, spills):
    expect_readable(page, f"{place} .sent", sent)
    expect_readable(page, f"{place} .gauge", reading)
    red = share(page, place, is_red)
    assert red > 0.5 if spills else red < 0.2, f"{place} is {red:.0%} red"
    assert is_flagged(page, f"{place} .sent") == spills, f"just a spill should have a !, unlike {place}"


def a_gauge_hides_no_spill(page):
    expect_gauged(page, cell("A", 10), "2", "15", spills=True)
    expect_gauged(page, cell("C", 12), "2", "3", spills=False)


def a_gauge_hides_no_flood(page):
    expect_gauged(page, cell("A", 13), "7", "89", spills=True)


def colors_of(page, selector):
    colors = {"brass": is_brass, "green": is_green, "red": is_red}
    return [name for name, has_color in colors.items() if share(page, selector, has_color) > 0.1]


def key_for(page, meaning):
    entries = page.on(".legend", "[...it.children].map(entry => entry.lastChild.textContent)")
    return f".legend > :nth-child({entries.index(meaning) + 1}) .gauge"


def a_gauge_shows_whether_it_is_matched(page):
    for place, reading, meaning, colors in [
        (cell("A", 11), "7", "a gauge reading", ["brass"]),
        (cell("B", 7), "3", "matched", ["green"]),
        (cell("C", 12), "2", "sent too much", ["brass", "red"]),
    ]:
        for gauge, text in [(f"{place} .gauge", reading), (key_for(page, meaning), "3")]:
            assert colors_of(page, gauge) == colors, f"{gauge} should be {colors}"
            expect_readable(page, gauge, text)


def show_hour(page, hour):
    page.on(f":nth-child({hour - 5} of .hour)", "it.click()")
    page.settle()


def a_dial_shows_whether_it_is_matched(page):
    for hour, reading, colors in [(7, "3", ["green"]), (10, "2", ["brass"])]:
        show_hour(page, hour)
        assert colors_of(page, ".dial") == colors, f"the dial at {hour}:00 should be {colors}"
        expect_readable(page, ".dial text", reading)


def middle_of_bank(page, reach):
    """The map's color at each edge of a reach's bank, halfway along it."""
    return [page.color_at(x, y) for x, y in page.on(".map svg", f"""{{
        it.scrollIntoView({{block: "center", behavior: "instant"}})
        const bank = it.querySelectorAll(".bank")[{"AB".index(reach)}]
        const [from, to] = [0, 1].map(step => bank.getPointAtLength(bank.getTotalLength() / 2 + step))
        const out = bank.getAttribute("stroke-width") / 2 - 1.5
        return [out, -out]
            .map(by => new DOMPoint(from.x + (to.y - from.y) * by, from.y - (to.x - from.x) * by))
            .map(point => point.matrixTransform(bank.getScreenCTM()))
            .map(point => [point.x + scrollX, point.y + scrollY])
    }}""")]


def a_spill_shows_on_the_map(page):
    for hour, spilling, signs in [(10, "A", ["A 15/8", "B 0/8"]), (11, "B", ["A 3/8", "B 12/8"])]:
        show_hour(page, hour)
        for at, (reach, text) in enumerate(zip("AB", signs)):
            sign, spills = f":nth-child({at + 1} of .sign)", reach == spilling
            red = share(page, sign, is_red)
            assert red > 0.5 if spills else red == 0, f"{reach}'s sign at {hour}:00 is {red:.0%} red"
            expect_readable(page, f"{sign} text", text)
            bank = middle_of_bank(page, reach)
            assert all(is_red(*edge) == spills for edge in bank), f"{reach}'s bank at {hour}:00 is {bank}"


def an_empty_list_is_a_warning(page):
    assert share(page, "#count-0", is_red) > 0.6, "a count of 0 should be red"
    assert share(page, "#count-1", is_red) == 0, "any other count should have no red"
    expect_readable(page, "#count-0", "0 left")


def a_list_needs_no_color(page):
    page.on("#count-1", "it.click()")
    page.settle()
    for standing, start, shape in [
        ("left", "10:00", ["none", "normal"]),
        ("crossed", "9:00", ["line-through", "normal"]),
        ("marked", "8:00", ["none", "italic"]),
    ]:
        button = f"li.turn-{standing} .start"
        found = page.on(button, "['textDecorationLine', 'fontStyle'].map(name => getComputedStyle(it)[name])")
        assert found == shape, f"a turn that's {standing} is lettered as {found}"
        expect_readable(page, button, start)


def hour_of(name, hour):
    return f"[aria-label='{name} at {hour}:00']"


def ink(page, **box):
    """The share of a box that stands out from the page behind it."""
    paper = page.color_at(1, box["y"])
    pixels = page.capture(**box)
    return sum(contrast(pixel, paper) >= 3 for pixel in pixels) / len(pixels)


def ink_inside(page, selector):
    x, y, width, height = page.box(selector).values()
    return ink(page, x=x + 3, y=y + 3, width=width - 6, height=height - 6)


def change_with(page, selector, classes):
    """The share of an element that looks plainly different with other classes."""
    box, own = page.box(selector), page.on(selector, "(window.changed = it).className")
    before = page.capture(**box)
    page.run(f"changed.className = '{classes}'")
    page.settle()
    after = page.capture(**box)
    page.run(f"changed.className = '{own}'")
    page.settle()
    return sum(contrast(*pair) >= 3 for pair in zip(before, after)) / len(before)


def the_cells_and_early_hours_show(page):
    for place in [hour_of("Amina", 9), hour_of("Yusuf", 17), cell("D", 14), cell("H", 17)]:
        x, y, width, height = page.box(place).values()
        for side in [x, x + width]:
            assert ink(page, x=side - 2, y=y + 4, width=4, height=4) > 0.15, f"{place} lacks a side"
        for side in [y, y + height]:
            assert ink(page, x=x + 4, y=side - 2, width=4, height=4) > 0.15, f"{place} lacks a top or foot"
    for hour in [6, 7]:
        assert ink_inside(page, hour_of("Amina", hour)) > 0.1, f"{hour}:00 should be hatched"
    assert ink_inside(page, hour_of("Amina", 8)) == 0, "8:00 should be blank"


def a_turn_is_one_bar(page):
    x, y, width, _ = page.box(hour_of("Omar", 13)).values()
    assert ink(page, x=x + width / 2, y=y + 5, width=width, height=2) == 1, "the bar should be unbroken"
    for hour in [13, 14]:
        expect_readable(page, f"{hour_of('Omar', hour)} .flowing", "3")
    assert ink_inside(page, hour_of("Omar", 12)) == ink_inside(page, hour_of("Omar", 15)) == 0


def a_gauge_needs_no_color(page):
    look = "['color', 'background', 'boxShadow', 'border', 'borderRadius'].map(name => getComputedStyle(it)[name])"
    states = {"gauge": "a gauge reading", "gauge met": "matched", "gauge exceeded": "sent too much"}
    for place, reading, state in zip([cell("B", 12), cell("B", 7), cell("C", 12)], "332", states):
        gauge, key = f"{place} .gauge", key_for(page, states[state])
        assert page.on(gauge, look) == page.on(key, look), f"{gauge} should look like its key"
        for shown, text in [(gauge, reading), (key, "3")]:
            expect_readable(page, shown, text)
            for other in {*states, "load"} - {state}:
                assert change_with(page, shown, other) > 0.1, f"{shown} looks like a {other}"
    expect_readable(page, f"{cell('F', 12)} .load", "3")


def a_spill_needs_no_color(page):
    expect_readable(page, f"{cell('A', 10)} .gauge", "2")
    for place, amount, sent in [(cell("A", 10), ".sent", "15"), (cell("B", 11), ".load", "12")]:
        expect_readable(page, f"{place} {amount}", sent)
        assert is_flagged(page, f"{place} {amount}"), "a spill should have a !"
        assert change_with(page, place, "cell") > 0.5, f"{place} should stand out"


CHECKS = [
    (TWO_SPILLS, [
        a_spill_shows_in_the_grid,
        a_spill_shows_on_the_map,
        a_gauge_hides_no_spill,
        a_gauge_shows_whether_it_is_matched,
        a_dial_shows_whether_it_is_matched,
    ]),
    (FLOOD, [a_gauge_hides_no_flood]),
    (NOTES, [an_empty_list_is_a_warning, a_list_needs_no_color]),
]

FORCED_CHECKS = [
    (TWO_SPILLS, [the_cells_and_early_hours_show, a_turn_is_one_bar, a_gauge_needs_no_color, a_spill_needs_no_color]),
]

with chromium.page() as page:
    for is_forced, sheets in [(False, CHECKS), (True, FORCED_CHECKS)]:
        for (progress, checks), width, scheme in itertools.product(sheets, [1280, 390], ["light", "dark"]):
            page.open(progress, width, scheme, is_forced)
            for check in checks:
                print(f"{check.__name__}, {width} wide, {scheme}{', forced' * is_forced}", flush=True)
                check(page)
