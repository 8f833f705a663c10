"""The sheets that the scripts share, and ways to read them off the page."""

# Amina at 12:00, Omar from 13:00 to 14:00 and Zahra from 10:00 to 11:00. Reach A spills at 10:00,
# where there's a gauge, and B at 11:00, where there isn't.
TWO_SPILLS = {
    "last_opened": "village-3",
    "sheets": {"village-3": {"turns": [
        {"gate": 0, "start": 6, "hours": 1},
        {"gate": 3, "start": 7, "hours": 2},
        {"gate": 4, "start": 4, "hours": 2},
    ]}},
}

# Amina's mark leaves her no turn. Of Idris's, 8:00 is against a mark, and 9:00 is crossed off.
NOTES = {
    "last_opened": "spring-1",
    "sheets": {"spring-1": {
        "marks": [
            {"cell": {"gate": 0, "hour": 5}, "mark": "shut"},
            {"cell": {"gate": 1, "hour": 2}, "mark": "shut"},
        ],
        "crossed": [{"gate": 1, "start": 3, "hours": 2}],
    }},
}


def hour_of(name, hour):
    return f"[aria-label='{name} at {hour}:00']"


def cell(reach, hour):
    return f"[aria-label='Reach {reach} at {hour}:00']"


def key_for(page, meaning):
    entries = page.on(".legend", "[...it.children].map(entry => entry.lastChild.textContent)")
    return f".legend > :nth-child({entries.index(meaning) + 1}) .gauge"


def is_flagged(page, selector):
    return page.on(selector, "getComputedStyle(it, '::after').content") == '"!"'


def contrast(one, other):
    """WCAG's ratio, which goes by lightness alone."""
    def lightness(color):
        r, g, b = (c / 3294 if c <= 10 else ((c / 255 + 0.055) / 1.055) ** 2.4 for c in color)
        return 0.2126 * r + 0.7152 * g + 0.0722 * b + 0.05
    darker, lighter = sorted([lightness(one), lightness(other)])
    return lighter / darker


def expect_readable(page, selector, text):
    """Every stroke of the text stands out from what's behind it, and none is covered."""
    assert page.on(selector, "it.textContent") == text, f"{selector} should say {text}"
    shown = page.pixels(selector)
    page.on(selector, "it.style = 'color: #f0f; fill: #f0f; z-index: 9; transition: none'")
    strokes = [at for at, pixel in enumerate(page.pixels(selector)) if pixel == (255, 0, 255)]
    page.on(selector, "it.style = 'color: transparent; fill: transparent; transition: none'")
    behind = page.pixels(selector)
    page.on(selector, "it.style = ''")
    assert strokes, f"{selector} isn't drawn"
    least = min(contrast(shown[at], behind[at]) for at in strokes)
    assert least >= 4.5, f"part of {selector} has a contrast of only {least:.1f}"
