#!/usr/bin/env -S python3 -B
"""Checks that the page's marks can be told apart when the colors are forced."""
from helpers.chromium import first_visit

THEMES = {
    "the page's own colors": {"forced-colors": "none"},
    "forced light colors": {"forced-colors": "active", "prefers-color-scheme": "light"},
    "forced dark colors": {"forced-colors": "active", "prefers-color-scheme": "dark"},
}
CATALOG = ".tools button:last-child"

# The words that have each kind of line on their chunks, going by the styles that are in effect.
LINES = """list => {
  const shows = (style, edge, kind) =>
    style[edge + "Style"] == kind && style[edge + "Color"] != "rgba(0, 0, 0, 0)"
  const words = (part, is_drawn) => [...list.querySelectorAll(".word")]
    .filter(word => [null, "::before", "::after"].some(pseudo =>
      is_drawn(getComputedStyle(word.querySelector(part), pseudo))))
    .map(word => word.querySelector("strong").textContent).join(" ")
  return {
    ring: words(".chunks", it => shows(it, "borderLeft", "solid")),
    through: words(".chunks", it => shows(it, "borderTop", "solid") && !shows(it, "borderLeft", "solid")),
    dashes: words(".tag", it => shows(it, "outline", "dashed")),
  }
}"""


def only_a_circled_word_has_a_ring(tab):
    tab.click(CATALOG)
    lines = tab.on(".heads", LINES)
    assert lines == {"ring": "", "through": "", "dashes": ""}, lines

    tab.click("[aria-label='Circle DUCK']")
    tab.click("[aria-label='Cross out CRAB']")
    lines = tab.on(".heads", LINES)
    dimmed = "CLACK CLOCK CLUB CLUCK CRACK CROCK DAB DAWN DOCK DOWN DUB"
    assert lines == {"ring": "DUCK", "through": "CRAB", "dashes": dimmed}, lines


CHECKS = [only_a_circled_word_has_a_ring]

failures = 0
for theme, media in THEMES.items():
    for check in CHECKS:
        with first_visit({**media, "prefers-reduced-motion": "reduce"}) as tab:
            try:
                check(tab)
            except AssertionError as error:
                failures += 1
                print(f"{check.__name__}, in {theme}: {error}")
raise SystemExit(failures > 0)
