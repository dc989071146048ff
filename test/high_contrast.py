#!/usr/bin/env -S python3 -B
"""Checks that the page's marks can be told apart when the colors are forced."""
from helpers.chromium import first_visit

THEMES = {
    "the page's own colors": {"forced-colors": "none"},
    "forced light colors": {"forced-colors": "active", "prefers-color-scheme": "light"},
    "forced dark colors": {"forced-colors": "active", "prefers-color-scheme": "dark"},
}
CATALOG = ".tools button:last-child"
CLEAR_MARKS = ".actions button:last-child"

# The words that have each kind of line on their chunks, going by the styles that are in effect.
LINES = """list => {
  const shows = (style, edge, kind) =>
    style[edge + "Style"] == kind && style[edge + "Color"] != "rgba(0, 0, 0, 0)"
  const words = (part, is_drawn) => [...list.querySelectorAll(".word")]
    .filter(word => [null, "::before", "::after"].some(pseudo =>
      is_drawn(getComputedStyle(word.querySelector(part), pseudo))))
    .map(word => word.querySelector("strong").textContent).join(" ")
  return {
    ring: words(".chunks", it => shows(it, "borderLeft", "solid")),
    through: words(".chunks", it => shows(it, "borderTop", "solid") && !shows(it, "borderLeft", "solid")),
    dashes: words(".tag", it => shows(it, "outline", "dashed")),
  }
}"""


def only_a_circled_word_has_a_ring(tab):
    tab.click(CATALOG)
    lines = tab.on(".heads", LINES)
    assert lines == {"ring": "", "through": "", "dashes": ""}, lines

    tab.click("[aria-label='Circle DUCK']")
    tab.click("[aria-label='Cross out CRAB']")
    lines = tab.on(".heads", LINES)
    dimmed = "CLACK CLOCK CLUB CLUCK CRACK CROCK DAB DAWN DOCK DOWN DUB"
    assert lines == {"ring": "DUCK", "through": "CRAB", "dashes": dimmed}, lines


def every_state_of_a_word_looks_different(tab):
    """This compares pictures, so it holds however the states are drawn."""
    tab.click(CATALOG)
    for word, rival in [("DUCK", "DAWN"), ("CLOWN", "CROWN"), ("CRAB", "CLUB")]:
        chunks = f".word:has(#state-{word.lower()}) .chunks"
        states = {
            "plain": [],
            "circled": [f"Circle {word}"],
            "crossed": [f"Cross out {word}"],
            "dimmed": [f"Circle {rival}"],
            "crossed and dimmed": [f"Cross out {word}", f"Circle {rival}"],
        }
        seen, place = {}, tab.box(chunks)
        for state, buttons in states.items():
            for button in buttons:
                tab.click(f"[aria-label='{button}']")
            picture = tab.picture(chunks)
            for other, earlier in seen.items():
                changed = sum(abs(a - b) > 48 for a, b in zip(picture, earlier))
                assert changed >= 40, f"{word} looks the same {other} and {state}"
            seen[state] = picture
            assert tab.box(chunks) == place, f"{word} moves when it's {state}"
            tab.click(CLEAR_MARKS)


def the_skeleton_under_a_dragged_bone_stands_out(tab):
    look = """it => {
      const style = getComputedStyle(it, "::before")
      return [style.borderTopWidth, style.borderTopColor]
    }"""
    tab.mouse("Pressed", "[aria-label='head CL']")
    tab.mouse("Moved", "[aria-label='head D']")
    target, other = (tab.on(f"{it} .skeleton-row", look) for it in [".is-target", "#plinth-1"])
    assert target != other, "its alcove has the same outline as the others"


CHECKS = [
    only_a_circled_word_has_a_ring,
    every_state_of_a_word_looks_different,
    the_skeleton_under_a_dragged_bone_stands_out,
]

failures = 0
for theme, media in THEMES.items():
    for check in CHECKS:
        with first_visit({**media, "prefers-reduced-motion": "reduce"}) as tab:
            try:
                check(tab)
            except AssertionError as error:
                failures += 1
                print(f"{check.__name__}, in {theme}: {error}")
raise SystemExit(failures > 0)
