#!/usr/bin/env python3
"""The narrowest windows on a desktop, where a scroll bar takes some of the width."""
import re

from chromium import Tab, run_tests

SIZES = [(width, height) for width in [320, 335] for height in [454, 513, 529, 553, 640]]
PLACES = """[
  ...document.querySelectorAll("#skip, .movement, .chart, .coach, .worn, .choice, .clutch, .finish button")
].map(it => it.getBoundingClientRect().toJSON())"""


def misfits(tab, button_tops):
    """The sizes at which something is out of view, or the button isn't where it first was."""
    found = []
    for width, height in SIZES:
        tab.resize(width, height)
        tab.run("scrollTo(0, 0), document.getAnimations().forEach(it => it.cancel())")
        room = tab.on("html", "it.clientWidth")
        top = tab.box(".clutch, .finish button")["top"]
        if (any(box["right"] > room or box["bottom"] > height for box in tab.run(PLACES))
                or tab.on("html", "it.scrollWidth") > room
                or button_tops.setdefault((width, height), top) != top):
            found.append((width, height))
    return found


def all_that_play_needs_is_in_view_until_the_win(browser):
    for clock in ["Egg Timer", "Orrery", "Astronomical Clock"]:
        with Tab(browser, clock) as tab:
            button_tops = {}
            while not (found := misfits(tab, button_tops)) and not tab.text(".finish"):
                if tab.text(".coach.stopped"):
                    tab.press("h")
                    teeth, letter = re.search(r"(\d+) t\w+(?: on clutch (.))?", tab.text(".coach p")).groups()
                    if letter:
                        tab.reader_click(f"#choose-{letter}")
                    tab.reader_click("#clutch")
                    tab.wait_for(f"slip {teeth} t")
                else:
                    tab.press("f")
            assert not found, (clock, tab.text(".coach"), found)


run_tests(all_that_play_needs_is_in_view_until_the_win)
