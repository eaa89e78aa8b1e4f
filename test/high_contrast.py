#!/usr/bin/env python3
"""The page in a light and a dark high-contrast theme, measured from pictures of it."""
import re

from chromium import Tab, run_tests


def in_each_theme(browser):
    for theme in ["light", "dark"]:
        with Tab(browser, "Astronomical Clock", high_contrast=theme) as tab:
            tab.press("f")
            tab.on("[aria-label=Hint]", "it.focus()")
            yield theme, tab


def luminance(color):
    red, green, blue = (
        part / 255 / 12.92 if part <= 10 else ((part / 255 + 0.055) / 1.055) ** 2.4 for part in color)
    return 0.2126 * red + 0.7152 * green + 0.0722 * blue


def contrast(tab, selector):
    """WCAG's ratio between an element and what's behind it, from pictures with and without it."""
    box = tab.box(selector)
    shown = tab.pixels(box)
    tab.on(selector, "it.style.visibility = 'hidden'")
    behind = tab.pixels(box)
    tab.on(selector, "it.style.visibility = ''")
    pairs = [sorted(luminance(color) + 0.05 for color in pair) for pair in set(zip(shown, behind))]
    return max(light / dark for dark, light in pairs)


def the_words_in_the_middle_of_the_chart_can_be_read(browser):
    for theme, tab in in_each_theme(browser):
        assert tab.text(".tally, .tally-label") == "1 of 16|families have oil"
        for words in [".tally", ".tally-label"]:
            assert contrast(tab, words) >= 4.5, (theme, words, contrast(tab, words))


# A theme changes what's behind a drawing, and leaves its colors alone. This picks one of each kind
# of word in the two drawings, and of each kind of line in the chart. The squeaks are only ornament.
MARK_DRAWN_PARTS = """
  [...document.querySelectorAll(".movement :not(.squeak) > text, .rings svg > :not(g), .cell text")]
    .map(it => it.dataset.kind = `${it.parentNode.classList} > ${it.tagName} ${it.classList}`)
"""


def every_word_and_line_that_is_drawn_stands_out(browser):
    faint, seen = [], set()
    for theme, tab in in_each_theme(browser):
        for is_held in [False, True]:
            if is_held:
                tab.reader_click("#clutch")
                tab.wait_for("Let go now")
            for kind in sorted(set(tab.run(MARK_DRAWN_PARTS))):
                part = f'[data-kind="{kind}"]'
                if (theme, kind) not in seen:
                    seen.add((theme, kind))
                    if contrast(tab, part) < (4.5 if "> text" in kind else 3):
                        faint.append((theme, kind, round(contrast(tab, part), 1)))
    assert ("light", " > path touching-thread") in seen and not faint, faint


def every_button_has_an_even_outline(browser):
    for theme, tab in in_each_theme(browser):
        widths = tab.run("""[...document.querySelectorAll("button")]
            .map(it => [it.textContent, getComputedStyle(it).borderWidth])""")
        odd = [(name, width) for name, width in widths if width not in ["1px", "2px"]]
        assert not odd, (theme, odd)


def each_mark_in_the_key_has_the_color_of_what_it_stands_for(browser):
    for theme, tab in in_each_theme(browser):
        # A slip puts oil on its way.
        tab.reader_click("#clutch")
        tab.wait_for("Let go now")
        tab.wait(1500)
        things = {"inner": ".inner-trim", "outer": ".outer-trim", "due": ".wedge.due .threads"}
        colors = {
            mark: tuple(map(int, re.findall(r"\d+", tab.style(thing, "stroke"))))
            for mark, thing in things.items()}
        for mark in things:
            pixels = tab.pixels(tab.box(f".key.{mark}"))
            found = [name for name, color in colors.items() if color in pixels]
            assert found == [mark], (theme, mark, found)


def the_clutch_button_has_an_outline_without_the_focus(browser):
    for theme, tab in in_each_theme(browser):
        assert not tab.on("#clutch", "it.matches(':focus')")
        assert tab.style("#clutch", "borderWidth") != "0px", theme


def skip_is_outlined_like_its_neighbor(browser):
    for theme, tab in in_each_theme(browser):
        skip, hint = (
            (tab.style(button, "borderWidth"), tab.box(button)["top"], tab.box(button)["bottom"])
            for button in ["#skip", "[aria-label=Hint]"])
        assert skip == hint, (theme, skip, hint)


run_tests(
    the_words_in_the_middle_of_the_chart_can_be_read,
    every_word_and_line_that_is_drawn_stands_out,
    every_button_has_an_even_outline,
    each_mark_in_the_key_has_the_color_of_what_it_stands_for,
    the_clutch_button_has_an_outline_without_the_focus,
    skip_is_outlined_like_its_neighbor,
)
