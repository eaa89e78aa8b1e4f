#!/usr/bin/env python3
"""The toolbar's keys with Caps Lock on, and on keyboards that aren't laid out for the US."""
import random

from chromium import SPREADING, STOPPED, Tab, run_tests


def russian_letters_go_by_their_place(browser):
    with Tab(browser, "Cuckoo Clock") as tab:
        tab.press("а", "KeyF")
        assert tab.standing() == f"{STOPPED}|0|33 of 66", tab.standing()
        tab.press("р", "KeyH")
        assert tab.text(".coach p").startswith("Try a slip of 1 tooth."), tab.text(".coach p")
        tab.press("к", "KeyR")
        assert tab.standing() == f"{SPREADING}|0|1 of 66", tab.standing()
        tab.press("?", "Digit7")
        assert tab.text("dialog h2") == "How to play"
        tab.press("а", "KeyF")
        assert tab.standing() == f"{SPREADING}|0|1 of 66", tab.standing()


def dvorak_letters_go_by_what_they_type(browser):
    with Tab(browser, "Cuckoo Clock") as tab:
        tab.press("u", "KeyF")
        assert tab.standing() == f"{SPREADING}|0|1 of 66", tab.standing()
        tab.press("f", "KeyY")
        assert tab.standing() == f"{STOPPED}|0|33 of 66", tab.standing()


# Cyrillic, Greek, Hebrew, Arabic, Armenian, Georgian, Thai, Devanagari and Hangul, and then the
# signs that Thai and Hindi keyboards have in H's and F's places.
OTHER_LETTERS = list("аАїφςכبֆფดकㄹ") + ["\u0e49", "\u093f"]
OTHER_KEYS = list("fFhrcwsuéşıßơ'?.7؟№٣") + ["\u0301", "Dead", "F2"]
PLACES = {f"Key{letter}": (letter.lower(), letter) for letter in "FHRCWSU"} | {"Slash": ("/", "?")}
ALT, CTRL, META, SHIFT = 1, 2, 4, 8


def f_skips_with_caps_lock_on_but_not_with_a_modifier(browser):
    with Tab(browser, "Cuckoo Clock") as tab:
        for key, modifiers in [("F", SHIFT), ("f", CTRL), ("f", ALT)]:
            tab.press(key, modifiers=modifiers)
            assert tab.standing() == f"{SPREADING}|0|1 of 66", (modifiers, tab.standing())
        tab.press("F")
        assert tab.standing() == f"{STOPPED}|0|33 of 66", tab.standing()


def effects(tab, key, code, is_behind_dialog, **how):
    """What a key changes, once while the oil is spreading and once when it has stopped."""
    def look():
        return tab.text(".coach, #oiled, dialog h2"), tab.on("[aria-label=Sound]", "it.ariaPressed")

    changes = []
    for has_stopped in [False, True]:
        tab.press("r")
        if has_stopped:
            tab.press("f")
        if is_behind_dialog:
            tab.press("?", "Slash")
        text, sound = look()
        tab.press(key, code, **how)
        new_text, new_sound = look()
        changes.append((new_text if new_text != text else None, new_sound != sound))
        if tab.text("dialog h2"):
            tab.reader_click("[aria-label=Close]")
    return changes


def a_letter_that_is_not_latin_does_what_a_us_key_in_its_place_does(browser):
    choose = random.Random(0).choice
    plain = [(key, choose(list(PLACES)[:6]), 0, False, False) for key in OTHER_LETTERS]
    plain += [("ж", code, modifiers, False, False) for code in PLACES for modifiers in [0, SHIFT]]
    blocked = [
        (choose(OTHER_LETTERS), choose(list(PLACES)), *how) for how in 2 * [
            (ALT, False, False), (CTRL, False, False), (META, False, False),
            (0, True, False), (0, False, True)]]
    with Tab(browser, "Cuckoo Clock") as tab:
        for key, code, modifiers, repeats, is_behind_dialog in plain + blocked:
            how = {"is_behind_dialog": is_behind_dialog, "modifiers": modifiers, "autoRepeat": repeats}
            us_key = PLACES[code][modifiers == SHIFT]
            assert effects(tab, key, code, **how) == effects(tab, us_key, code, **how), (key, code, how)


def any_other_key_does_the_same_in_any_place(browser):
    choose = random.Random(0).choice
    with Tab(browser, "Cuckoo Clock") as tab:
        for key in OTHER_KEYS:
            code = choose(list(PLACES)[:6])
            assert effects(tab, key, code, False) == effects(tab, key, "KeyQ", False), (key, code)


run_tests(
    russian_letters_go_by_their_place,
    dvorak_letters_go_by_what_they_type,
    f_skips_with_caps_lock_on_but_not_with_a_modifier,
    a_letter_that_is_not_latin_does_what_a_us_key_in_its_place_does,
    any_other_key_does_the_same_in_any_place,
)
