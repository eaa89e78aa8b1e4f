#!/usr/bin/env python3
"""The toolbar's keys on keyboards that aren't laid out for the US."""
from chromium import Tab, run_tests

SPREADING = "The oil is spreading."
STOPPED = "The oil has stopped spreading."


def standing(tab):
    return tab.text(".coach strong, #oiled")


def russian_letters_go_by_their_place(browser):
    with Tab(browser, "Cuckoo Clock") as tab:
        tab.press("а", "KeyF")
        assert standing(tab) == f"{STOPPED}|33 of 66", standing(tab)
        tab.press("р", "KeyH")
        assert tab.text(".coach p").startswith("Try a slip of 1 tooth."), tab.text(".coach p")
        tab.press("к", "KeyR")
        assert standing(tab) == f"{SPREADING}|1 of 66", standing(tab)
        tab.press("?", "Digit7")
        assert tab.text("dialog h2") == "How to play"
        tab.press("а", "KeyF")
        assert standing(tab) == f"{SPREADING}|1 of 66", standing(tab)


def dvorak_letters_go_by_what_they_type(browser):
    with Tab(browser, "Cuckoo Clock") as tab:
        tab.press("u", "KeyF")
        assert standing(tab) == f"{SPREADING}|1 of 66", standing(tab)
        tab.press("f", "KeyY")
        assert standing(tab) == f"{STOPPED}|33 of 66", standing(tab)


run_tests(russian_letters_go_by_their_place, dvorak_letters_go_by_what_they_type)
