#!/usr/bin/env python3
"""The animations and colors that only the browser's computed styles show."""
from chromium import Tab, run_tests

RUST = "rgb(255, 150, 115)"


def reduced_motion_stops_the_pulse_and_hides_the_thread_but_the_gears_turn(browser):
    for is_reduced in [True, False]:
        with Tab(browser, "Egg Timer", reduced_motion=is_reduced) as tab:
            tab.press("f")
            pulses = tab.on("#clutch", "it.getAnimations().some(it => it instanceof CSSAnimation)")
            has_thread = tab.on(".touching-thread", "it.checkVisibility()")
            assert pulses == has_thread == (not is_reduced), (is_reduced, pulses, has_thread)
            before = tab.on(".wheel", "it.getAttribute('transform')")
            tab.wait(500)
            assert tab.on(".wheel", "it.getAttribute('transform')") != before
            assert tab.text("#oiled") == "12 of 24", tab.text("#oiled")


def the_count_of_slips_turns_to_rust_once_it_is_over_par(browser):
    with Tab(browser, "Mantel Clock") as tab:
        tab.press("f")
        rusty = []
        for teeth in [6, 6, 1, 2, 2]:
            tab.reader_click("#clutch")
            tab.wait_for(f"slip {teeth} t")
            tab.press("f")
            if tab.style("#slips", "color") == RUST:
                rusty.append(tab.text("#slips"))
        assert rusty == ["4", "5"], rusty


run_tests(
    reduced_motion_stops_the_pulse_and_hides_the_thread_but_the_gears_turn,
    the_count_of_slips_turns_to_rust_once_it_is_over_par,
)
