#!/usr/bin/env python3
"""The clutch button under a mouse that has several buttons down."""
import random

from chromium import STOPPED, Tab, run_tests


def label(tab):
    return tab.on("#clutch", "it.ariaLabel")


def point_at_clutch(tab):
    tab.press("f")
    tab.point_at("#clutch")


def move(tab, step):
    """Takes a step such as "+left", which presses that button, or "-left", which lets it go."""
    (tab.mouse_down if step[0] == "+" else tab.mouse_up)(step[1:])


def a_left_click_is_one_tooth_with_another_button_down(browser):
    for other in ["right", "middle"]:
        for ending in [["-left", f"-{other}"], [f"-{other}", "-left"]]:
            with Tab(browser, "Egg Timer") as tab:
                point_at_clutch(tab)
                for step in [f"+{other}", "+left", *ending]:
                    move(tab, step)
                    assert label(tab) == "Hold to slip", (ending, step, label(tab))
                    tab.wait(45)
                tab.wait_for("It's slipping 1 tooth")
                tab.wait_for("Not a squeak!")
                assert tab.standing() == "Not a squeak!|1|24 of 24", tab.standing()


def another_button_alone_slips_nothing(browser):
    with Tab(browser, "Egg Timer") as tab:
        point_at_clutch(tab)
        for step in ["+right", "-right", "+middle", "-middle"]:
            move(tab, step)
            tab.wait(1000)
            assert tab.standing() == f"{STOPPED}|0|12 of 24", (step, tab.standing())


def letting_go_of_the_left_button_ends_the_slip(browser):
    with Tab(browser, "Alarm Clock") as tab:
        point_at_clutch(tab)
        move(tab, "+left")
        move(tab, "+right")
        tab.wait_for("Let go now to slip 2 teeth")
        move(tab, "-left")
        assert "It's slipping 2 teeth" in tab.text(".coach"), tab.text(".coach")
        tab.wait_for(STOPPED)
        assert tab.standing() == f"{STOPPED}|1|26 of 52", tab.standing()
        move(tab, "-right")
        tab.wait(1000)
        assert tab.standing() == f"{STOPPED}|1|26 of 52", tab.standing()
        tab.reader_click("#clutch")
        assert label(tab) == "Click to let go"


def the_clutch_is_held_from_a_left_press_on_it_until_that_is_let_go(browser):
    for seed in range(4):
        choose = random.Random(seed).choice
        with Tab(browser, "Carriage Clock") as tab:
            point_at_clutch(tab)
            is_on_clutch, should_hold, steps = True, False, []
            for _ in range(120):
                button = choose(["left", "left", "right", "middle", None, None])
                if button:
                    steps.append(("-" if button in tab.buttons else "+") + button)
                    move(tab, steps[-1])
                else:
                    is_on_clutch = not is_on_clutch
                    steps.append("on" if is_on_clutch else "off")
                    tab.point_at("#clutch" if is_on_clutch else ".rings")

                if button == "left":
                    should_hold = is_on_clutch and "left" in tab.buttons
                tab.wait(20)
                is_held = tab.on("#clutch", "it.classList.contains('held')")
                assert (is_held, label(tab)) == (should_hold, "Hold to slip"), (seed, is_held, steps)


def a_release_that_goes_unheard_ends_the_hold_at_the_next_move(browser):
    with Tab(browser, "Alarm Clock") as tab:
        point_at_clutch(tab)
        move(tab, "+left")
        tab.wait_for("Let go now to slip 2 teeth")
        tab.buttons.clear()
        tab.point_at(".rings")
        assert "It's slipping 2 teeth" in tab.text(".coach"), tab.text(".coach")


def a_double_click_on_next_clock_is_no_slip_with_another_button_down(browser):
    with Tab(browser, "Egg Timer") as tab:
        point_at_clutch(tab)
        for step in ["+left", "-left"]:
            move(tab, step)
        tab.wait_for("Not a squeak!")
        tab.point_at(".finish button")
        move(tab, "+middle")
        tab.wait(1000)
        for step in ["+left", "-left", "+left", "-left", "-middle"]:
            move(tab, step)
            tab.wait(50)
        tab.wait(2000)
        assert tab.text("h2, #slips") == "Pocket Watch|0", tab.text("h2, #slips")
        assert label(tab) == "Hold to slip"


def a_double_click_on_a_dialog_is_no_slip_with_another_button_down(browser):
    with Tab(browser, "Egg Timer") as tab:
        point_at_clutch(tab)
        tab.press("w")
        move(tab, "+middle")
        tab.wait(1000)
        move(tab, "+left")
        tab.reader_click("[aria-label=Close]")
        for step in ["-left", "-middle", "+left", "-left"]:
            move(tab, step)
            tab.wait(50)
        tab.wait(2000)
        assert tab.standing() == f"{STOPPED}|0|12 of 24", tab.standing()


def a_second_press_on_the_clutch_is_heard_at_once_with_another_button_down(browser):
    with Tab(browser, "Carriage Clock") as tab:
        point_at_clutch(tab)
        for step in ["+middle", "+left", "-left", "+left"]:
            move(tab, step)
            tab.wait(50)
        tab.wait_for("Let go now to slip 2 teeth")


run_tests(
    a_left_click_is_one_tooth_with_another_button_down,
    another_button_alone_slips_nothing,
    letting_go_of_the_left_button_ends_the_slip,
    the_clutch_is_held_from_a_left_press_on_it_until_that_is_let_go,
    a_release_that_goes_unheard_ends_the_hold_at_the_next_move,
    a_double_click_on_next_clock_is_no_slip_with_another_button_down,
    a_double_click_on_a_dialog_is_no_slip_with_another_button_down,
    a_second_press_on_the_clutch_is_heard_at_once_with_another_button_down,
)
