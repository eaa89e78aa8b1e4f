#!/usr/bin/env python3
"""Plants mistakes one at a time in a copy of the project, and sees that each is caught.

Run it from the project's top. Give it words to plant only the mistakes whose names have one.
"""
import os
import shutil
import subprocess
import sys
import tempfile
from pathlib import Path

# Each has a name, a module, the text to change, what to change it to, and what has to catch it:
# "check", "prove", one file of tests, or a script in test/.
MISTAKES = [
    # Slips, and a clutch's limits.
    ("a clutch may have no choice of length", "clutches", "least < limit", "least <= limit", "prove"),
    ("a game starts with a lift due", "game",
     "is_lift_due: Bool = false", "is_lift_due: Bool = true", "prove"),
    ("a lift doesn't use its press up", "game",
     "replace(edit @is_lift_due, false)", "@is_lift_due", "prove"),
    ("a slip is recorded a tooth too long", "game",
     "replace(edit @slip, 0) })", "replace(edit @slip, 0) + 1 })", "prove"),
    ("a worn clutch drops early", "game",
     "@slip >= @limits().least", "@slip + 1 >= @limits().least", "prove"),
    ("a worn clutch drops late", "game",
     "@slip == @limits().most", "@slip - 1 == @limits().most", "prove"),
    ("a clutch doesn't wait at its first tooth", "game",
     "@slip < @limits().least", "@slip <= @limits().least", "prove"),
    ("a lifted clutch isn't reported", "game", "return :lifted", "return :spreading", "prove"),

    # The time to let go.
    ("a clock's pause is a tenth as long", "clocks", "poise_ms: 340.0", "poise_ms: 34.0", "check"),
    ("Fast shortens the pause", "timing", "45.0         | 1.0", "45.0         | 0.8", "prove"),
    ("a pause is skipped", "timing", "or game.is_stuck()", "or game.train.slipped.sum() == 7", "timing"),

    # Choosing a clutch, and pins.
    ("a clutch can be chosen between a press and the lift", "game",
     "{ @beat == :turning and not @is_lift_due }", "{ @beat == :turning }", "prove"),
    ("a spent clutch can be chosen", "game",
     "if @can_choose() and not @is_spent(clutch) {", "if @can_choose() {", "prove"),
    ("any slip goes back to A", "game",
     "if @clutches[@chosen].is_pinned {", "if @chosen > 0 {", "prove"),
    ("Left and Right stop at a spent clutch", "chooser", "not play.spent[i]", "i < 3", "chooser"),

    # The forecast.
    ("the forecast forgets a branch", "circuits",
     "offsets[contact.pusher.gear]", "offsets[gear - 1]", "circuits"),
    ("the forecast forgets the fifth gear", "circuits",
     "for gear in gears {", "for gear in gears[..min(gears.size, 4)] {", "circuits"),
    ("the forecast forgets a press as the gear drops", "waiting",
     "  if game.is_lift_due and game.beat == :dropping { game.finish_beat() }\n", "", "prove"),
    ("the page's forecast forgets the teeth still to slip", "play",
     "final_reach(@forecast_train)", "final_reach(@train)", "coach"),
    ("the page's forecast forgets a waiting press", "play",
     "waiting.train_with_waiting_press(@game)", "@game.train_without_waiting_press()", "skip"),

    # Par and hints.
    ("the planner never repeats a length", "planner",
     "options[at..].filter", "options[at + 1..].filter", "prove"),
    ("the planner tries no slip over 12", "planner",
     "limits.least + round - 1", "limits.least + 11", "planner"),
    ("a plan uses a pin twice", "planner",
     "is_pinned = clutches[slip.clutch].is_pinned", "is_pinned = false", "prove"),
    ("par forgets the worn clutch", "clocks",
     "planner.par(@gears(), @clutches)", "planner.par(@gears(), [Limits {}])", "prove"),
    ("par is one too low", "clocks",
     "planner.par(@gears(), @clutches)", "planner.par(@gears(), @clutches) - 1", "prove"),
    ("a hint forgets the worn clutch", "play",
     "(@train, @game.clutches,", "(@train, clocks.all[0].clutches,", "coach"),
    ("a hint forgets the spent pins", "play", "@game.clutches, @game.slips)", "@game.clutches, [])", "chooser"),

    # The advice's words.
    ("one over par is called the fewest", "coach", "slips == par", "slips <= par + 1", "coach"),
    ("the advice says to let go of a dropping gear", "coach",
     " and play.game.beat != :dropping", "", "coach"),
    ("it's too soon only for the last gear", "coach",
     "is_dry(play.clutch_gear)", "is_dry(play.wheels.size - 1)", "chooser"),

    # Skip, and taps on it.
    ("Skip does nothing during a slip", "waiting",
     "status is :spreading | :lifted", "status is :spreading", "prove"),
    ("Skip keeps hold of the clutch", "waiting", "  game.release()\n", "", "prove"),
    ("Skip turns a tooth further than waiting", "waiting",
     "  proof oil_rests_at_its_reach(game)", "  game.finish_beat()", "waiting"),
    ("Skip lets go once the oil has stopped", "play", "  if not @can_skip { return }\n", "", "skip"),
    ("Skip changes the pace", "play",
     "waiting.skip(edit @game)", "waiting.skip(edit @game); @pace = :fast", "skip"),
    ("Skip waits for a click", "toolbar", "@taps.hear(event) {", "@taps.hear(event) and play.slip_count > 9 {", "taps"),
    ("a finger that comes back to Skip taps it", "taps",
     "= had_stayed and is_on_button }", "= is_on_button }", "taps"),

    # Pointers and keys on the clutch.
    ("closing a dialog presses the clutch", "play",
     "resume() { @is_paused = false }", "resume() { @is_paused = false; click() }", "check"),
    ("a new game keeps the last one's fingers", "play",
     "@beat_part = 0.0\n  @holders = Set<Holder>()", "@beat_part = 0.0", "clutch_button"),
    ("the click that ends a hold is a second slip", "clutch_button",
     "@last_release = event", "@last_release = none", "clutch_button"),
    ("a left press off the clutch button holds it", "clutch_button",
     "event.client_y) => :pressed", "event.client_y) or event.x > -9999.0 => :pressed", "mouse.py"),
    ("a second mouse button's press isn't followed", "clutch_button",
     "    follow(event)\n", "    if event.pen { follow(event) }\n", "mouse.py"),
    ("a release that goes unheard leaves the clutch held", "clutch_button",
     '"lostpointercapture" if', '"gotpointercapture" if', "mouse.py"),

    # Double clicks.
    ("a double click on a dialog is a slip", "overlays",
     "{double_clicks.note(event)}", "{if event.pen { double_clicks.note(event) }}", "double_clicks"),
    ("a double click with another mouse button down is a slip", "double_clicks",
     "if events.is_other_button_down(event.handle) {", "if event.pen {", "mouse.py"),
    ("a second press on the clutch button is taken for a double click", "double_clicks",
     '"#clutch"', '"#skip"', "mouse.py"),

    # A screen reader's clicks.
    ("a screen reader's click does nothing", "clutch_button",
     "play.click()", "if event.click_count == 0 { play.click() }", "screen_reader"),
    ("a click with a count of 0 does nothing", "clutch_button",
     "play.click()", "if event.click_count > 0 { play.click() }", "screen_reader"),
    ("a pointer's release swallows two clicks", "clutch_button",
     "@last_release.take()", "@last_release", "screen_reader"),
    ("a click's hold outlasts a worn clutch", "play",
     "if @game.is_press_spent() {", "if @game.is_press_spent() and @is_paused {", "screen_reader"),
    ("a click's hold ends before the gear lifts", "game",
     "{ not @is_lift_due and @beat is", "{ @beat is", "prove"),
    ("a click's hold isn't taken over", "play", "  @holders.swap_remove(:click)\n", "", "screen_reader"),

    # The toolbar's keys.
    ("a shortcut's key repeats", "toolbar", "if event.repeat {", "if event.repeat and event.alt {", "toolbar"),
    ("an accented Latin letter goes by its place", "keyboard", r"\p{sc=Latin}", "a-zA-Z", "keyboards.py"),

    # Saved scores.
    ("a bad score spoils the rest", "records", ", from_text: read_records", "", "records"),

    # The chart.
    ("the chart has one wedge", "families",
     ".gcd(train.gears[train.gears[gear].driver].teeth)", ".gcd(1)", "prove"),
    ("a wedge turns gold a tooth early", "families",
     "oily < teeth.size", "oily + 1 < teeth.size", "families"),
    ("the chart leaves out threads", "chart",
     "outer_cell in 0..", "outer_cell in 1..", "chart"),
    ("the chart keeps to A's slips", "chart",
     "neighbor_lead(play.train, @inner.gear)", "neighbor_lead(play.train, min(@inner.gear, 2))", "chart"),

    # The drawn gears.
    ("all the gears are drawn a tooth ahead", "game",
     "i128(@train.turned - ", "i128(@train.turned + 1 - ", "prove"),
    ("the third gear is drawn turning the wrong way", "layout",
     "spin = -driver.spin", "spin = -1.0", "movement"),
    ("a middle gear is drawn stopping with the clutch", "movement",
     "play.poses[gear]", "play.poses[if gear > 0 { play.clutch_gear } else { 0 }]", "movement"),
    ("a third gear is drawn a whole tooth ahead", "movement",
     "F64(pose.turned % (", "F64((pose.turned + gear / 2 * whole) % (", "movement"),
    ("the clutch gear is always pulled to the right", "movement",
     "toward(wheel.bearing, @lift)", "toward(0.0, @lift)", "movement"),
    ("teeth are drawn too thin to touch", "layout",
     "polar(radius, @flank_angle(radius))", "polar(radius, 0.0)", "movement"),
]


def stet(project, *arguments):
    return subprocess.run(["stet", *arguments], cwd=project, capture_output=True).returncode == 0


def passes(project, check):
    if check in ("check", "prove"):
        return stet(project, check)
    if check.endswith(".py"):
        site = {**os.environ, "SITE": "site/tmp/site"}
        return stet(project, "build", "--dev") and subprocess.run(
            [f"test/{check}"], cwd=project, env=site, capture_output=True).returncode == 0
    return stet(project, "test", "--thorough", f"site/src/{check}.tests")


def plant(project, module, right, wrong, check):
    file = project / f"site/src/{module}.stet"
    source = file.read_text()
    if source.count(right) != 1:
        return "OUT OF DATE"
    file.write_text(source.replace(right, wrong))
    try:
        if check != "check" and not stet(project, "check"):
            return "DOESN'T COMPILE"
        return "MISSED" if passes(project, check) else "caught"
    finally:
        file.write_text(source)


def main():
    chosen = [row for row in MISTAKES if any(word in row[0] for word in sys.argv[1:] or [""])]
    with tempfile.TemporaryDirectory() as folder:
        project = Path(folder)
        for name in subprocess.check_output(["git", "ls-files"], text=True).splitlines():
            (project / name).parent.mkdir(parents=True, exist_ok=True)
            shutil.copy(name, project / name)

        for check in sorted({row[-1] for row in chosen}):
            if not passes(project, check):
                sys.exit(f"{check} fails with no mistake planted")

        verdicts = []
        for name, *mistake in chosen:
            verdicts.append(plant(project, *mistake))
            print(f"{verdicts[-1]}: {name}", flush=True)

    sys.exit(set(verdicts) != {"caught"})


main()
