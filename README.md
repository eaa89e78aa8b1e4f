# One Drop of Oil

One Drop of Oil is a puzzle inside a squeaking clock. One gear tooth is oiled, and it oils every tooth it touches. But gears whose tooth counts share a factor keep meeting in the same pairs, so the oil gets stuck. You hold a clutch to pull one gear away, let its neighbor slip ahead, and let go to mesh them again. The aim is to oil every tooth, and the fewest slips that can do it are the clock's par.

There are eighteen clocks, and a workshop for cutting your own. The game is a web page, written in Stet.

## Running it and playing it

    stet run --watch    # Serves the game on port 8080.
    stet release        # Writes the site to site/dist.

A first game opens on the Egg Timer, which has gears of 14 and 10 teeth and a par of 1.

1. Press F to skip the wait. The oil stops at 12 of the 24 teeth, and the advice says:

   > **The oil has stopped spreading.** A full cycle would reach none of the 12 dry teeth. Time to slip the clutch.

   The ring chart shows why. The teeth in one wedge are a family, and meet only each other. Just 1 of the 2 families has oil.

2. Hold Space. The blue gear pulls away, its neighbor slips a tooth, and both wedges turn green.

   > **The clutch is out.** Let go now to slip 1 tooth, and the oil will reach every tooth.

3. Let go within a second, before another tooth slips by, and press F again.

   > **Not a squeak!** You oiled every tooth in 1 slip. It can't be done in fewer.

The button that says "Hold to slip" does what Space does, and Skip does what F does. Once the oil has stopped, H gives a hint. Press ? for the instructions and the other keys. Your best scores stay in your browser.

Some later clocks have a worn clutch, which limits the length of a slip. The last six have two or three clutches, lettered A, B and C, each on its own end gear and with its own limits. Choose one by its button, by clicking its gear, or by Left and Right. B and C may be pinned, which makes them good for one slip.

## What's proved

`stet prove` proves the rules below. The proofs cover the game and not the page around it. They say nothing of how long an answer takes, or that one always comes.

**Gears always mesh again on a whole tooth.** Unless a gear is all the way out, it's a whole number of teeth behind the first gear. Each move starts where the last one ended, so no gear jumps into place. Between moves, the positions given for drawing are the ones that the rules count.

**Oil passes only between teeth that touch.** A game starts with one oily tooth, and no tooth loses its oil. A dry tooth is oiled when it's brought against an oily one, and only then. A lifted gear touches nothing.

**The oil counts as stopped only when a full cycle would reach no dry tooth.** It's stopped exactly when every clutch is in, some tooth is dry, and no two gears bring an oily tooth against a dry one in a full cycle. No amount of waiting would then oil another tooth. Until then, a train in mesh oils another tooth within 48 × 48 teeth of turning, so the oil does come to rest.

**Families are the teeth that will meet.** Until the next slip, a tooth of a clutch's gear meets one of its neighbor's exactly if they're of one family.

**A gear lifts only after a press.** Every lift needs a press of its own. A new press while the gear is in does lift it, unless the last tooth has been oiled by then. A press counts as used up, which ends a screen reader's hold, just when its slip starts to drop or the clock is won before the gear lifts. The compiler also checks that nothing on the page can press the clutch but its button and the code for Space.

**Only the chosen gear lifts, and a pinned one at most once.** No gear is ever out but the chosen clutch's, which is an end gear. A pinned clutch is spent as its gear goes back in, and A is then chosen. A spent clutch is never the chosen one, and a clock whose A is pinned doesn't build.

**Choosing changes nothing but the choice.** It takes effect unless that clutch is spent, or a press has been made and its gear isn't yet back in mesh.

**A slip is counted and measured truly.** One is counted each time that a gear goes back in, and at no other time. Its length is the teeth that went by, and is one that its clutch allows. Once it's let go, and unless it's pressed again, the gear drops at the first tooth that the clutch allows, which is the length worked out for the advice. If it's held, it drops only at a worn clutch's last tooth. Every clutch slips at least one tooth and allows at least two lengths, or its clock doesn't build.

**The pause in which to let go is set to at least 300 ms.** A clock with a shorter one doesn't build, and no pace shortens it below that.

**The forecast comes true.** The forecast is the number that's worked out for the advice, of how many teeth the oil will reach. Time alone changes it only when the gear is held out for another tooth. Whenever the oil is at rest, and no press is waiting to lift a gear, the oil is on exactly that many teeth.

**A skip ends on the forecast, and costs nothing.** From any instant, it leaves the oil stopped or the clock won, on exactly the forecast's number of teeth. If that was so already, it changes nothing. It keeps the clock and the earlier slips, and counts no slip that the player hadn't pressed for. A slip that's under way is counted, at the length worked out for the advice. So is a waiting press, if the skip doesn't win. With no slip under way or waiting, the same clutch stays chosen.

**It can't be done in fewer than par.** For any train and clutches, no game is won in fewer slips, whichever clutches its player chooses, and whenever they press and let go. There's also a plan of just that many slips, which oils every tooth if each slip waits for the oil to stop.

**A hint's plan finishes the clock.** A hint names the first slip of a plan that oils every tooth if each slip waits for the oil to stop. The plan keeps to each clutch's limits, uses no spent pin and uses no other twice. There's always such a plan, since A alone can finish. That it's the shortest, as "the best from here" says, is proved on the simpler model of the gears in circuits.stet.

## What's only tested

`stet test --scripts` runs the tests, some of which need Chromium. They cover these things, and none of them is proved:

- The page draws, says and saves the right things, and follows keys, pointers, time and the window's size by the rules in the next section.
- The drawn gears keep to whole teeth, pass oil only where they touch, and don't overlap.
- The chart draws each family in its own wedge, in the right color.
- A held train really pauses at each length that its clutch allows, except a worn clutch's last.
- A skip leaves the gears and everything else just as waiting would, and a win by skipping is saved.
- The page tells the planner which pins are spent, and the real gears allow nothing shorter than a hint. On the clocks, that search slips only when the oil is at rest. Slips at any instant are tried on small trains.
- A game with the sound on runs without an error, though no test listens to it.

The Python scripts in test/ drive the built site for what a page test can't do, such as hold two mouse buttons. slow/plant_mistakes.py checks the checks: it plants mistakes one at a time in a copy of the project, and fails if one isn't caught. It takes over half an hour.

## The other rules

### Slips and the advice

- The teeth have some play, so a tooth touches only the one that it pushes or that pushes it. Oil passes both ways.
- A hold is one slip however long it lasts, and the shortest tap slips one tooth. A new press before the gear starts to drop carries on the same slip, and one as it drops works the same clutch again, unless that one is pinned.
- A worn clutch lets a least number of teeth by, and may drop back by itself. Its clock says so.
- A slip counts even if the last tooth is oiled while the clutch is out.
- A press waits up to a tooth's turn before its gear lifts, and the forecast counts its slip from the press.
- The advice says "Let go now" only while that would end the slip. After that, it says how far the gear is slipping.
- While the blue gear has no oil, the advice says that it's too soon, even during a slip. That slip is still made and counted.

### Clutches, hints and scores

- The first twelve clocks and the workshop have one clutch, on an end gear, and no letters or choosing. On the others, A is chosen at the start, and the score, par and hints reckon with all the clutches.
- A choice that's made while a gear is out isn't kept for later. A key that's still down after its gear is back in mesh doesn't stop choosing.
- A hint doesn't choose its clutch for you. Where a best plan uses several, it names the earliest letter first. A line never breaks between "clutch" and the letter.
- Hints and the slow pace cost nothing, and every clock is open from the start. The page opens on the first clock that has no score, or on the Egg Timer if they all have one.
- Start over doesn't ask, and keeps the train, the pace and the sound. A reload loses those and the game in progress.
- A saved score that can be read is never lost because another can't.

### Skip

- Skip works whenever the advice gives a forecast, and is disabled once the oil has stopped or the clock is won. It leaves the pace as it was.
- During a slip, it lets go of the clutch, and a key or a pointer that's still down has to press again.
- A tap on Skip does just what F does, whatever other fingers are down. A finger that's canceled or slides off skips nothing, even if it comes back, and a swipe that starts there doesn't scroll the page.

### Keys and pointers

- During play, Space works the clutch wherever the focus is, and Enter presses the button that has the focus. The clutch is held until the last key or pointer lets go, a dialog opens or the player leaves the window.
- F, Left and Right act once however long they're held, and do nothing behind a dialog.
- A key that types a letter that isn't Latin goes by its place on a US keyboard. A vowel sign or a tone mark, as in Hindi or Thai, counts as a letter. Any other key goes by what it types.
- Only a mouse's left button works the clutch, from its press on the clutch button until its release, whatever the other buttons do.
- For half a second after a press on something that was in its place, such as Next clock or a dialog, the clutch button takes no pointer's press.
- Buttons other than Skip and the clutch's take a tap only from a lone finger.

### A screen reader's clicks

- A click that's no part of a key's or a pointer's press takes hold of the clutch, and the next lets go, so clicks can make any slip that a hold can. Shift+Enter makes such a click too.
- That hold also ends when a worn clutch drops, the clock is won or started again, a dialog opens or the player leaves the window. A key or a pointer that presses meanwhile takes it over, and a click does nothing while one of those is down.
- A click is taken for part of a pointer's press if it's the first since the pointer let go, and comes within half a second and a fingertip's width of that. None is expected from a finger that slid further than that, or was canceled.

### Windows and themes

- In any window that's at least 320 by 454, or 568 by 320, the gears, the chart, the advice, Skip, the clutch button, and each clutch's limits and its own button are in view with no scrolling. Play never moves the clutch button.
- On a short screen, the clock's story is below the edge, and is reached by scrolling. In a window that's under 560 wide and at most 512 tall, so are the score and the pace, and the chart has no caption. Under 368 wide, it has none up to 528 tall.
- The clutches' buttons are under the gears, or beside the chart on an upright screen. On a phone, a lettered gear shows its letter in place of its count of teeth.
- Skip is in the toolbar, and keeps its label at every width. On a narrow phone, the game's name takes two lines to leave room for it.
- In a high-contrast theme, light or dark, the chart and its key keep their own colors on a dark ground, and every button has an outline. Words in the chart and on the gears have a contrast of at least 4.5 to 1, and the chart's rings and bright thread at least 3 to 1.
- If the browser asks for reduced motion, the clutch button doesn't pulse and the chart has no bright thread, but the gears still turn.

## Known limits

- Stet's pages are experimental, and the game has been tried only in Chromium. Touches, screen readers, keyboard layouts and high-contrast themes were simulated, and no input method has been tried.
- A screen reader that sends a pointer's press with its click is taken for a mouse, so its clicks make only the shortest slip.
- In windows smaller than those above, the clutch button can move or be out of view.
- If the saved text can't be read at all, the game starts with no scores and doesn't say so. The text is kept under `records.unread`, but the page never offers it.
- A browser that's killed within seconds of a win can lose that score.
- At 375 by 553, the notice that a score couldn't be saved covers Next clock until it's dismissed.
- In a light high-contrast theme, the ornamental "eek" by the gears is faint.
- Skip's speed was measured only by hand. The longest waits that were found in the workshop, of about a thousand turns, are skipped and drawn in about 0.2 seconds.

## The code

These modules are in site/src. A module's tests and styles are beside it, under the same name.

| Modules | What they have |
|-|-|
| train, cycle, clutches, game | The rules for gears and oil, stopped oil, the clutches' limits and pins, and play |
| families, circuits, planner | Which teeth will meet, how far the oil will reach, and the fewest slips |
| waiting | The forecast, and skipping to it |
| settling, plans | The lemmas that prove the forecast and par |
| clocks, layout, plane, timing | The eighteen clocks, their geometry and their speed |
| play, records, sound | The page's state, the saved scores and the noises |
| clutch_button, double_clicks, taps, keyboard, events | What counts as a press, a tap or a key, and what the browser says of each |
| movement, scenery, chart | The drawings |
| app, chooser, coach, controls, toolbar, overlays, shelf, workshop, help | The other views |

The tests in skip, screen_reader and windows each cover several modules, and player, gestures and samples have the helpers that tests share. site/style.css has the colors and the frame. site/windows.css lists the layouts, and has every style that depends on the window's size.

The page uses Stet's look, icons, dialog, shortcuts and list_keys. It leaves out toasts, since the announcement has to stay for as long as it's true, and tabs, since the shelf is a grid of pictures and the clutches have no panels. It leaves out tooltips, since the buttons show their labels except on narrow screens. The clutch's keys don't go through shortcuts, which doesn't hear a key being let go.
