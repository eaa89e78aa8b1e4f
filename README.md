# One Drop of Oil

A puzzle inside a squeaking clock. One gear tooth is oiled, and it oils every tooth it touches. But gears whose tooth counts share a factor keep meeting in the same pairs, so the oil gets stuck.

Hold the button, or Space, to pull the blue gear away while its neighbor slips ahead. Let go to mesh them again. The ring chart shows which teeth will meet, and the aim is to oil every tooth in the fewest slips. There are twelve clocks, three of them with a worn clutch, and a workshop for cutting your own. Your best scores stay in your browser.

It's written in Stet, whose pages are experimental. It has been tried only in Chromium.

    stet run --watch    # serves it on port 8080
    stet prove          # proves the claims
    stet test           # runs the tests, some of which need Chromium
    stet release        # writes the site to site/dist

## The rules that it keeps

**Gears always mesh again on a whole tooth.** It's proved that unless the clutch gear is all the way out, the position that it's given for drawing is a whole number of teeth behind the other gears'. It's also proved that each move starts where the last one ended, so no gear jumps into place.

**Oil passes only between teeth that touch.** It's proved that a train starts with one oily tooth, that no tooth loses its oil, and that a dry tooth is oiled only when it's in contact with an oily one. A lifted gear is in contact with nothing. That the pairs which the rules call a contact are the ones that touch in the picture is only tested.

**The oil is said to have stopped only when a full cycle would reach no dry tooth.** It's proved that the game's status is "stopped" exactly when the clutch is in, some tooth is dry, and no two gears bring an oily tooth against a dry one in a full cycle. It's also proved that another turn then oils nothing and leaves the oil stopped, so no amount of waiting would help.

**The gear lifts only after a press.** It's proved that only a press makes a lift due, that each lift uses one up, and that a new press while the gear is in does lift it, unless the last tooth has been oiled by then. The compiler checks that nothing on the page can press the clutch but its button and the handler for Space. Which events those two take for a press is only tested.

**A slip is counted and measured truly, and keeps to its clutch's limits.** It's proved that a slip is counted each time that the gear goes back in, and at no other time, and that its length is the teeth that went by and is one that the clutch allows. Once it's let go, the gear drops at the first tooth that the clutch allows, which is the length that the game gave for showing. If it's held, it drops only at a worn clutch's last tooth. A clock whose clutch has senseless limits doesn't build.

**The forecast comes true.** It's proved, for any train and at any instant, that the forecast only changes when the gear lifts or is held out for another tooth, and that whenever the oil is at rest it's on exactly that many teeth. That covers the forecast during a hold, with the oil still spreading. That the oil does come to rest in the end is only tested.

**It can't be done in fewer than par.** It's proved, for any train and clutch, that no game is won in fewer slips than par, whenever its player presses and lets go. That the real gears can be oiled in par is only tested.

**Hints are proved only on a model,** in which a slip of n teeth carries the oil n circuits on (see circuits.stet). There a hint's plan keeps to the clutch's limits, finishes the clock, and is as short as any.

It's also proved that at the clutch, teeth of different families never meet.

The proofs are about the rules, and stop where a view reads them. They cover calls that return, so they don't say that the planner always finds a plan. It checks that on every call, and panics if there's none.

## What's only tested

- Everything that the page draws and says, and how it follows keys, pointers and time. The page tests read back the scores and the words, and measure the chart.
- That the picture keeps the first two rules. The drawn gears are measured frame by frame, for whole teeth on four clocks and a workshop train, and for touch on five clocks. Those have middle gears, branches and up to five gears. The geometry behind the drawing is checked on all twelve.
- That all the teeth of a family do meet. This is tried for every two sizes of gear from 8 to 48.
- That the oil comes to rest. The real gears are run from every beat of a hold and compared with the forecast, on every clock and on five workshop gears with each factor up to 32.
- That par can be met. The real gears are oiled in par on every clock, and with each factor up to 48.
- That hints hold for the real gears. On every clock, a hint's plan is played out and compared with a search of the gears, from the start and after some hasty slips. That search slips only when the oil is at rest.
- That gears don't overlap, and that scores are saved.
- That a game with the sound on runs without an error. No test listens to it.

slow/plant_mistakes.py tests these checks themselves. It plants mistakes one at a time in a copy of the project, and fails if one isn't caught. It takes about ten minutes.

## Choices where the brief is silent

- Each clock has one gear on a clutch, at an end of its train.
- The teeth have some play, so a tooth touches only the one that it pushes or that pushes it. Oil passes both ways.
- A hold is one slip however long it lasts, and the shortest tap slips one tooth. While the clutch is out, the train pauses at each tooth to give time to let go.
- A worn clutch lets a least number of teeth by, and may drop back by itself. The clock says so. It always leaves a choice of at least two lengths, since one length alone may never finish a clock.
- Hints and the slow pace cost nothing, and every clock is open from the start. Workshop clocks and games in progress aren't saved.
- During play, Space works the clutch wherever the focus is, and Enter presses other buttons. Opening a dialog or leaving the window lets go.

## The code

It's all in site/src.

| Files | What they have |
|-|-|
| train, cycle, game | The rules: gears and oil, when the oil has stopped, and the clutch |
| families, planner | Which teeth will meet, and the fewest slips |
| circuits, settling, plans | Why the forecast and par are right: the definitions and lemmas that prove them |
| clocks, layout, plane, timing | The twelve clocks, their geometry and their speed |
| play, records, sound | The page's state, the saved scores and the noises |
| movement, scenery, chart | The drawings |
| app, coach, controls, toolbar, overlays, shelf, workshop, help | The other views |

The page uses Stet's look, icons, dialog and shortcuts. It leaves out toasts, since the announcement has to stay for as long as it's true, and tabs, since the shelf is a grid of pictures. It leaves out tooltips, since the buttons show their labels except on narrow screens. The clutch's keys don't go through shortcuts, which doesn't hear a key being let go.
