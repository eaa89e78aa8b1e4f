# One Drop of Oil

A puzzle inside a squeaking clock. One gear tooth is oiled, and it oils every tooth it touches. But gears whose tooth counts share a factor keep meeting in the same pairs, so the oil gets stuck.

Hold the button, or Space, to pull the blue gear away while its neighbor slips ahead. Let go to mesh them again. Only a mouse's left button works the clutch, from its press on the clutch button until its release, whatever the other buttons do. With a screen reader, one click takes hold and the next lets go. The ring chart shows which teeth will meet, and the aim is to oil every tooth in the fewest slips. There are eighteen clocks, and a workshop for cutting your own. Your best scores stay in your browser.

The last six clocks have two or three clutches, lettered A, B and C, each on its own end gear and with its own limits. A is chosen at the start. Choose another by its button, by clicking its gear, or by Left and Right. Choosing is free, but does nothing from a press until that gear is back in mesh. B and C may be pinned, which makes them good for one slip: once that gear is back in mesh, its clutch is spent and A is chosen. Slips on all the clutches add up to one score, and par and hints reckon with them all.

Skip, or F, saves the wait. Whenever the advice says how far the oil will reach, Skip takes it there at once, and leaves the game as waiting would have: stopped or won. It costs nothing, and leaves the pace as it was. It's disabled once the oil has stopped or the clock is won. F does nothing behind a dialog, and a held F skips once. A tap on Skip does just what F does, whatever other fingers are down. A finger that slides off Skip or is canceled skips nothing.

Where a key types a letter that isn't Latin, as on a Russian layout, it goes by its place on a US keyboard. Any other key goes by what it types.

In any window that's at least 320 wide and 454 tall, the gears, the chart, the advice, Skip, the clutch button, and each clutch's limits and its own button are in view with no scrolling. Play never moves the button.

In a high-contrast theme, light or dark, the chart and its key keep their own colors on a dark ground, and every button has an outline.

It's written in Stet, whose pages are experimental. It has been tried only in Chromium.

    stet run --watch    # serves it on port 8080
    stet prove          # proves the claims
    stet test           # runs the tests, some of which need Chromium. With --scripts, test/ too
    stet release        # writes the site to site/dist

## The rules that it keeps

The proofs cover the game's rules, and not the page around them. What the page draws, says and saves is only tested, and so is how it follows keys, pointers and time. The proofs also say nothing of how long an answer takes, or that one always comes.

**Gears always mesh again on a whole tooth.** It's proved that unless a gear is all the way out, it's a whole number of teeth behind the first gear. It's also proved that each move starts where the last one ended, so no gear jumps into place, and that between moves the positions given for drawing are the ones that the rules count. Skip makes the same moves without drawing them.

**Oil passes only between teeth that touch.** It's proved that a game starts with one oily tooth, that no tooth loses its oil, and that a dry tooth is oiled when it's brought against an oily one, and only then. A lifted gear touches nothing. That the teeth which touch in the rules also touch in the picture is only tested.

**The oil is said to have stopped only when a full cycle would reach no dry tooth.** It's proved that the oil counts as stopped exactly when every clutch is in, some tooth is dry, and no two gears bring an oily tooth against a dry one in a full cycle. It's also proved that no amount of waiting would then oil another tooth.

**The gear lifts only after a press.** It's proved that every lift needs a press of its own, and that a new press while the gear is in does lift it, unless the last tooth has been oiled by then. The compiler checks that nothing on the page can press the clutch but its button and the code for Space.

**Only the chosen gear lifts, and a pinned one at most once.** It's proved that no gear is ever out but the chosen clutch's, which is an end gear. It's proved that a pinned clutch is spent as its gear goes back in, that A is then chosen, and that a spent clutch is never the chosen one. A clock whose A is pinned doesn't build.

**Choosing moves no gear and no oil.** It's proved that choosing changes nothing but the choice. It takes effect unless that clutch is spent, or a press has been made and its gear isn't yet back in mesh.

**Clicks can make any slip that a hold can.** That's only tested, but a screen reader's clicks press and release the same clutch, so the other rules hold for them too. The page ends a click's hold once the press has done all that it can. It's proved that this is when its slip starts to drop, or when the clock is won before the gear lifts.

**A slip is counted and measured truly, and keeps to its clutch's limits.** It's proved that a slip is counted each time that a gear goes back in, and at no other time. Its length is the teeth that went by, and is one that its own clutch allows. Once it's let go, and unless it's pressed again, the gear drops at the first tooth that the clutch allows, which is the length worked out for the advice. If it's held, it drops only at a worn clutch's last tooth. A clock whose clutch has senseless limits doesn't build.

**The forecast comes true.** The forecast is how many teeth the advice says that the oil will reach. It's proved, for any train and clutch and at any instant, that time alone changes it only when the gear is held out for another tooth. Whenever the oil is at rest, and no press is waiting to lift a gear, the oil is on exactly that many teeth. It's also proved that a train in mesh oils another tooth within 48 × 48 teeth of turning, until its oil has stopped. So the oil does come to rest.

**Skip ends with oil on just as many teeth as the advice promised.** It's proved, for any game and at any instant, that a skip leaves the oil stopped or the clock won, on exactly the forecast's number of teeth. If the oil had stopped or the clock was won already, it changes nothing. That it leaves the gears and everything else just as waiting would is only tested. Its speed was measured by hand: in Chromium, the longest waits that were found in the workshop, of about a thousand turns, are skipped and drawn in under 0.2 seconds.

**Skipping costs nothing.** It's proved that a skip keeps the clock and the earlier slips, and counts no slip that the player hadn't pressed for. A slip that's under way is counted, at the length worked out for the advice. So is a press that's waiting to lift its gear, unless the clock is won first, but that's proved only for a skip that doesn't win. With no slip under way or waiting, the same clutch stays chosen. That a win by Skip is saved, and that the pace stays, are only tested.

**It can't be done in fewer than par.** It's proved, for any train and clutches, that no game is won in fewer slips than par, whichever clutches its player chooses, and whenever they press and let go. It's also proved that there's a plan of just that many slips, which oils every tooth if each slip waits for the oil to stop.

**A hint's plan finishes the clock.** A hint names the first slip of a plan. It's proved that the plan oils every tooth if each slip waits for the oil to stop. It keeps to each clutch's limits, uses no spent pin and uses no other twice. It's also proved that there's always such a plan, since A alone can finish. That the plan is the shortest, as "the best from here" says, is proved on a simpler model of the gears (see circuits.stet), and only tested on the gears themselves. That the page tells the planner which pins are spent is only tested too.

**A player has time to let go at each length.** While the clutch is held, the train pauses for at least 300 ms at each length that the clutch allows, except a worn clutch's last. A clock with a shorter pause doesn't build, and it's proved that no pace sets a pause below that. That the train really waits so long is only tested, on every clock's clutches and at every pace.

**Families are the teeth that will meet.** It's proved that, until the next slip, a tooth of any clutch's gear meets one of its neighbor's exactly if they're of one family. That the chart draws each family in its own wedge, in the right color, is only tested.

## What's only tested

- Everything that the page draws and says, and how it follows keys, pointers and time. The page tests read back the scores and the words, and measure the chart.
- That the picture keeps the first two rules. The drawn gears are measured frame by frame, for whole teeth on six clocks and a workshop train, and for touch on six clocks. Those have middle gears, branches, up to five gears and up to three clutches. The geometry behind the drawing is checked on all eighteen.
- That each way of pressing the clutch is one slip, and that a key's repeats and a double click on something else are none. That clicks and holds make the same game on every clock's first clutch, and that a click is heard at once however the last hold ended. Touches and a screen reader's clicks are simulated, and haven't been tried on a device. A screen reader that sends a pointer's press with its click is taken for a mouse.
- That letters of nine other alphabets do what the US keys in their places do, with the same modifiers, repeats and dialogs, and that other keys go by what they type. No real layout has been tried, and nor has an input method.
- That a mouse holds the clutch only while its left button is down, over random presses and moves of three buttons.
- That a tap on Skip does what F does while Space, the mouse, a click or a finger holds the clutch, and while another finger rests or swipes.
- That the gears, the chart, the advice, the button, Skip, and each clutch's limits and its own button are in view with no scrolling, and that a hold, a choice or a spent pin doesn't move the button. Every clock is measured at 375 by 553, 320 by 568, 568 by 320, 320 by 454 and 320 by 513, and three wordy ones and the Astronomical Clock at 164 sizes from there up. That a skip doesn't move it is measured on two clocks at the first three of those sizes. Three clocks are played to the win in five short windows, and in ten narrow ones that have a scroll bar.
- That the real gears allow nothing shorter than a hint. On every clock, a hint's plan is played out and compared with a search of the gears, from the start and after some hasty slips. That search slips only when the oil is at rest. Slips at any instant are tried on trains of three small gears, with one clutch and with two.
- That in a light and a dark high-contrast theme, the words in the chart and on the gears have a contrast of at least 4.5 to 1, and the chart's rings and touching thread at least 3 to 1. That the key's marks match the chart there, and that the game's buttons have outlines. The themes are Chromium's imitations.
- That gears don't overlap.
- That scores are saved, and that one which can be read is never lost because another can't. If the saved text can't be read at all, the game starts with none.
- That a game with the sound on runs without an error. No test listens to it.

The Python scripts in test/ drive the built site in Chromium, for what a page test can't do, such as hold two mouse buttons.

slow/plant_mistakes.py tests these checks themselves. It plants mistakes one at a time in a copy of the project, and fails if one isn't caught. It takes about thirty-five minutes.

## Choices where the brief is silent

- The first twelve clocks and the workshop have one clutch, on a gear at an end of the train, and no letters or choosing.
- A choice that's made while a gear is out is dropped, and isn't kept for later. A key that's still down after its gear is back in mesh doesn't stop choosing. A held Left or Right moves the choice once.
- A new press as a gear drops works the same clutch again, unless that one is pinned.
- A hint doesn't choose its clutch for you. Where a best plan uses several, it names the earliest letter first. A line never breaks between "clutch" and the letter.
- The advice says "Let go now" only while that would end the slip. Once you've let go, or the gear is dropping, it says how far the gear is slipping.
- While the blue gear has no oil, the advice says that it's too soon, even during a slip. That slip is still made and counted.
- The teeth have some play, so a tooth touches only the one that it pushes or that pushes it. Oil passes both ways.
- A hold is one slip however long it lasts, and the shortest tap slips one tooth. While the clutch is out, the train pauses at each tooth to give time to let go.
- A click that's no part of a key's or a pointer's press, such as a screen reader's, takes hold of the clutch, and the next lets go. Shift+Enter makes such a click too. That hold also ends when a worn clutch drops, the clock is won or started again, a dialog opens or the player leaves the window. A key or a pointer that presses meanwhile takes it over, and a click does nothing while one of those is down.
- A click is taken for part of a pointer's press if it's the first since the pointer let go, and comes within half a second and a fingertip's width of that. None is expected from a finger that slid further than that, or was canceled.
- A new press before the gear starts to drop carries on the same slip.
- A slip counts even if the last tooth is oiled while the clutch is out.
- A worn clutch lets a least number of teeth by, and may drop back by itself. The clock says so. It always leaves a choice of at least two lengths, since one length alone may never finish a clock.
- The advice gives a forecast during a slip too, so Skip works then. It lets go of the clutch, and the slip that the advice named is made and counted. A key or a pointer that's still down has to press again.
- A finger that slides off Skip skips nothing even if it comes back, and a swipe that starts on Skip doesn't scroll the page. The other buttons, apart from the clutch's, take a tap only from a lone finger, as a browser's do.
- A press waits up to a tooth's turn before its gear lifts. Skip doesn't lose that press, so the forecast counts its slip from the press, and not from the lift.
- Skip is in the toolbar, where it takes no room from the gears or the clutch button. It shows its label at every width, and on a narrow phone the game's name takes two lines to leave room.
- Hints and the slow pace cost nothing, and every clock is open from the start.
- A reload loses a game in progress and a workshop train. Start over doesn't ask.
- The clutches' buttons are under the gears, or beside the chart on an upright screen. On a phone, a lettered gear shows its letter in place of its count of teeth.
- On a short screen, the clock's story is below the game, and is reached by scrolling. In a window that's under 560 wide and at most 512 tall, so are the score and the pace, and the chart has no caption. Under 368 wide, it has none up to 528 tall.
- A vowel sign or a tone mark that has a key of its own, as in Hindi or Thai, counts as a letter.
- During play, Space works the clutch wherever the focus is, and Enter presses other buttons. Opening a dialog or leaving the window lets go.
- For half a second after a press on something that was in its place, such as Next clock or a dialog, the clutch button takes no pointer's press.

## The code

It's all in site/src.

| Files | What they have |
|-|-|
| train, cycle, clutches, game | The rules: gears and oil, when the oil has stopped, the clutches' limits and pins, and play |
| waiting | The advice's forecast, and skipping to it |
| families, planner | Which teeth will meet, and the fewest slips |
| circuits, settling, plans | Why the forecast and par are right: the definitions and lemmas that prove them |
| clocks, layout, plane, timing | The eighteen clocks, their geometry and their speed |
| play, records, sound | The page's state, the saved scores and the noises |
| pointers, keyboard | Input from several fingers or mouse buttons, and from other alphabets |
| movement, scenery, chart | The drawings |
| app, chooser, coach, controls, toolbar, overlays, shelf, workshop, help | The other views |

The page uses Stet's look, icons, dialog, shortcuts and list_keys. It leaves out toasts, since the announcement has to stay for as long as it's true, and tabs, since the shelf is a grid of pictures and the clutches have no panels. It leaves out tooltips, since the buttons show their labels except on narrow screens. The clutch's keys don't go through shortcuts, which doesn't hear a key being let go.
