# Reviews

## 2027-01-08, at 7372299

This review looked where the one below didn't, and found one small bug. No code has changed since that review, so its bug with Skip and a second finger is still to be fixed, and is the worse of the two.

### Bug: a click with another mouse button down leaves the clutch held

**Input.** In Chromium at 1280 by 800, open the Egg Timer and press F. With the pointer on "Hold to slip", press the right mouse button, click the left one, and then let go of the right. A hand that catches both buttons could do this. It took 140 ms in all.

**The right answer.** With no button down, the clutch isn't held. How to play says "A mouse's click or a finger's tap makes the shortest slip", and README.md keeps a lasting hold for "a click that's no part of a key's or a pointer's press". The left click alone slips 1 tooth, and wins in par.

**What it did.** The gear lifted and stayed out, and the button said "Click to let go". Ten seconds later the advice said "Let go now to slip 9 teeth". On the School Clock with B chosen, the right button and the middle one each left the clutch held in the same way. It doesn't happen if the left button goes down first. The mouse's events were sent through Chromium's debugging protocol, and not by a real mouse.

### For the owner to decide

Nothing that the project promises rules these out.

- **In an upright window smaller than 375 by 553 or 320 by 568, the clutch button can be out of view.** Those are the smallest that README.md names. At 375 by 500 and 320 by 454, some of what play needs was out of view on all eighteen clocks. On the Egg Timer, the whole button was below the bottom edge.
- **F does nothing on a Russian keyboard layout**, where that key types "а". The Skip button is still there.
- **In a light high-contrast theme, the chart's "1 of 16" is nearly white on white.** The clutch button has no outline there, and the three marks in the chart's key look alike.
- **The notice that a score couldn't be saved covers Next clock** at 375 by 553, until it's dismissed.
- **A browser that's killed just after a win loses that score.** It was lost after 1 second, and kept after 10. A browser that was closed at once in the usual way kept it.

### What was tried, and held

All but the check for overlaps used the built page in Chromium.

- The chart against the drawn gears, in about 25,000 frames of random play on all eighteen clocks and on workshop trains. Gold cells, wedges' colors and the tally agreed, and teeth that were drawn in mesh shared a wedge. The sound was on, the pace kept changing, and clocks were left in the middle of slips, with no error.
- Hints on 150 workshop trains, with every shared factor from 8 to 32, after up to three random slips. Following them always gave the score that they promised. The slowest of 506 hints took 0.11 seconds.
- All 9,765,625 five-gear trains that the workshop can cut, in a separate copy of the geometry. With the clutch in, no two gears overlap unless they mesh.
- All eighteen clocks at 34 window sizes from 780 by 304 to 1920 by 950, at the start, in a hold, stopped, with a hint and won. Everything was in view, and the clutch button never moved. At 280 by 653 and 640 by 280, which are below README.md's sizes, it moved by up to 19 pixels.
- With the processor slowed four times, five of the workshop's largest trains ran at 26 frames a second or more, and each was skipped and drawn within 0.6 seconds. Two minutes at Fast with the sound on showed no leak.
- Saved scores in a page that came back by the Back button, or was frozen, while another tab won. Scores that couldn't be saved stayed on the shelf, and were saved with the next win once there was room.
- A finger or the mouse that goes down on the clutch just before the win, and comes up on Next clock. Double clicks and double taps on the three buttons that open dialogs, and a slider dragged out of its dialog.

## 2027-01-08, at 5e69d75

One bug was found.

### Bug: on a touch screen, Skip does nothing while a finger holds the clutch

**Input.** In Chromium with an emulated touch screen, at 375 by 553, play the Astronomical Clock at Steady. Skip, and make A5 and A6, skipping each wait. Choose B, and hold the clutch button with one finger until the advice says "Let go now to slip 4 teeth, and the oil will reach 64 of the 128 teeth." Keep that finger down, and tap Skip with another.

**The right answer.** Within a second, the slip has ended at 4 teeth, the oil has stopped at 64 of 128, and the hint says "You can still make par." That's what F does at the same moment. The ticket says that Skip works "whenever the advice says how far the oil will reach". How to play says "During a slip, it lets go of the clutch for you", and README.md says so of a pointer that's still down too.

**What it did.** Nothing, though Skip was enabled and the finger landed on it. A second later the advice said "Let go now to slip 5 teeth", with 32 of 128 oiled. With the first finger still down, B slipped on until it dropped by itself. Its pin was spent, and the hint said "The best from here is 1 over par." The Alarm Clock at Slow ignores the tap in the same way. A tap on Skip works when no other finger is down. This wasn't tried on a real phone.

### For the owner to decide

README.md names both of these gaps.

- **A screen reader that sends a pointer's press with its click is taken for a mouse.** Such a press and click made a whole slip at once, of the shortest length, and took no hold. With those clicks alone, a player can't make the longer slips that par needs on most clocks. No real screen reader has been tried.
- **Saved text that's cut short loses every score, and the player isn't told.** With `{"fewest_slips":{"Egg Timer":1,"Pocket Watch":2,"Alarm Cl` saved, the game opened on the Egg Timer, and the next win saved only its own score. The old text is kept under `records.unread`, but the page never offers it. A browser is unlikely to cut the text itself.

### What was tried, and held

All but the search for par used the built page in Chromium.

- Random play on all eighteen clocks at 1280 by 800, 375 by 553, 320 by 568 and 568 by 320, and on eight workshop trains at phone sizes. It mixed holds, taps, a screen reader's clicks, choices and several thousand skips. Every skip met the advice's promise, stopped oil stayed stopped, following hints gave the score that they promised, and every win on the shelf was saved. Skip and the clutch button stayed in view, and the clutch button never moved.
- Par on all eighteen clocks, against a separate search of the teeth that slips when the oil is at rest.
- A win by Skip with Space, Enter or the mouse still down. A double click on Skip, a held F across Start over, F with Caps Lock or a modifier, and keys behind dialogs.
- The workshop's long waits. 32, 31, 32, 31, 32 was skipped and drawn in under 0.2 seconds.
- Wins in two tabs, a worse score after a better one, and one spoiled score among good ones. With storage full or blocked, the page says that it couldn't save.
