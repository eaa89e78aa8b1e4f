# Reviews

## 2027-01-08, at 5e69d75

One bug was found.

### Bug: on a touch screen, Skip does nothing while a finger holds the clutch

**Input.** In Chromium with an emulated touch screen, at 375 by 553, play the Astronomical Clock at Steady. Skip, and make A5 and A6, skipping each wait. Choose B, and hold the clutch button with one finger until the advice says "Let go now to slip 4 teeth, and the oil will reach 64 of the 128 teeth." Keep that finger down, and tap Skip with another.

**The right answer.** Within a second, the slip has ended at 4 teeth, the oil has stopped at 64 of 128, and the hint says "You can still make par." That's what F does at the same moment. The ticket says that Skip works "whenever the advice says how far the oil will reach". How to play says "During a slip, it lets go of the clutch for you", and README.md says so of a pointer that's still down too.

**What it did.** Nothing, though Skip was enabled and the finger landed on it. A second later the advice said "Let go now to slip 5 teeth", with 32 of 128 oiled. With the first finger still down, B slipped on until it dropped by itself. Its pin was spent, and the hint said "The best from here is 1 over par." The Alarm Clock at Slow ignores the tap in the same way. A tap on Skip works when no other finger is down. This wasn't tried on a real phone.

### For the owner to decide

README.md names both of these gaps.

- **A screen reader that sends a pointer's press with its click is taken for a mouse.** Such a press and click made a whole slip at once, of the shortest length, and took no hold. With those clicks alone, a player can't make the longer slips that par needs on most clocks. No real screen reader has been tried.
- **Saved text that's cut short loses every score, and the player isn't told.** With `{"fewest_slips":{"Egg Timer":1,"Pocket Watch":2,"Alarm Cl` saved, the game opened on the Egg Timer, and the next win saved only its own score. The old text is kept under `records.unread`, but the page never offers it. A browser is unlikely to cut the text itself.

### What was tried, and held

All but the search for par used the built page in Chromium.

- Random play on all eighteen clocks at 1280 by 800, 375 by 553, 320 by 568 and 568 by 320, and on eight workshop trains at phone sizes. It mixed holds, taps, a screen reader's clicks, choices and several thousand skips. Every skip met the advice's promise, stopped oil stayed stopped, following hints gave the score that they promised, and every win on the shelf was saved. Skip and the clutch button stayed in view, and the clutch button never moved.
- Par on all eighteen clocks, against a separate search of the teeth that slips when the oil is at rest.
- A win by Skip with Space, Enter or the mouse still down. A double click on Skip, a held F across Start over, F with Caps Lock or a modifier, and keys behind dialogs.
- The workshop's long waits. 32, 31, 32, 31, 32 was skipped and drawn in under 0.2 seconds.
- Wins in two tabs, a worse score after a better one, and one spoiled score among good ones. With storage full or blocked, the page says that it couldn't save.
