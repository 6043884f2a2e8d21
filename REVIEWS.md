# Reviews

## 2027-01-08, of 5b22a87

One small bug was found, on touch screens. No wrong score or panic was found, and no saved work was lost except in ways that README.md already names.

### What was tried

The built page was driven in Chromium, with touch emulated. No real phone or other browser was tried.

- **Play.** 30 random crossings and legs, with Z pressed at random and a reload after each. The cups made 500 in every frame, each rewind and refusal was right, the "−N cups" label matched its wave, every saved tour was read back, and a muted game started no sound.
- **The rules alone.** In 3,000 random crossings, the tub never got stuck or overlapped an island.
- **Controls.** Held Enter on the buttons, Caps Lock, Ctrl+Z, a mouse that's dragged and let go during a pause, two fingers, and Back and Forward.
- **Saving.** Storage that's full, refuses every write or is blocked; a second tab that gives up the tour; six kinds of damaged tour; a killed browser; and a tour with four legs of 11 minutes each, which opens in under a second.
- **Layout.** 916 sizes of window, with a mouse and with touch: moored, under way, paused and at a tour's result. All kept to "What stays in sight".

### Bug: while one finger holds the line, another can't pause or rewind

- **Input.** On a touch screen of 390 by 800, start Morning Dip with a finger on "Hold to pull", on the first moored tick. At 6.5 s, keep it down and tap Pause with a second finger.
- **Right answer.** The game pauses, and a tap on "Rewind 5 seconds" goes back with the line still tight. README.md says that "holding on is no new tug if the line was tight back then, even across a pause", and the dialog is a phone's only way to rewind. With Space and Z, this crossing has 500 cups at 3.5 s.
- **What it did.** The tap was ignored, and the clock ran on. "Start over" and Mute ignore a second finger too, and so does "Rewind 5 seconds" if the dialog was opened by a key. So a player with no keyboard has to let go to rewind, and taking hold again is a new tug. Doing that a tenth of a second after this rewind spilled 13 cups, and left 487 at 3.5 s.

### For the owner to decide

README.md names each of these gaps. Each was tried, and could hurt a player.

1. **Should a tour's rewind undo a spill?** Hold for 14 seconds on leg 1 and press Z. Nothing happens, only the help says why, and 67 cups stay lost. On the single crossing, the same keys give them all back. The rewind's ticket asks for that on a tour too, but a tour's bath must never gain a cup.
2. **Should a failed save remove the earlier one?** With storage full, finishing leg 2 removed the saved tour, and a later reload lost all of its legs. The only warning is "(not saved)" beside the leg, which goes once the tub is moored. The other choice is to keep the older save, which would give back some cups.
3. **Is "Safe to tug" too strong near a shore?** On Morning Dip, wait 1 second, hold for 4.8 and let go for 0.1. The button says "Safe to tug", and holding from there loses 47 cups within 1.4 seconds. The worst in random play was 90.
4. **Should one damaged best cost the others?** With Morning Dip's saved cups changed to 501, Loofah Narrows lost its best and its duck too. The old text is kept in storage, but the page doesn't say so or offer it back.
5. **Is it acceptable that a crash gives back water?** Leg 2 spilled from 433 cups to 420, and the browser was killed just afterward. It reopened with 433.
