# Reviews

## 2027-01-08, of 5b22a87

One small bug was found, on touch screens. No wrong score or panic was found, and no saved work was lost except in ways that README.md already names.

### What was tried

The built page was driven in Chromium, with touch emulated. No real phone or other browser was tried.

- **Play.** 30 random crossings and legs, with Z pressed at random and a reload after each. The cups made 500 in every frame, each rewind and refusal was right, the "−N cups" label matched its wave, every saved tour was read back, and a muted game started no sound.
- **The rules alone.** In 3,000 random crossings, the tub never got stuck or overlapped an island.
- **Controls.** Held Enter on the buttons, Caps Lock, Ctrl+Z, a mouse that's dragged and let go during a pause, two fingers, and Back and Forward.
- **Saving.** Storage that's full, refuses every write or is blocked; a second tab that gives up the tour; six kinds of damaged tour; a killed browser; and a tour with four legs of 11 minutes each, which opens in under a second.
- **Layout.** 916 sizes of window, with a mouse and with touch: moored, under way, paused and at a tour's result. All kept to "What stays in sight".

### Bug: while one finger holds the line, another can't pause or rewind

- **Input.** On a touch screen of 390 by 800, start Morning Dip with a finger on "Hold to pull", on the first moored tick. At 6.5 s, keep it down and tap Pause with a second finger.
- **Right answer.** The game pauses, and a tap on "Rewind 5 seconds" goes back with the line still tight. README.md says that "holding on is no new tug if the line was tight back then, even across a pause", and the dialog is a phone's only way to rewind. With Space and Z, this crossing has 500 cups at 3.5 s.
- **What it did.** The tap was ignored, and the clock ran on. "Start over" and Mute ignore a second finger too, and so does "Rewind 5 seconds" if the dialog was opened by a key. So a player with no keyboard has to let go to rewind, and taking hold again is a new tug. Doing that a tenth of a second after this rewind spilled 13 cups, and left 487 at 3.5 s.

### For the owner to decide

README.md names each of these gaps. Each was tried, and could hurt a player.

1. **Should a tour's rewind undo a spill?** Hold for 14 seconds on leg 1 and press Z. Nothing happens, only the help says why, and 67 cups stay lost. On the single crossing, the same keys give them all back. The rewind's ticket asks for that on a tour too, but a tour's bath must never gain a cup.
2. **Should a failed save remove the earlier one?** With storage full, finishing leg 2 removed the saved tour, and a later reload lost all of its legs. The only warning is "(not saved)" beside the leg, which goes once the tub is moored. The other choice is to keep the older save, which would give back some cups.
3. **Is "Safe to tug" too strong near a shore?** On Morning Dip, wait 1 second, hold for 4.8 and let go for 0.1. The button says "Safe to tug", and holding from there loses 47 cups within 1.4 seconds. The worst in random play was 90.
4. **Should one damaged best cost the others?** With Morning Dip's saved cups changed to 501, Loofah Narrows lost its best and its duck too. The old text is kept in storage, but the page doesn't say so or offer it back.
5. **Is it acceptable that a crash gives back water?** Leg 2 spilled from 433 cups to 420, and the browser was killed just afterward. It reopened with 433.

## 2027-01-08, a second review, of 5582f0b

Three bugs were found, all in the page around the rules. The first can cost a tour its cups, and the other two are small. No wrong score was found. The code is the same as in the review above, so its bug and its questions still stand.

### What was tried

The released page was driven in Chromium, with touch emulated. No real phone or other browser was tried. Apart from the bugs and the questions below, all of this was right.

- **The browser's own settings.** Pinch zoom, dark mode, forced colors, large text, and windows from 30 pixels high to 5,120 wide.
- **Controls.** A mouse or Space that's first pressed during a pause, two mouse buttons at once, a Russian keyboard, Escape again and again, and a double tap on "New tour", which never gave up the tour.
- **Speed.** A crossing with a rewind at 30, 75, 144 and 240 frames a second. Near the rocks, with the best tour racing, the slowest frame took 27 ms.
- **Saving.** A whole tour; bests set in two tabs at once; a frozen tab whose tour another moves on; storage that's cleared during a leg; and storage that's full and then freed, which saved the earlier best and leg too.

### Bug 1: after zooming in on the pause dialog, a touch player can't zoom out or pause

- **Input.** On a touch screen of 390 by 700, hold for 3 seconds on a tour's leg 2, and tap Pause. Spread two fingers on the help, just above its buttons, to about 1.4 times its size. Tap "Back to the bath", and then pinch to zoom out.
- **Right answer.** The whole game comes back into view, by itself or with that pinch. The page let the player zoom in, and Pause is a phone's only way to stop the clock or rewind.
- **What it did.** The leg ran on, still zoomed in. The clock, the count of cups, Pause, "Start over" and Mute were all off the screen. Six pinches, from the top of the screen to the bottom, and a drag didn't move the view. They counted as tugs, and the tour went from 432 cups to 412 for good. Reloading kept the zoom, and a pinch on the choice of courses then undid it.

### Bug 2: a window that's very short for a moment breaks the chart

- **Input.** Tug on Morning Dip, and pause. Shrink the window until the page is 1,000 by 40, bring it back to its full size, and go on. It happens at 48 high or less, and not at 49.
- **Right answer.** The crossing goes on as before. The page needn't fit so small a window, but it should work once it's back at a size that README.md supports.
- **What it did.** It showed "Something went wrong.", and logged an `IndexSizeError`. The chart stayed a smear of sand and blue, with no islands or tubs, until the next try. The crossing itself played on.

### Bug 3: a rewind ignores a mouse that was pressed during the pause

- **Input.** On Morning Dip, hold Space from the first moored tick for 6.5 seconds, let go, and press P. Press the mouse on the sea beside the dialog, keep it down, and press Z.
- **Right answer.** The line is tight, since the ticket says that it "goes by what the player is holding now". With Space pressed in place of the mouse, it is, and there are 126 m to go at 3.5 s.
- **What it did.** The line stayed slack with the mouse still down, and there were 134 m to go at 3.5 s. The try's one rewind was spent.

### For the owner to decide

1. **Should a change to the physics cost players their tours?** README.md names this gap. In a copy of the page, the drag was changed from 0.978 to 0.9781. The best tour of 7,188, its duck and a tour on leg 5 were all gone, and the page didn't say why.
2. **Should P, Z, R and M work on a keyboard that isn't Latin?** With a Russian layout, the P and Z keys did nothing. Escape and the buttons are still there.
3. **Should the first screen fit large text?** With the browser's text at 24 pixels, on a touch screen of 390 by 664, the courses hide most of the tub and the lesson covers part of the tour's goal. "What stays in sight" doesn't say which sizes of text it covers.
4. **Should the right mouse button keep the line tight?** Hold the left one, press the right, and let go of the left. The line pulls until the right is let go too.

## Since those reviews

Their four bugs are fixed, and one damaged best no longer costs the others. The owner settled every other question by leaving the game as it is, and README.md gives each limit.
