# Reviews

## 2027-01-09, at 11bf634

I found one bug, in the layout on small phones. I found none in the door's rule, the ledger, taking back or the kept chart.

### What I tried

- **The desert.** 200 days untouched, and 20 days on ground that was filled at each corner and in the middle. The ledger added up in the long run, traffic kept going, and full ground soon had room again.
- **Random orders.** 12 sessions of 6,000 frames, with throws, takings back, holds, paint, skips, zooms and resizes. The ledger always added up, taking back never touched a wild seed, and a kept chart always ended at the count in her diary.
- **The page, in Chromium.** U twice, in a skip, under a press and after a hidden tab, and a double click on the button. Keys with the guide open, a press that ends over a panel or the guide, and random steps. Pictures with her card open, from 320 by 568 to 1,280 by 800, by day and by night.
- **The proofs,** by planting slips in a copy. Three left all 192 claims proved: nature's seeds becoming the latest handful, a skip leaving out the diaries, and a wrong time on every diary line. The program has none of these slips, and README.md now calls those parts only tested.

I had no real phone or real GPU, and no browser but Chromium.

### Bug: on a small phone, the offer to wake the scouts hides the followed ant, or runs off the screen

**Input.** Open a fresh page, paused by reduced motion, on a touch screen of 320 by 568. Tap Fast, wait 30 seconds and tap Pause, which gives "Day 2, night". Visit nest 1 (N), which has stalled, and tap "Follow an ant". Once the camera is at rest, tap the sand beside her door, at (230, 312).

**The right answer.** The offer fits the window, and she can still be seen. README.md says that she's kept clear of the panels and that they fit the window, and the ticket names this size as one at which a followed ant must keep her room.

**What it did.** The offer came as a box of 244 by 315 pixels, with one or two words on each of its 13 lines. For up to 10 seconds it covers her, her door, the new seeds, the painted ants' buttons, all the pace buttons and most of the ledger. Its × lies outside the box, and reaches 4 pixels past the window's edge.

With the same steps on a phone held sideways (568 by 320), but with no ant followed and the tap at (206, 80), the box starts 20 pixels above the window, so its first line is cut off. At 360 by 740 with her card open it's 270 pixels tall, and covers the pace buttons but not her.

### For the owner to decide

1. **The stray click that the ticket is about can seldom be wholly taken back.** This is README.md's open question, measured. I threw a handful just beside each of the 30 mounds of a fresh page. Ants had some of it within 1 second at 25 of them. They had all of it within 5 seconds at 15, and within 10 seconds at 28. The button stays enabled then, and only says that none is left.
2. **Escape doesn't show the whole desert, though README.md and the guide say so.** It zooms out until the desert fills the window. That shows all 30 nests at 1,280 by 800, but 26 at 1,920 by 950, and 9 at 390 by 800. The rest take a drag.
3. **While one finger holds the ants, a second finger's tap on "Take back seeds" does nothing.** That was in Chromium's touch emulation, where the same tap works by itself. So without a keyboard, the viewer has to lift the hand first.
4. **A waiting ant can seem to have reached her threshold.** Both figures are rounded to a tenth, so an ant who's just short reads like "1.9 of 1.9", and stays in. Over ten days, that was so for about 1 waiting ant in 350 at any moment.

## 2027-01-09, a second look, at 7d60ba3

I looked where the first review didn't, and found three bugs: one wrong message, and two in the layout. None is in the door's rule, the ledger or the diaries. The first review's bug is still open, since no code has changed.

### What I tried

- **The desert's edges.** A visit to each of the 30 nests in seven sizes of window, and in two of them, the notice for a click at each of 1,000 places.
- **The built page, left running.** 760 days on Fast with a hurried clock, no GPU and three ants painted. The ledger added up at each of 12 looks, traffic kept going, and memory didn't grow. Nor did it over 2,000 frames with the GPU.
- **The keyboard and the wheel.** Keys after the focused button has gone, Tab through her card, Escape over a tooltip, Caps Lock, Ctrl, and sideways scrolling while she's followed.
- **The window.** A nest's panel with no ant followed, turning a phone while following, and the browser's larger font sizes.

I had no real phone or real GPU, and no browser but Chromium. I didn't go over the proofs again.

### Bug 1: the page says that no ants are near seeds that land beside a busy nest

**Input.** Open a fresh page at 1,280 by 800, paused by reduced motion. Click nest 7, at (93, 282). Once the camera is at rest, click the sand at (30, 400). That's past the desert's edge, though nothing in the picture shows it.

**The right answer.** No message. README.md says that the offer comes "if no ant or busy nest is near your seeds". These land in a line at x = 251, a third of the window from a nest that has 22 ants out. A click at (251, 400), on that very line, gives no message.

**What it did.** It said "No ants are out near here, so these seeds may have to wait for the scouts", and offered to wake them, which skips the day's other 53 seconds. Left to play, ants have the first of those seeds within 3 seconds, and all 60 within 24. Visits to nests 6, 16 and 21 have such places too, and more nests do at 1,920 by 950.

### Bug 2: on a small phone, visiting a nest hides its door under its own panel

**Input.** Open a fresh page, paused by reduced motion, on a touch screen of 320 by 568, and tap nest 14, at (179, 328). Or hold the phone sideways, at 568 by 320, and tap it at (296, 188).

**The right answer.** The door can be seen. The page says "Click a nest to look into its doorway", README.md sends the viewer to the wedges of light around it, and the guide says to hold over it until they go dark. Both windows have room for it that no panel covers.

**What it did.** The camera carried the door from open sand to a place under the nest's panel. Upright, the door is at y = 284 and the panel ends at 296, and the door's middle is covered for 29 of the 30 nests. Sideways, the door is at x = 284 and the panel starts at 264, so only the mound's rim shows. Even at 390 by 800, half of nest 6's door is covered. It takes a drag to see the door, after each visit.

### Bug 3: with a larger font, the title pushes the ledger and "Follow an ant" out of the window

**Input.** Set Chromium's default font size to 20 pixels, which is its "Large", and open the page at 800 by 600.

**The right answer.** The panels fit the window, as README.md says that they do.

**What it did.** The title came as a strip of 75 by 915 pixels, with one word on each line. "Follow an ant" was at y = 927 and the ledger at 974, and the page doesn't scroll. Folding the title brings them back, but nothing suggests it. Both are also lost at 844 by 390, and with 24 pixels ("Very large") at 960 by 950.

### For the owner to decide

1. **The desert's edge can't be seen.** README.md says that seeds thrown past it land in a line along it. But the sand looks the same on both sides, and at nest 7 a fifth of the window lies past the edge. So a click there sends the seeds up to 250 pixels away, into a straight line, for no reason that the viewer can see.
2. **A click on a bar can paint another ant.** If she leaves while the button is down, the sister who steps into her place is painted. That happened in 2 of 55 clicks of a tenth of a second, at normal pace.
3. **The letter keys go by the letter, and not by the key.** With a Russian layout, the S key does nothing.
