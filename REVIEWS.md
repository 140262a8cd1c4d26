# Reviews

## 2027-01-09, at 11bf634

I found one bug, in the layout on small phones. I found none in the door's rule, the ledger, taking back or the kept chart.

### What I tried

- **The desert.** 200 days untouched, and 20 days on ground that was filled at each corner and in the middle. The ledger added up in the long run, traffic kept going, and full ground soon had room again.
- **Random orders.** 12 sessions of 6,000 frames, with throws, takings back, holds, paint, skips, zooms and resizes. The ledger always added up, taking back never touched a wild seed, and a kept chart always ended at the count in her diary.
- **The page, in Chromium.** U twice, in a skip, under a press and after a hidden tab, and a double click on the button. Keys with the guide open, a press that ends over a panel or the guide, and random steps. Pictures with her card open, from 320 by 568 to 1,280 by 800, by day and by night.
- **The proofs,** by planting slips in a copy. Three left all 192 claims proved: nature's seeds becoming the latest handful, a skip leaving out the diaries, and a wrong time on every diary line. The program has none of these slips, and README.md now calls those parts only tested.

I had no real phone or real GPU, and no browser but Chromium.

### Bug: on a small phone, the offer to wake the scouts hides the followed ant, or runs off the screen

**Input.** Open a fresh page, paused by reduced motion, on a touch screen of 320 by 568. Tap Fast, wait 30 seconds and tap Pause, which gives "Day 2, night". Visit nest 1 (N), which has stalled, and tap "Follow an ant". Once the camera is at rest, tap the sand beside her door, at (230, 312).

**The right answer.** The offer fits the window, and she can still be seen. README.md says that she's kept clear of the panels and that they fit the window, and the ticket names this size as one at which a followed ant must keep her room.

**What it did.** The offer came as a box of 244 by 315 pixels, with one or two words on each of its 13 lines. For up to 10 seconds it covers her, her door, the new seeds, the painted ants' buttons, all the pace buttons and most of the ledger. Its × lies outside the box, and reaches 4 pixels past the window's edge.

With the same steps on a phone held sideways (568 by 320), but with no ant followed and the tap at (206, 80), the box starts 20 pixels above the window, so its first line is cut off. At 360 by 740 with her card open it's 270 pixels tall, and covers the pace buttons but not her.

### For the owner to decide

1. **The stray click that the ticket is about can seldom be wholly taken back.** This is README.md's open question, measured. I threw a handful just beside each of the 30 mounds of a fresh page. Ants had some of it within 1 second at 25 of them. They had all of it within 5 seconds at 15, and within 10 seconds at 28. The button stays enabled then, and only says that none is left.
2. **Escape doesn't show the whole desert, though README.md and the guide say so.** It zooms out until the desert fills the window. That shows all 30 nests at 1,280 by 800, but 26 at 1,920 by 950, and 9 at 390 by 800. The rest take a drag.
3. **While one finger holds the ants, a second finger's tap on "Take back seeds" does nothing.** That was in Chromium's touch emulation, where the same tap works by itself. So without a keyboard, the viewer has to lift the hand first.
4. **A waiting ant can seem to have reached her threshold.** Both figures are rounded to a tenth, so an ant who's just short reads like "1.9 of 1.9", and stays in. Over ten days, that was so for about 1 waiting ant in 350 at any moment.
