# Reviews

## 2027-01-08, of 770e742

I found one bug, which affects only people who play by keyboard.

### Bug: on some lands, the arrow keys can't get to a spot

- **Input.** Open a new game on land 1077, which "Plant on new ground" or "Start over" can give. To get it, save `{"seed":1077,"moves":[]}` under `game` in local storage, and reload. Tab to the picture, and use the arrow keys to get to spot 15. That's the third blue bead from the left in the soil's middle row, between 14 and 16.
- **Right answer.** The cursor gets there, and Enter nudges a root to it. README.md says that the game works by keyboard and that the keys can do what a drag does, and the help says that the arrow keys move from spot to spot.
- **What it did.** The cursor goes round it. Right from 14 goes to 2, Left from 16 goes to 3, Down from 2 and 3 goes to 14 and 28, and Up from 27 and 28 goes to 2 and 3. In Chromium I pressed each arrow and then Enter, from each spot of the soil and the top of the rock, and never got to 15. A mouse click there works. So a keyboard player can't aim at that spot, or choose a root that later ends there, to thicken, abandon, rest or send it.
- **How often.** A search of where the arrows lead, at seven points of the patient player's game, found such a spot on 14 of the 500 lands from 1000 to 1499. Others are spot 11 on land 1109 from the start, a living root at 16 on land 1035 after 5 seasons, and the limestone at 91 on land 1040 after 14. It found none on the first land, which is the one that the page tests use.

### For the owner to decide

All are on the first land, and none breaks a rule in README.md.

- **A nudge goes on spending once its goal is filled.** In a new game, drag from spot 7 to 5. The caption says "10 sugar, 1 season", since another tip wanders into 5 at once. The nudged tip then goes on growing toward it until the third season has passed.
- **A drag drops the nudges that were waiting on that root, and doesn't say so.** In a new game, click 3 and 4, and then drag from 6 to 18. Both earlier nudges are gone. Undo brings them back until the season passes.
- **Calling off a nudge costs the tip.** In a new game, click 3 twice. That leaves two unguided tips of the three, and the verdict stays the same, so nothing warns of it.
- **A save that can't be read looks like a new game.** With the saved text cut short, the page shows the first land with no notice, and the next move replaces the save. The old text is kept under `game.unread`, which the page never offers.
- **A cursor can show one hidden spot.** Leave it on the rain pocket at 54 while another tab's save replaces the game with a new one. The caption then reads "In a rain pocket, 80% damp", though no root has sensed it.

### What else I tried, and found nothing in

- **The proved rules, as they run,** in 600 games with random moves and flips of the switch (12,865 seasons). The sugar added up, dead roots gave no water, only nudges grew in rock while the switch was on, each promise came true, and each save replayed to the same game.
- **Waits.** I looked for a nudge that's later than its caption because unguided tips weren't rested, in several hundred early games on the first land.
- **The built page, in Chromium.** I tried double clicks on the moves, the switch and the ways to start again, K after its button had gone or been disabled, keys behind the Start over dialog, the switch in a tab that was behind, and full storage, which gives a notice.
- **Size.** A late game with a nudge to every spot in reach opened in half a second. On eight phone sizes, down to 320 by 568 and 667 by 320, the verdict, Thicken, Abandon and "Let the season pass" showed together. I had no real phone or other browser.

## 2027-01-08, of b13873a

I looked where the review above didn't: at the canvas, the pointer between spots, the ending and the browser around the page. I found two bugs, and saw both in Chromium. The arrow keys' bug is still open, since the code hasn't changed.

The inputs use the first land, in a window of 1168 by 1000, where a pixel is one unit of the land. "After N seasons" means the save that `play_through(:patient, 2, last_season: N)` gives.

### Bug: a click right on a root in the cave can make a nudge, or choose the root next to it

- **Input.** After 18 seasons, click at (369, 775) in the window. That's on the middle line of the rightmost hanging root, which ends at spot 148, about 30 pixels above its tip.
- **Right answer.** That root is chosen. README.md and the help both say "Click a root" to thicken or abandon it, and a click on it 15 pixels higher or lower does choose it.
- **What it did.** It saved a nudge to the empty spot 151, in the next column, and chose nothing. The season's growth went from 5 sugar to 13. A tap there on a phone did the same, and a drag from there sent no root. With a mouse, the caption does say "Grow here" beforehand, and Undo takes the nudge back.
- **The wrong root.** After 20 seasons, click at (390, 819), on the root that hangs into the pool at spot 152. It chose the root to its left, at 148, and A then abandoned that one.
- **How often.** On 66 of the 100 lands from 1000 to 1099, at some time in the patient player's game, a point on a root's middle line aims at an empty spot. Those that I looked at were short pieces of the long stretches in the cave.

### Bug: the picture stays broken after the browser restores its canvas

- **Input.** Open a new game, and have the browser's graphics process restart, as it does when the graphics driver is reset. I sent the DevTools command `Browser.crashGpuProcess` to a Chromium started with `--enable-gpu --use-gl=angle --use-angle=swiftshader --enable-unsafe-swiftshader --ignore-gpu-blocklist --enable-gpu-rasterization`. The canvas gets `contextlost`, and then `contextrestored`. Press K, and click the bead of spot 10 where it's now drawn, at (203, 275).
- **Right answer.** The picture comes back as it was, and the click nudges a root to the bead that's under it. The game can't be played without the picture.
- **What it did.** The picture went dark, apart from smears of whatever moves. The next move brought back the sky, tree and beads, but no soil, rock or pool. The trunk was at the window's left edge, with half the land out of sight. The click saved a nudge to spot 3, on the other side of the tree. More moves didn't mend it, and nothing said what would. Reloading or resizing the window does, and the save is unharmed.

### For the owner to decide

- **On a small laptop, Abandon can be behind the footer.** At 1366 by 657, after 11 seasons, thicken the root at 143. The footer then covers half of Abandon, and at 641 high nearly all of it, until the panel is scrolled. README.md says that a chosen root's buttons go to the top "in any short window", which starts at 640.
- **A finger can't read the ending's water chart.** A tap on a bar shows no figure, though the calendar's bars do.
- **With forced colors, as in Windows' high contrast, the calendar has no weather,** and past seasons are hollow like the outlook's.
- **A chosen root that has gone can come back chosen.** In a new game, click 6, and press A and then U. The root is chosen again, so R rests that tip alone. That may be wanted, but a choice also outlives a new game begun in another tab. It comes back seasons later, on a root that the player never picked.

### What else I tried, and found nothing in

- **Keys:** before anything has the focus, behind the help, as capitals, with Ctrl or Alt, and Enter held on "Let the season pass". A calendar tooltip doesn't go stale after a move.
- **Fingers:** a long press, a pinch and a two-finger tap. With long promises on both Thicken and Abandon, they showed whole on eight of nine phone sizes. At 320 by 454, Abandon lost 6 pixels.
- **The browser:** blocked storage, which plays on and gives a notice, going Back to the page after another tab has moved, and windows from 50 by 40 to 5000 by 300 with a caption showing. Two live tabs kept both moves when they were 20 ms apart. At 5 ms or less one was lost with no notice, which one player can't do.
- **The ending,** on a desktop and a phone, with "Save the picture" and "Try this ground again". A move on top of a save of 1,000 took under a tenth of a second.

I had no real phone, graphics card or other browser.
