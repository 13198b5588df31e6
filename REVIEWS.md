# Reviews

## 2027-01-08, of 770e742

I found one bug, which affects only people who play by keyboard.

### Bug: on some lands, the arrow keys can't get to a spot

- **Input.** Open a new game on land 1077, which "Plant on new ground" or "Start over" can give. To get it, save `{"seed":1077,"moves":[]}` under `game` in local storage, and reload. Tab to the picture, and use the arrow keys to get to spot 15. That's the third blue bead from the left in the soil's middle row, between 14 and 16.
- **Right answer.** The cursor gets there, and Enter nudges a root to it. README.md says that the game works by keyboard and that the keys can do what a drag does, and the help says that the arrow keys move from spot to spot.
- **What it did.** The cursor goes round it. Right from 14 goes to 2, Left from 16 goes to 3, Down from 2 and 3 goes to 14 and 28, and Up from 27 and 28 goes to 2 and 3. In Chromium I pressed each arrow and then Enter, from each spot of the soil and the top of the rock, and never got to 15. A mouse click there works. So a keyboard player can't aim at that spot, or choose a root that later ends there, to thicken, abandon, rest or send it.
- **How often.** A search of where the arrows lead, at seven points of the patient player's game, found such a spot on 14 of the 500 lands from 1000 to 1499. Others are spot 11 on land 1109 from the start, a living root at 16 on land 1035 after 5 seasons, and the limestone at 91 on land 1040 after 14. It found none on the first land, which is the one that the page tests use.

### For the owner to decide

All are on the first land, and none breaks a rule in README.md.

- **A nudge goes on spending once its goal is filled.** In a new game, drag from spot 7 to 5. The caption says "10 sugar, 1 season", since another tip wanders into 5 at once. The nudged tip then goes on growing toward it until the third season has passed.
- **A drag drops the nudges that were waiting on that root, and doesn't say so.** In a new game, click 3 and 4, and then drag from 6 to 18. Both earlier nudges are gone. Undo brings them back until the season passes.
- **Calling off a nudge costs the tip.** In a new game, click 3 twice. That leaves two unguided tips of the three, and the verdict stays the same, so nothing warns of it.
- **A save that can't be read looks like a new game.** With the saved text cut short, the page shows the first land with no notice, and the next move replaces the save. The old text is kept under `game.unread`, which the page never offers.
- **A cursor can show one hidden spot.** Leave it on the rain pocket at 54 while another tab's save replaces the game with a new one. The caption then reads "In a rain pocket, 80% damp", though no root has sensed it.

### What else I tried, and found nothing in

- **The proved rules, as they run,** in 600 games with random moves and flips of the switch (12,865 seasons). The sugar added up, dead roots gave no water, only nudges grew in rock while the switch was on, each promise came true, and each save replayed to the same game.
- **Waits.** I looked for a nudge that's later than its caption because unguided tips weren't rested, in several hundred early games on the first land.
- **The built page, in Chromium.** I tried double clicks on the moves, the switch and the ways to start again, K after its button had gone or been disabled, keys behind the Start over dialog, the switch in a tab that was behind, and full storage, which gives a notice.
- **Size.** A late game with a nudge to every spot in reach opened in half a second. On eight phone sizes, down to 320 by 568 and 667 by 320, the verdict, Thicken, Abandon and "Let the season pass" showed together. I had no real phone or other browser.
