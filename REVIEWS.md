# Reviews

## 2027-01-08, of commit 073041d

I found one small bug, in a hint. Nothing broke a rule of SPEC.md, lost a colony or panicked.

### What I tried

- **Whole games** on the built page in Chromium: one for each founder, two of them with presses of W
  and S at random, and one more kept going for 30 years and 387 lives. Their saves kept the rules on
  order, reversal, genes, age, history, room, hard seasons and the tide, and the endings' points added up.
- **The promise and the press,** on the page, in all seven old saves and in year 31. All 34 promised
  medusae were shrinking a day after one press, in currents. Told polyps went in a mild season and
  waited in a hard one.
- **Lifting** once a second, as the guide says, from 290 hints in 36 games. It sent 285 out to sea, and
  frightened none into reversing.
- **Saving:** two windows by turns, coming Back to a tab after another had played on, a reload in a
  running game, a save cut short, and full storage on day 144.
- **The controls:** a drag that ends outside the tank, touch, keys after a button has been disabled or
  with the focus in the table, sorting the table, a long name at 320 px, and the founders' screen left
  running until its colony starts again.

### Bug: the hint promises buds from a polyp that has had both

- **Input.** Open the tank that `well_kept_until(1619, seed: 0)` gives, one tick later. That's Rapallo
  on day 27, with three meals. Nori is a polyp with 27%, and has budded Wisp and Bree in this childhood.
  Read the hint, press Feed Nori, and play for three days.
- **The right answer.** The page shouldn't promise buds. README.md and the guide say that a polyp buds
  twice and then swims, so a meal can only get Nori swimming, which Swim off does for nothing. The
  difference matters to a keeper who's choosing between more buds and an early start.
- **What it did.** The hint said "A polyp can't reach the plankton. Feed Nori, and it will bud swimmers
  that can.", and the status said "Too thin to bud. It needs a meal." The meal was spent, and Nori swam
  off on day 28 with no new bud.
- **How often.** In 30 games played by the hints, 152 of the 554 hints to feed a polyp so that it buds
  named one that had had both. In a pause, the same hint is also given for a polyp that has been told
  to swim off: press W on `new_line_at(100)`. The Swim off ticket left the hints as they were, but the
  first case needs no press.

### For the owner to decide

These look deliberate, or README.md names them. I saw each one.

1. **Should a notice let the pointer through to the tank?** At 1,280 by 720, one notice covers six of
   the 16 perches. A drag up from there makes no current, and the notice stays for as long as the
   pointer rests on it. Each departure puts one there, just as you're lifting the next medusa.
2. **Should notices keep clear of the buttons on a phone too?** At 375 by 667, with the panel's buttons
   at the foot of the screen, one notice covers Frighten and Swim off. The ticket only asked about laptops.
3. **Is "its first chance" meant to wait out a hard season?** Told at tick 730, Nori stayed on the floor
   for 12 days, and then swam off with about 10%. The press can't be taken back meanwhile, and the panel
   only says that it will wait once you've pressed.
4. **Should the page say when it can't read a save?** With the colony and the best scores cut short, it
   opened on the founders' screen with "No best score yet" and no word of either. Release the larva
   then replaced the colony without asking, though the browser's storage keeps the damaged text.
5. **Should Feed and Frighten save a running game, as Swim off does?** A reload goes back to the start
   of the day, so a fright pressed since then is gone, and has to be pressed again.
