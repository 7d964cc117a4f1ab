# Reviews

## 2027-01-08, of commit 073041d

I found one small bug, in a hint. Nothing broke a rule of SPEC.md, lost a colony or panicked.

### What I tried

- **Whole games** on the built page in Chromium: one for each founder, two of them with presses of W
  and S at random, and one more kept going for 30 years and 387 lives. Their saves kept the rules on
  order, reversal, genes, age, history, room, hard seasons and the tide, and the endings' points added up.
- **The promise and the press,** on the page, in all seven old saves and in year 31. All 34 promised
  medusae were shrinking a day after one press, in currents. Told polyps went in a mild season and
  waited in a hard one.
- **Lifting** once a second, as the guide says, from 290 hints in 36 games. It sent 285 out to sea, and
  frightened none into reversing.
- **Saving:** two windows by turns, coming Back to a tab after another had played on, a reload in a
  running game, a save cut short, and full storage on day 144.
- **The controls:** a drag that ends outside the tank, touch, keys after a button has been disabled or
  with the focus in the table, sorting the table, a long name at 320 px, and the founders' screen left
  running until its colony starts again.

### Bug: the hint promises buds from a polyp that has had both

- **Input.** Open the tank that `well_kept_until(1619, seed: 0)` gives, one tick later. That's Rapallo
  on day 27, with three meals. Nori is a polyp with 27%, and has budded Wisp and Bree in this childhood.
  Read the hint, press Feed Nori, and play for three days.
- **The right answer.** The page shouldn't promise buds. README.md and the guide say that a polyp buds
  twice and then swims, so a meal can only get Nori swimming, which Swim off does for nothing. The
  difference matters to a keeper who's choosing between more buds and an early start.
- **What it did.** The hint said "A polyp can't reach the plankton. Feed Nori, and it will bud swimmers
  that can.", and the status said "Too thin to bud. It needs a meal." The meal was spent, and Nori swam
  off on day 28 with no new bud.
- **How often.** In 30 games played by the hints, 152 of the 554 hints to feed a polyp so that it buds
  named one that had had both. In a pause, the same hint is also given for a polyp that has been told
  to swim off: press W on `new_line_at(100)`. The Swim off ticket left the hints as they were, but the
  first case needs no press.

### For the owner to decide

These look deliberate, or README.md names them. I saw each one.

1. **Should a notice let the pointer through to the tank?** At 1,280 by 720, one notice covers six of
   the 16 perches. A drag up from there makes no current, and the notice stays for as long as the
   pointer rests on it. Each departure puts one there, just as you're lifting the next medusa.
2. **Should notices keep clear of the buttons on a phone too?** At 375 by 667, with the panel's buttons
   at the foot of the screen, one notice covers Frighten and Swim off. The ticket only asked about laptops.
3. **Is "its first chance" meant to wait out a hard season?** Told at tick 730, Nori stayed on the floor
   for 12 days, and then swam off with about 10%. The press can't be taken back meanwhile, and the panel
   only says that it will wait once you've pressed.
4. **Should the page say when it can't read a save?** With the colony and the best scores cut short, it
   opened on the founders' screen with "No best score yet" and no word of either. Release the larva
   then replaced the colony without asking, though the browser's storage keeps the damaged text.
5. **Should Feed and Frighten save a running game, as Swim off does?** A reload goes back to the start
   of the day, so a fright pressed since then is gone, and has to be pressed again.

## 2027-01-08, of commit 3507772

A second look at the same code, where the review above didn't go. I found one new bug, on a phone held
sideways, and a second way into the hint's bug. Nothing broke a rule of SPEC.md, lost a colony or panicked.

### What I tried

It was all in Chromium or in tests that I didn't commit. Phones were emulated, with touch events.

- **Phones held sideways,** at four sizes, and the guide on the smallest screens.
- **Saves made by four earlier builds,** from 243cacd to 76b90aa, on six days each. All 24 opened with the
  same tally and the same biography on show, and played on.
- **Storage** that's blocked, or fills up in mid-game. The page says so, and plays on. A running tab that
  was frozen while another played ten days caught up when it woke, and didn't save over them.
- **24 games of random frights, currents and presses.** Every fourth day's save read back exactly, and each
  biography had a part for each childhood and named as many buds as the animal had.
- **What comes of each hint,** in 36 games. Every meal advised for a medusa reached it, and no fright
  advised in a famine killed one that would have lived.
- **Odd handling:** double clicks, Caps Lock, Ctrl and Alt, Save as text, N on the founders' screen before
  its colony starts again, and a departure among a pile of notices.
- **A 21-year game** of 222 lives, which didn't slow down.

### Bug 1: on a phone held sideways, the tank fills the screen and the page won't scroll

- **Input.** Open the page on a touch screen of 844 by 390 px. Flick the forecast upward, 130 px in a fifth
  of a second, to look for the way to start. Then swipe up or down.
- **The right answer.** The player should be able to scroll on to Release the larva, and in a game to the
  hint, the panel's buttons and back to Pause. The tickets ask for a page that works at every width from
  320 px.
- **What it did.** The page stopped 200 px down, with the tank over the whole height of the screen. Ten
  swipes, up and down at five places across it, didn't move the page at all. Release the larva was about
  640 px below the screen. The only place left to scroll from is a strip 9 px wide at each side, though a
  harder first flick does carry past the tank.
- **In a game** it's the same whenever the tank fills the screen, also at 800 by 360 and 667 by 375. Each
  swipe makes a current instead: two over Nori, in the old save of Bocas, sea 3, gave it 24% stress. At
  844 by 390 the tank is 482 px tall, so its surface and its floor are never both in sight. At 915 by 412,
  where the panel is beside the tank, a swipe scrolled as usual.

### Bug 2: the hint also promises buds in a full tank

This is the hint that the review above reports, but here the polyp has a bud still to come, so a cure for
that case alone would miss it.

- **Input.** Open the tank that `well_kept_until(3179, seed: 0)` gives. That's Rapallo on day 52, with 16
  living and one meal. Luma is a polyp with 20%, and has had one bud in this childhood. Read the hint, press
  Feed Luma, and play for three days.
- **The right answer.** The page shouldn't promise buds that there's no room for. README.md says that a
  polyp in a full tank swims off sooner, and Swim off would do that for nothing.
- **What it did.** The hint said "Feed Luma, and it will bud swimmers that can.", and the status said "Too
  thin to bud. It needs a meal." The last meal was spent, and Luma swam off with no new bud.
- **How often.** It's rare. Reading the hint once a day in 36 games, I met it 10 times, and 9 of those meals
  brought no bud within four days.

### For the owner to decide

I saw each of these. The five questions above are still open.

1. **Should a tap anywhere on an animal follow it?** Only a tap near its bell or its head does. One on a
   medusa's tentacles, or on a polyp's foot or gauge, serves a meal and follows nobody. In the old Bocas save
   of sea 3, a tap on Luma's tentacles spent the only meal.
2. **Should a double click on Carry on cost a meal?** The sign goes with the first click, and the second
   lands in the water. That spent the only meal in the same save.
3. **Should the famine's hint move on once you've pressed,** as it does in heat, cold and storms? In the old
   save of Rapallo, sea 0, tick 7910, it goes on saying "Frighten Dot" after the press, for as long as you
   stay paused and for half a day after, and only then names Juno. It looks as if the press had failed. The
   wait itself costs little: a keeper who obeyed each hint at once lost 1 of 373 promised medusae in 63 famines.
4. **Should each window keep the animal that it's following?** Follow Luma in a paused window while another
   is running, and within a day the biography that you're reading changes to the one that the other follows.
