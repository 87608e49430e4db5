# Reviews

Since these were written, their three bugs have been fixed, and so have the notice that covered the Dessert button and the crossings that looked joined. The owner has decided that an errand which has set off for a passage walks on if it's closed.

## 2027-01-09, at 6d8c45b

I read the rules and the page's code, and drove the built page in Chromium by mouse, finger and keys, at 1200 by 700, 390 by 800 and 320 by 568. The GPU was drawn in software.

### Bugs

**1. After a floor plan has been chosen, the key that pauses throws the evening away.**

- Input: open the page, click the Floor plan list and choose Labyrinth. Watch for 25 seconds, touching nothing, until there are four banquets and the rival has blundered. Press P.
- Right answer: it pauses, as "How it works" says that P does, with the evening and its timeline kept. At the least, nothing is lost, since the player didn't ask to start afresh.
- What it did: it started afresh in a palace, with no question, and went on playing. The clock went from 0:25 to 0:00, and the banquets and the whole timeline were gone. Nothing brings them back.
- L, the key that launches, does the same from a palace, and lays a labyrinth. So does P from a bare restaurant. If a passage has been drawn, P asks "Start afresh?" in place of pausing.
- With the Menu or the Token list last used, nothing is lost, but the page's keys, such as P and `,`, do nothing until the focus has moved.

### For the owner to decide

- **On a small phone, the rival's words can hide counts altogether.** README.md allows this when a count would have to move more than 36 pixels. At 320 by 568, in the opening evening at 0:58.50 (tick 3510), follow Emerald. The counts "2 in 2" and "1" are wholly under his words, so those that can be seen don't add up, and nothing says so. In 272 views with a waiter speaking, I found a count wholly hidden in three at that size, and in none at 390 by 800.
- **On a phone, a refusal's notice can cover the Dessert button.** At 390 by 800 and tick 1800, with Sapphire's card at the bottom of the window, tap its Dessert. The notice lies over the button, and the next tap there only puts the notice away.

### What else I tried, and found sound

- About 1,000 random moves, 300 of them desserts, among launches, drawings, closings, reopenings, replays and jumps, with each size of token. Each moment that I went back to had the same cards, score, speeches and signs. Bars and counts always added up, and a card said "Finished" just when its gold was all home.
- Desserts down to the last grain, and refused ones in the past, which forgot nothing.
- The question before a deed in the past: a double click over its button, the page's keys while it's open, and declining or agreeing from the patience slider.
- The timeline after ten minutes: Home and a drag to its start while playing, a launch at its very start, and starting afresh.
- A drag that's interrupted by the guide or the right button, or let go outside the picture. A passage that doubles back on itself.
- Far more desserts than a hand could order: 10,470 in ten minutes, for six coronations of 1,024 grains, with 2,500 jobs out at the end. The slowest jump took 0.14 s, and the page held about 460 MB.

## 2027-01-09, a second look, at 6b7b29c

I looked where the review above didn't: scrolling by finger, the buttons that close a question, the picture itself after a jump, how passages look beside how they work, and very long evenings. I drove the built page in Chromium, with simulated fingers and a GPU drawn in software, mostly on a clock that I stepped myself. No code has changed since that review, so its bug is still open.

### Bugs

**2. On a phone, scrolling to the cards can change the rival's patience, and so throw away the rest of the evening.**

- Input: at 390 by 800, with a touch screen, let the opening evening run to 2:00. Tap Previous mark until the clock says 0:38.46, the first blunder. Now scroll the panel to Ruby's card, with two swipes straight up. The first, from (270, 770) to (270, 660), brings the patience slider into view. The second, from (270, 744) to (270, 654), begins on its track, far from its thumb.
- Right answer: the panel scrolls, and that's all. The player was only looking, and README.md says that "looking back never changes how the evening goes on".
- What it did: the panel scrolled, and the patience also went from 3.0 s to 9.0 s. That counted as a deed, so 0:38.46 became Now, with no question. The 81 seconds after it and seven of the eight marks were gone, and nothing brings them back.
- At Now nothing is forgotten, but the patience still changes: to 9.0 s by that swipe, and to 0.5 s by one near the left edge. It happens at 320 by 568 too, and on the browser's own clock. The slider is nearly as wide as the panel, and has to be scrolled past to reach any card.

**3. A double click on Cancel launches a banquet, and can throw away the evening that it was meant to keep.**

- Input: at 1200 by 700, close the passage from the hall to the Pastry and press Reopen, so that the page will ask before it starts afresh. Run to 2:00, and go back to the mark at 0:38.46. Press Start afresh, and double-click the middle of Cancel, with 0.15 s between the clicks.
- Right answer: the question closes, and the evening is as it was, as it is after a single click. The player has just declined to lose it.
- What it did: the second click went to the Rotisserie, which lies under the button, and launched a Turquoise feast. 0:38.46 became Now, with no question, and all that came after it was gone.
- It did the same at 1366 by 650. At 1920 by 950 no harm was done, so it depends on what's under the button.

### For the owner to decide

- **Passages that cross look joined, and aren't.** In a bare restaurant, launch at Salads. Then draw from Salads to the Rotisserie, across the passage from the hall to the Pastry. The picture shows an open crossroads, and so a clear way from the hall to Salads, but the order stays in the hall with "no way through to Salads". A stroke that ends on a passage builds nothing. Neither README.md nor "How it works" says that crossings don't join.
- **An order that's still in the hall walks into a passage that has been closed.** In a bare restaurant, launch at the Pastry, and close its passage half a second later. The order is beside the waiters, far from the door, but it goes on through the red passage and is cooked. It counts as being in the passage from its first step, while README.md lets just "whoever is in a passage" walk on.
- **In a high-contrast theme (forced colors), the cards have no bars.** Their figures can still be read.

### What else I tried, and found sound

- The picture after going back. Among 370 random launches, desserts, drawings, closings, reopenings and settings, I went back to 410 moments, by a jump or by steps, in two evenings of over half an hour each. All that was sent to the GPU, trails included, had the same hash as the first time, and the cards, score, speeches and signs were the same.
- One evening of eleven hours, with 2,269 banquets declared. There was no panic, the heap stayed between 57 and 71 MB, and the picture and the marks still worked at the end.
- A passage about 14,000 paces long, as a supper's only way in and out. It was declared, about two hours later.
- The page's keys with nothing in focus, after Now or Reopen has disabled itself, on each slider, after a switch, and in capitals. They do nothing while the guide or "Start afresh?" is open.
- Declining a new floor plan, which puts its list back. Holding L with every table taken. Zooming in and out again by the buttons. A light theme.

Not tried: a real GPU, real fingers, a screen reader, or any browser but Chromium. Bug 2 may differ in Safari or Firefox.
