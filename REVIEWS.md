# Reviews

## 2027-01-09, at 6d8c45b

I read the rules and the page's code, and drove the built page in Chromium by mouse, finger and keys, at 1200 by 700, 390 by 800 and 320 by 568. The GPU was drawn in software.

### Bugs

**1. After a floor plan has been chosen, the key that pauses throws the evening away.**

- Input: open the page, click the Floor plan list and choose Labyrinth. Watch for 25 seconds, touching nothing, until there are four banquets and the rival has blundered. Press P.
- Right answer: it pauses, as "How it works" says that P does, with the evening and its timeline kept. At the least, nothing is lost, since the player didn't ask to start afresh.
- What it did: it started afresh in a palace, with no question, and went on playing. The clock went from 0:25 to 0:00, and the banquets and the whole timeline were gone. Nothing brings them back.
- L, the key that launches, does the same from a palace, and lays a labyrinth. So does P from a bare restaurant. If a passage has been drawn, P asks "Start afresh?" in place of pausing.
- With the Menu or the Token list last used, nothing is lost, but the page's keys, such as P and `,`, do nothing until the focus has moved.

### For the owner to decide

- **On a small phone, the rival's words can hide counts altogether.** README.md allows this when a count would have to move more than 36 pixels. At 320 by 568, in the opening evening at 0:58.50 (tick 3510), follow Emerald. The counts "2 in 2" and "1" are wholly under his words, so those that can be seen don't add up, and nothing says so. In 272 views with a waiter speaking, I found a count wholly hidden in three at that size, and in none at 390 by 800.
- **On a phone, a refusal's notice can cover the Dessert button.** At 390 by 800 and tick 1800, with Sapphire's card at the bottom of the window, tap its Dessert. The notice lies over the button, and the next tap there only puts the notice away.

### What else I tried, and found sound

- About 1,000 random moves, 300 of them desserts, among launches, drawings, closings, reopenings, replays and jumps, with each size of token. Each moment that I went back to had the same cards, score, speeches and signs. Bars and counts always added up, and a card said "Finished" just when its gold was all home.
- Desserts down to the last grain, and refused ones in the past, which forgot nothing.
- The question before a deed in the past: a double click over its button, the page's keys while it's open, and declining or agreeing from the patience slider.
- The timeline after ten minutes: Home and a drag to its start while playing, a launch at its very start, and starting afresh.
- A drag that's interrupted by the guide or the right button, or let go outside the picture. A passage that doubles back on itself.
- Far more desserts than a hand could order: 10,470 in ten minutes, for six coronations of 1,024 grains, with 2,500 jobs out at the end. The slowest jump took 0.14 s, and the page held about 460 MB.
