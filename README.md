# Is Everybody Finished

An enormous restaurant, seen from above at night, in which jobs spawn more jobs and nobody can see them all. Each banquet begins as one gold token. A job divides its gold among its offspring, and a job that has none sends its gold home. The head waiter declares the banquet finished when the token is whole again. His rival only listens for silence, and is fooled by any order that's still in a corridor. It's the method of detecting termination that's called weight throwing, or credit recovery.

    stet run     # serves it at http://127.0.0.1:8080, for a browser that has WebGPU
    stet test    # runs the tests, some of which need Chromium
    stet prove   # proves the claims

## What you can do

- **Click a room** to launch a banquet there. Choose its menu and the size of its token below the picture.
- **Drag from room to room** to draw a passage. It's as long and as slow as you draw it.
- **Click a passage** to close it, and see gold stranded until you draw it another way home.
- **Choose a banquet's card** to follow it alone, with each errand's grains counted.
- **Set the rival's patience,** and try to make him both safe and quick.
- Zoom and pan, pause or change the pace, or start afresh in a palace, a labyrinth or a bare restaurant. "How it works" explains the picture and lists the keys.

## The rules

These are proved, whatever is launched, drawn or closed:

- A banquet's grains at home and its grains out with errands always add up to the amount issued. Every errand in its ledger holds at least one grain.
- The ledger is declared finished just when every grain is home, which is just when no errand is left.
- No job is dropped or counted twice, so a banquet that has been declared has done every job on its menu.
- Asked to divide a job's gold, the ledger does so just when there's a grain for each of its offspring, and their shares then differ by one at most. Otherwise it changes nothing.
- The rival announces each banquet once at most, and does so as soon as a noise has been followed by a silence as long as his patience.
- The figures behind a card's bar, for the gold at home, returning and at work, add up to the amount issued.

These are only tested:

- A job with too little gold waits while its plea goes to the hall, and until a purse of 16 new grains has come back.
- Every banquet ends, as long as its errands have a way through. Gold goes home by the shortest way.
- The code doesn't panic. The proofs speak only of calls that return.
- What the rival hears, which is only cooking, and whether he's judged to be right. He's right if no job is left, even while gold is still on its way.
- The picture and the words match the ledger, and each grain is drawn once. The trails are only light, and aren't gold. Tests in a browser look for each kind of errand, the plates, the waiters and the passages, on a GPU that's drawn in software. It hasn't been tried on a real one.

Where the brief is silent, I chose these. A job gives all of its gold to its offspring, and keeps none. Most orders take a passage to a next room, chosen at random, and a few cross the building. There are six tables, and guests who come by themselves take four at most. Whoever is in a passage when it's closed walks on to its end. The page always opens half a minute into the same evening.

## The code

It's all in site/src.

| Where | What |
|-|-|
| gold.stet | The ledger, and the claims about gold. Start here. |
| banquet, errand, menu, kitchens, house | What errands do, a tick at a time |
| rival, party, restaurant, report | The rival, the score and what's said about them |
| rooms, building, plans, track, trip, sketch, target | The rooms, the passages and the ways through them |
| draw/ | The picture, which scene.stet puts together, mostly out of the one shape in shapes.stet |
| page/ | The page's state, its pointer and its views |

The page uses Stet's look, icons, gestures, zoom buttons, dialog, toasts, tooltips and shortcuts. It leaves out `Zoomable` itself, which would enlarge the canvas's pixels and take the drags that draw passages. It leaves out extra/data_table too, since the banquets are at most six cards, with nothing to sort or filter.
