# Is Everybody Finished

This page shows students of distributed systems how to know that work is over, when it's spread about and any job may start others. The method is called weight throwing, or credit recovery.

You look down on an enormous restaurant. Each banquet begins as one gold token, which is made of grains. A job divides its gold among its offspring, and a job that has none sends its gold home to the hall. The head waiter declares the banquet finished when every grain is home. His rival only listens for silence, and is fooled by an order that's still in a corridor.

    stet run     # serves it at http://127.0.0.1:8080, for a browser that has WebGPU
    stet prove   # proves the claims
    stet test    # runs the tests, which need Chromium and about 20 minutes

## A first visit

The page always opens half a minute into the same evening, so you can watch the rival's first blunder, and cure it.

1. At 0:38.46 the rival says "Not a sound. Ruby is finished! …Oh." A red ring shows the job that he missed.
2. Wait until 0:47.50, when the head waiter says "All 256 grains are home. Ruby is finished."
3. Press Previous mark (`<`) until the clock says 0:38.46, and then Step back (`,`) once.
4. Move the slider in the panel, which is the rival's patience, from 3.0 s to 6.0 s.
5. Press Play. This time he waits until 0:46.66, and Ruby's card says "Rival was right, and spoke first".

## What you can do

"How it works" explains the picture, and lists the keys.

- **Click a room** to launch a banquet there, with the menu and token that you've chosen.
- **Drag from room to room** to draw a passage, which is as long and as slow as you draw it.
- **Click a passage** to close it, and press Reopen to put it back.
- **Choose a banquet's card** to follow it alone, with its errands' grains counted.
- **Press Dessert** on a card to add a job, without changing which banquet is followed. If it would be refused, the button is dimmed, and a press says why.
- **Go back** along the timeline by a click, a drag, a step or a mark, or return to Now. Each of these pauses, and a step forward from Now plays one new tick. Play replays the past, says so, and carries on live from Now.
- **Turn on Stop at blunders** to pause in the tick when the rival speaks too soon, live or in a replay, and follow that banquet. Stepping or jumping there doesn't follow it.
- **Start afresh** in a palace, a labyrinth or a bare restaurant. That forgets the timeline and what was closed, and keeps the controls as they're shown.
- **Zoom, pan, pause or change the pace.** The other controls work while it's paused.
- **With no mouse,** tab to the picture. The arrows move a ring, Enter clicks there, and Space starts and stops drawing.

A *tick* is a sixtieth of a second, and *Now* is the latest one reached. An *errand* is whatever carries gold: a job, a finished job's *takings*, or a *purse* of new gold for a job that has sent the hall a *plea*. A *deed* is a launch, a dessert, a drawing, a closing, a reopening, or a change of the patience, token or Walk-ins.

## What's proved

These hold whatever deeds are done, at every moment that's shown. They don't cover the controls or the screen, and they don't say that a banquet ever ends.

**The gold**

- A banquet's grains at home and with errands always add up to the amount issued. Every errand holds at least one.
- A job divides all its gold just when there's a grain for each of its offspring, and their shares differ by one at most.
- A job with too few waits, and divides in its next turn once it has enough. Meanwhile either its plea is on the way to the hall, or just one purse is on the way back, which is enough. No job pleads twice.
- After the token, the only gold issued is one purse for each plea that reaches the hall.
- Gold changes hands only where its carrier has arrived. Takings are counted in the hall, a purse is handed over in its job's room, and offspring set out from their parent's.

**The waiters and the guests**

- The head waiter declares a banquet once, in the tick when its last grain comes home, which is when its last errand ends.
- No job is dropped, counted twice or done without being cooked. So a declared banquet has done its whole menu, and cooked each dessert just once.
- The rival hears a banquet just when one of its jobs is being cooked. He announces it once at most, as soon as a noise has been followed by a silence as long as his patience.
- He's too soon just when a job is left, even a dessert, and has missed the jobs that are out. Otherwise he's first if some gold is still out, and late if it's all home. A verdict never changes.
- No two banquets share a table, and a launch is refused only if every table is taken. Its first order is for the chosen room. The guests leave a fixed time after both waiters have spoken.

**The passages**

- An errand gets to another room only by walking the whole of a passage, which was open when it set off.
- Closing a passage closes no other. Reopening puts back the last that was closed and still is, with its old course and length, even if it had been pulled down. It makes no second copy, and changes nothing else.

**A dessert**

- It can be ordered just when at least two grains are home and some are still out, so it carries gold and can't make the head waiter wrong. Guests never order one by themselves.
- It starts in the hall with half of the grains at home, rounded down. Ordering it changes no other errand or banquet, nothing that a waiter has said, and not the clock or the score.
- It's a job until it has been cooked, which happens only in the Pastry. It has no offspring, and never stands in for a job on the menu.

**Going back**

- The moment in view is exactly as it was when it was Now, with its deeds, settings and trails, and the chances to come. Looking back never changes how the evening goes on.
- A deed makes the moment in view Now, forgets all that came after it, and leaves every earlier moment as it was. A refused launch or dessert changes nothing.
- The oldest moments are forgotten only when the timeline is full, and never come back.
- Each thing that a waiter said in the kept moments has a mark, of the right tick, banquet and kind, and nothing else has one.
- Stop at blunders picks a banquet just when the rival was too soon in that tick. Of several, it picks the first seated.

**The figures and words that the page is given**

- A card's bar is the gold at home, the gold that's returning, and the rest. It says "Finished" just when every grain is home.
- Each banquet counts once in each waiter's score when he has spoken, and in the rival's it goes under its verdict.
- A waiter who has lately spoken of one or two banquets names just those. The head waiter gives their grains, and the rival adds "…Oh." just where he was too soon. Three or more share a sentence, but the rival's blunders get their own.
- With the whole restaurant in view, each errand of a followed banquet is in just one count, and the counts and the grains at home add up to the amount issued.
- No two counts overlap. An errand with room about it has its own, and shares one only with errands close by.

## What's only tested

The controls are only tested, as are the rules below, and that the code doesn't panic. That only a live errand's gold is moved, and that none is issued once a banquet is declared, is checked on every call.

**The evening**

- Errands keep moving and every banquet ends, as long as there's a way through. Gold goes home by the shortest way, and a dessert walks and queues like any other job.
- An errand with no way to its room waits until a passage is drawn or reopened. Its card names that room, which gets a red sign.
- A closed passage stands until its last walker has left, and can be reopened however long ago it was closed.
- Most orders go to a next room, chosen at random, and a few cross the building. A launch to no room while the hall is shut in is for the Bakery.
- A purse has 16 grains. There are six tables, and walk-ins take four at most.

**The timeline**

- It runs from the doors' opening to Now, and holds ten minutes. No mark is doubled, and a blunder's is a larger one with a "!".
- Going back leaves the zoom, pace, menu and Stop at blunders alone. Following ends once a moment is shown when that very banquet isn't at its table, even during a drag.
- A closing, a reopening or a setting that changes nothing forgets nothing, and nor does an abandoned drawing.
- A jump replays less than five seconds and 16 deeds. Measured by hand, a very busy one took under a tenth of a second, and ten minutes with no desserts took about 65 to 130 MB.

**Questions, and slips of the hand**

- A deed asks first if it would forget a passage that you drew later. The clock waits for that answer, and any drag ends.
- Nothing is saved. So once you've drawn or closed a passage, even one that you've since reopened or gone back before, you're asked before you start afresh or leave. The clock goes on under "Start afresh?".
- Pausing, scrolling and declining a question change nothing in the evening. A finger moves a slider only once it lifts or sets off along it, and not if it lands while the page is moving.
- When a click or a tap closes a question, the guide or a notice, another within 20 pixels and half a second does nothing.
- The page's keys work anywhere but in a dialog or an open list, and do nothing while their button is disabled. No letter changes the floor plan unless its list is open.

**The screen**

- The page shows the figures and words that it's given. A card counts a dessert among its jobs. A waiter's sentence lasts five seconds, a shared one has the right names, and the head waiter's newest comes last.
- The picture matches the ledger. Each errand is shown where it has walked to, and each grain is drawn once, since the trails are only light. A dessert that's ordered after a blunder gets no red ring.
- Passages join only at rooms. Where they cross, the later one is a bridge, even over itself, and errands are seen on both. Two that share a door are one fork within 16 paces of it.
- The waiters' words, the signs and the counts are inside the picture at any size or zoom. The two waiters' words are clear of each other, and keep to the nearest edge when the hall is out of view.
- A sign whose place is out of view or taken goes to the nearest free one, and points to its room. It's covered only if no place is free.
- Only errands in view are counted, and a count is by its errands. It steps out from under a sign or a waiter's words, unless that would take it more than 36 pixels.
- The controls fit windows from 320 pixels wide, and one that's too short scrolls. At 390 by 800, the timeline and its buttons are in view with a picture of 390 by 306.
- The hint covers no room. A notice lies whole at the top of the picture, and covers no card.

## Limits

- An errand that has set off for a passage walks on if it's closed, even while still crossing its room.
- An arrow key on the closed Floor plan list starts afresh, and asks only if a passage was drawn or closed.
- If a double click's first click raises a question, its second can land on an answer.
- In the opening palace, the passage from the Brewery to Sauces cuts the Confectionery's corner, and doesn't join it.
- In a small picture, a waiter's words or a sign can hide a count. With forced colors, the cards have no bars.
- It hasn't been tried with a real GPU, real fingers, a screen reader, or any browser but Chromium. The touch that stops a flick was tried only by hand.

## The code

It's all in site/src, and app.stet is the page. The files beside that have the rules, and import nothing from the folders.

| Where | What |
|-|-|
| gold | The ledger, and the claims about gold. Start here. |
| banquet, errand, menu, kitchens, house | What errands do, a tick at a time |
| turn | What an errand may do in its turn, which banquet is proved against |
| rival, party, score, restaurant, report | The rival, the score and what's said about them |
| world, timeline, remark | One moment and its deeds, the kept moments, and their marks |
| rooms, building, plans, track, trip, sketch, target | The rooms, the passages and the ways through them |
| sightings, dust, camera | Where each errand is, its trail, and what's in view |
| draw/ | The picture, which scene.stet puts together on the GPU |
| layout/ | Where the counts and the signs go |
| page/ | The page's state, pointer, keys and views |
| helpers/ | What the tests share |

Each .tests file is named for its subject. Some compare the code with a slow, plain model. Keep those models and the spec functions apart from the code that they check, however alike they look.

The page leaves out five of Stet's parts. `Zoomable` would take the drags that draw passages, undo would copy every tick, and floating's popups don't avoid each other. Six cards need no data_table, and one thumb needs no range_slider.
