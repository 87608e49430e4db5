# Is Everybody Finished

An enormous restaurant, seen from above at night, in which jobs spawn more jobs and nobody can see them all. Each banquet begins as one gold token. A job divides its gold among its offspring, and a job that has none sends its gold home. The head waiter declares the banquet finished when the token is whole again. His rival only listens for silence, and is fooled by any order that's still in a corridor. It's the method of detecting termination that's called weight throwing, or credit recovery.

    stet run     # serves it at http://127.0.0.1:8080, for a browser that has WebGPU
    stet test    # runs the tests, some of which need Chromium
    stet prove   # proves the claims

## What you can do

- **Click a room** to launch a banquet there. Choose its menu and the size of its token below the picture.
- **Drag from room to room** to draw a passage. It's as long and as slow as you draw it. Passages join only at rooms, so crossings don't join: the passage that was built last goes over the other as a bridge, and errands are seen on both. Those that share a door fork just outside it.
- **Click a passage** to close it, and see gold stranded until you draw it another way home. A banquet's card names the rooms that its errands can't reach, and each of those gets a red sign in the picture.
- **Reopen,** or R, puts back the passage that was closed last, then the one before, and so on. It works while paused, and turns nothing else back. Starting afresh forgets what was closed.
- **Choose a banquet's card** to follow it alone, with its errands' grains counted. Errands that are too close for a count each share a pale tag, on which "12 in 3" is 12 grains among 3 errands.
- **Press Dessert** on a card to give that banquet one more job, even while paused. Its rules are below.
- **Set the rival's patience,** and try to make him both safe and quick.
- **Turn back the clock** on the timeline under the picture, to look at a moment again or to do it differently. Its rules are below.
- Zoom and pan, pause or change the pace, or start afresh in a palace, a labyrinth or a bare restaurant. "How it works" explains the picture and lists the keys.
- **With no mouse,** tab to the picture. The arrows move a ring, Enter clicks there, and Space starts and stops drawing.
- **The page's keys** do their usual jobs while a closed list has the focus. No letter changes the floor plan unless its list is open, so choose one with the arrows, or open it with Space.

When a click or a tap closes a question, the guide or a notice, another within 20 pixels and half a second does nothing.

Nothing is saved. Once you've drawn or closed a passage, even one that you've since reopened or gone back before, the page asks before it starts afresh, and has the browser ask before you leave.

## Dessert

- It's one more order, from the hall to the Pastry, on top of the menu. It takes half of that banquet's grains at home, rounded down, and they leave the plate. You can order several, and walk-ins never order one by themselves.
- It has no offspring, and is otherwise a job like any other: it walks, waits for a way through, queues, is cooked and heard, is counted, and sends its gold home.
- If the rival speaks before it's done, he has missed it. What he has already said stands, so a dessert that's ordered after his blunder gets no red ring.
- **It's refused while fewer than two grains are home,** since it would carry no gold, and the head waiter could then declare the banquet without it. **It's refused once the banquet is declared,** since he does that once, and is never wrong. The button is then dimmed, and says why if it's pressed. Notices lie at the top of the picture, so they cover no card.
- Pressing it doesn't change which banquet is followed.

## The timeline

- It runs from the doors' opening to Now, the latest moment reached. A moment that's more than ten minutes before Now is forgotten, and doesn't come back if Now is moved earlier. Starting afresh empties it, and keeps the controls as they're shown.
- Each declaration and each of the rival's announcements has a mark. A blunder's is a larger one, with a "!".
- Click or drag along it, step a tick (`,` and `.`), go to the previous or next mark (`<` and `>`), or return to Now (N). Each of these pauses. A step forward from Now plays one new tick. A key whose button is disabled does nothing.
- An earlier moment is just as it was, with whatever you did while the clock stood at it, and with its own patience, token and Walk-ins. The zoom, pace and menu stay as you have them. A followed banquet stays followed if that very banquet is at its table, and once a drag has passed a moment when it isn't, it has to be chosen again.
- Play replays what happened, says that it's the past, and carries on live from Now.
- A launch, a dessert, a drawing, a closing, a reopening or a change of those three controls makes the moment in view Now, and all that came after it is forgotten. If you drew a passage in that time, the page asks first, and the clock waits. The question ends any drag.
- A swipe that scrolls changes nothing, wherever it begins. So a finger moves the timeline or the patience only once it lifts, or sets off along the slider, and not if it lands while the page is moving.
- What changes nothing forgets nothing: a refused launch or dessert, an abandoned drawing, or R with no passage to reopen.
- **Stop at blunders** pauses play in the tick when the rival speaks too soon, live or in a replay, and follows that banquet, or the first seated of several. A step or a jump to a blunder leaves the following as it is. Neither the timeline nor starting afresh changes this switch.

## The rules

These are proved, whatever is launched, ordered, drawn, closed or reopened, and at every moment that's shown. The proofs don't cover the controls or what's drawn on the screen, and they don't say that a banquet ever ends. Those are only tested, as is the rest of the list further down.

A *tick* is a sixtieth of a second. An *errand* is whatever carries gold: a job, a finished job's *takings* on their way home, or a *purse* of new gold for a job that has sent the hall a *plea* for more. A *deed* is a launch, a dessert, a drawing, a closing, a reopening, or a change of the patience, token or Walk-ins.

**The gold**

- A banquet's grains at home and its grains out with errands always add up to the amount issued. Every errand holds at least one grain.
- A job divides its gold just when there's a grain for each of its offspring, and their shares then differ by one at most.
- Gold changes hands only where its carrier has arrived. Takings are counted in the hall, a purse is handed over in its job's room, and offspring set out from their parent's.
- The three parts of a card's bar are the gold at home, the gold that's returning, and all the rest.

**The passages**

- An errand gets to another room only by walking the whole length of a passage, which was open when it set off.
- Closing a passage closes that one, and no other.
- Reopen opens the passage that was closed last and is still closed, with its old course and length, even if it had been pulled down. It makes no second copy, and changes nothing else.

**A job with too little gold**

- It waits for as long as it has fewer grains than offspring, and divides in its next turn once it has enough.
- Meanwhile either its plea is on the way to the hall, or just one purse is on the way back. That purse is enough.
- After the token, gold is issued only as such a plea reaches the hall, and it's one purse for each plea. No job pleads twice.

**A dessert**

- It can be ordered just when at least two grains are home, and some are still out. It starts in the hall with half of those at home, rounded down, and the rest stay on the plate.
- Ordering it changes no other errand or banquet, nothing that a waiter has said, and not the clock or the score. One that's refused changes nothing. Guests never order one by themselves.
- It's a job until it has been cooked, which happens once at most, and only in the Pastry. It has no offspring, and never stands in for a job on the menu.

**The head waiter**

- He declares a banquet finished in the tick when its last grain comes home, which is when its last errand ends. He does that once.
- No job is dropped, counted twice or done without being cooked, so a banquet that has been declared has done every job on its menu, and cooked each of its desserts just once.
- If he has lately declared one or two banquets, his words name just those, each with its right number of grains. Three or more share one sentence, and the names in it are only tested.
- A card says "Finished" just when every grain is home.
- The guests stay until every grain is home and the rival has spoken, and leave a fixed time later.
- No two banquets share a table, and a launch is refused only if every table is taken. Its first order is for the room that was chosen.

**The rival and the score**

- He hears a banquet just when one of its jobs is being cooked. He announces it once at most, and does so as soon as a noise has been followed by a silence as long as his patience.
- He's "too soon" just when a job is left as he speaks, even if it's only a dessert, and the jobs that he missed are those that are out. Otherwise he's first if some gold is still on its way, and late if it's all home. A verdict never changes.
- If he has lately announced one or two banquets, his words name just those, with "…Oh." just where he was too soon. Of three or more, his blunders share one sentence and the rest another, and here too the names are only tested.
- Each banquet counts once in the head waiter's score when it's declared, and once in the rival's, under its verdict, when he has spoken.

**A followed banquet's counts**

- With the whole restaurant in view, the counts and the grains at home add up to the amount issued, and each errand is in just one count.
- No two counts overlap, at any size or zoom.
- An errand with room about it has a count of its own. It shares one only with errands close by.

**Going back**

- The moment in view is exactly as it was when it was Now, with all that was done at it, whether it's reached by a jump, a step or a replay. That includes its passages, errands, gold, score, settings and trails, and the chances to come.
- A jump or a replay changes only which moment is in view, so looking back never changes how the evening goes on.
- A deed makes the moment in view Now, and leaves every earlier moment as it was. A launch or a dessert that's refused forgets nothing.
- The oldest moments are forgotten only when the timeline is full, and never come back.
- Each thing that a waiter said in the moments that are kept has a mark, of the right tick, banquet and kind, and nothing else has one.
- Stop at blunders picks a banquet just when the rival has been too soon in that tick. Of several, it picks the first seated.

**These are only tested**

- Errands keep moving, and every banquet ends, as long as its errands have a way through. Gold goes home by the shortest way, which is compared with every other as passages come and go.
- A passage is as long as it was drawn, and an errand is shown where it has walked to. A closed passage stands until its last walker has left. It can be reopened however long ago it was closed, and stranded errands take a reopened one as they would a new one.
- The code doesn't panic. That only a live errand's gold is moved, and that none is issued once a banquet is declared, is checked on every call.
- The order of the head waiter's sentences, that each lasts five seconds, and the rest of a card's words. Joining stranded errands to the rooms on their card frees a banquet.
- A card counts a dessert among its jobs, and names the Pastry if there's no way to it. The Dessert button's name, its reasons for refusing, which desserts get a red ring, and its use by mouse, finger and keyboard. That an evening without one plays as it did rests on the older tests, which know the opening evening to the tick.
- The page passes on what's chosen, and shows the scores, figures and words that it's given.
- The timeline holds ten minutes, no mark is doubled, and the buttons and keys lead where they say. The timeline is compared with a plain copy of every moment, as deeds and jumps are made at random.
- Which closings, reopenings and settings would change nothing. The clock's face, the following of a banquet through a jump, and the pause at a blunder.
- A jump replays less than five seconds and 16 deeds. Measured by hand, with six coronations and 200 drawn passages, it took under a tenth of a second. Ten ordinary minutes take about 65 MB, and the busiest about twice that. None of those had desserts.
- At 390 by 800 the timeline, its buttons and a picture of 390 by 306 are in view together.
- The page asks before a player's passages are lost, by starting afresh or by a deed in the past, and all of its controls fit windows from 320 pixels wide. One that's too short for them scrolls.
- The waiters' words are whole inside the picture and clear of each other, at any zoom or pan. When the hall is out of view, they keep to the nearest edge.
- A room that a card names has its sign inside the picture, at any size or zoom. If the room is out of view, or the waiters' words or another sign are in the way, the sign takes the nearest free place and points to its room. It's covered only if no place is free.
- A count is drawn within its place, which is by its errands and inside the picture. When zoomed in, just the errands that are in view are counted. A count steps out from under a sign or a waiter's words, unless that would take it more than 36 pixels.
- Pausing, scrolling and declining a question change nothing in the evening: the page's keys on each kind of control, swipes from each kind of control, and a second click or tap after each way of closing a dialog.
- At a crossing just one passage has both its walls, even where a passage crosses itself, and a palace's forks are open. Within 16 paces of a door that they share, two passages are drawn as one fork.
- A notice is whole, and clear of the panel, in a dozen windows from 320 by 320 up.
- The hint has a strip of its own above the picture, so it covers no room.
- The keys, the mouse, taps, drawing with a finger, pinches and an interrupted touch. The fingers are Chromium's simulated ones.
- The picture matches the ledger, and each grain is drawn once. The trails are only light, and aren't gold. Tests in a browser look for each kind of errand, the plates, the waiters and the passages, on a GPU that's drawn in software.

Where the brief is silent, I chose these. A job gives all of its gold to its offspring, and keeps none. A purse has 16 grains. Most orders take a passage to a next room, chosen at random, and a few cross the building. There are six tables, and guests who come by themselves take four at most. An order keeps its room even when there's no way to it, and one that's launched to no room while the hall is shut in is for the bakery. The page always opens half a minute into the same evening.

## Limits

- An errand that has set off for a passage walks on to its end if it's closed, even while that errand is still crossing its room.
- An arrow key on the closed Floor plan list starts afresh, and asks only if a passage was drawn or closed.
- If a double click's first click raises a question, its second can land on an answer.
- In the opening palace, the passage from the Brewery to Sauces cuts the Confectionery's corner, and doesn't join it.
- In a small picture, a waiter's words or a sign can hide a count.
- With forced colors, the cards have no bars.
- It hasn't been tried with a real GPU, real fingers, a screen reader, or any browser but Chromium. The touch that stops a flick was tried only by hand.

## The code

It's all in site/src.

| Where | What |
|-|-|
| gold.stet | The ledger, and the claims about gold. Start here. |
| banquet, errand, menu, kitchens, house | What errands do, a tick at a time |
| turn.stet | What an errand may do in its turn, which banquet.stet is proved against |
| rival, party, score, restaurant, report | The rival, the score and what's said about them |
| world, timeline, remark | One moment and what a player can do to it, the moments that are kept, and their marks |
| rooms, building, plans, track, trip, sketch, target | The rooms, the passages and the ways through them |
| draw/ | The picture, which scene.stet puts together, mostly out of the one shape in shapes.stet |
| layout/ | Where the counts and the signs go, so that nothing hides them |
| page/ | The page's state, its pointer, its keys and its views |

The page uses Stet's look, icons, gestures, zoom buttons, dialog, toasts, tooltips and shortcuts. It leaves out `Zoomable` itself, which would enlarge the canvas's pixels and take the drags that draw passages. It leaves out extra/data_table too, since the banquets are at most six cards, with nothing to sort or filter. It leaves out extra/undo, which would turn the whole evening back with a reopened passage, and would keep a whole copy for each tick of the timeline. The timeline has one thumb, so it's the browser's own slider, as the patience is, and not widgets/range_slider. It leaves out widgets/floating, whose popups keep to the window and not to the picture, and don't avoid each other.
