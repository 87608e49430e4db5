@import "stet/look";

@palette { color: #e8b23c; gray: cool }

:root {
  --font-size: 14px;
  --font-heading: "Iowan Old Style", "Palatino Linotype", Palatino, Georgia, serif;
  --night: #0d131c;
  --edge: #2a3140;
  --gold: #ffc53d;
  --linen: #f3ead8;
  --rival: #ff9a5c;
  --past: #bfe3ff;
}

html, body { margin: 0; height: 100%; overflow: hidden; background: var(--night); }

main {
  /* This holds the hint and the most that both waiters can say. A window that's too short scrolls. */
  --least-stage: 180px;
  display: grid;
  grid-template: "stage panel" minmax(var(--least-stage), 1fr) "timebar panel" auto "toolbar panel" auto / minmax(0, 1fr) 300px;
  height: 100dvh;
  overflow-y: auto;
  background: var(--night);
}

/* The picture, and the words over it */

.stage { grid-area: stage; container-type: inline-size; display: flex; flex-direction: column; user-select: none; }
.picture { flex: 1; position: relative; overflow: hidden; }
.picture.past::after { content: ""; position: absolute; inset: 0; border: 2px dashed var(--past); pointer-events: none; }
.stage canvas { position: absolute; inset: 0; width: 100%; height: 100%; touch-action: none; }
.stage canvas.pointing { cursor: pointer; }
.stage .alert { position: absolute; inset: 1rem 1rem auto; }

/* The hint's strip is as tall as the longest hint, so that the picture stays still as they change. */
.hint { display: grid; place-content: center; min-height: 22px; margin: 0; padding: 0 8px; font-size: 13px; line-height: 14px; text-align: center; color: var(--linen); }
@container (width < 560px) { .hint { min-height: 18px; font-size: 11px; } }
@container (width < 460px) { .hint { min-height: 30px; } }

.room-name { position: absolute; pointer-events: none; white-space: nowrap; font-family: var(--font-heading); translate: -50% -15%; font-size: 11px; letter-spacing: 0.04em; color: #e6dcc6; opacity: 0.85; text-shadow: 0 0 3px #000, 0 1px 2px #000, 0 0 6px #000; }
.sign { display: flex; align-items: center; justify-content: center; gap: 3px; translate: none; border-radius: 4px; line-height: 1; letter-spacing: 0; color: #fff; background: #a02a1c; opacity: 1; text-shadow: none; }
.sign i { flex: none; width: 9px; height: 9px; background: #fff; clip-path: polygon(0 10%, 100% 50%, 0 90%, 25% 50%); }

/* A count never outgrows the place that it's been given. */
.count-place { position: absolute; display: flex; justify-content: center; align-items: end; pointer-events: none; }
.share { display: grid; justify-content: center; max-width: 100%; min-width: 0; padding: 0 4px; border-radius: 7px; font-size: 11px; line-height: 14px; font-weight: 600; white-space: nowrap; text-align: center; color: var(--gold); background: #0d131cd0; }
.share.shared { height: 100%; padding: 1px 2px; min-width: 22px; border-radius: 3px; line-height: 12px; color: #21170a; background: var(--linen); box-shadow: inset 0 0 0 1px #21170a; }
.share small { font-size: 9px; line-height: 9px; font-weight: 400; color: inherit; }

.ring { position: absolute; translate: -50% -50%; width: 18px; height: 18px; border: 2px solid #fff; border-radius: 50%; box-shadow: 0 0 0 2px #000, inset 0 0 0 2px #000; pointer-events: none; }

/* A band is never shorter than its words, and the hall's is the first to give way. */
.speeches { position: absolute; inset: 0; display: flex; flex-direction: column; pointer-events: none; }
.above-hall { display: grid; align-content: end; }
.over-hall { flex-shrink: 1000; }

/* A bubble is centered on the hall, or as nearly as it can be. Here a percentage is of its own width. */
.speech { --left: clamp(4px, var(--hall) - 50%, 100cqw - 100% - 4px); position: relative; translate: var(--left); width: fit-content; max-width: calc(100cqw - 8px); margin: 6px 0; padding: 3px 10px; border-radius: 12px; font-family: var(--font-heading); line-height: 1.3; color: #21170a; background: var(--bubble); box-shadow: 0 2px 10px #000a; }
.speech::after { content: ""; position: absolute; left: clamp(10px, var(--hall) - var(--left) - 6px, 100% - 22px); border: 6px solid transparent; }
.speech.head-waiter { --bubble: var(--linen); }
.speech.head-waiter::after { top: 100%; border-top-color: var(--bubble); }
.speech.rival { --bubble: var(--rival); }
.speech.rival::after { bottom: 100%; border-bottom-color: var(--bubble); }
@container (width < 560px) { .speech { font-size: 11px; } }

/* The timeline */

.timebar { grid-area: timebar; display: grid; grid-template: "readout line jumps" / 104px minmax(0, 1fr) auto; align-items: center; gap: 0 12px; padding: 4px 12px; border-top: 1px solid var(--edge); }
.readout { grid-area: readout; display: grid; justify-items: start; white-space: nowrap; }
.readout [role=timer] { font-size: 16px; line-height: 20px; font-variant-numeric: tabular-nums; color: var(--linen); }
.readout [role=status] { font-size: 11px; line-height: 16px; color: var(--muted-foreground); }
.readout [role=status].past { padding: 0 4px; border-radius: 3px; font-weight: 600; color: var(--night); background: var(--past); }
.jumps { grid-area: jumps; display: flex; gap: 4px; }

/* The slider is as tall as the marks too, so that a touch on one goes there. They're set in from its ends by half a thumb, and the head waiter's are below the rival's. */
.line { grid-area: line; position: relative; }
.line input { display: block; width: 100%; height: 40px; min-height: 0; margin: 0; padding: 16px 0 0; }
.marks { position: absolute; inset: 0 8px auto; height: 18px; pointer-events: none; }
.mark { position: absolute; bottom: 0; left: calc((var(--at) - var(--start)) / var(--length) * 100%); translate: -50%; box-sizing: border-box; width: 7px; height: 7px; border-radius: 50%; }
.mark.declaration { bottom: -7px; background: var(--gold); }
.mark.announcement { bottom: 4px; border: 1.5px solid var(--rival); }
.mark.blunder { z-index: 1; width: 10px; height: 17px; border-radius: 3px; font-size: 13px; line-height: 17px; font-weight: 700; text-align: center; color: #fff; background: #d03a26; box-shadow: 0 0 0 1px var(--night); }

/* The controls */

.toolbar { grid-area: toolbar; display: flex; flex-wrap: wrap; justify-content: space-between; gap: 8px 16px; padding: 8px 12px; border-top: 1px solid var(--edge); }
.toolbar .group { display: flex; align-items: center; gap: 6px; white-space: nowrap; }
.toolbar .zoom > * { position: static; }
.toolbar select { width: auto; }

/* The panel */

.panel { grid-area: panel; display: flex; flex-direction: column; gap: 12px; padding: 16px; overflow-y: auto; border-left: 1px solid var(--edge); font-variant-numeric: tabular-nums; }
.panel h1 { margin: 0 0 4px; font-size: 23px; font-weight: 500; color: var(--gold); }
.panel p { margin: 0; font-size: 12.5px; line-height: 1.4; }

.panel .link { font-size: inherit; }

.scores { display: grid; grid-template-columns: 1fr 1fr; gap: 12px; margin: 0; }
.scores div { padding-top: 6px; border-top: 2px solid var(--tone); }
.scores .head-waiter { --tone: var(--gold); }
.scores .rival { --tone: var(--rival); }
.scores dt { font-family: var(--font-heading); font-size: 15px; color: var(--tone); }
.scores dd { margin: 0; font-size: 12.5px; line-height: 1.3; }
.scores b { font-size: 22px; font-weight: 500; }

.patience { gap: 2px; font-size: 12.5px; font-weight: 400; }
.patience b { color: var(--rival); }
.patience input { accent-color: var(--rival); --primary: var(--rival); }

.banquets { display: grid; gap: 8px; margin: 0; padding: 0; list-style: none; }
.banquet { position: relative; display: grid; grid-template: "header header" "bar dessert" "progress dessert" 1fr "hearsay hearsay" / minmax(0, 1fr) auto; column-gap: 8px; margin: 0; padding: 7px 10px 8px; border-radius: 8px; background: color-mix(in srgb, var(--livery) 9%, var(--night)); }
.banquet.finished { box-shadow: inset 0 0 0 1px var(--gold); }
.banquet:hover { background: color-mix(in srgb, var(--livery) 16%, var(--night)); }
.banquet:has([aria-pressed=true]) { outline: 2px solid var(--livery); }
.banquet h2 button { font: inherit; color: inherit; background: none; }
.banquet h2 button::after { content: ""; position: absolute; inset: 0; }
.banquet header { grid-area: header; display: flex; justify-content: space-between; align-items: baseline; gap: 8px; white-space: nowrap; }
.banquet h2 { margin: 0; font-family: var(--font-heading); overflow: hidden; text-overflow: ellipsis; font-size: 15px; font-weight: 500; color: var(--livery); }
.banquet .count { font-size: 12px; color: var(--gold); }
.banquet .progress { grid-area: progress; }
.banquet .hearsay { grid-area: hearsay; color: var(--muted-foreground); }
.banquet .blunder { color: var(--rival); }

/* The title's button covers the card, and this lies above it. It stays put as the words beside it wrap. */
.dessert { grid-area: dessert; align-self: start; position: relative; height: 28px; min-height: 0; margin-top: 3px; padding: 0 8px; font-size: 12px; }

.ruby { --livery: #ff6b7c; }
.sapphire { --livery: #6ba1ff; }
.emerald { --livery: #35d384; }
.amethyst { --livery: #bd87ff; }
.turquoise { --livery: #35dbe8; }
.rose { --livery: #ff8fd0; }

.gold-bar { grid-area: bar; display: flex; height: 7px; margin: 4px 0 5px; border-radius: 4px; overflow: hidden; }
.gold-bar .home { background: var(--gold); }
.gold-bar .returning { background: repeating-linear-gradient(120deg, var(--gold) 0 2px, #4a3a16 2px 5px); }
.gold-bar .at-work { background: color-mix(in srgb, var(--livery) 55%, var(--night)); }

/* A notice lies over the picture, since a card can be scrolled to anywhere in the panel. */
.toasts { --toasts-inset: 8px 316px auto auto; }

/* The shield is wide enough for a finger's second tap, which seldom lands just where the first did. */
.shielded { display: contents; }
.shield { position: fixed; z-index: 10; translate: -50% -50%; width: 40px; height: 40px; border-radius: 50%; }

/* The guide */

dialog.guide { width: min(42rem, 94vw); max-width: none; }
.guide h2, .guide h3 { font-family: var(--font-heading); font-weight: 500; color: var(--gold); }
.sights { display: grid; grid-template-columns: max-content 1fr; align-items: baseline; gap: 6px 14px; }
.sights dt { color: var(--gold); }
.sights dd { margin: 0; }

@media (max-width: 760px) {
  main { grid-template: "stage" max(var(--least-stage), 42dvh) "timebar" auto "toolbar" auto "panel" minmax(160px, 1fr) / minmax(0, 1fr); }
  .panel { border-left: none; }
  .toasts { --toasts-inset: 8px 16px auto auto; }
  .toolbar { align-items: center; justify-content: start; gap: 6px; padding: 6px 8px; }
  .toolbar .group { display: contents; }
  .toolbar label { margin-right: 6px; }
  .speech { font-size: 11px; }
}

/* Here a pile of notices would reach the panel, so only the latest shows. */
@media (max-width: 760px) and (max-height: 420px) {
  .toast ~ .toast { display: none; }
}

/* Under a narrow picture, the line has a row to itself. */
@media (width <= 560px), (760px < width <= 860px) {
  .timebar { grid-template: "line line" "readout jumps" / minmax(0, 1fr) auto; gap: 0 4px; padding: 0 8px 4px; }
}

@media (max-width: 360px) {
  .jumps { gap: 2px; }
  .jumps button { min-width: 0; width: 36px; padding: 0; }
  .jumps button:not(.icon) { width: 44px; }
}
