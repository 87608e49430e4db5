// Keeps the second click of a double click from reaching whatever the first has uncovered.
// question.stet says how this fits with the other defenses against a stray press.
import browser

// Where the shield lies, in the window.
var spot: (F64, F64)? = none

action cover(x: F64, y: F64) {
  restart if running

  @spot = (x, y)
  await sleep(500ms)
  @spot = none
}

// A click doesn't bubble out of a dialog, so it's heard on its way in. One that a key makes has no
// count in `detail`, and no spot.
fn watch_clicks(element: HTMLElement) {
  element.on_click(
    click => if click.detail > 0 { cover(click.client_x, click.client_y) },
    capture: true,
  )
}

// After any click on `children`, a shield lies on the page at that spot. A dialog that's still
// open is above it, and so works as usual.
pub view Shielded(children: view()) {
  <div class="shielded" on.mount={watch_clicks(element)}>children()</div>
  if @spot is some((x, y)) {
    // A press on it moves no focus, and a touch doesn't become a click once the shield has gone.
    <div
      class="shield"
      style.left="{x}px"
      style.top="{y}px"
      on.mousedown={event.prevent_default()}
      on.touchstart={event.prevent_default()}
    ></div>
  }
}
