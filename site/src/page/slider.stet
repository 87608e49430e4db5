// The browser's own slider, which a finger can scroll past. A browser moves the thumb as soon as a
// finger lands, before it knows whether that finger will scroll, so this waits to see.
import browser

// A finger is `undecided` until it lifts, or sets off either along the slider or across it.
type Finger = undecided(x: F64, y: F64, wanted: Int?) | scrolling

// In pixels. By the time that a finger has gone this far, a browser has made up its mind.
const slack = 16.0

// `on.grab` comes first, and comes even if the thumb is only pressed where it stands.
pub view Slider(at: Int, on.grab, on.slide: Int, ...input) {
  var finger: Finger? = none

  fn press(event: PointerEvent) {
    if event.touch or event.pen {
      @finger = :undecided(event.client_x, event.client_y, none)
    } else {
      grab()
    }
  }

  // A finger that joins a scroll comes with no `press`, and the touch of one that stops a coasting
  // page can't be canceled. Nor can one where the browser last saw no listener, so this is on the
  // window, which doesn't move.
  fn watch_touches(element: HTMLElement) {
    window.on_touchstart(touch => {
      is_here = element.contains(touch.target?.as<Node>())
      if is_here and (@finger is none or not touch.cancelable) { @finger = :scrolling }
    }, passive: false)
  }

  fn grab() {
    @finger = none
    on.grab()
  }

  fn move(event: PointerEvent) {
    some(:undecided(x, y, _)) = @finger else return
    (across, down) = ((event.client_x - x).abs(), (event.client_y - y).abs())
    if max(across, down) <= slack { return }
    if across > down { grab() } else { @finger = :scrolling }
  }

  fn lift() {
    some(:undecided(_, _, wanted)) = @finger.take() else return
    on.grab()
    on.slide(wanted else return)
  }

  fn slide(to: Int) {
    match @finger {
      none => on.slide(to)
      some(:undecided(x, y, _)) => @finger = :undecided(x, y, to)
      some(:scrolling) => {}
    }
  }

  <input
    type="range"
    value={at}
    on.mount={watch_touches(element)}
    on.input={slide(value)}
    on.pointerdown={press(event)}
    on.pointermove={move(event)}
    on.pointerup={lift()}
    on.pointercancel={@finger = :scrolling}
    // A browser that has taken a pen for scrolling may never say that it has lifted.
    on.keydown={@finger = none}
    on.touchcancel={@finger = none}
    on.touchend={@finger = none}
    ...
  />
}
