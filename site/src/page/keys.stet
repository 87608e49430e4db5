// The page's keys, which work wherever the focus is, and the picture's, which work while it has it.
import shading { vec2 }
import extra/gestures
import widgets/shortcuts { Command }
import ./evening
import ./guide
import ./pointer
import ./timebar { Jump }

type PageKey = launch | pause | reopen | jump(Jump) | guide

const page_keys: List<Command<PageKey>> = [
  Command { id: :launch, label: "Launch a banquet", keys: "l" },
  Command { id: :pause, label: "Pause or play", keys: "p" },
  Command { id: :reopen, label: "Reopen the passage that was closed last", keys: "r" },
  Command { id: :guide, label: "Open this guide", keys: "?" },
] + Jump.all.map(jump => Command { id: PageKey.jump(jump), label: jump.label, keys: jump.shortcut })

var page_listener = shortcuts.Listener()

pub fn press_on_page(event: KeyEvent) {
  // These work on a closed list too. The listener would leave a list its letters, as if it were a
  // text field, and the page has none of those.
  match @page_listener.press(KeyEvent { ..event, in_text_field: false }, page_keys) else return {
    :launch => evening.launch(none)
    :pause => evening.toggle_pause()
    :reopen => if not event.repeat { evening.reopen_passage() }
    :jump(jump) => timebar.make(jump)
    :guide => guide.open()
  }
}

// A browser takes any other letter on a closed list as a choice. That's harmless for a menu or a
// token, but a floor plan would end the evening, so its list ignores them.
pub fn press_on_floor_plan(event: KeyEvent) {
  is_typed = event.key.char_count() == 1 and not (event.ctrl or event.alt or event.meta)
  if is_typed and event.key != " " { event.prevent_default() }
}

type PictureKey = step(across: F32, down: F32) | tap | draw

const picture_keys: List<Command<PictureKey>> = [
  Command { id: :step(-1, 0), label: "Move the ring left", keys: "left" },
  Command { id: :step(1, 0), label: "Move the ring right", keys: "right" },
  Command { id: :step(0, -1), label: "Move the ring up", keys: "up" },
  Command { id: :step(0, 1), label: "Move the ring down", keys: "down" },
  Command { id: :tap, label: "Launch in its room, or close its passage", keys: "enter" },
  Command { id: :draw, label: "Start or stop drawing from its room", keys: "space" },
]

var picture_listener = shortcuts.Listener()

pub fn press_on_picture(event: KeyEvent) {
  window = pointer.camera.window
  match @picture_listener.press(event, picture_keys) {
    some(:step(across, down)) => pointer.move_ring(vec2(across, down))
    some(:tap) => if not event.repeat { pointer.tap_at_ring() }
    some(:draw) => if not event.repeat { pointer.toggle_drawing() }
    none => pointer.move_camera(gestures.key(event, window.x, window.y) else return)
  }

  pointer.show_ring()
}

pub view KeyList() {
  <shortcuts.Sheet commands={page_keys}/>
  <p>
    "While the picture has the focus, + and − zoom, 0 shows everything, and a ring stands in for the mouse."
  </p>
  <shortcuts.Sheet commands={picture_keys}/>
}
