// The keys that work while the picture has the focus.
import shading { vec2 }
import extra/gestures
import widgets/shortcuts { Command }
import ./pointer

pub type Action = step(across: F32, down: F32) | tap | draw

pub const commands: List<Command<Action>> = [
  Command { id: :step(-1, 0), label: "Move the ring left", keys: "left" },
  Command { id: :step(1, 0), label: "Move the ring right", keys: "right" },
  Command { id: :step(0, -1), label: "Move the ring up", keys: "up" },
  Command { id: :step(0, 1), label: "Move the ring down", keys: "down" },
  Command { id: :tap, label: "Launch in its room, or close its passage", keys: "enter" },
  Command { id: :draw, label: "Start or stop drawing from its room", keys: "space" },
]

var listener = shortcuts.Listener()

pub fn press(event: KeyEvent) {
  window = pointer.camera.window
  match @listener.press(event, commands) {
    some(:step(across, down)) => pointer.move_ring(vec2(across, down))
    some(:tap) => if not event.repeat { pointer.tap_at_ring() }
    some(:draw) => if not event.repeat { pointer.toggle_drawing() }
    none => pointer.move_camera(gestures.key(event, window.x, window.y) else return)
  }

  pointer.show_ring()
}
