// What the pointer does on the canvas. A tap launches a banquet or closes a passage. A drag from a
// room draws passages, and any other drag, a pinch or the wheel moves the camera.
import shading { Vec2, vec2 }
import extra/gestures { Motion }
import ../camera { Camera }
import ../draw/marks { Mark }
import ../sketch { Sketch }
import ../target
import ./evening

pub var camera = Camera {}

var pointers = gestures.Pointers.new()
var sketch: Sketch? = none

// The pixel that a mouse is resting on.
var hover: Vec2? = none

// From any closer, the hall can fill the canvas, and there'd be no lawn left to drag.
pub live can_draw = @camera.zoom <= 2.5

pub live mark: Mark = if @sketch is some(sketch) {
  :sketch(sketch)
} else if @hover is some(pixel)
    and target.at(@camera.to_place(pixel), evening.world.restaurant.house.building) is some(found) {
  :target(found)
} else {
  :nothing
}

fn pixel_under(event: PointerEvent) -> Vec2 { vec2(F32(event.x), F32(event.y)) }

pub fn resize(window: Vec2) { @camera.window = window }

pub fn move_camera(motion: Motion) {
  @camera.follow(
    vec2(F32(motion.x), F32(motion.y)),
    vec2(F32(motion.dx), F32(motion.dy)),
    F32(motion.scale),
  )
}

pub fn zoom_by(factor: F64) { @camera.follow(@camera.window / 2, Vec2.zero(), F32(factor)) }

pub fn press(event: PointerEvent) {
  if event.button != 0 { return }
  @pointers.press(event)
  @sketch = if @pointers.count() == 1 and @can_draw {
    Sketch.starting_at(@camera.to_place(pixel_under(event)))
  } else {
    none
  }
}

pub fn move(event: PointerEvent) {
  @hover = if @pointers.count() == 0 and not event.touch { pixel_under(event) } else { none }
  motion = @pointers.move(event) else return
  if edit @sketch is some(drawing) {
    for passage in drawing.draw_to(@camera.to_place(pixel_under(event))) {
      evening.open_passage(passage)
    }
  } else {
    move_camera(motion)
  }
}

pub fn lift(event: PointerEvent) {
  @sketch = none
  if not @pointers.lift(event) { return }
  match target.at(@camera.to_place(pixel_under(event)), evening.world.restaurant.house.building) {
    some(:room(:hall)) => evening.launch(none)
    some(:room(room)) => evening.launch(room)
    some(:passage(id)) => evening.close_passage(id)
    none => {}
  }
}

pub fn cancel(event: PointerEvent) {
  @sketch = none
  @pointers.cancel(event)
}

pub fn leave() { @hover = none }
