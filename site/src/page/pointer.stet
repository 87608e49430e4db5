// What the pointer does on the canvas. A tap launches a banquet or closes a passage. A drag from a
// room draws passages, and any other drag, a pinch or the wheel moves the camera. The keys have
// a pointer of their own, the ring, which can do all the same things.
import shading { Vec2, vec2 }
import extra/gestures { Motion }
import ../camera { Camera }
import ../draw/highlight { Highlight }
import ../rooms { grounds_reach }
import ../sketch { Sketch }
import ../target
import ./evening

pub var camera = Camera {}

var pointers = gestures.Pointers.new()
var sketch: Sketch? = none

// The pixel that a mouse is resting on.
var hover: Vec2? = none

// The place that the keys are pointing at, while they're in use.
pub var ring: Vec2? = none

// In paces, while the whole restaurant is in view. It's too short to step over a passage.
const ring_step: F32 = 3

live pointed_at = @ring else @hover.map(pixel => @camera.to_place(pixel))

// From any closer, the hall can fill the canvas, and there'd be no lawn left to drag.
pub live can_draw = @camera.zoom <= 2.5

pub live highlight: Highlight = if @sketch is some(sketch) {
  :sketch(sketch)
} else if @pointed_at is some(place)
    and target.at(place, evening.timeline.world.restaurant.house.building) is some(found) {
  :target(found)
} else {
  :nothing
}

fn pixel_under(event: PointerEvent) -> Vec2 { vec2(F32(event.x), F32(event.y)) }

pub fn resize(window: Vec2) { @camera.window = window }

pub fn move_camera(motion: Motion) {
  @camera.follow(
    vec2(F32(motion.x), F32(motion.y)),
    vec2(F32(motion.dx), F32(motion.dy)),
    F32(motion.scale),
  )
}

pub fn zoom_by(factor: F64) { @camera.follow(@camera.window / 2, Vec2.zero(), F32(factor)) }

pub fn press(event: PointerEvent) {
  if event.button != 0 { return }
  @pointers.press(event)
  @ring = none
  @sketch = if @pointers.count() == 1 and @can_draw {
    Sketch.starting_at(@camera.to_place(pixel_under(event)))
  } else {
    none
  }
}

pub fn move(event: PointerEvent) {
  @hover = if @pointers.count() == 0 and not event.touch { pixel_under(event) } else { none }
  if @sketch is none { @ring = none }
  motion = @pointers.move(event) else return
  if @sketch is none { move_camera(motion) } else { draw_to(@camera.to_place(pixel_under(event))) }
}

fn draw_to(place: Vec2) {
  if edit @sketch is some(drawing) { evening.draw_passages(drawing.draw_to(place)) }
}

// Forgets every pointer that's down, and whatever was being drawn.
pub fn let_go() { (@sketch, @pointers) = (none, gestures.Pointers.new()) }

pub fn lift(event: PointerEvent) {
  @sketch = none
  if @pointers.lift(event) { tap(@camera.to_place(pixel_under(event))) }
}

fn tap(place: Vec2) {
  match target.at(place, evening.timeline.world.restaurant.house.building) {
    some(:room(:hall)) => evening.launch(none)
    some(:room(room)) => evening.launch(room)
    some(:passage(id)) => evening.close_passage(id)
    none => {}
  }
}

pub fn cancel(event: PointerEvent) {
  @sketch = none
  @pointers.cancel(event)
}

pub fn leave() { @hover = none }

// Moves the ring by whole steps, and keeps it in view. It first appears in the middle.
pub fn move_ring(steps: Vec2) {
  if @pointers.count() > 0 { return }
  stepped = (@ring else @camera.center) + steps * (ring_step / @camera.zoom)
  place = stepped.min(grounds_reach).max(grounds_reach * -1)
  @ring = place
  @camera.look_at(place)
  draw_to(place)
}

pub fn show_ring() { move_ring(Vec2.zero()) }

pub fn hide_ring() {
  if @ring is not none { (@ring, @sketch) = (none, none) }
}

pub fn tap_at_ring() {
  if @ring is some(place) and @sketch is none { tap(place) }
}

pub fn toggle_drawing() {
  if @ring is some(place) {
    @sketch = if @sketch is none { Sketch.starting_at(place) } else { none }
  }
}
