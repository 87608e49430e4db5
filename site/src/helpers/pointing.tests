// A mouse, a finger, and places to put them. A place is found in the picture as it is while the
// whole restaurant is in view.
import shading { Vec2, vec2 }
import test_tabs { BoundingBox, BrowserTab, css }
import ../building { Passage }
import ../camera { Camera }
import ../rooms { Room, hall_radius, station_reach }

pub const next_to_the_hall: List<Room> = [:pastry, :soups, :tea_room, :sauces, :bakery, :grill]

// The middle of the passage that one of those rooms begins with.
pub fn way_to(room: Room) -> Vec2 { Passage.between(:hall, room).track.points[7] }

// This is on the lawn, halfway from the pastry to the wine cellar.
pub const between_rooms = vec2(64.5, 1)

// The page's camera, while the whole restaurant is in view.
pub fn whole_view(canvas: BoundingBox) -> Camera {
  Camera { window: vec2(F32(canvas.width), F32(canvas.height)) }
}

pub fn canvas_of(tab: BrowserTab) -> BoundingBox { tab.bounding_box(css("canvas")) }

// Where a place is on the canvas.
pub fn pixel_of(tab: BrowserTab, place: Vec2) -> (F64, F64) {
  pixel = whole_view(canvas_of(tab)).to_pixels(place)
  (pixel.x, pixel.y)
}

// Where a place is in the window.
pub fn in_window(place: Vec2, canvas: BoundingBox) -> (F64, F64) {
  pixel = whole_view(canvas).to_pixels(place)
  (canvas.x + pixel.x, canvas.y + pixel.y)
}

// Where a room and its walls are in the window.
pub fn box_of(room: Room, canvas: BoundingBox) -> BoundingBox {
  reach = (if room == :hall { vec2(hall_radius, hall_radius) } else { station_reach }) + 1
  (x, y) = in_window(room.center() - reach, canvas)
  size = reach * 2 * whole_view(canvas).pixels_per_pace()
  BoundingBox { x, y, width: size.x, height: size.y }
}

pub fn point_at(tab: BrowserTab, place: Vec2) {
  (x, y) = pixel_of(tab, place)
  tab.point_at(css("canvas"), x, y)
}

pub fn click_at(tab: BrowserTab, place: Vec2) {
  (x, y) = pixel_of(tab, place)
  press_at(tab, css("canvas"), x, y)
}

pub fn tap_at(tab: BrowserTab, place: Vec2) {
  (x, y) = pixel_of(tab, place)
  press_at(tab, css("canvas"), x, y, is_finger: true)
}

pub fn draw_passage(tab: BrowserTab, from: Room, to: Room) {
  point_at(tab, from.center())
  tab.pointer_down()
  point_at(tab, to.center())
  tab.pointer_up()
}

// Clicks or taps a point that's measured from the corner of a target.
pub fn press_at(tab: BrowserTab, target: Str, x: F64, y: F64, is_finger: Bool = false) {
  if is_finger {
    tab.finger_down(target, x, y)
    tab.finger_up()
  } else {
    tab.point_at(target, x, y)
    tab.pointer_down()
    tab.pointer_up()
  }
}

// Unlike `click`, this presses a Dessert button even while it's dimmed, and scrolls nothing.
pub fn press_dessert(tab: BrowserTab, livery: Str, is_finger: Bool = false) {
  (whole, it) = (tab.bounding_box(css(".{livery}")), tab.bounding_box(css(".{livery} .dessert")))
  press_at(
    tab,
    css(".{livery}"),
    it.x + 20.0 - whole.x,
    it.y + 14.0 - whole.y,
    is_finger: is_finger,
  )
}

// The finger goes down on a control, and each of its moves is measured from that first point.
pub fn swipe(tab: BrowserTab, control: Str, x: F64, y: F64, moves: [(F64, F64)]) {
  start = tab.bounding_box(control)
  tab.finger_down(control, x, y)
  for (across, down) in moves {
    tab.finger_move(css("html"), start.x + x + across, start.y + y + down)
  }

  tab.finger_up()
}

pub fn can_close(tab: BrowserTab, place: Vec2) -> Bool {
  point_at(tab, place)
  tab.is_visible("Click to close this passage.")
}

// Those of the rooms next to the hall whose first passage is closed.
pub fn shut_rooms(tab: BrowserTab) -> List<Room> {
  next_to_the_hall.filter(room => not can_close(tab, way_to(room)))
}
