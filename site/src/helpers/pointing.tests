// A mouse, a finger, and places to put them. A place is found in the picture as it is while the
// whole restaurant is in view.
import shading { Vec2, vec2 }
import test_tabs { BoundingBox, BrowserTab, css }
import ../building { Passage }
import ../camera { Camera }
import ../rooms { Room, hall_radius, station_reach }

pub const next_to_the_hall: List<Room> = [:pastry, :soups, :tea_room, :sauces, :bakery, :grill]

// The middle of the passage that one of those rooms begins with.
pub fn way_to(room: Room) -> Vec2 { Passage.between(:hall, room).track.points[7] }

// Where a place is on the canvas, while the whole restaurant is in view.
pub fn pixel_of(tab: BrowserTab, place: Vec2) -> (F64, F64) {
  canvas = tab.bounding_box(css("canvas"))
  pixel = Camera { window: vec2(F32(canvas.width), F32(canvas.height)) }.to_pixels(place)
  (pixel.x, pixel.y)
}

// Where a room and its walls are in the window, while the whole restaurant is in view.
pub fn box_of(room: Room, canvas: BoundingBox) -> BoundingBox {
  camera = Camera { window: vec2(F32(canvas.width), F32(canvas.height)) }
  reach = (if room == :hall { vec2(hall_radius, hall_radius) } else { station_reach }) + 1
  (corner, size) = (camera.to_pixels(room.center() - reach), reach * 2 * camera.pixels_per_pace())
  BoundingBox { x: canvas.x + corner.x, y: canvas.y + corner.y, width: size.x, height: size.y }
}

pub fn point_at(tab: BrowserTab, place: Vec2) {
  (x, y) = pixel_of(tab, place)
  tab.point_at(css("canvas"), x, y)
}

pub fn click_at(tab: BrowserTab, place: Vec2) {
  point_at(tab, place)
  tab.pointer_down()
  tab.pointer_up()
}

pub fn draw_passage(tab: BrowserTab, from: Room, to: Room) {
  point_at(tab, from.center())
  tab.pointer_down()
  point_at(tab, to.center())
  tab.pointer_up()
}

// The finger goes down on a control, and each of its moves is measured from that first point.
pub fn swipe(tab: BrowserTab, control: Str, x: F64, y: F64, moves: [(F64, F64)]) {
  start = tab.bounding_box(control)
  tab.finger_down(control, x, y)
  for (across, down) in moves {
    tab.finger_move(css("html"), start.x + x + across, start.y + y + down)
  }

  tab.finger_up()
}

pub fn can_close(tab: BrowserTab, place: Vec2) -> Bool {
  point_at(tab, place)
  tab.is_visible("Click to close this passage.")
}
