// Which part of the restaurant the canvas shows.
import shading { Camera2d, Vec2, vec2 }
import ./rooms { grounds_reach }

pub const closest_zoom: F32 = 8

// `window` is the canvas's size in CSS pixels. At a zoom of 1, the whole restaurant just fits in
// it.
pub data Camera { window: Vec2 = vec2(960, 660), center: Vec2 = Vec2.zero(), zoom: F32 = 1 }

pub fn Camera.pixels_per_pace(self) -> F32 {
  fit = @window / (grounds_reach * 2)
  min(fit.x, fit.y) * @zoom
}

pub fn Camera.to_pixels(self, place: Vec2) -> Vec2 {
  (place - @center) * @pixels_per_pace() + @window / 2
}

pub fn Camera.to_place(self, pixel: Vec2) -> Vec2 {
  (pixel - @window / 2) / @pixels_per_pace() + @center
}

// A walker may stray a little past the edge of the grounds, and is still part of the whole view.
pub fn Camera.shows(self, place: Vec2) -> Bool {
  pixel = @to_pixels(place)
  @zoom == 1 or (0 <= pixel.x <= @window.x and 0 <= pixel.y <= @window.y)
}

pub fn Camera.view(self) -> Camera2d {
  Camera2d { top_left: @to_place(Vec2.zero()), size: @window / @pixels_per_pace() }
}

// Zooms about a pixel that has just been dragged by `shift`, so that the same place stays under it.
pub fn Camera.follow(edit self, pixel: Vec2, shift: Vec2, scale: F32) {
  held = @to_place(pixel - shift)
  @zoom = (@zoom * scale).clamp(1, closest_zoom)
  @look_at(@center + held - @to_place(pixel))
}

// The camera can't stray from the grounds, and at a zoom of 1 it's back in their middle.
pub fn Camera.look_at(edit self, place: Vec2) {
  leeway = grounds_reach * (1 - 1 / @zoom)
  @center = place.min(leeway).max(leeway * -1)
}

test "zooming in keeps the same place under the pointer, and zooming out shows everything again" {
  var camera = Camera {}
  pixel = vec2(700, 200)
  place = camera.to_place(pixel)
  camera.follow(pixel, Vec2.zero(), 3)
  expect camera.zoom == 3 and (camera.to_pixels(place) - pixel).length() < 0.01
  camera.follow(pixel, vec2(40, 0), 1)
  expect (camera.to_pixels(place) - vec2(740, 200)).length() < 0.01
  camera.follow(pixel, Vec2.zero(), 0)
  expect camera == Camera {}
}
