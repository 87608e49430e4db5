// Which part of the restaurant the canvas shows.
import shading { Camera2d, Vec2, vec2 }
import ./rooms { grounds_reach }

// `window` is the canvas's size in CSS pixels. At a zoom of 1, the whole restaurant just fits in
// it.
pub data Camera { window: Vec2 = vec2(960, 660), center: Vec2 = Vec2.zero(), zoom: F32 = 1 }

pub fn Camera.pixels_per_pace(self) -> F32 {
  fit = @window / (grounds_reach * 2)
  min(fit.x, fit.y) * @zoom
}

pub fn Camera.to_pixels(self, place: Vec2) -> Vec2 {
  (place - @center) * @pixels_per_pace() + @window / 2
}

pub fn Camera.to_place(self, pixel: Vec2) -> Vec2 {
  (pixel - @window / 2) / @pixels_per_pace() + @center
}

pub fn Camera.view(self) -> Camera2d {
  Camera2d { top_left: @to_place(Vec2.zero()), size: @window / @pixels_per_pace() }
}
