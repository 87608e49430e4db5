// Helpers for tests that look at the picture.
import shading { Vec2, vec2 }
import test_tabs { BrowserTab, TestColor, css, open_blank_tab, wait }
import ./camera { Camera }

// Drawing is slow without a real GPU, so it's off except during `redraw`.
pub fn open_restaurant() -> BrowserTab {
  tab = open_blank_tab()
  tab.add_gpu()
  tab.resize(1200, 640)
  tab.set_gpu_drawing(false)
  tab.visit("/")
  wait(100ms)
  tab
}

pub fn redraw(tab: BrowserTab) {
  tab.set_gpu_drawing(true)
  wait(35ms)
  tab.set_gpu_drawing(false)
}

// Where a place is on the canvas, while the whole restaurant is in view.
pub fn pixel_of(tab: BrowserTab, place: Vec2) -> (F64, F64) {
  canvas = tab.bounding_box(css("canvas"))
  pixel = Camera { window: vec2(F32(canvas.width), F32(canvas.height)) }.to_pixels(place)
  (pixel.x, pixel.y)
}

pub fn color_of(tab: BrowserTab, place: Vec2) -> TestColor {
  (x, y) = pixel_of(tab, place)
  tab.color_at(css("canvas"), x, y)
}

pub fn is_green(color: TestColor) -> Bool { color.g > color.r + 10 and color.g + 5 > color.b }
pub fn is_blue(color: TestColor) -> Bool { color.b > color.r + 10 and color.b > color.g }
pub fn is_purple(color: TestColor) -> Bool { color.r > color.g + 5 and color.b > color.g + 5 }
pub fn is_red(color: TestColor) -> Bool { color.r > color.g + 25 and color.r > color.b + 25 }
