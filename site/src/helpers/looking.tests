// The picture's colors, and a twin of the page's restaurant that says where to look for them.
import shading { Vec2, vec2 }
import test_tabs { BrowserTab, TestColor, css, wait }
import ../party { Livery }
import ../restaurant { Restaurant, Settings }
import ../rooms
import ../trip { Trip }
import ../world
import ./pointing { pixel_of }
import ./reading { clock }

pub fn redraw(tab: BrowserTab) {
  tab.set_gpu_drawing(true)
  wait(200ms)
  tab.set_gpu_drawing(false)
}

pub fn color_of(tab: BrowserTab, place: Vec2) -> TestColor {
  (x, y) = pixel_of(tab, place)
  tab.color_at(css("canvas"), x, y)
}

// Whether any of the pixels within `radius` of a place passes the test.
pub fn is_near(tab: BrowserTab, place: Vec2, radius: F32, matches: fn(TestColor) -> Bool) -> Bool {
  (x, y) = pixel_of(tab, place)
  reach = (pixel_of(tab, place + vec2(radius, 0)).0 - x).to_int_clamped(0, 50)
  for down in -reach..=reach {
    for across in -reach..=reach {
      if matches(tab.color_at(css("canvas"), x + F64(across), y + F64(down))) { return true }
    }
  }

  false
}

// A restaurant that has had the same evening as the page's, so that a test knows where to look.
pub fn twin_of(tab: BrowserTab) -> Restaurant {
  var twin = Restaurant(:palace, world.opening_seed)
  for _ in 0..clock(tab) { twin.step(Settings {}) }
  twin
}

// Lets the page run until its restaurant passes the test, draws it, and returns its twin.
pub fn watch_until(tab: BrowserTab, is_ready: fn(Restaurant) -> Bool) -> Restaurant {
  var twin = twin_of(tab), frames = 0
  loop {
    for _ in 0..12 { twin.step(Settings {}) }
    if is_ready(twin) { break }
    frames += 1
    expect frames < 1000
  }

  wait(200ms * frames)
  redraw(tab)
  expect twin_of(tab).house.now == twin.house.now
  twin
}

// Where a trip is, if it's out in a passage.
pub fn on_the_way(trip: Trip?, restaurant: Restaurant) -> Vec2? {
  at = (try trip).position(restaurant.house.building)
  if rooms.room_at(at) is none { at } else { none }
}

pub fn has_passage_at(tab: BrowserTab, place: Vec2) -> Bool {
  redraw(tab)
  is_purple(color_of(tab, place))
}

pub fn is_gold(color: TestColor) -> Bool {
  color.r > 200 and color.g > 150 and color.b + 70 < color.g
}

pub fn is_white(color: TestColor) -> Bool { color.r > 175 and color.g > 165 and color.b > 155 }
pub fn is_dark(color: TestColor) -> Bool { color.r < 90 and color.g < 90 and color.b < 110 }

// Whether a color is bright, and has about the same hue as a livery's.
pub fn is_worn_by(color: TestColor, livery: Livery) -> Bool {
  seen = shading.vec3(F32(color.r), F32(color.g), F32(color.b))
  worn =
    shading.vec3(F32(livery.color >> 16), F32((livery.color >> 8) & 255), F32(livery.color & 255))
  hue(seen).dot(hue(worn)) > 0.93 and seen.max_abs_component() > 150
}

fn hue(color: shading.Vec3) -> shading.Vec3 {
  chroma = color - (color.x + color.y + color.z) / 3
  chroma / max(chroma.length(), 40)
}

pub fn is_green(color: TestColor) -> Bool { color.g > color.r + 10 and color.g + 5 > color.b }
pub fn is_blue(color: TestColor) -> Bool { color.b > color.r + 10 and color.b > color.g }
pub fn is_purple(color: TestColor) -> Bool { color.r > color.g and color.b > color.g + 10 }
pub fn is_red(color: TestColor) -> Bool { color.r > color.g + 15 and color.r > color.b + 15 }
pub fn is_orange(color: TestColor) -> Bool { color.r > 180 and 70 < color.g < 125 and color.b < 60 }
