// Helpers for tests that look at the picture, and point at it.
import shading { Vec2, vec2 }
import test_tabs { BoundingBox, BrowserTab, TestColor, becomes_true, css, open_blank_tab, wait }
import ./building { Passage }
import ./camera { Camera }
import ./party { Livery }
import ./restaurant { Restaurant, Settings }
import ./rooms { Room, hall_radius, station_reach }
import ./world

// Drawing is slow without a real GPU, so frames are few, and are drawn only during `redraw`.
pub fn open_restaurant(has_touch_screen: Bool = false) -> BrowserTab {
  tab = open_blank_tab()
  if has_touch_screen { tab.add_touch_screen() }
  tab.add_gpu()
  tab.resize(1200, 700)
  tab.set_gpu_drawing(false)
  tab.set_frame_rate(5)
  tab.visit("/")
  wait(400ms)
  tab
}

// Starts afresh with no guests, and with only the hall's own passages.
pub fn open_bare_restaurant() -> BrowserTab {
  tab = open_restaurant(has_touch_screen: true)
  tab.click("Walk-ins")
  tab.type("Floor plan", "Bare")
  tab
}

// Phones either way up, both sides of each width at which the layout changes, and desktops.
pub const windows: List<(Int, Int)> = [
  (320, 568), (320, 320), (390, 800), (460, 800), (568, 320), (760, 400), (761, 400), (844, 390),
  (870, 600), (1200, 700), (1280, 800), (1920, 600),
]

// The page takes in its new size at the next frame.
pub fn resize(tab: BrowserTab, width: Int, height: Int) {
  tab.resize(width, height)
  wait(200ms)
}

pub fn redraw(tab: BrowserTab) {
  tab.set_gpu_drawing(true)
  wait(200ms)
  tab.set_gpu_drawing(false)
}

// Where a place is on the canvas, while the whole restaurant is in view.
pub fn pixel_of(tab: BrowserTab, place: Vec2) -> (F64, F64) {
  canvas = tab.bounding_box(css("canvas"))
  pixel = Camera { window: vec2(F32(canvas.width), F32(canvas.height)) }.to_pixels(place)
  (pixel.x, pixel.y)
}

// Where a room and its walls are in the window, while the whole restaurant is in view.
pub fn box_of(room: Room, canvas: BoundingBox) -> BoundingBox {
  camera = Camera { window: vec2(F32(canvas.width), F32(canvas.height)) }
  reach = (if room == :hall { vec2(hall_radius, hall_radius) } else { station_reach }) + 1
  (corner, size) = (camera.to_pixels(room.center() - reach), reach * 2 * camera.pixels_per_pace())
  BoundingBox { x: canvas.x + corner.x, y: canvas.y + corner.y, width: size.x, height: size.y }
}

pub fn point_at(tab: BrowserTab, place: Vec2) {
  (x, y) = pixel_of(tab, place)
  tab.point_at(css("canvas"), x, y)
}

pub fn click_at(tab: BrowserTab, place: Vec2) {
  point_at(tab, place)
  tab.pointer_down()
  tab.pointer_up()
}

pub fn draw_passage(tab: BrowserTab, from: Room, to: Room) {
  point_at(tab, from.center())
  tab.pointer_down()
  point_at(tab, to.center())
  tab.pointer_up()
}

// The finger goes down on a control, and each of its moves is measured from that first point.
pub fn swipe(tab: BrowserTab, control: Str, x: F64, y: F64, moves: [(F64, F64)]) {
  start = tab.bounding_box(control)
  tab.finger_down(control, x, y)
  for (across, down) in moves {
    tab.finger_move(css("html"), start.x + x + across, start.y + y + down)
  }

  tab.finger_up()
}

pub fn can_close(tab: BrowserTab, place: Vec2) -> Bool {
  point_at(tab, place)
  tab.is_visible("Click to close this passage.")
}

pub const next_to_the_hall: List<Room> = [:pastry, :soups, :tea_room, :sauces, :bakery, :grill]

// The middle of the passage that one of those rooms begins with.
pub fn way_to(room: Room) -> Vec2 { Passage.between(:hall, room).track.points[7] }

// Launches six suppers at the grill, and closes its passage while their first orders are in it.
pub fn shut_six_suppers_in(tab: BrowserTab) {
  tab.type("Menu", "Supper, 16 jobs")
  for _ in 0..6 { click_at(tab, Room.grill.center()) }
  wait(200ms)
  click_at(tab, way_to(:grill))
}

pub fn wait_for_last_job(tab: BrowserTab) {
  tab.click("4×")
  expect becomes_true(
    120s,
    () => tab.texts(css(".progress")).all(it => it.contains("No jobs left")),
  )
  tab.click("1×")
}

// Opens the page, and pauses it at this tick, which has to be a multiple of twelve.
pub fn open_paused_at(tick: Int) -> BrowserTab {
  tab = open_restaurant()
  _ = watch_until(tab, it => it.house.now == tick)
  tab.click("Pause")
  tab
}

// The grains and the errands of each count, which reads as "8" or as "12 in 3".
pub fn read_counts(tab: BrowserTab) -> List<(Int, Int)> {
  tab.texts(css(".share")).map(words => {
    (grains, errands) = words.cut_text(" in ")
    (number_in(grains), number_in(errands else "1"))
  })
}

fn number_in(words: Str) -> Int { words.replace(",", "").to_int() else panic("it's a number") }

pub fn is_inside(box: BoundingBox, frame: BoundingBox) -> Bool {
  frame.x <= box.x
    and box.x + box.width <= frame.x + frame.width
    and frame.y <= box.y
    and box.y + box.height <= frame.y + frame.height
}

pub fn color_of(tab: BrowserTab, place: Vec2) -> TestColor {
  (x, y) = pixel_of(tab, place)
  tab.color_at(css("canvas"), x, y)
}

// Whether any of the pixels within `radius` of a place passes the test.
pub fn is_near(tab: BrowserTab, place: Vec2, radius: F32, matches: fn(TestColor) -> Bool) -> Bool {
  (x, y) = pixel_of(tab, place)
  reach = (pixel_of(tab, place + vec2(radius, 0)).0 - x).to_int_clamped(0, 50)
  for down in -reach..=reach {
    for across in -reach..=reach {
      if matches(tab.color_at(css("canvas"), x + F64(across), y + F64(down))) { return true }
    }
  }

  false
}

pub fn clock(tab: BrowserTab) -> Int {
  tab.attribute(css(".stage"), "data-tick")?.to_int() else panic("the stage has a clock")
}

// A restaurant that has had the same evening as the page's, so that a test knows where to look.
pub fn twin_of(tab: BrowserTab) -> Restaurant {
  var twin = Restaurant(:palace, world.opening_seed)
  for _ in 0..clock(tab) { twin.step(Settings {}) }
  twin
}

// Lets the page run until its restaurant passes the test, draws it, and returns its twin.
pub fn watch_until(tab: BrowserTab, is_ready: fn(Restaurant) -> Bool) -> Restaurant {
  var twin = twin_of(tab), frames = 0
  loop {
    for _ in 0..12 { twin.step(Settings {}) }
    if is_ready(twin) { break }
    frames += 1
    expect frames < 1000
  }

  wait(200ms * frames)
  redraw(tab)
  expect twin_of(tab).house.now == twin.house.now
  twin
}

pub fn is_gold(color: TestColor) -> Bool {
  color.r > 200 and color.g > 150 and color.b + 70 < color.g
}

pub fn is_white(color: TestColor) -> Bool { color.r > 175 and color.g > 165 and color.b > 155 }
pub fn is_dark(color: TestColor) -> Bool { color.r < 90 and color.g < 90 and color.b < 110 }

// Whether a color is bright, and has about the same hue as a livery's.
pub fn is_worn_by(color: TestColor, livery: Livery) -> Bool {
  seen = shading.vec3(F32(color.r), F32(color.g), F32(color.b))
  worn =
    shading.vec3(F32(livery.color >> 16), F32((livery.color >> 8) & 255), F32(livery.color & 255))
  hue(seen).dot(hue(worn)) > 0.93 and seen.max_abs_component() > 150
}

fn hue(color: shading.Vec3) -> shading.Vec3 {
  chroma = color - (color.x + color.y + color.z) / 3
  chroma / max(chroma.length(), 40)
}

pub fn is_green(color: TestColor) -> Bool { color.g > color.r + 10 and color.g + 5 > color.b }
pub fn is_blue(color: TestColor) -> Bool { color.b > color.r + 10 and color.b > color.g }
pub fn is_purple(color: TestColor) -> Bool { color.r > color.g and color.b > color.g + 10 }
pub fn is_red(color: TestColor) -> Bool { color.r > color.g + 15 and color.r > color.b + 15 }
pub fn is_orange(color: TestColor) -> Bool { color.r > 180 and 70 < color.g < 125 and color.b < 60 }
