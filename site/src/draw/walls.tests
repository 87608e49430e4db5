import shading { vec2 }
import test_tabs { BoundingBox, BrowserTab, becomes_true, css, wait }
import ../camera { Camera, closest_zoom }
import ../helpers/looking { color_of, is_gold, is_near, is_purple, is_red, redraw, twin_of }
import ../helpers/opening { open_bare_restaurant, open_restaurant }
import ../helpers/pointing {
  canvas_of, click_at, draw_passage, in_window, next_to_the_hall, point_at, whole_view,
}
import ../sketch { Sketch }
import ../track { Track }

with test_tabs

// Draws a passage by hand, and returns the track that it has.
fn draw_through(tab: BrowserTab, from: Room, places: [Vec2]) -> Track {
  var sketch = Sketch.starting_at(from.center()) else panic("it's a room")
  point_at(tab, from.center())
  tab.pointer_down()
  var passages = List<Passage>()
  for place in places {
    point_at(tab, place)
    passages += sketch.draw_to(place)
  }

  tab.pointer_up()
  [passage] = passages else panic("it joins two rooms")
  passage.track
}

// A wall is paler than any floor, and grayer than the lawn.
fn is_wall_at(tab: BrowserTab, camera: Camera, place: Vec2) -> Bool {
  pixel = camera.to_pixels(place)
  color = tab.color_at(css("canvas"), pixel.x, pixel.y)
  color.r > 55 and color.g > 55
}

// How far along a track it comes nearest to a place.
fn distance_along(track: Track, place: Vec2) -> F32 {
  distances = List.filled_by(track.length().to_int_clamped(1, 1000), k => F32(k))
  distances.min_by(it => (track.point_at(it) - place).length()) else panic("there's one at least")
}

// Whether a passage has both of its walls, and a clear floor, for three paces either way.
fn is_whole_at(tab: BrowserTab, camera: Camera, track: Track, distance: F32) -> Bool {
  List.filled_by(7, k => distance + F32(k) - 3).all(along => {
    middle = track.point_at(along)
    side = (track.point_at(along + 0.5) - track.point_at(along - 0.5)).normalize_or_zero()
      .perpendicular()
    not is_wall_at(tab, camera, middle) and [side, side * -1].all(out => {
      [F32(1.9), 1.75, 2.05].any(paces => is_wall_at(tab, camera, middle + out * paces))
    })
  })
}

// Follows a banquet's only errand until its count is over a place, and looks there for its gold.
fn is_seen_at(tab: BrowserTab, banquet: Str, place: Vec2) -> Bool {
  tab.click(banquet)
  (x, y) = in_window(place, canvas_of(tab))
  above = BoundingBox { x, y: y - 20.0, width: 1, height: 1 }
  expect becomes_true(30s, () => tab.bounding_box(css(".share")).overlaps(above))
  tab.click("Pause")
  redraw(tab)
  tab.click("Play")
  is_near(tab, place, 2.5, color => is_gold(color))
}

const past_the_pastry: List<Vec2> = [vec2(32, -20), vec2(32, 20), Room.rotisserie.center()]

test "a passage that crosses another is a bridge, at any zoom, and orders are seen on both" {
  set_time_limit(32m)
  tab = open_bare_restaurant()
  click_at(tab, Room.salads.center())
  bridge = draw_through(tab, :salads, past_the_pastry)
  expect tab.texts(css(".progress")) == ["1 job out, 1 with no way through to Salads"]

  crossing = distance_along(bridge, vec2(32, 0))
  redraw(tab)
  expect is_whole_at(tab, whole_view(canvas_of(tab)), bridge, crossing)

  // The camera follows the ring, which takes steps of three paces.
  for key in ["0"] + List.filled(11, "right") + List.filled(12, "+") + ["tab"] {
    tab.press_in(css("canvas"), key)
  }

  redraw(tab)
  close_up = Camera { ..whole_view(canvas_of(tab)), center: vec2(33, 0), zoom: closest_zoom }
  expect is_whole_at(tab, close_up, bridge, crossing)

  tab.click("Show all")
  draw_passage(tab, :rotisserie, :soups)
  expect tab.texts(css(".progress")) == ["1 job out"]
  expect is_seen_at(tab, "Ruby feast", vec2(32, 0))

  click_at(tab, Room.pastry.center())
  expect is_seen_at(tab, "Sapphire feast", vec2(32, 0))
}

fn doors_of(track: Track) -> List<Vec2> { [track.points[1], track.points[track.points.size - 2]] }

// Where two tracks cross, as a distance along each. A track can cross itself, and a fork outside a
// door isn't a crossing.
fn crossings(one: Track, other: Track) -> List<(F32, F32)> {
  shared = doors_of(one)
    .filter(door => one != other and doors_of(other).any(it => (it - door).length() < 0.1))
  var found = List<(F32, F32)>()
  for k in 0..(one.length() * 2).to_int_clamped(0, 2000) {
    (along, place) = (F32(k) / 2, one.point_at(F32(k) / 2))
    if Room.all.any(room => room.distance_to(place) < 3) { continue }
    if shared.any(door => (door - place).length() < 8) { continue }
    for j in 0..(other.length() * 2).to_int_clamped(0, 2000) {
      is_new = found.all(((known, _)) => along - known > 4)
      is_apart = one != other or F32(j) / 2 > along + 8
      if is_new and is_apart and (other.point_at(F32(j) / 2) - place).length() < 0.4 {
        found.push((along, F32(j) / 2))
      }
    }
  }

  found
}

// These cross squarely and on a slant, far from any door and right outside one. The third shares a
// door with the first and another with the hall's way to the Pastry, and the last loops over
// itself.
const tangle: List<(Room, List<Vec2>)> = [
  (:salads, past_the_pastry),
  (:scullery, [vec2(-36.5, -13), vec2(-36.5, 12), Room.orangery.center()]),
  (:hall, [vec2(28, -3), vec2(24, -16), vec2(26, -26), Room.salads.center()]),
  (
    :brewery,
    [vec2(-72, -12), vec2(-64, -12), vec2(-64, 13), vec2(-50, 13), Room.orangery.center()],
  ),
  (:sauces, [vec2(-66, 0), Room.confectionery.center()]),
  (:mill, [vec2(61, -24), vec2(61, -12), vec2(68, 12), Room.oyster_bar.center()]),
  (:pastry, [vec2(49, -12), vec2(80, -12), Room.wine_cellar.center()]),
  (
    :tea_room,
    [
      vec2(-4, 47), vec2(4, 36), vec2(4, 29), vec2(-5, 29), vec2(-5, 36), vec2(4, 47),
      Room.soups.center(),
    ],
  ),
]

test "wherever passages cross, just one has both walls" {
  set_time_limit(32m)
  tab = open_bare_restaurant()
  var tracks = next_to_the_hall.map(room => Passage.between(:hall, room).track)
  for (from, places) in each(tangle, tangle.reversed()) {
    tracks.push(draw_through(tab, from, places))
  }

  point_at(tab, vec2(90, -38))
  redraw(tab)

  camera = whole_view(canvas_of(tab))
  var count = 0
  for k, one in tracks {
    for other in tracks[k..] {
      for (along_one, along_other) in crossings(one, other) {
        expect is_whole_at(tab, camera, one, along_one)
          != is_whole_at(tab, camera, other, along_other)
        count += 1
      }
    }
  }

  expect count == 5
}

test "the passages of a palace are open from door to door, even where they fork" {
  set_time_limit(32m)
  tab = open_restaurant()
  tab.press_in("Timeline", "home")
  redraw(tab)
  camera = whole_view(canvas_of(tab))
  for _, passage in twin_of(tab).house.building.passages {
    for along in 0..passage.track.length().to_int_clamped(0, 100) {
      place = passage.track.point_at(F32(along))
      expect rooms.room_at(place) is not none or not is_wall_at(tab, camera, place)
    }
  }
}

test "a closed passage turns red, and stands until its last runner has left" {
  set_time_limit(8m)
  tab = open_restaurant()
  tab.click("Walk-ins")
  tab.type("Floor plan", "Bare")
  click_at(tab, Room.pastry.center())
  wait(200ms)
  click_at(tab, vec2(36, 0))
  point_at(tab, vec2(36, 12))
  redraw(tab)
  expect is_red(color_of(tab, vec2(36, 0)))

  wait(10s)
  redraw(tab)
  expect not is_red(color_of(tab, vec2(36, 0))) and not is_purple(color_of(tab, vec2(36, 0)))
  wait(20s)
  expect tab.has_text(css(".ruby .progress"), "with no way through")
}
