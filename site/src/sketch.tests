import shading { vec2 }

fn drawn(from: Room, through: [Vec2]) -> List<Passage> {
  var sketch = Sketch.starting_at(from.center()) else panic("it begins in a room")
  var passages = List<Passage>()
  for place in through { passages += sketch.draw_to(place) }
  passages
}

expect Sketch.starting_at(vec2(32, 10)) is none
expect drawn(:pastry, [vec2(60, 13)]).is_empty()
expect drawn(:pastry, [vec2(60, 13), Room.pastry.center()]).is_empty()

test "one quick stroke joins each room that it crosses to the next" {
  passages = drawn(:sauces, [Room.wine_cellar.center()])
  expect passages.map(it => (it.from, it.to))
    == [(:sauces, :hall), (:hall, :pastry), (:pastry, :wine_cellar)]
}

test "a winding passage is as long as it was drawn" {
  [straight] = drawn(:pastry, [Room.wine_cellar.center()]) else panic("one passage")
  [winding] = drawn(:pastry, [vec2(63, 0), vec2(63, 13), vec2(66, 13), vec2(66, 2), vec2(80, 2)])
    else panic("one passage")
  expect 31 < straight.track.length() < 32
  expect 48 < winding.track.length() < 56
}

test "a scribble's passages run from middle to middle, and through no other room" (
  from: Room,
  scribble: List<(i8, i8)>,
) {
  for passage in drawn(from, scribble.map(((x, y)) => vec2(F32(x), F32(y)))) {
    expect passage.from != passage.to
    expect passage.track.point_at(0) == passage.from.center()
    expect passage.track.point_at(passage.track.length()) == passage.to.center()
    for point in passage.track.points {
      if rooms.room_at(point) is some(room) { expect room == passage.from or room == passage.to }
    }
  }
}
