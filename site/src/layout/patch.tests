type Small = Int where 0 <= it < 12

fn patch_of(x: Small, y: Small, width: Small, height: Small) -> Patch {
  Patch { x, y, width: width + 1, height: height + 1 }
}

test "a patch moves to the nearest place that's free, if there is one" (
  start: (Small, Small),
  blocks: List<(Small, Small, Small, Small)>,
) {
  frame = Patch { x: 0, y: 0, width: 16, height: 14 }
  wished = Patch { x: start.0, y: start.1, width: 4, height: 3 }
  obstacles = blocks.map(((x, y, width, height)) => patch_of(x, y, width, height))
  var free = List<Patch>()
  for x in 0..=12 {
    for y in 0..=11 {
      place = Patch { ..wished, x, y }
      if obstacles.all(it => not it.overlaps(place)) { free.push(place) }
    }
  }

  moved = wished.moved_off(obstacles, frame)
  expect if free.is_empty() { moved == wished } else { free.has(moved) }
  expect free.all(it => {
    (it.center() - wished.center()).length() >= (moved.center() - wished.center()).length()
  })
}
