import ../helpers/settings { quiet }
import ../restaurant { Restaurant }

fn coronation_after(seconds: Int, token: Int) -> Restaurant {
  var restaurant = Restaurant(:palace, 1)
  expect restaurant.launch(:coronation, token)
  for _ in 0..seconds * 60 { restaurant.step(quiet) }
  restaurant
}

fn gap(patch: Patch, pixel: Vec2) -> F32 {
  reach = vec2(F32(patch.width), F32(patch.height)) / 2
  ((pixel - patch.center()).abs() - reach).max(Vec2.zero()).length()
}

test "each errand that's in view is in one count, which is by it and inside the picture" (
  window: (u8, u8),
  zoom: u8,
  looking_at: (i8, i8),
  seconds: u8,
  is_rich: Bool,
) {
  restaurant = coronation_after(20 + Int(seconds) % 30, if is_rich { 1024 } else { 16 })
  (ledger, house) = (restaurant.parties[0].banquet.ledger, restaurant.house)
  var camera = Camera {
    window: vec2(320 + F32(window.0) * 5, 150 + F32(window.1) * 3),
    zoom: 1 + F32(zoom % 15) / 2,
  }

  camera.look_at(vec2(F32(looking_at.0), F32(looking_at.1)))
  counts = of_banquet(ledger, house, camera, [])
  picture = Patch.of_window(camera.window)
  expect counts.all(count => count.patch.is_inside(picture))
  for seen in sightings.all(restaurant).filter(it => it.grains > 0) {
    pixel = camera.to_pixels(seen.pose.at)
    if gap(picture, pixel) > 0 { continue }
    holders = counts.filter(count => count.errands.any(it => it.id == seen.id))
    expect holders.size == 1

    // A count is a pace and a half above its errand's feet.
    expect gap(holders[0].patch, pixel - vec2(0, 1.5 * camera.pixels_per_pace())) < 45
  }
}

fn carrier(id: ShareId, grains: Int, x: F32) -> Carrier {
  Carrier {
    id,
    grains,
    own: Patch.around(vec2(x, 50), 14, 14),
    shared: Patch.around(vec2(x, 45), 30, 24),
  }
}

fn gathered(errands: [Carrier]) -> List<(Int, List<ShareId>)> {
  gather(errands).map(count => (count.grains(), count.errands.map(errand => errand.id)))
}

test "errands share a count once their own would overlap, and join the nearer of two" {
  expect gathered([carrier(0, 1, 100), carrier(1, 2, 114)]) == [(1, [0]), (2, [1])]
  expect gathered([carrier(0, 1, 100), carrier(1, 2, 113)]) == [(3, [0, 1])]
  expect gathered([carrier(0, 1, 100), carrier(1, 2, 108), carrier(2, 4, 120), carrier(3, 8, 130)])
    == [(3, [0, 1]), (12, [3, 2])]
}

test "a count steps out from under a little cover, but won't leave its errand" {
  restaurant = coronation_after(0, 256)
  (ledger, house) = (restaurant.parties[0].banquet.ledger, restaurant.house)
  usual = of_banquet(ledger, house, Camera {}, [])[0].patch
  (strip, sheet) = (Patch.around(usual.center(), 300, 30), Patch.around(usual.center(), 300, 100))
  expect not of_banquet(ledger, house, Camera {}, [strip])[0].patch.overlaps(strip)
  expect of_banquet(ledger, house, Camera {}, [sheet])[0].patch == usual
}
