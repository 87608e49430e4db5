// The words over the picture: the names of the rooms, the shares of gold, and what the waiters are
// saying. The keys' ring is here too.
import shading { Vec2, vec2 }
import ../camera { Camera }
import ../draw/sightings
import ../party { Livery }
import ../report
import ../rooms { hall_radius, station_reach }
import ./evening

// Below this many pixels to a pace, the names would be wider than their rooms.
const legible_scale: F32 = 3.4

pub view Labels(camera: Camera, ring: Vec2?) {
  if camera.pixels_per_pace() >= legible_scale {
    for room in rooms.workstations() {
      <Pinned class="room-name" at={camera.to_pixels(room.center() + vec2(0, station_reach.y + 1))}>
        {room.title}
      </Pinned>
    }
  }
  if evening.followed is some(livery) { <Shares livery={livery} camera={camera}/> }
  <Speeches camera={camera}/>
  if ring is some(place) {
    <Pinned class="ring" at={camera.to_pixels(place)}>""</Pinned>
  }
}

// The head waiter speaks above the hall, and his rival below it. The picture is a column of those
// three bands, so the browser keeps the words in it and apart, however they wrap.
view Speeches(camera: Camera) {
  live top = nearest_pixel(camera, vec2(0, -hall_radius))
  live bottom = nearest_pixel(camera, vec2(0, hall_radius))

  <div class="speeches" style.--hall="{@top.x}px">
    <div class="above-hall" style.flex-basis="{@top.y}px">
      <Speech
        class="speech head-waiter"
        speaker="Head waiter"
        sentences={report.head_waiter_says(evening.world.restaurant)}
      />
    </div>
    <div class="over-hall" style.flex-basis="{@bottom.y - @top.y}px"></div>
    <div style.flex-basis="{camera.window.y - @bottom.y}px">
      <Speech
        class="speech rival"
        speaker="Rival"
        sentences={report.rival_says(evening.world.restaurant)}
      />
    </div>
  </div>
}

fn nearest_pixel(camera: Camera, place: Vec2) -> Vec2 {
  camera.to_pixels(place).min(camera.window).max(Vec2.zero()).map(it => it.round())
}

view Speech(speaker: Str, sentences: [Text], ...p) {
  if not sentences.is_empty() {
    <p ...>
      <b>"{speaker}: "</b>
      for k, sentence in sentences key k {
        if k > 0 { <br/> }
        {sentence}
      }
    </p>
  }
}

// Each errand's count of grains. With the grains that are home, they add up to those issued.
view Shares(livery: Livery, camera: Camera) {
  live errands = sightings.all(evening.world.restaurant)
    .filter(seen => seen.livery == livery and seen.grains > 0)

  for seen in @errands key seen.id {
    <Pinned class="share" at={camera.to_pixels(seen.pose.at - vec2(0, 1.5))}>
      {seen.grains.with_commas()}
    </Pinned>
  }
}

view Pinned(at: Vec2, children: view(), ...span) {
  <span style.left="{at.x.round()}px" style.top="{at.y.round()}px" ...>children()</span>
}
