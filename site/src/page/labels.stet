// The words over the picture: the names of the rooms, the shares of gold, and what the waiters are
// saying. The keys' ring is here too.
import shading { Vec2, vec2 }
import ../camera { Camera }
import ../draw/sightings
import ../party { Livery }
import ../report
import ../rooms { hall_radius, station_reach }
import ./evening

// Below this many pixels to a pace, the names would be wider than their rooms.
const legible_scale: F32 = 3.4

pub view Labels(camera: Camera, ring: Vec2?) {
  live declarations = report.head_waiter_says(evening.world.restaurant)
  live announcements = report.rival_says(evening.world.restaurant)

  if camera.pixels_per_pace() >= legible_scale {
    for room in rooms.workstations() {
      <Pinned class="room-name" at={camera.to_pixels(room.center() + vec2(0, station_reach.y + 1))}>
        {room.title}
      </Pinned>
    }
  }
  if evening.followed is some(livery) { <Shares livery={livery} camera={camera}/> }
  if not @declarations.is_empty() {
    <Pinned class="speech head-waiter" at={camera.to_pixels(vec2(0, -hall_radius))}>
      <Speech speaker="Head waiter" sentences={@declarations}/>
    </Pinned>
  }
  if not @announcements.is_empty() {
    <Pinned class="speech rival" at={camera.to_pixels(vec2(0, hall_radius))}>
      <Speech speaker="Rival" sentences={@announcements}/>
    </Pinned>
  }
  if ring is some(place) {
    <Pinned class="ring" at={camera.to_pixels(place)}>""</Pinned>
  }
}

view Speech(speaker: Str, sentences: [Text]) {
  <b>"{speaker}: "</b>
  for k, sentence in sentences key k {
    if k > 0 { <br/> }
    {sentence}
  }
}

// Each errand's count of grains. With the grains that are home, they add up to those issued.
view Shares(livery: Livery, camera: Camera) {
  live errands = sightings.all(evening.world.restaurant)
    .filter(seen => seen.livery == livery and seen.grains > 0)

  for seen in @errands key seen.id {
    <Pinned class="share" at={camera.to_pixels(seen.pose.at - vec2(0, 1.5))}>
      {seen.grains.with_commas()}
    </Pinned>
  }
}

view Pinned(at: Vec2, children: view(), ...span) {
  <span style.left="{at.x.round()}px" style.top="{at.y.round()}px" ...>children()</span>
}
