// The words over the picture: the names of the rooms, the shares of gold, and what the waiters are
// saying. The keys' ring is here too.
import page
import shading { Vec2, vec2 }
import ../camera { Camera }
import ../layout/counts
import ../layout/patch { Patch, whole_pixels }
import ../layout/signs
import ../party { Livery }
import ../report
import ../rooms { hall_radius }
import ./evening

// Below this many pixels to a pace, the names would be wider than their rooms.
const legible_scale: F32 = 3.4

pub view Labels(camera: Camera, ring: Vec2?) {
  var bubbles: List<Patch> = []
  live declarations = report.head_waiter_says(evening.timeline.world.restaurant)
  live announcements = report.rival_says(evening.timeline.world.restaurant)
  live wanted = report.out_of_reach(evening.timeline.world.restaurant)
  live signposts = signs.place(@wanted, camera, @bubbles)

  // The browser lays out the waiters' words, and other labels then keep clear of them.
  task measure_bubbles {
    restart on camera, @declarations, @announcements

    await next_draw()
    @bubbles = [".speech.head-waiter", ".speech.rival"].filter_map(bubble => patch_of(bubble))
  }

  if camera.pixels_per_pace() >= legible_scale {
    for room in rooms.workstations().filter(it => not @wanted.has(it)) {
      <Pinned class="room-name" at={camera.to_pixels(room.foot() + vec2(0, 1))}>
        {room.title}
      </Pinned>
    }
  }
  if evening.followed is some(livery) {
    <Shares livery={livery} camera={camera} obstacles={@bubbles + @signposts.map(it => it.patch)}/>
  }
  for sign in @signposts {
    <Fitted class="room-name sign" place={sign.patch}>
      <i style.rotate="{sign.bearing}rad"></i>
      {sign.room.title}
    </Fitted>
  }
  <Speeches camera={camera} declarations={@declarations} announcements={@announcements}/>
  if ring is some(place) {
    <Pinned class="ring" at={camera.to_pixels(place)}>""</Pinned>
  }
}

// The part of the picture that a bubble covers, with room for its tail.
fn patch_of(selector: Str) -> Patch? {
  (box, picture) = (try page.rect(selector), try page.rect(".picture"))
  center = vec2(F32(box.x - picture.x + box.width / 2), F32(box.y - picture.y + box.height / 2))
  Patch.around(center, whole_pixels(F32(box.width)) + 4, whole_pixels(F32(box.height)) + 12)
}

// The head waiter speaks above the hall, and his rival below it. The picture is a column of those
// three bands, so the browser keeps the words in it and apart, however they wrap.
view Speeches(camera: Camera, declarations: [Text], announcements: [Text]) {
  live top = nearest_pixel(camera, vec2(0, -hall_radius))
  live bottom = nearest_pixel(camera, vec2(0, hall_radius))

  <div class="speeches" style.--hall="{@top.x}px">
    <div class="above-hall" style.flex-basis="{@top.y}px">
      <Speech class="speech head-waiter" speaker="Head waiter" sentences={declarations}/>
    </div>
    <div class="over-hall" style.flex-basis="{@bottom.y - @top.y}px"></div>
    <div style.flex-basis="{camera.window.y - @bottom.y}px">
      <Speech class="speech rival" speaker="Rival" sentences={announcements}/>
    </div>
  </div>
}

fn nearest_pixel(camera: Camera, place: Vec2) -> Vec2 {
  camera.to_pixels(place).min(camera.window).max(Vec2.zero()).map(it => it.round())
}

view Speech(speaker: Str, sentences: [Text], ...p) {
  if not sentences.is_empty() {
    <p ...>
      <b>"{speaker}: "</b>
      for k, sentence in sentences key k {
        if k > 0 { <br/> }
        {sentence}
      }
    </p>
  }
}

// The errands' counts of grains. With the grains that are home, they add up to those issued.
view Shares(livery: Livery, camera: Camera, obstacles: [Patch]) {
  restaurant = evening.timeline.world.restaurant
  party = restaurant.parties.first_where(it => it.livery == livery) else return

  in_view = counts.of_banquet(party.banquet.ledger, restaurant.house, camera, obstacles)

  for count in in_view key count.errands[0].id {
    <Fitted class="count-place" place={count.patch}>
      <span class="share" class.shared={count.errands.size > 1}>
        {count.grains().with_commas()}
        if count.errands.size > 1 { <small>" in {count.errands.size}"</small> }
      </span>
    </Fitted>
  }
}

view Pinned(at: Vec2, children: view(), ...span) {
  <span style.left="{at.x.round()}px" style.top="{at.y.round()}px" ...>children()</span>
}

view Fitted(place: Patch, children: view(), ...span) {
  <span
    style.left="{place.x}px"
    style.top="{place.y}px"
    style.width="{place.width}px"
    style.height="{place.height}px"
    ...
  >
    children()
  </span>
}
