// Puts the picture together. The restaurant is painted in flat colors, and lit by a second, coarser
// picture of where the light falls. Then whatever shines by itself is added on top.
import browser
import gpu
import graphics { Frame, RenderPass, Texture }
import shading { Camera2d, Rgb, exp }
import ../dust { Mote }
import ../party { Livery }
import ../restaurant { Restaurant }
import ../rooms
import ../sightings { Sighting }
import ../ticks { Tick, seconds }
import ../world { World }
import ./floors { Floor }
import ./furniture
import ./garden
import ./glitter
import ./hall
import ./highlight { Highlight }
import ./lights
import ./motes
import ./people
import ./shapes { Shape }
import ./tables
import ./waiters
import ./walls { Shell }

// The picture of the light has one pixel for this many, across and down.
const light_coarseness = 4

// The parts of the picture that seldom or never change, which stay on the GPU.
pub type Scenery {
  plants: gpu.Buffer<Shape>,
  shell: Shell,
  floors: gpu.Buffer<Floor>,
  furniture: gpu.Buffer<Shape>,
}

pub fn Scenery.new() -> Scenery {
  Scenery {
    plants: gpu.Buffer.of(garden.plants()),
    shell: Shell([]),
    floors: gpu.Buffer.of(floors.workstation_floors()),
    furniture: gpu.Buffer.of(
      hall.furniture() + rooms.workstations().flat_map(furniture.of_workstation)
    ),
  }
}

// What all the passes of one frame need. `pixel_size` is in paces. While one banquet is followed,
// the errands of the others are only `ghosts`.
type Shot {
  view: Camera2d,
  pixel_size: F32,
  now: Tick,
  time: F32,
  errands: List<Sighting>,
  ghosts: List<Sighting>,
  motes: gpu.Buffer<Mote>,
}

pub fn draw(
  canvas: HTMLCanvasElement,
  view: Camera2d,
  edit scenery: Scenery,
  world: World,
  highlight: Highlight,
  followed: Livery?,
) {
  var frame = Frame.new(canvas)
  restaurant = world.restaurant
  everyone = sightings.all(restaurant)
  shot = Shot {
    view,
    pixel_size: view.size.y / F32(frame.height),
    now: restaurant.house.now,
    time: seconds(restaurant.house.now),
    errands: everyone.filter(seen => is_shown(seen.livery, followed)),
    ghosts: everyone.filter(seen => not is_shown(seen.livery, followed)),
    motes: gpu.Buffer.of(world.dust.motes.filter(mote => is_shown(mote.livery, followed))),
  }

  passages = restaurant.house.building.passages.values()
  if passages != scenery.shell.passages { scenery.shell = Shell(passages) }
  porch_map = scenery.shell.map_porches(edit frame, view, shot.pixel_size)
  paint = frame.render_to_texture(frame.width, frame.height, shading.transparent, (edit pass) => {
    shot.paint(edit pass, scenery, porch_map, restaurant)
  })

  (width, height) = (frame.width / light_coarseness + 1, frame.height / light_coarseness + 1)
  light = frame.render_to_texture(width, height, lights.moonlight.opaque(), (edit pass) => {
    shot.light(edit pass, restaurant)
  })

  frame.render_to_screen(shading.black, (edit pass) => {
    pass.fill(
      pixel => develop(pixel.sample(paint, pixel.uv).rgb(), pixel.sample(light, pixel.uv).rgb())
    )
    shot.shine(edit pass, restaurant)
    shot.cover(edit pass, highlight.shapes(restaurant.house.building))
  })
}

fn is_shown(livery: Livery, followed: Livery?) -> Bool { followed is none or followed == livery }

fn Shot.paint(
  self,
  edit pass: RenderPass,
  scenery: Scenery,
  porch_map: Texture,
  restaurant: Restaurant,
) {
  pass.camera = @view
  pass.fill(pixel => floors.lawn(pixel.position_2d()))
  shapes.draw(edit pass, scenery.plants, :alpha, @pixel_size)
  scenery.shell.draw(edit pass, porch_map, @pixel_size)
  floors.draw(edit pass, scenery.floors, @pixel_size)
  shapes.draw(edit pass, scenery.furniture, :alpha, @pixel_size)
  @cover(edit pass, restaurant.parties.flat_map(party => tables.guests_and_plate(party, @now)))
  @cover(edit pass, @ghosts.flat_map(seen => people.figure(seen, @time)).map(it => it.faded(0.15)))
  @cover(edit pass, @errands.flat_map(seen => people.figure(seen, @time)))
}

fn Shot.light(self, edit pass: RenderPass, restaurant: Restaurant) {
  pass.camera = @view
  @brighten(edit pass, lights.lamps(restaurant, @errands))
  motes.draw(edit pass, @motes, @time, 5, 0.35)
}

fn Shot.shine(self, edit pass: RenderPass, restaurant: Restaurant) {
  pass.camera = @view
  motes.draw(edit pass, @motes, @time, 2.2, 0.08)
  motes.draw(edit pass, @motes, @time, max(0.26, @pixel_size * 2), 2.2)
  @brighten(edit pass, @errands.flat_map(seen => lights.auras(seen, @time)))
  @brighten(edit pass, waiters.signals(restaurant, @errands))

  // The waiters are drawn over the glow, which is brightest just where they stand.
  @cover(edit pass, waiters.figures(restaurant))
  out = @errands.flat_map(seen => glitter.grains_of(seen, @time))
  home = restaurant.parties.flat_map(party => tables.grains_at_home(party, @now))
  glitter.draw(edit pass, home + out, @time, @pixel_size)
  @cover(edit pass, restaurant.parties.flat_map(party => tables.celebration(party, @now)))
}

fn Shot.cover(self, edit pass: RenderPass, layer: [Shape]) {
  shapes.draw(edit pass, gpu.Buffer.of(layer), :alpha, @pixel_size)
}

fn Shot.brighten(self, edit pass: RenderPass, layer: [Shape]) {
  shapes.draw(edit pass, gpu.Buffer.of(layer), :add, @pixel_size)
}

// A crowd's lanterns are held short of a glare, and bright colors fade gently to white, as on film.
fn develop(paint: Rgb, light: Rgb) -> Rgb {
  glare = 1 + (light.r + light.g + light.b) * 0.1
  (paint * light / glare).map(amount => 1 - exp(amount * -1.55))
}
