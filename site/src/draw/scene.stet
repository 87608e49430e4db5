// Puts the picture together. The restaurant is painted in flat colors, and then lit by a second,
// coarser picture of where the light falls.
import browser
import gpu
import graphics { Frame, RenderPass }
import shading { Camera2d, Rgb, exp, rgb }
import ../restaurant { Restaurant }
import ../rooms { Room }
import ./colors
import ./floors { Floor }
import ./shapes { Shape }
import ./walls

const moonlight = rgb(0.26, 0.32, 0.48)

// The parts of the picture that never change, which stay on the GPU.
pub type Scenery { floors: gpu.Buffer<Floor> }

pub fn Scenery.new() -> Scenery {
  Scenery { floors: gpu.Buffer.of(floors.workstation_floors()) }
}

pub fn Scenery.draw(self, canvas: HTMLCanvasElement, view: Camera2d, restaurant: Restaurant) {
  var frame = Frame.new(canvas)
  pixel_size = view.size.y / F32(frame.height)
  paint = frame.render_to_texture(frame.width, frame.height, shading.transparent, (edit pass) => {
    pass.camera = view
    @paint(edit pass, restaurant, pixel_size)
  })

  (width, height) = (frame.width / 4 + 1, frame.height / 4 + 1)
  light = frame.render_to_texture(width, height, moonlight.opaque(), (edit pass) => {
    pass.camera = view
    shapes.draw(edit pass, gpu.Buffer.of(lamps()), :add, pixel_size * 4)
  })

  frame.render_to_screen(shading.black, (edit pass) => {
    pass.camera = view
    pass.fill(
      pixel => develop((pixel.sample(paint, pixel.uv) * pixel.sample(light, pixel.uv)).rgb())
    )
  })
}

fn Scenery.paint(self, edit pass: RenderPass, restaurant: Restaurant, pixel_size: F32) {
  pass.fill(pixel => floors.lawn(pixel.position_2d()))
  shapes.draw(edit pass, gpu.Buffer.of(walls.shell(restaurant.house.building)), :alpha, pixel_size)
  floors.draw(edit pass, @floors, pixel_size)
}

fn lamps() -> List<Shape> {
  Room.all.map(room => walls.outline(room, 1, colors.lamplight * 0.4).blurred(3))
}

// Lets bright colors fade gently toward white, as film does.
fn develop(light: Rgb) -> Rgb { light.map(amount => 1 - exp(amount * -1.3)) }
