// Nearly everything in the picture is made of one shape, a box with round corners, which can also
// be a disc, a ring, a stroke or a blur of light.
import gpu
import graphics { Blend, RenderPass }
import shading { Quad, Rgb, Vec2, abs, saturate, smoothstep, vec2 }

// `reach` goes from the center to a corner, and `facing` is where the shape's own x axis points.
// With a `line` above 0, only an outline of that width is drawn. `relief` rounds off the edge.
pub data Shape {
  center: Vec2,
  reach: Vec2,
  facing: Vec2 = vec2(1, 0),
  corner: F32 = 0,
  line: F32 = 0,
  blur: F32 = 0,
  relief: F32 = 0,
  color: Rgb,
  alpha: F32 = 1,
}

pub fn box(center: Vec2, reach: Vec2, color: Rgb, corner: F32 = 0.2) -> Shape {
  Shape { center, reach, corner, color }
}

pub fn disc(center: Vec2, radius: F32, color: Rgb) -> Shape {
  Shape { center, reach: vec2(radius, radius), corner: radius, color }
}

pub fn ring(center: Vec2, radius: F32, line: F32, color: Rgb) -> Shape {
  Shape { ..disc(center, radius, color), line }
}

pub fn stroke(from: Vec2, to: Vec2, radius: F32, color: Rgb) -> Shape {
  reach = vec2((to - from).length() / 2 + radius, radius)
  facing = (to - from).normalize() else vec2(1, 0)
  Shape { center: from.mix(to, 0.5), reach, facing, corner: radius, color }
}

// A light that's brightest at its center, and has faded away at `radius`.
pub fn glow(center: Vec2, radius: F32, color: Rgb) -> Shape {
  Shape { ..disc(center, radius * 0.35, color), blur: radius * 0.65 }
}

pub fn Shape.raised(self) -> Shape { Shape { ..self, relief: min(min(@reach.x, @reach.y), 0.7) } }
pub fn Shape.faded(self, alpha: F32) -> Shape { Shape { ..self, alpha: @alpha * alpha } }
pub fn Shape.blurred(self, blur: F32) -> Shape { Shape { ..self, blur } }
pub fn Shape.turned(self, facing: Vec2) -> Shape { Shape { ..self, facing } }

// The shadow that it would cast from this height.
pub fn Shape.shadow(self, height: F32) -> Shape {
  center = @center + vec2(0.45, 0.75) * height
  Shape { ..self, center, blur: height, relief: 0, color: shading.black, alpha: @alpha * 0.55 }
}

// Draws the shapes in order. `pixel_size` is in paces, and is how far their edges are smoothed.
pub fn draw(edit pass: RenderPass, shapes: gpu.Buffer<Shape>, blend: Blend, pixel_size: F32) {
  pass.draw_quads(
    shapes,
    blend,
    shape => shape.quad(pixel_size),
    (pixel, shape) => {
      point = pixel.position_2d()
      shape.shade(point).with_alpha(shape.coverage(point, pixel_size) * shape.alpha)
    },
  )
}

pub fn Shape.quad(self, pixel_size: F32) -> Quad {
  reach = @reach + (@blur + @line + pixel_size)
  Quad { center: @center, across: @facing * reach.x, down: @facing.perpendicular() * reach.y }
}

// How far a point is outside the edge.
fn Shape.distance_to(self, point: Vec2) -> F32 {
  offset = point - @center
  beyond = vec2(offset.dot(@facing), offset.cross(@facing)).abs() - @reach + @corner
  beyond.max(Vec2.zero()).length() + min(max(beyond.x, beyond.y), 0) - @corner
}

pub fn Shape.coverage(self, point: Vec2, pixel_size: F32) -> F32 {
  edge = @distance_to(point)
  distance = if @line > 0 { abs(edge) - @line / 2 } else { edge }
  softness = @blur + pixel_size * 0.7
  amount = smoothstep(softness, -softness, distance)

  // Squaring gives a blur a long, faint skirt, as a real light has.
  if @blur > 0 { amount * amount } else { amount }
}

// An edge that faces the top left catches the light, and the opposite one is in shade.
fn Shape.shade(self, point: Vec2) -> Rgb {
  if @relief == 0 { return @color }
  edge = @distance_to(point)
  slope = (@distance_to(point - vec2(0.03, 0.04)) - edge) / 0.05
  rim = saturate(1 + edge / @relief)
  @color * (1 + rim * rim * (slope * 0.5 - 0.2))
}
