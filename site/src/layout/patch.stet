// The part of the picture that a label takes up, in whole CSS pixels from its top left corner.
import shading { Vec2, vec2 }

pub data Patch { x: Int, y: Int, width: Int, height: Int }

pub fn whole_pixels(length: F32) -> Int { length.round().to_int_clamped(-1_000_000, 1_000_000) }

// Where labels may go. The canvas's size has been rounded, so its outermost pixels are left out.
pub fn Patch.of_window(size: Vec2) -> Patch {
  Patch { x: 1, y: 1, width: whole_pixels(size.x) - 2, height: whole_pixels(size.y) - 2 }
}

// A patch that's centered on a pixel.
pub fn Patch.around(pixel: Vec2, width: Int, height: Int) -> Patch {
  Patch {
    x: whole_pixels(pixel.x) - width / 2,
    y: whole_pixels(pixel.y) - height / 2,
    width,
    height,
  }
}

pub fn Patch.center(self) -> Vec2 { vec2(F32(@x) + F32(@width) / 2, F32(@y) + F32(@height) / 2) }

spec fn Patch.covers(self, x: Int, y: Int) -> Bool {
  @x <= x < @x + @width and @y <= y < @y + @height
}

pub fn Patch.overlaps(self, other: Patch) -> Bool {
  // Patches that don't overlap share no pixel, and those that do have one in common.
  claim result or every x: Int {
    every y: Int { not (@covers(x, y) and other.covers(x, y)) }
  }

  spec left = max(@x, other.x)
  spec top = max(@y, other.y)
  claim if result and @width > 0 and @height > 0 and other.width > 0 and other.height > 0 {
    @covers(left, top) and other.covers(left, top)
  }

  @x < other.x + other.width
    and other.x < @x + @width
    and @y < other.y + other.height
    and other.y < @y + @height
}

pub fn Patch.is_inside(self, frame: Patch) -> Bool {
  frame.x <= @x <= frame.x + frame.width - @width
    and frame.y <= @y <= frame.y + frame.height - @height
}

pub fn Patch.moved_into(self, frame: Patch) -> Patch {
  claim if @width <= frame.width and @height <= frame.height { result.is_inside(frame) }
  claim if @is_inside(frame) { result == self }

  Patch {
    ..self,
    x: max(min(@x, frame.x + frame.width - @width), frame.x),
    y: max(min(@y, frame.y + frame.height - @height), frame.y),
  }
}

// Moves it as little as will take it off the obstacles, without leaving the frame. If there's no
// such place, it stays where it is.
pub fn Patch.moved_off(self, obstacles: [Patch], frame: Patch) -> Patch {
  if not obstacles.any(it => it.overlaps(self)) { return self }

  // In each direction, the nearest place is either in line with this one or against an obstacle.
  columns = [@x] + obstacles.flat_map(it => [it.x - @width, it.x + it.width])
  rows = [@y] + obstacles.flat_map(it => [it.y - @height, it.y + it.height])
  var best = self, least: Int? = none
  for y in rows {
    for x in columns {
      (place, cost) = (Patch { ..self, x, y }, (x - @x) * (x - @x) + (y - @y) * (y - @y))
      if least is some(known) and known <= cost { continue }
      if place.is_inside(frame) and not obstacles.any(it => it.overlaps(place)) {
        (best, least) = (place, cost)
      }
    }
  }

  best
}
