// What shows under the pointer: the thing that a touch would act on, or a passage being drawn.
import shading { srgb }
import ../building { Building }
import ../rooms
import ../sketch { Sketch }
import ../target { Target }
import ./colors
import ./shapes { Shape, disc, ring }
import ./walls

pub type Highlight = nothing | target(Target) | sketch(Sketch)

const chalk = srgb(0xbfe3ff)
const warning = srgb(0xff5030)

pub fn Highlight.shapes(self, building: Building) -> List<Shape> {
  match self {
    :nothing => []
    :target(:room(room)) => [Shape { ..walls.outline(room, 1, colors.gold), line: 0.35 }]
    :target(:passage(id)) => {
      track = (building.passages.get(id) else return []).track
      dots = List.filled_by(
        (track.length() / 1.6).to_int_clamped(0, 5000),
        k => track.point_at(F32(k) * 1.6),
      )
      dots.filter(at => rooms.room_at(at) is none).map(at => disc(at, 0.5, warning))
    }
    :sketch(sketch) => {
      ends = [
        Shape { ..walls.outline(sketch.from, 1, chalk), line: 0.35 },
        ring(sketch.tip, 1.7, 0.3, chalk),
      ]
      sketch.line.map(at => disc(at, 0.7, chalk)) + ends
    }
  }
}
