// The line down the middle of a passage.
import shading { Vec2, saturate }

// `distances` has the distance along the track to each point.
pub type Track { pub readonly points: List<Vec2>, pub readonly distances: List<F32> }
  where points.size >= 2 and distances.size == points.size

pub fn Track.new(take points: List<Vec2>) -> Track {
  require points.size >= 2

  var covered: F32 = 0, distances: List<F32> = [0]
  for k in 1..points.size {
    covered += (points[k] - points[k - 1]).length()
    distances.push(covered)
  }

  Track { points, distances }
}

pub fn Track.length(self) -> F32 { @distances[@distances.size - 1] }

// The point that's this far along, or else the nearer end.
pub fn Track.point_at(self, distance: F32) -> Vec2 {
  next = @distances.partition_point(it => it <= distance)
  if next == 0 { return @points[0] }
  if next == @points.size { return @points[next - 1] }
  progress = (distance - @distances[next - 1]) / (@distances[next] - @distances[next - 1])
  @points[next - 1].mix(@points[next], progress)
}

// How far a place is from the nearest part of the track.
pub fn Track.distance_to(self, place: Vec2) -> F32 {
  var least = (place - @points[0]).length()
  for k in 1..@points.size {
    (from, span) = (@points[k - 1], @points[k] - @points[k - 1])
    progress = saturate((place - from).dot(span) / span.length_squared())
    least = min(least, (from + span * progress - place).length())
  }

  least
}

// A point on the Bézier curve that goes from `from` to `to`, and is pulled toward the other two.
pub fn curve(from: Vec2, first_pull: Vec2, second_pull: Vec2, to: Vec2, progress: F32) -> Vec2 {
  middle = first_pull.mix(second_pull, progress)
  early = from.mix(first_pull, progress).mix(middle, progress)
  late = middle.mix(second_pull.mix(to, progress), progress)
  early.mix(late, progress)
}
