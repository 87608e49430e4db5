// The rooms of the restaurant: a round hall in the middle, and the workstations about it. Lengths
// are in paces from the head waiter's desk, and y runs down.
import math { tau }
import shading { Vec2, direction, vec2 }

pub const hall_radius: F32 = 24
pub const aisle_count = 6

// These two reach from the middle to a corner.
pub const station_reach = vec2(8.5, 6.5)
pub const grounds_reach = vec2(92, 63)

// A workstation's trade decides how it's furnished.
pub type Trade = dining | fire | baking | water | greens | drink | sweets

pub table Room  | title: Str      | trade: Trade | x: F32 | y: F32 {
  hall          | "Hall"          | :dining      | 0      | 0
  smokehouse    | "Smokehouse"    | :fire        | -77    | -50
  herb_garden   | "Herb garden"   | :greens      | -47    | -52
  bakery        | "Bakery"        | :baking      | -17    | -45
  grill         | "Grill"         | :fire        | 16     | -47
  creamery      | "Creamery"      | :sweets      | 47     | -52
  ice_house     | "Ice house"     | :water       | 78     | -49
  brewery       | "Brewery"       | :drink       | -72    | -25
  scullery      | "Scullery"      | :water       | -41    | -27
  salads        | "Salads"        | :greens      | 43     | -26
  mill          | "Mill"          | :baking      | 76     | -24
  confectionery | "Confectionery" | :sweets      | -80    | 1
  sauces        | "Sauces"        | :fire        | -49    | 0
  pastry        | "Pastry"        | :sweets      | 49     | 0
  wine_cellar   | "Wine cellar"   | :drink       | 80     | 2
  noodles       | "Noodles"       | :baking      | -73    | 27
  orangery      | "Orangery"      | :greens      | -42    | 26
  rotisserie    | "Rotisserie"    | :fire        | 41     | 27
  oyster_bar    | "Oyster bar"    | :water       | 72     | 27
  fishery       | "Fishery"       | :water       | -78    | 52
  chocolate     | "Chocolate"     | :sweets      | -47    | 51
  tea_room      | "Tea room"      | :drink       | -16    | 47
  soups         | "Soups"         | :water       | 17     | 45
  pie_shop      | "Pie shop"      | :baking      | 47     | 52
  mushrooms     | "Mushrooms"     | :greens      | 78     | 52
}

pub fn workstations() -> List<Room> { Room.all.filter(room => room != :hall) }

pub fn Room.center(self) -> Vec2 { vec2(@x, @y) }

// The middle of its bottom edge.
pub fn Room.foot(self) -> Vec2 {
  @center() + vec2(0, if self == :hall { hall_radius } else { station_reach.y })
}

// How far a point is outside the room's floor, which is negative for one inside.
pub fn Room.distance_to(self, point: Vec2) -> F32 {
  if self == :hall { return point.length() - hall_radius }
  beyond = (point - @center()).abs() - station_reach
  max(beyond.x, beyond.y)
}

pub fn room_at(point: Vec2) -> Room? { Room.all.first_where(room => room.distance_to(point) <= 0) }

pub data Door { at: Vec2, outward: Vec2 }

// The point that's this far straight out from it.
pub fn Door.outside(self, paces: F32) -> Vec2 { @at + @outward * paces }

// The hall has a door at the end of each aisle, and a workstation has one in each wall.
pub fn Room.doors(self) -> List<Door> {
  (count, reach) = if self == :hall {
    (aisle_count, vec2(hall_radius, hall_radius))
  } else {
    (4, station_reach)
  }

  List.filled_by(count, k => {
    outward = direction(F32(k) * tau / F32(count))
    Door { at: @center() + outward * reach, outward }
  })
}
