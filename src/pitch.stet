// Positions on one standard pitch, 105 m by 68 m, where the home side attacks to the right in every
// half. x runs from the home side's goal line, and y from the touchline on its right.

const length = 1050
const width = 680

// A ball can be out of play, but anything a whole pitch away from the lines is a broken reading.
pub type Decimetres = Int where -length <= it <= 2 * length

pub data Spot { x: Decimetres, y: Decimetres }

// Which way the home side attacks in a provider's coordinates.
pub type Direction = left | right

// Takes shares of the pitch's length and width, measured from its bottom left corner. Returns none
// if they are nowhere near the pitch.
pub fn spot_at(along: F64, across: F64, home_attacks: Direction) -> Spot? {
  if not (-1.0 <= along <= 2.0 and -1.0 <= across <= 2.0) { return none }

  x = try (along * F64(length)).round().to_int()
  y = try (across * F64(width)).round().to_int()
  match home_attacks {
    :right => Spot { x, y }
    :left => Spot { x: length - x, y: width - y }
  }
}

// Two people who mark the same touch by eye are often several metres apart.
const near = 100

pub fn Spot.is_near(self, other: Spot) -> Bool {
  (along, across) = (@x - other.x, @y - other.y)
  along * along + across * across <= near * near
}
