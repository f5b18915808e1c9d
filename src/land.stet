// The map: its squares, its clearings, and where a gust takes a seed.
import ./weather { Card }

pub const width = 7
pub const clearing_count = 6

pub type Coordinate = Int where 0 <= it < width

// x runs east and y runs south.
pub data Square { x: Coordinate, y: Coordinate }

// All four trees stand here, so whoever follows a burst lands where it lands.
pub const grove = Square { x: 3, y: 3 }

// The richest clearings take more than one gust to reach, which makes a dry card worth knowing.
pub table Clearing | letter: u8 | title: Str | worth: Size {
  anthill          | 'a'        | "Anthill"  | 10
  burn             | 'b'        | "Burn"     | 12
  camp             | 'c'        | "Camp"     | 4
  delta            | 'd'        | "Delta"    | 6
  estuary          | 'e'        | "Estuary"  | 8
  ford             | 'f'        | "Ford"     | 6
}

const layout = [
  "..aa.bb",
  ".aa.bbb",
  "...c.b.",
  "dd...ee",
  "d....e.",
  "..ff...",
  ".ff....",
]

// The squares of each clearing, as the claims about scores know them.
pub spec fn Clearing.covers(self, square: Square) -> Bool {
  at = (square.x, square.y)
  match self {
    :anthill => at is (2 | 3, 0) | (1 | 2, 1)
    :burn => at is (5 | 6, 0) | (4 | 5 | 6, 1) | (5, 2)
    :camp => at is (3, 2)
    :delta => at is (0 | 1, 3) | (0, 4)
    :estuary => at is (5 | 6, 3) | (5, 4)
    :ford => at is (2 | 3, 5) | (1 | 2, 6)
  }
}

// Returns none for a square of forest.
pub fn Square.clearing(self) -> Clearing? {
  claim every clearing: Clearing { (result == clearing) == clearing.covers(self) }

  Clearing.all.first_where(clearing => clearing.letter == layout[@y][@x])
}

// Returns none if the gust blows a seed off the map.
pub fn Square.blown_by(self, card: Card) -> Square? {
  Square {
    x: try Coordinate.of(@x + card.toward.dx * card.strength),
    y: try Coordinate.of(@y + card.toward.dy * card.strength),
  }
}
