fn gust(toward: weather.Direction, strength: weather.Strength) -> Card {
  Card { toward, strength, rains: false }
}

expect grove.blown_by(gust(:north, 1)) == Square { x: 3, y: 2 }
expect grove.blown_by(gust(:east, 2)) == Square { x: 5, y: 3 }
expect grove.blown_by(gust(:south, 2)) == Square { x: 3, y: 5 }
expect grove.blown_by(gust(:west, 1)) == Square { x: 2, y: 3 }
expect Square { x: 5, y: 0 }.blown_by(gust(:east, 1)) == Square { x: 6, y: 0 }
expect Square { x: 5, y: 0 }.blown_by(gust(:east, 2)) is none
expect Square { x: 5, y: 0 }.blown_by(gust(:north, 1)) is none

expect Clearing.all.size == clearing_count
expect grove.clearing() is none
expect Square { x: 3, y: 2 }.clearing() == :camp
expect Square { x: 0, y: 4 }.clearing() == :delta

test "every clearing is within two gusts of the grove" (clearing: Clearing) {
  expect weather.deck.any(first => weather.deck.any(second => {
    grove.blown_by(first)?.blown_by(second)?.clearing() == clearing
  }))
}
