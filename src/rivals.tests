import ./game { Game }
import ./weather { Card, Day, Week }

const to_estuary = Card { toward: :east, strength: 2, rains: true }
const to_forest = Card { toward: :east, strength: 1, rains: true }

// A game with this card every day, in which everyone holds until it's the tree's turn on `day`.
// You see Monday, Ceiba Tuesday, Randu Wednesday and Onyina Thursday.
fn quiet_until(tree: Tree, day: Day, card: Card) -> Game {
  var game = Game.new([Week { cards: [card; 7], seen_days: [0, 1, 2, 3] }; 4])
  while not (game.board.day == day and game.board.stage() == :turn(tree)) {
    if game.board.stage() == :gust { _ = game.end_day() } else { game.play(:hold) }
  }

  game
}

fn move_on(day: Day, tree: Tree, card: Card) -> Move {
  choose(quiet_until(tree, day, card).view(tree), Forecast.blank())
}

test "a rival bursts its largest pod into rain that it knows will reach a rich clearing" {
  expect move_on(1, :ceiba, to_estuary) == :burst(:large)
  expect move_on(2, :randu, to_estuary) == :burst(:large)
  expect move_on(3, :onyina, to_estuary) == :burst(:large)
}

test "when its rain falls on the forest a rival holds, but Onyina bluffs" {
  expect move_on(1, :ceiba, to_forest) == :hold
  expect move_on(2, :randu, to_forest) == :hold
  expect move_on(3, :onyina, to_forest) == :burst(:small)
}

test "a rival waits for its good day, and gambles on the last one" {
  expect move_on(0, :onyina, to_estuary) == :hold

  // Tuesday's rain makes Monday a good bet too, but the large pod is kept for the sure thing.
  expect move_on(0, :ceiba, to_estuary) == :burst(:medium)
  expect move_on(6, :ceiba, to_estuary) == :burst(:large)
}
