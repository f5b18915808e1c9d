import ./cards { to_estuary, to_forest }
import ./game { Game }
import ./stepping { burst_on, hold_until }
import ./weather { Card, Day, Week }

// You see Monday, Ceiba Tuesday, Randu Wednesday and Onyina Thursday.
fn with_every_day(card: Card) -> Game {
  Game.new([Week { cards: [card; 7], seen_days: [0, 1, 2, 3] }; 4])
}

// What a tree does on this day, if every day has this card and everyone has held so far.
fn move_on(day: Day, tree: Tree, card: Card) -> Move {
  var game = with_every_day(card)
  hold_until(edit game, tree, day)
  choose(game.view(tree), Hunches.blank())
}

test "a rival bursts its largest pod into rain that it knows will reach a rich clearing" {
  expect move_on(1, :ceiba, to_estuary) == :burst(:large)
  expect move_on(2, :randu, to_estuary) == :burst(:large)
  expect move_on(3, :onyina, to_estuary) == :burst(:large)
}

test "when its rain falls on the forest a rival holds, but Onyina bluffs" {
  expect move_on(1, :ceiba, to_forest) == :hold
  expect move_on(2, :randu, to_forest) == :hold
  expect move_on(3, :onyina, to_forest) == :burst(:small)
}

test "a rival waits for its good day, and gambles on the last one" {
  expect move_on(0, :onyina, to_estuary) == :hold

  // Tuesday's rain makes Monday a good bet too, but the large pod is kept for the sure thing.
  expect move_on(0, :ceiba, to_estuary) == :burst(:medium)
  expect move_on(6, :ceiba, to_estuary) == :burst(:large)
}

// It's Monday of week 2, and the trees see Monday to Thursday. In week 1 this tree burst a pod into
// the forest, which was a bluff if it did so on its own day.
fn after_a_wasted_pod(waster: Tree, is_bluff: Bool) -> Board {
  var game = with_every_day(to_forest)
  burst_on(edit game, waster, [if is_bluff { game.board.day_seen_by(waster) } else { 4 }])
  game.start_next_week()
  expect game.board.is_doubted(waster) == is_bluff
  game.board
}

test "a move on a tree's own day, or before it, changes the hunches only if that tree is believed" {
  tree = each(Tree.all)
  move = each(Move.hold, Move.burst(:large))
  blank = Hunches.blank()
  expect read_move(blank, after_a_wasted_pod(tree, is_bluff: true), tree, move) == blank
  expect read_move(blank, after_a_wasted_pod(tree, is_bluff: false), tree, move) != blank
}

test "holding is worth less when the clue to come is a doubted tree's" {
  holding = [true, false].map(is_bluff => {
    preferences(after_a_wasted_pod(:ceiba, is_bluff), :randu, Hunches.blank())[0].worth
  })

  expect holding[0] < holding[1]
}

test "a doubted tree goes by the hunches, and waits for clues, just as a believed one does" {
  tree = each(Tree.ceiba, Tree.randu, Tree.onyina)
  weighed = [true, false].map(is_bluff => {
    board = after_a_wasted_pod(tree, is_bluff)
    hunches = Hunches.blank().knowing(0, to_estuary)
    preferences(board, tree, hunches)
  })

  expect weighed[0] == weighed[1]
}
