// How the computer trees read public play, and pick their moves. Nothing here is given any card
// that's still to come, except the one in a tree's own View.
import ./board { Board, Move }
import ./hunches { Hunches }
import ./planning { Option }
import ./trees { Tree }
import ./view { View }

// On the day that it has seen, a tree that bluffs would rather burst its small pod than hold.
data Temper { patience: F64, bluffs: Bool = false }

// The row for `you` is what the rivals expect of the player.
table temper(tree: Tree) -> Temper {
  :you    => Temper { patience: 0.9 }
  :ceiba  => Temper { patience: 1.0 }
  :randu  => Temper { patience: 0.75 }
  :onyina => Temper { patience: 0.9, bluffs: true }
}

// How far below the best a move can be worth, in points, and still be a likely choice.
const slack = 0.25

// How much a tree likes each of its moves.
fn preferences(board: Board, tree: Tree, outlook: Hunches) -> List<Option> {
  claim every option in result { board.allows(tree, option.move) }

  Temper { patience, bluffs } = temper(tree)
  var options = planning.options(board, tree, outlook, patience)
  if bluffs and board.has_seen_todays_card(tree) {
    holding = options[0].worth
    if edit options.first_where(option => option.move == :burst(:small)) is some(small) {
      small.worth = max(small.worth, holding + slack)
    }
  }

  options
}

// The share of moves that are put down to a whim or a bluff, so that no card is ever ruled out.
const whims = 0.15

// The chance that a tree with these preferences makes this move.
fn chance_of(move: Move, options: [Option]) -> F64 {
  appeal = options.filter(option => option.move == move).sum(option => (option.worth / slack).exp())
  all_appeal = options.sum(option => (option.worth / slack).exp())
  (1.0 - whims) * appeal / all_appeal + whims / F64(options.size)
}

// Updates the hunches, which are what anyone could guess from this week's public play, for a move
// that's about to be made. A card grows likelier the better it would explain the move.
pub fn read_move(hunches: Hunches, board: Board, tree: Tree, move: Move) -> Hunches {
  claim if board.is_doubted(tree) { identical(result, hunches) }

  day = board.day_seen_by(tree)
  if day < board.day { return hunches }  // Its card has been turned over already.
  if board.is_doubted(tree) { return hunches }
  hunches.weighed(day, card => {
    chance_of(move, preferences(board, tree, hunches.knowing(day, card)))
  })
}

pub fn choose(view: View, hunches: Hunches) -> Move {
  claim view.board.allows(view.tree, result)

  best = preferences(view.board, view.tree, view.outlook(hunches)).max_by(option => option.worth)
  (best else panic("a tree can always hold")).move
}
