// How a computer tree picks its move. It's given a View, which holds no card but its own.
import ./board { Board, Move }
import ./forecast { Forecast }
import ./game { View }
import ./planning { Option }
import ./trees { Tree }

// `bluff` is how many points a tree will give up to burst its small pod on the day that it has
// seen.
data Temper { patience: F64, bluff: F64 = 0.0 }

// The row for `you` is what the rivals expect of the player.
table temper(tree: Tree) -> Temper {
  :you    => Temper { patience: 1.2 }
  :ceiba  => Temper { patience: 1.35 }
  :randu  => Temper { patience: 0.95 }
  :onyina => Temper { patience: 1.15, bluff: 0.7 }
}

// How much a tree likes each of its moves.
fn preferences(board: Board, tree: Tree, outlook: Forecast) -> List<Option> {
  Temper { patience, bluff } = temper(tree)
  var options = planning.options(board, tree, outlook, patience)
  for edit option in options {
    if option.move == :burst(:small) and board.day == board.day_seen_by(tree) {
      option.worth += bluff
    }
  }

  options
}

pub fn choose(view: View) -> Move {
  outlook = Forecast.blank().knowing(view.board.day_seen_by(view.tree), view.card)
  best = preferences(view.board, view.tree, outlook).max_by(option => option.worth)
  (best else panic("a tree can always hold")).move
}
