// A game, together with what the rivals have made of this week's play.
import ./board { Move }
import ./forecast { Forecast }
import ./game { Game }
import ./rivals
import ./trees { Tree }
import ./weather { Card }

pub type Session { pub readonly game: Game, pub readonly hunches: Forecast = Forecast.blank() }

pub fn Session.new(game: Game) -> Session { Session { game } }

pub fn Session.rival_move(self, tree: Tree) -> Move { rivals.choose(@game.view(tree), @hunches) }

// Makes a tree's move in full view of the rivals.
pub fn Session.play(edit self, tree: Tree, move: Move) {
  require @game.board.stage() == :turn(tree)
  claim if fails { identical(self, old self) }

  // The hunches come from public play alone.
  claim if succeeds {
    identical(@hunches, rivals.read_move(old @hunches, old @game.board, tree, move))
  }

  hunches = rivals.read_move(@hunches, @game.board, tree, move)
  @game.play(move)
  @hunches = hunches
}

pub fn Session.end_day(edit self) -> Card {
  require @game.board.stage() == :gust
  claim identical(@hunches, old @hunches)

  @game.end_day()
}

pub fn Session.start_next_week(edit self) {
  require @game.board.stage() == :next_week
  claim identical(@hunches, Forecast.blank())

  @game.start_next_week()
  @hunches = Forecast.blank()
}

// Rivals don't peek: whatever the other cards are, the same public play and the same card of its
// own lead a rival to the same move.
pub proof fn hidden_cards_change_no_move(a: Session, b: Session, tree: Tree) {
  require identical(a.game.board, b.game.board), identical(a.hunches, b.hunches)
  require a.game.view(tree).card == b.game.view(tree).card

  claim a.rival_move(tree) == b.rival_move(tree)
}
