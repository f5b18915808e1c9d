// A game, together with what the rivals have made of this week's play. It's all that the terminal
// is given, and it keeps the game to itself: it shows only your view, and picks each rival's move.
import ./board { Board, Move, Turn }
import ./game { Game }
import ./hunches { Hunches }
import ./rivals
import ./trees { Tree }
import ./view { View }
import ./weather { Card }

// It's unique so that nobody can play a copy ahead to see what the weather brings.
pub unique type Session { game: Game, pub readonly hunches: Hunches = Hunches.blank() }
  claim every method { @game.has_weather_of(old @game) }

pub fn Session.new(game: Game) -> Session {
  claim result.game == game and identical(result.hunches, Hunches.blank())

  Session { game }
}

pub fn Session.board(self) -> read Board { @game.board }

pub fn Session.your_view(self) -> View {
  claim result.tree == :you and result.board == @game.board
  claim result.card == @game.view(:you).card

  @game.view(:you)
}

// This is private, since a move that's asked for out of turn would hint at the rival's card.
fn Session.rival_move(self, tree: Tree) -> Move { rivals.choose(@game.view(tree), @hunches) }

// Makes a tree's move in full view of the rivals.
fn Session.play(edit self, tree: Tree, move: Move) {
  require @game.board.stage() == :turn(tree)
  claim succeeds == (old @game.board).allows(tree, move)
  claim if fails { @game == old @game and identical(@hunches, old @hunches) }

  // The hunches come from public play alone.
  claim if succeeds {
    identical(@hunches, rivals.read_move(old @hunches, old @game.board, tree, move))
  }

  hunches = rivals.read_move(@hunches, @game.board, tree, move)
  @game.play(move)
  @hunches = hunches
}

pub fn Session.play_yours(edit self, move: Move) {
  require @game.board.stage() == :turn(:you)
  claim succeeds == (old @game.board).allows(:you, move)
  claim if succeeds {
    @game.board.turns == old @game.board.turns + [Turn { day: @game.board.day, tree: :you, move }]
  }

  claim if fails { @game == old @game and identical(@hunches, old @hunches) }
  claim if succeeds {
    identical(@hunches, rivals.read_move(old @hunches, old @game.board, :you, move))
  }

  @play(:you, move)
}

// Lets a rival take its turn, and returns the move that it made.
pub fn Session.play_rival(edit self, rival: Tree) -> Move {
  require rival != :you, @game.board.stage() == :turn(rival)
  claim succeeds and result == rivals.choose(old @game.view(rival), old @hunches)
  claim if succeeds {
    @game.board.turns
      == old @game.board.turns + [Turn { day: @game.board.day, tree: rival, move: result }]
  }

  claim if succeeds {
    identical(@hunches, rivals.read_move(old @hunches, old @game.board, rival, result))
  }

  move = @rival_move(rival)
  @play(rival, move)
  move
}

pub fn Session.end_day(edit self) -> Card {
  require @game.board.stage() == :gust
  claim identical(@hunches, old @hunches)

  // The card that you're told of is the one that has just been turned over.
  claim @game.board.past_cards == old @game.board.past_cards + [result]

  @game.end_day()
}

pub fn Session.start_next_week(edit self) {
  require @game.board.stage() == :next_week
  claim identical(@hunches, Hunches.blank())

  @game.start_next_week()
  @hunches = Hunches.blank()
}

// Rivals don't peek: whatever the other cards are, the same public play and the same card of its
// own lead a rival to the same move.
pub proof fn hidden_cards_change_no_move(a: Session, b: Session, tree: Tree) {
  require identical(a.game.board, b.game.board), identical(a.hunches, b.hunches)
  require a.game.view(tree).card == b.game.view(tree).card

  claim a.rival_move(tree) == b.rival_move(tree)
}
