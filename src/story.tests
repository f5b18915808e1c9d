import ./game { Game }
import ./weather { Week }

const dry_north = Card { toward: :north, strength: 2, rains: false }
const wet_east = Card { toward: :east, strength: 2, rains: true }

// Ceiba sees Monday, and so goes first. Monday and Tuesday are dry.
fn new_game() -> Game {
  cards = [dry_north, dry_north, wet_east, wet_east, wet_east, wet_east, wet_east]
  Game.new([Week { cards, seen_days: [2, 0, 1, 5] }; 4])
}

// Plays one day, and returns what's told of it.
fn tell_day(edit game: Game, moves: [Move]) -> Text {
  var told = ""
  for move in moves {
    :turn(tree) = game.board.stage() else panic("a day has four moves")
    told.add("{move_made(game.board, tree, move)}\n")
    game.play(move)
  }

  before = copy game.board
  card = game.end_day()
  told + day_ends(before, game.board, card)
}

expect week_opens(new_game().view(:you)) == """
  ======== Week 1 of 4 ========
  You see Wednesday's card: a gust 2 squares east, then rain.
  Ceiba sees Monday, Randu sees Tuesday and Onyina sees Saturday.
  """

test "a week is told from its first burst to its scores" {
  var game = new_game()
  expect tell_day(edit game, [:burst(:large), :hold, :hold, :burst(:small)]) == """
    Ceiba, who has seen today's card, bursts a pod of 5.
    Randu holds.
    Onyina holds.
    You follow with a pod of 2.
    Monday brings a gust 2 squares north, and no rain.
      7 seeds drift over the forest (You 2, Ceiba 5).
    """
  expect tell_day(edit game, [:burst(:medium), :hold, :hold, :hold]).ends_with("""
      7 seeds blow off the map (You 2, Ceiba 5).
      3 seeds drift over the forest (Randu 3).
    """)
  expect tell_day(edit game, [:burst(:large), :hold, :hold, :burst(:large)]).ends_with("""
      10 seeds fall in the Estuary (You 5, Onyina 5).
      3 seeds fall in the Burn (Randu 3).
    """)

  for _ in 3..7 { _ = tell_day(edit game, [:hold, :hold, :hold, :hold]) }
  expect week_closes(game.view(:you)).ends_with("""
           Score  Week
    Randu     12   +12  Burn 12
    You        4    +4  Estuary 4 (tied)
    Onyina     4    +4  Estuary 4 (tied)
    Ceiba      0    +0
    """)
  expect season_closes(game.board) == "Randu wins the season with 12 points."
}

expect season_closes(new_game().board)
  == "You, Ceiba, Randu and Onyina share the season with 0 points."
