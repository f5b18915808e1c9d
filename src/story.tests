import ./cards { dry_north, to_estuary, to_forest }
import ./game { Game }
import ./weather { Direction, Strength, Week }

// Ceiba sees Monday, and so goes first. Monday and Tuesday are dry.
fn new_game() -> Game {
  cards = [dry_north, dry_north, to_estuary, to_estuary, to_estuary, to_estuary, to_estuary]
  Game.new([Week { cards, seen_days: [2, 0, 1, 5] }; 4])
}

// Plays one day, and returns what's told of it.
fn tell_day(edit game: Game, moves: [Move]) -> Text {
  var told = ""
  for move in moves {
    :turn(tree) = game.board.stage() else panic("a day has four moves")
    told.add("{move_made(game.board, tree, move)}\n")
    game.play(move)
  }

  before = copy game.board
  card = game.end_day()
  told + day_ends(before, game.board, card)
}

expect week_opens(new_game().view(:you)) == """
  ======== Week 1 of 4 ========
  You see Wednesday's card: a gust 2 squares east, then rain.
  Ceiba sees Monday, Randu sees Tuesday and Onyina sees Saturday.
  """

test "a week is told from its first burst to its scores" {
  var game = new_game()
  expect tell_day(edit game, [:burst(:large), :hold, :hold, :burst(:small)]) == """
    Ceiba, who has seen today's card, bursts a pod of 5.
    Randu holds.
    Onyina holds.
    You follow with a pod of 2.
    Monday brings a gust 2 squares north, and no rain.
      7 seeds drift over the forest (You 2, Ceiba 5).
    """
  expect tell_day(edit game, [:burst(:medium), :hold, :hold, :hold]).ends_with("""
      7 seeds blow off the map (You 2, Ceiba 5).
      3 seeds drift over the forest (Randu 3).
    """)
  expect tell_day(edit game, [:burst(:large), :hold, :hold, :burst(:large)]).ends_with("""
      10 seeds fall in the Estuary (You 5, Onyina 5).
      3 seeds fall in the Burn (Randu 3).
    """)

  for _ in 3..7 { _ = tell_day(edit game, [:hold, :hold, :hold, :hold]) }
  expect week_closes(game.view(:you)).ends_with("""
           Score  Week
    Randu     12   +12  Burn 12
    You        4    +4  Estuary 4 (tied)
    Onyina     4    +4  Estuary 4 (tied)
    Ceiba      0    +0
    """)
  expect season_closes(game.board) == "Randu wins the season with 12 points."
}

expect season_closes(new_game().board)
  == "You, Ceiba, Randu and Onyina share the season with 0 points."

expect wrap_list("Held: ", []) == ["Held: "]
expect wrap_list("x".repeat(70), ["abc", "defg"]) == ["{"x".repeat(70)}abc, defg"]

expect wrap_list("x".repeat(70), ["abc", "defgh", "i"])
  == ["{"x".repeat(70)}abc,", "{" ".repeat(70)}defgh, i"]

// All four trees burst together, into the gusts that lead to each clearing in turn.
fn tied_everywhere() -> Game {
  (north, east, south, west) = (Direction.north, Direction.east, Direction.south, Direction.west)
  routes: List<List<(Direction, Strength)>> = [
    [(north, 2), (west, 1)],
    [(north, 2), (east, 2)],
    [(north, 1)],
    [(west, 2)],
    [(east, 2)],
    [(south, 2)],
  ]

  var season = [Week { cards: [to_estuary; 7], seen_days: [0, 1, 2, 3] }; 4]
  for at, route in routes {
    for leg, (toward, strength) in route {
      season[at / 3].cards[at % 3 * 2 + leg] = Card {
        toward,
        strength,
        rains: leg == route.size - 1,
      }
    }
  }

  var game = Game.new(season)
  for week in 0..2 {
    if week > 0 { game.start_next_week() }
    for day in 0..7 {
      move: Move = if day is 0 | 2 | 4 { :burst(seeds.PodSize.all[day / 2]) } else { :hold }
      _ = tell_day(edit game, [move; 4])
    }
  }

  game
}

test "the longest list of clearings goes on under itself, within 80 columns" {
  expect week_closes(tied_everywhere().view(:you)).ends_with("""
    Onyina    16   +10  Anthill 2 (tied), Burn 3 (tied), Camp 1 (tied),
                        Delta 1 (tied), Estuary 2 (tied), Ford 1 (tied)
    """)
}

test "the longest sentences fit in 80 columns" {
  certain = Hunches.blank().knowing(0, to_estuary)
  expect rivals_react(new_game().board, certain, certain).ends_with("100% -> 100%.")
  expect rivals_react(new_game().board, certain, certain).size <= 80

  // A whole season's seeds are never aloft at once, but the line would fit even then.
  expect fluff_line(seeds.Crop.new().pods, :in_air(Square { x: 5, y: 3 })).size <= 80
}

test "a rival that tells the truth is believed again, and only then is it mentioned" {
  bad = Week { cards: [to_forest; 7], seen_days: [2, 0, 1, 5] }
  good = Week { ..bad, cards: [to_estuary; 7] }
  var game = Game.new([bad, bad, good, good]), last_lines = List<Text>()
  for week in 0..4 {
    if week > 0 { game.start_next_week() }
    monday = tell_day(edit game, [:burst(:small), :hold, :hold, :hold]).lines()
    last_lines.push(monday[monday.size - 1])
    for _ in 1..7 { _ = tell_day(edit game, [:hold; 4]) }
  }

  expect last_lines == [
    "  Ceiba was bluffing, and is doubted.",
    "  Ceiba was bluffing, and is doubted.",
    "  Ceiba told the truth, and is believed again.",
    "  2 seeds fall in the Estuary (Ceiba 2).",
  ]
}
