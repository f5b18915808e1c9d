// Steps a game through its stages, for tests that choose every tree's moves. To have the rivals
// choose their own, use test/autoplay.stet.
import ./board { Move }
import ./game { Game }
import ./trees { Tree }

// Does what has to happen next. The move is used only if that's a turn.
pub fn step(edit game: Game, move: Move = :hold) {
  match game.board.stage() {
    :turn(_) => game.play(move)
    :gust => _ = game.end_day()
    :next_week => game.start_next_week()
    :game_over => panic("a test doesn't play on after the season")
  }
}

// Everyone holds until it's this tree's turn on this day.
pub fn hold_until(edit game: Game, tree: Tree, day: Int) {
  while game.board.day != day or game.board.stage() != :turn(tree) { step(edit game) }
}

// Everyone holds until the week is scored.
pub fn hold_all_week(edit game: Game) {
  while game.board.stage() is :turn(_) | :gust { step(edit game) }
}

// Plays a week in which only this tree bursts. It uses up its pods from the smallest.
pub fn burst_on(edit game: Game, burster: Tree, days: [Int]) {
  for day in days {
    hold_until(edit game, burster, day)
    game.play(:burst(game.board.ripe_pods(burster)[0]))
  }

  hold_all_week(edit game)
}

// Plays a day's four moves, in the order of its turns, and then its gust.
pub fn play_day(edit game: Game, moves: [Move]) {
  for move in moves { game.play(move) }
  _ = game.end_day()
}

// The game at each stage of a season, in which the trees make these moves over and over. A move
// that's refused becomes a hold.
pub fn every_stage(seed: Int, moves: [Move]) -> List<Game> {
  var game = Game.deal(seed), played = 0
  var stages: List<Game> = [game]
  while game.board.stage() != :game_over {
    move = if moves.is_empty() { Move.hold } else { moves[played % moves.size] }
    if game.board.stage() is :turn(_) { played += 1 }
    step(edit game, move) catch _ { game.play(:hold) }
    stages.push(game)
  }

  stages
}
