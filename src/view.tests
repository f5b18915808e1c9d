import ./board { Move }
import ./game { Game }
import ./stepping { every_stage, hold_all_week }

fn check_points_due(game: Game) {
  view = game.view(:you)
  due = Tree.all.map(tree => view.points_due(tree))
  sees_rain = game.board.day_seen_by(:you) == game.board.day and view.card.rains
  if game.board.crop.census().in_air > 0 and not sees_rain {
    expect due == Tree.all.map(tree => scoring.points(game.board.crop, tree))
    return
  }

  var ended = copy game
  hold_all_week(edit ended)
  expect due == Tree.all.map(tree => ended.board.score(tree) - game.board.score(tree))
}

test "the points due are what Sunday pays if all hold, unless that turns on an unseen card" (
  seed: Int,
  moves: List<Move>,
) {
  for game in every_stage(seed, moves) {
    if game.board.stage() == :turn(:you) { check_points_due(game) }
  }
}
