// A game in progress. This is the only module that can read the weather that's still to come.
import random
import ./board { Board, Move }
import ./scoring
import ./seeds { weeks_per_season }
import ./trees { Tree }
import ./view { View }
import ./weather { Card, Week }

pub type Game { season: [Week; weeks_per_season], pub readonly board: Board }
  // The weather is fixed before anyone acts.
  claim every method { @season == old @season }

  // The board shows this week's seen days, and no weather but what was dealt for the days gone by.
  claim @board.seen_days == @season[@board.week].seen_days
  claim every day, card in @board.past_cards { card == @season[@board.week].cards[day] }

  // No seed is still in the air when a week is scored.
  claim if @board.past_cards.size == 7 {
    every pod in @board.crop.pods { pod.place is not :in_air(_) }
  }

  // These repeat the board's rules, which a method could get round by replacing the whole board.
  claim every method {
    is_scored = (old @board.past_cards).size == 6 and @board.past_cards.size == 7
    every tree: Tree {
      @board.scores[Int(tree)]
        == (old @board.scores)[Int(tree)]
          + if is_scored { scoring.owed(@board.crop, tree) } else { 0 }
    }
  }

  claim every method {
    is_turned_over = @board.past_cards.size == (old @board.past_cards).size + 1
    every tree: Tree {
      @board.doubted[Int(tree)]
        == if is_turned_over {
          (old @board).is_doubted_after(tree, @board.past_cards[@board.past_cards.size - 1])
        } else {
          (old @board.doubted)[Int(tree)]
        }
    }
  }

pub spec fn Game.has_weather_of(self, other: Game) -> Bool { @season == other.season }

// If no seed is in the air, or your own card drops them all today, the points due aren't a guess.
// They're owed after today's real gust, which leaves nothing in the air for a later one to move.
pub proof fn points_due_come_true(game: Game, tonight: seeds.Crop, tree: Tree) {
  require {
    today = game.season[game.board.week].cards[game.board.day]
    tonight.pods
      == game.board.crop.pods.map(pod => seeds.Pod { ..pod, place: pod.place.after(today) })
  }

  require (game.board.seen_days[0] == game.board.day and game.view(:you).card.rains)
    or every pod in game.board.crop.pods { pod.place is not :in_air(_) }

  claim game.view(:you).points_due(tree) == scoring.owed(tonight, tree)
  claim every pod in tonight.pods { pod.place is not :in_air(_) }
}

pub fn Game.new(season: [Week; weeks_per_season]) -> Game {
  claim result.season == season and result.board == Board.new(season[0].seen_days)

  Game { season, board: Board.new(season[0].seen_days) }
}

pub fn Game.deal(seed: Int) -> Game {
  // Dealing from part of the seed would leave a cheat fewer to try.
  claim before random.new(used) { used == seed }

  var rng = random.new(seed)
  var season = [weather.deal(edit rng); weeks_per_season]
  for week in 1..weeks_per_season { season[week] = weather.deal(edit rng) }
  Game.new(season)
}

pub fn Game.view(self, tree: Tree) -> View {
  claim result.board == @board and result.tree == tree
  claim result.card == @season[@board.week].cards[@board.seen_days[Int(tree)]]

  View { board: @board, tree, card: @season[@board.week].card_seen_by(tree) }
}

pub fn Game.play(edit self, move: Move) {
  require @board.stage() is :turn(_)
  claim if move == :hold { succeeds and @board.crop == old @board.crop }
  claim if old @board.stage() is :turn(tree) and move is :burst(size) {
    pod = seeds.Pod { tree, week: @board.week, size, place: :in_pod }
    if (old @board.crop.pods).has(pod) {
      succeeds and @board.crop.has_launched(old @board.crop, pod)
    } else {
      fails
    }
  }

  claim if succeeds { @board.turns.size == old @board.turns.size + 1 }
  claim if fails { self == old self }

  @board.play(move)
}

// Returns the card that was turned over.
pub fn Game.end_day(edit self) -> Card {
  require @board.stage() == :gust
  claim result == old @season[@board.week].cards[@board.day]
  claim @board.crop.pods
    == (old @board.crop.pods).map(pod => seeds.Pod { ..pod, place: pod.place.after(result) })

  card = @season[@board.week].cards[@board.day]
  @board.end_day(card)
  card
}

pub fn Game.start_next_week(edit self) {
  require @board.stage() == :next_week
  claim @board.crop == old @board.crop and @board.scores == old @board.scores
  claim @board.week == old @board.week + 1

  @board.start_next_week(@season[@board.week + 1].seen_days)
}
