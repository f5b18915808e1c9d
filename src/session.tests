import random
import ./weather { Week }

const to_estuary = Card { toward: :east, strength: 2, rains: true }
const to_forest = Card { toward: :east, strength: 1, rains: true }

// You see Monday, and the rivals see the last three days, whose rain falls on the forest.
fn with_monday(card: Card) -> Session {
  var cards = [to_forest; 7]
  cards[0] = card
  Session.new(Game.new([Week { cards, seen_days: [0, 4, 5, 6] }; 4]))
}

fn mondays_chance_of_a_clearing(session: Session) -> F64 { session.hunches.odds(0).clearings.sum() }

test "a burst raises the rivals' hopes of your day, and a hold lowers them" {
  var bold = with_monday(to_forest), shy = with_monday(to_estuary)
  before = mondays_chance_of_a_clearing(bold)
  bold.play_yours(:burst(:large))
  shy.play_yours(:hold)
  expect mondays_chance_of_a_clearing(bold) > before + 0.15
  expect mondays_chance_of_a_clearing(shy) < before - 0.15
}

test "a rival follows your burst and not your hold, whatever your card really is" {
  card = each(to_estuary, to_forest)
  var bold = with_monday(card), shy = with_monday(card)
  bold.play_yours(:burst(:medium))
  shy.play_yours(:hold)
  expect bold.rival_move(:ceiba) == :burst(:large)
  expect shy.rival_move(:ceiba) == :hold
}

// Ways to play your seat: as a rival does, as one that reads nobody, or at random.
type Style = reading | unreading | careless

fn your_move(session: Session, style: Style, edit rng: random.Rng) -> Move {
  pods = session.game.board.ripe_pods(:you)
  match style {
    :reading => session.rival_move(:you)
    :unreading => rivals.choose(session.game.view(:you), Forecast.blank())
    :careless => {
      pick = rng.below(7 - session.game.board.day)
      if pick < pods.size { :burst(pods[rng.below(pods.size)]) } else { :hold }
    }
  }
}

// Your points over a run of whole seasons. It fails if a rival ever makes a move that's refused.
fn total_score(style: Style, seasons: Int) -> Int {
  var total = 0, rng = random.new(-1)
  for seed in 0..seasons {
    var session = Session.new(Game.deal(seed))
    while session.game.board.stage() != :game_over {
      match session.game.board.stage() {
        :turn(:you) => session.play_yours(your_move(session, style, edit rng))
        :turn(rival) => _ = session.play_rival(rival)
        :gust => _ = session.end_day()
        else => session.start_next_week()
      }
    }

    total += session.game.board.score(:you)
  }

  total
}

test "reading the others pays, and so does planning" {
  set_time_limit(120s)
  reading = total_score(:reading, 80)
  expect reading > total_score(:unreading, 80)
  expect reading > total_score(:careless, 80)
}
