import random
import /test/autoplay { Style }
import ./cards { to_estuary, to_forest }
import ./land { Clearing }
import ./seeds
import ./weather { Week }

// You see Monday, and the rivals see the last three days, whose rain falls on the forest.
fn with_monday(card: Card) -> Session {
  var cards = [to_forest; 7]
  cards[0] = card
  Session.new(Game.new([Week { cards, seen_days: [0, 4, 5, 6] }; 4]))
}

fn mondays_chance_of_a_clearing(session: Session) -> F64 { session.hunches.odds(0).clearings.sum() }

test "a burst raises the rivals' hopes of your day, and a hold lowers them" {
  var bold = with_monday(to_forest), shy = with_monday(to_estuary)
  before = mondays_chance_of_a_clearing(bold)
  bold.play_yours(:burst(:large))
  shy.play_yours(:hold)
  expect mondays_chance_of_a_clearing(bold) > before + 0.15
  expect mondays_chance_of_a_clearing(shy) < before - 0.15
}

test "a rival follows your burst and not your hold, whatever your card really is" {
  card = each(to_estuary, to_forest)
  var bold = with_monday(card), shy = with_monday(card)
  bold.play_yours(:burst(:medium))
  shy.play_yours(:hold)
  expect bold.rival_move(:ceiba) == :burst(:large)
  expect shy.rival_move(:ceiba) == :hold
}

// How many of your seeds land in clearings in a first week. It fails if a rival ever makes a move
// that's refused.
fn seeds_landed(style: Style, seed: Int) -> Int {
  var session = Session.new(Game.deal(seed)), rng = random.new(-1 - seed)
  autoplay.play_week(edit session, now => style.choose(now, edit rng))
  Clearing.all.sum(clearing => session.board().crop.seeds_in(clearing, :you))
}

// Reading leads by about 0.76 seeds a week, which over 300 deals is six standard errors, so any
// fair deals pass. Points are far noisier, and are left to slow/reading_pays.stet.
test "reading the others lands more seeds in clearings, and so does planning" {
  set_time_limit(120s)
  weeks = 300
  reading = List.filled_by(weeks, seed => seeds_landed(:reading, seed))
  for style in [Style.unreading, :careless] {
    lead = autoplay.lead(reading, List.filled_by(weeks, seed => seeds_landed(style, seed)))
    expect lead.mean > 2.0 * lead.error
  }
}

// A chance of reaching a clearing that you were shown, and whether a pod would have got there.
data Clue { chance: F64, came_true: Bool }

fn reaches_a_clearing(cards: [Card]) -> Bool {
  var place = seeds.Place.in_air(land.grove)
  for card in cards { place = place.after(card) }
  place is :on_ground(square) and square.clearing() is not none
}

// Your odds in a first week in which you hold, on each day that a believed rival has seen.
fn clues_in_first_week(seed: Int) -> List<Clue> {
  var session = Session.new(Game.deal(seed)), shown = List<(weather.Day, F64)>()
  autoplay.play_week(edit session, now => {
    view = now.your_view()
    today = view.board.day
    seer = view.board.tree_that_saw(today)
    if seer is some(rival) and rival != :you and not view.board.is_doubted(rival) {
      shown.push((today, view.outlook(now.hunches).odds(today).clearings.sum()))
    }

    :hold
  })

  cards = session.board().past_cards
  shown.map(((day, chance)) => Clue { chance, came_true: reaches_a_clearing(cards[day..]) })
}

// The help says so. Over 3,000 weeks, chances of 80% or more came true 918 times where the odds
// said 867, and those under 10% came true 3 times where they said 32.
test "a strong clue, good or bad, is surer than the odds show" {
  set_time_limit(120s)
  clues = List.filled_by(300, seed => clues_in_first_week(seed)).flat_map(week => week)
  good = clues.filter(clue => clue.chance >= 0.8)
  bad = clues.filter(clue => clue.chance < 0.1)
  expect F64(good.count(clue => clue.came_true)) > good.sum(clue => clue.chance)
  expect F64(bad.count(clue => clue.came_true)) < bad.sum(clue => clue.chance)
}
