import ./cards { to_estuary, to_forest }
import ./seeds { Census, PodSize }
import ./stepping { burst_on, every_stage, hold_all_week, hold_until }

// It rains on the Estuary every day. You see Monday, and the rivals Wednesday, Thursday and Friday.
fn wet_game() -> Game {
  Game.new([Week { cards: [to_estuary; 7], seen_days: [0, 2, 3, 4] }; 4])
}

test "the tree whose day comes soonest goes first, counting on from Sunday to Monday" {
  var game = wet_game()
  hold_all_week(edit game)
  days = game.board.turns.chunks(4).map(day => day.map(turn => turn.tree))
  expect days.map(day => day[0]) == [:you, :ceiba, :ceiba, :randu, :onyina, :you, :you]
  expect days[3] == [:randu, :onyina, :you, :ceiba]
}

test "seeds score again each week, and a pod that's held all week stays shut" {
  var game = wet_game()
  game.play(:burst(:small))
  for week in 1..=4 {
    hold_all_week(edit game)
    expect game.board.scores == [8 * week, 0, 0, 0]
    if week < 4 { game.start_next_week() }
  }

  expect game.board.stage() == :game_over
  expect game.board.winners() == [:you]
  expect game.board.crop.census() == Census { in_pods: 158, in_air: 0, on_ground: 2, off_map: 0 }
}

test "a pod that has burst is refused, and the turn isn't lost" {
  var game = wet_game()
  game.play(:burst(:large))
  hold_until(edit game, :you, day: 1)
  expect game.play(:burst(:large)) fails board.NoSuchPod { size: :large }
  expect game.board.stage() == :turn(:you)
}

test "whatever is played, the dealt weather comes and every seed is counted" (
  seed: Int,
  moves: List<Move>,
) {
  dealt = Game.deal(seed).season
  stages = every_stage(seed, moves)
  expect stages.count(game => game.board.stage() is :turn(_)) == 4 * 7 * 4
  for game in stages {
    week = dealt[game.board.week]
    expect game.board.past_cards == week.cards[..game.board.past_cards.size]
    if game.board.stage() is :turn(tree) {
      expect game.view(tree).card == week.cards[game.board.day_seen_by(tree)]
    }

    Census { in_pods, in_air, on_ground, off_map } = game.board.crop.census()
    expect in_pods + in_air + on_ground + off_map == 160
    if game.board.stage() is :next_week | :game_over { expect in_air == 0 }
  }
}

test "each bit of the seed changes every week" (seed: Int) {
  season = Game.deal(seed).season
  for bit in 0..63 {
    other = Game.deal(seed ^ (1 << bit)).season
    for week in 0..4 { expect other[week] != season[week] }
  }
}

const deals = 1600

fn many_seasons() -> List<[Week; 4]> { List.filled_by(deals, seed => Game.deal(seed).season) }

// Whether something that has one chance in `odds` came up about as often as it should. A fair deal
// strays by six standard deviations about once in a hundred million counts.
fn is_about_one_in(odds: Int, count: Int) -> Bool {
  chance = 1.0 / F64(odds)
  (F64(count) - F64(deals) * chance).abs() < 6.0 * (F64(deals) * chance * (1.0 - chance)).sqrt()
}

test "no week is dealt twice, in one season or in another" {
  weeks = many_seasons().flat_map(season => season.map(week => "{week}"))
  expect Set.of(weeks).size == 4 * deals
}

test "every day of every week is drawn fairly, and so is each tree's seen day" {
  seasons = many_seasons()
  for week in 0..4 {
    for day in 0..7 {
      for card in weather.deck {
        count = seasons.count(season => season[week].cards[day] == card)
        if day == 6 and not card.rains {
          expect count == 0
        } else {
          expect is_about_one_in(if day == 6 { 8 } else { 16 }, count)
        }
      }

      for tree in 0..4 {
        expect is_about_one_in(7, seasons.count(season => season[week].seen_days[tree] == day))
      }
    }
  }
}

test "no two days of a season match more or less often than chance, and nor do its seen days" {
  seasons = many_seasons()
  for a in 0..28 {
    for b in 0..a {
      same = seasons.count(season => season[a / 7].cards[a % 7] == season[b / 7].cards[b % 7])
      expect is_about_one_in(if a % 7 == 6 and b % 7 == 6 { 8 } else { 16 }, same)
    }
  }

  for a in 0..4 {
    for b in 0..a {
      same = seasons.count(season => season[a].seen_days[0] == season[b].seen_days[0])
      expect is_about_one_in(7, same)
    }
  }
}

// A week in which the tree sees this card on this day. All other rain falls on the forest.
fn week_showing(tree: Tree, day: weather.Day, card: Card) -> Week {
  var cards = [to_forest; 7]
  var seen_days: weather.SeenDays = [0; 4]
  cards[day] = card
  for other in 0..4 { seen_days[other] = (day + other - Int(tree)).floor_mod(7) }
  Week { cards, seen_days }
}

// By day, the most pods that a tree can have and still hold without wasting one.
const most_pods_to_hold = [3, 3, 3, 3, 2, 1, 0]

test "a burst on a tree's own day is judged by that day's card, on any day, doubted or not" {
  card = each(weather.deck)
  tree = each(Tree.you, Tree.randu)
  finds_clearing = (card.toward == :north) == (card.strength == 1)
  first = week_showing(tree, 0, Card { toward: :west, strength: 1, rains: true })
  for day in 0..if card.rains { 7 } else { 6 } {
    for was_doubted in [false, true] {
      var start = Game.new([first, week_showing(tree, day, card), first, first])
      burst_on(edit start, tree, if was_doubted { [0] } else { [1] })
      start.start_next_week()
      expect start.board.is_doubted(tree) == was_doubted

      for spent in 0..=min(2, day) {
        var game = copy start
        burst_on(edit game, tree, List.filled_by(spent, earlier => earlier) + [day])
        is_bluff = card.rains and not finds_clearing and 3 - spent <= most_pods_to_hold[day]
        is_doubted = is_bluff or (was_doubted and not (card.rains and finds_clearing))
        expect Tree.all.all(other => game.board.is_doubted(other) == (other == tree and is_doubted))
      }
    }
  }
}
