import ./board { Move }
import ./cards { dry_north, to_estuary, to_forest }
import ./game { Game }
import ./stepping { play_day }
import ./weather { Week }
import ./seeds

expect [0.0, 0.004, 0.125, 0.996, 1.0].map(chance => percent(chance))
  == ["-", "<1%", "13%", ">99%", "100%"]

// It's your turn on Wednesday. You and Ceiba tied on Monday, and Randu's seeds are in the air.
// Your card will drop them in the Burn.
fn midweek() -> Game {
  var cards = [to_estuary; 7]
  cards[1] = dry_north
  var game = Game.new([Week { cards, seen_days: [2, 0, 1, 5] }; 4])
  play_day(edit game, [:burst(:large), :hold, :hold, :burst(:large)])
  play_day(edit game, [:burst(:medium), :hold, :hold, :hold])
  game
}

test "the position shows the map, the odds, the scores and the week so far" {
  expect position(midweek().view(:you), Hunches.blank()) == """
    +------------- N -------------+  Clearing  Worth You Ceiba Randu Onyina  Odds
    |  ^^  ^^  a   a   ^^  b   b  |  a Anthill    10   .     .     .      .     -
    |  ^^  a   a  *^^  b   b   b  |  b Burn       12   .     .     .      .     -
    |  ^^  ^^  ^^  c   ^^  b   ^^ |  c Camp        4   .     .     .      .     -
    W  d   d   ^^  @@  ^^  e=  e= E  d Delta       6   .     .     .      .     -
    |  d   ^^  ^^  ^^  ^^  e=  ^^ |  e Estuary     8   5     5     .      .  100%
    |  ^^  ^^  f   f   ^^  ^^  ^^ |  f Ford        6   .     .     .      .     -
    |  ^^  f   f   ^^  ^^  ^^  ^^ |  ^ forest                                   -
    +------------- S -------------+    off the map                              -
    Seeds: 147 in pods + 3 in the air + 10 on the ground + 0 off the map = 160
    Scores: You 0 (+4), Ceiba 0 (+4), Randu 0 (+12), Onyina 0 (+0)

             Mon      Tue      Wed      Thu      Fri      Sat      Sun      Pods
    Weather  E2 rain  N2 dry   E2 rain  ?        ?        ?        ?? rain
    You       5        -       [ ]                                          2 3
    Ceiba    [5]       -                                                    2 3
    Randu     -       [3]                                                   2 5
    Onyina    -        -                                  [ ]               2 3 5
    """
}

test "the line of seeds that aren't counted fits in 80 columns with all of a week's in the air" {
  var cards = [to_forest; 7]
  for day, toward in [weather.Direction.north, :south, :north] {
    cards[day] = Card { toward, strength: 1, rains: false }
  }

  var game = Game.new([Week { cards, seen_days: [4, 0, 1, 5] }; 4])
  for size in seeds.PodSize.all { play_day(edit game, [Move.burst(size); 4]) }
  line = "Not counted yet: 40 seeds in the air (You 10, Ceiba 10, Randu 10, Onyina 10)."
  expect uncounted_line(game.view(:you)) == line and line.size <= 80
}

test "the calendar shows a tree's own card before its day comes" {
  expect calendar(midweek().view(:onyina)).lines()[1]
    == "Weather  E2 rain  N2 dry   ?        ?        ?        E2 rain  ?? rain"
}

test "no hunch counts against the card that you've seen" {
  view = midweek().view(:you)
  sure_of_a_dry_day = Hunches.blank().knowing(2, Card { toward: :west, strength: 1, rains: false })
  expect position(view, sure_of_a_dry_day) == position(view, Hunches.blank())
  expect forecast_table(view, sure_of_a_dry_day) == forecast_table(view, Hunches.blank())
}

test "the forecast keeps its columns when a clearing is certain" {
  expect forecast_table(midweek().view(:you), Hunches.blank()).lines()[..2] == [
    "Burst on   Anthill  Burn  Camp  Delta  Estuary  Ford   Any",
    "Wednesday        -     -     -      -     100%     -  100%",
  ]
}
