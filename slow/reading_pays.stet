// Checks that reading the others' moves wins points over whole seasons, and that planning does.
// It takes a minute on four cores: `stet build slow/reading_pays.stet -o tmp/pays && tmp/pays`.
//
// Reading leads by about 3.4 points a season, but that swings by 17 from one deal to the next. Over
// 2,000 deals the lead is nine standard errors, so the verdict doesn't turn on their luck.
import cores
import random
import /src/game { Game }
import /src/session { Session }
import /test/autoplay { Lead, Style }

const seasons = 2000

// Your points in one season.
fn score(style: Style, seed: Int) -> Int {
  var session = Session.new(Game.deal(seed)), rng = random.new(-1 - seed)
  autoplay.play_season(edit session, now => style.choose(now, edit rng))
  session.board().score(:you)
}

fn scores(style: Style) -> List<Int> {
  cores.map(List.filled_by(seasons, seed => seed), seed => {
    score(style, seed) catch _ { panic("no tree picks a move that's refused") }
  })
}

// Whether the average lead, deal by deal, is over three standard errors.
fn is_clearly_ahead(ours: [Int], theirs: [Int], label: Str) -> Bool {
  Lead { mean, error } = autoplay.lead(ours, theirs)
  Console.print("{label}: {mean.to_fixed(2)} points a season, give or take {error.to_fixed(2)}")
  mean > 3.0 * error
}

fn main() -> u8 {
  reading = scores(:reading)
  reading_pays = is_clearly_ahead(reading, scores(:unreading), "over not reading")
  planning_pays = is_clearly_ahead(reading, scores(:careless), "over playing at random")
  if reading_pays and planning_pays { 0 } else { 1 }
}
