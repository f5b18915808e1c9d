// Checks that reading the others' moves wins points over whole seasons, and that planning does.
// It takes a minute on four cores: `stet build slow/reading_pays.stet -o tmp/pays && tmp/pays`.
//
// Reading leads by about 3.4 points a season, but that swings by 17 from one deal to the next. Over
// 2,000 deals the lead is nine standard errors, so the verdict doesn't turn on their luck.
import cores
import random
import /src/board { Move }
import /src/forecast { Forecast }
import /src/game { Game }
import /src/rivals
import /src/session { Session }

const seasons = 2000

// Ways to play your seat: as a rival does, as one that reads nobody, or at random.
type Style = reading | unreading | careless

fn your_move(session: Session, style: Style, edit rng: random.Rng) -> Move {
  pods = session.board().ripe_pods(:you)
  match style {
    :reading => rivals.choose(session.your_view(), session.hunches)
    :unreading => rivals.choose(session.your_view(), Forecast.blank())
    :careless => {
      pick = rng.below(7 - session.board().day)
      if pick < pods.size { :burst(pods[rng.below(pods.size)]) } else { :hold }
    }
  }
}

// Your points in one season.
fn score(style: Style, seed: Int) -> Int {
  var session = Session.new(Game.deal(seed)), rng = random.new(-1 - seed)
  loop {
    match session.board().stage() {
      :turn(:you) => session.play_yours(your_move(session, style, edit rng))
      :turn(rival) => _ = session.play_rival(rival)
      :gust => _ = session.end_day()
      :next_week => session.start_next_week()
      :game_over => return session.board().score(:you)
    }
  }
}

fn scores(style: Style) -> List<Int> {
  cores.map(List.filled_by(seasons, seed => seed), seed => {
    score(style, seed) catch _ { panic("no tree picks a move that's refused") }
  })
}

// Whether the average lead, deal by deal, is over three standard errors.
fn is_clearly_ahead(ours: [Int], theirs: [Int], label: Str) -> Bool {
  leads = List.filled_by(seasons, at => F64(ours[at] - theirs[at]))
  mean = leads.sum() / F64(seasons)
  error = (leads.sum(lead => (lead - mean).powi(2)) / F64(seasons * (seasons - 1))).sqrt()
  Console.print("{label}: {mean.to_fixed(2)} points a season, give or take {error.to_fixed(2)}")
  mean > 3.0 * error
}

fn main() -> u8 {
  reading = scores(:reading)
  reading_pays = is_clearly_ahead(reading, scores(:unreading), "over not reading")
  planning_pays = is_clearly_ahead(reading, scores(:careless), "over playing at random")
  if reading_pays and planning_pays { 0 } else { 1 }
}
