// Plays a session with no terminal, for the tests and for slow/reading_pays.stet. That's a program,
// and so can't import a .tests file.
import random
import /src/board { Move }
import /src/hunches { Hunches }
import /src/rivals
import /src/session { Session }

// Plays until the week is scored. `your_move` is asked on each of your turns, even with no pods.
pub fn play_week(edit session: Session, your_move: fn(Session) -> Move) {
  loop {
    match session.board().stage() {
      :turn(:you) => session.play_yours(your_move(session))
      :turn(rival) => _ = session.play_rival(rival)
      :gust => _ = session.end_day()
      :next_week | :game_over => return
    }
  }
}

pub fn play_season(edit session: Session, your_move: fn(Session) -> Move) {
  play_week(edit session, your_move)
  while session.board().stage() == :next_week {
    session.start_next_week()
    play_week(edit session, your_move)
  }
}

// Ways to play your seat: as a rival does, as one that reads nobody, or at random.
pub type Style = reading | unreading | careless

pub fn Style.choose(self, session: Session, edit rng: random.Rng) -> Move {
  pods = session.board().ripe_pods(:you)
  match self {
    :reading => rivals.choose(session.your_view(), session.hunches)
    :unreading => rivals.choose(session.your_view(), Hunches.blank())
    :careless => {
      pick = rng.below(7 - session.board().day)
      if pick < pods.size { :burst(pods[rng.below(pods.size)]) } else { :hold }
    }
  }
}

// How far one style is ahead of another on average, and the standard error of that.
pub data Lead { mean: F64, error: F64 }

// Both lists have a result for each of the same deals.
pub fn lead(ours: [Int], theirs: [Int]) -> Lead {
  deals = ours.size
  leads = List.filled_by(deals, at => F64(ours[at] - theirs[at]))
  mean = leads.sum() / F64(deals)
  Lead { mean, error: (leads.sum(one => (one - mean).powi(2)) / F64(deals * (deals - 1))).sqrt() }
}
