// Has src/referee.tests follow whole seasons. The referee imports none of the game's code, so this
// is what tells it the rivals' hunches.
import server/scenarios { run_command }
import /src/game { Game }
import /src/hunches { Hunches }
import /src/main { on_machine }
import /src/referee
import /src/session { Session }
import /src/weather { Card }
import /test/autoplay
import ./transcripts { Typed, transcript, your_moves }

fn for_referee(hunches: Hunches) -> referee.Hunches {
  hunches.days.map(chances => List.filled_by(weather.deck.size, at => {
    Card { toward, strength, rains } = weather.deck[at]
    (referee.Gust { dx: toward.dx * strength, dy: toward.dy * strength, rains }, chances[at])
  }))
}

// Plays your printed moves again, to find what the rivals' hunches were at each of your turns.
fn hunches_behind(printed: Str, seed: Int) -> List<referee.Hunches> {
  yours = your_moves(printed)
  var session = Session.new(Game.deal(seed)), found = List<referee.Hunches>(), played = 0
  autoplay.play_season(edit session, now => {
    found.push(for_referee(now.hunches))
    pods = now.board().ripe_pods(:you)
    size = pods.first_where(size => yours[played].ends_with(" of {size.seeds}."))
    if not pods.is_empty() { played += 1 }
    if size is some(burst) { :burst(burst) } else { :hold }
  })

  found
}

test "a referee agrees with every turn, map, chance, score and winner that's printed" (
  seed: Int,
  typed: List<Typed>,
) with scenarios {
  set_time_limit(120s)
  on_machine(() => {
    input = "{typed.map(entry => "f\n{entry.line}\n").join("")}f\nh\n".repeat(31)
    result = run_command("--seed={seed}", input: input)
    expect result.exit_code == 0
    referee.check_season(result.stdout, hunches_behind(result.stdout, seed))
  })
}

test "the referee agrees with a season in which the hunches add up to a chance of just 12.5%"
    with scenarios {
  on_machine(() => {
    text = transcript("f\nh\n".repeat(31), seed: 428)
    referee.check_season(text, hunches_behind(text, 428))
  })
}
