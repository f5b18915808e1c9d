// These run the real main on a simulated machine.
import random
import server/scenarios { run_command }
import ./play/transcripts { Typed, holds, is_move, transcript, your_moves }
import ./referee
import ./weather { Card, Day, Week }
import ./forecast { Forecast }

pub fn on_machine(scene: fn()) { scenarios.run(main, autostart: false, scene) }

fn weather_in(text: Str) -> List<Text> {
  text.lines().filter(line => line.contains("day brings ")).map(line => "{line}")
}

test "each week ends with a map and scores, and the weather is the same however you play"
    with scenarios {
  on_machine(() => {
    idle = transcript(holds(31))
    eager = transcript("5\n3\n2\n\n".repeat(4))
    expect weather_in(idle).size == 28
    expect weather_in(eager) == weather_in(idle)
    expect idle.count("You hold.") == 28 and eager.count("You hold.") == 0
    for text in [idle, eager] {
      endings = text.split_text("======== End of week ").list()[1..]
      expect endings.size == 4
      for ending in endings {
        shown = ending.cut_text("======== Week").0
        expect shown.contains("- N -") and shown.contains("Score  Week")
      }

      expect text.contains(" the season with ")
      expect text.lines().all(line => line.size <= 80)
    }
  })
}

// The seed that a game gives in its last line.
fn seed_in(text: Str) -> Int {
  seed = text.cut_text("use --seed ").1?.strip_suffix(".\n")?.to_int()
  seed else panic("it ends with the seed")
}

test "a new game's seed can't be found by trying the first million" with scenarios {
  on_machine(() => { expect seed_in(run_command("").stdout) >= 1_000_000 })
}

test "the seed is in no line but the last, whether you chose it or not" with scenarios {
  on_machine(() => {
    text = run_command(each("", "--seed 987654"), input: each("help\nquit\n", holds(31))).stdout
    expect text.count("{seed_in(text)}") == 1
  })
}

test "a seed that isn't a number is refused" with scenarios {
  on_machine(() => { expect run_command("--seed windy").exit_code == 2 })
}

test "the usage fits in 80 columns, and so does a season in which Onyina holds five clearings"
    with scenarios {
  on_machine(() => {
    text = run_command(each("--help", "--seed 9"), input: holds(31)).stdout
    expect text.contains("--seed")
    expect text.lines().filter(line => line.size > 80).is_empty()
  })
}

// What's printed when this game is played with these lines.
fn lines_for(game: Game, input: Str) -> List<Text> {
  var lines = List<Text>()
  scenarios.run(() => play_to_the_end(game), autostart: false, () => {
    result = run_command("", input: input)
    expect result.exit_code == 0
    lines = result.stdout.lines().map(line => "{line}")
  })

  lines
}

fn play_to_the_end(game: Game) -> u8 {
  var session = Session.new(game)
  play_season(edit session) catch _ { return 1 }
  0
}

test "main, which holds the seed, adds nothing to a game but its last line" with scenarios {
  input = holds(31)
  var printed = ""
  on_machine(() => {
    result = run_command(each("", "--seed 3"), input: input)
    expect result.stderr == ""
    printed = result.stdout
  })

  seed = seed_in(printed)
  played = lines_for(Game.deal(seed), input).join("\n")
  expect printed == "{played}\nTo play this weather again, use --seed {seed}.\n"
}

// A card that differs in every way that the rules allow.
fn unlike(card: Card, day: Day) -> Card {
  Card {
    toward: weather.Direction.all[(Int(card.toward) + 1) % 4],
    strength: 3 - card.strength,
    rains: day == 6 or not card.rains,
  }
}

// By week, the days that You, Ceiba, Randu and Onyina see.
const seen_days: [weather.SeenDays; 4] = [[0, 2, 4, 6], [5, 0, 1, 3], [3, 6, 5, 1], [6, 4, 2, 0]]

test "a card changes nothing that's printed until it blows, but the moves of a rival who saw it"
    with scenarios {
  set_time_limit(120s)
  var rng = random.new(8)
  var season = [weather.deal(edit rng); 4]
  for week in 0..4 {
    season[week] = Week { ..weather.deal(edit rng), seen_days: seen_days[week] }
  }

  input = ["h", "3", "", "", "5", "", "", ""].map(line => "f\n{line}\n").join("").repeat(4)
  printed = lines_for(Game.new(season), input)
  for week in 0..4 {
    for day in 0..7 {
      var changed = copy season
      changed[week].cards[day] = unlike(season[week].cards[day], day)
      seer = Tree.all.first_where(tree => seen_days[week][Int(tree)] == day)

      // You're shown your own card, so all that it has to leave alone is the play.
      [before, after] = [printed, lines_for(Game.new(changed), input)].map(lines => {
        lines.filter(line => seer != :you or is_move(line) or line.contains(" brings a gust "))
      }) else panic("there are two games")

      var at = 0
      while before[at] == after[at] { at += 1 }
      days_gone = before[..at].count(line => line.contains(" brings a gust "))
      if before[at].contains(" brings a gust ") {
        expect days_gone == 7 * week + day
      } else {
        expect 7 * week <= days_gone <= 7 * week + day
        expect is_move(before[at]) and is_move(after[at])
        expect seer is some(rival) and rival != :you and before[at].starts_with(rival.title)
      }
    }
  }
}

fn for_referee(hunches: Forecast) -> referee.Hunches {
  hunches.days.map(chances => List.filled_by(weather.deck.size, at => {
    Card { toward, strength, rains } = weather.deck[at]
    (referee.Gust { dx: toward.dx * strength, dy: toward.dy * strength, rains }, chances[at])
  }))
}

// Plays your printed moves again, to find what the rivals' hunches were at each of your turns.
fn hunches_behind(printed: Str, seed: Int) -> List<referee.Hunches> {
  yours = your_moves(printed)
  var session = Session.new(Game.deal(seed)), found = List<referee.Hunches>(), played = 0
  loop {
    match session.board().stage() {
      :turn(:you) => {
        found.push(for_referee(session.hunches))
        pods = session.board().ripe_pods(:you)
        size = pods.first_where(size => yours[played].ends_with(" of {size.seeds}."))
        session.play_yours(if size is some(burst) { :burst(burst) } else { :hold })
        if not pods.is_empty() { played += 1 }
      }
      :turn(rival) => _ = session.play_rival(rival)
      :gust => _ = session.end_day()
      :next_week => session.start_next_week()
      :game_over => return found
    }
  }
}

test "a referee agrees with every turn, map, chance, score and winner that's printed" (
  seed: Int,
  typed: List<Typed>,
) with scenarios {
  set_time_limit(120s)
  on_machine(() => {
    input = "{typed.map(entry => "f\n{entry.line}\n").join("")}f\nh\n".repeat(31)
    result = run_command("--seed={seed}", input: input)
    expect result.exit_code == 0
    referee.check_season(result.stdout, hunches_behind(result.stdout, seed))
  })
}

test "the referee agrees with a season in which the hunches add up to a chance of just 12.5%"
    with scenarios {
  on_machine(() => {
    text = transcript("f\nh\n".repeat(31), seed: 428)
    referee.check_season(text, hunches_behind(text, 428))
  })
}
