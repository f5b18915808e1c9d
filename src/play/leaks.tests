// Nothing that's printed gives away the seed, or a card that you haven't seen.
import random
import server/scenarios { run_command }
import /src/game { Game }
import /src/main { lines_for, on_machine }
import /src/trees { Tree }
import /src/weather { Card, Day, Week }
import ./transcripts { holds, is_move }

// ---- The seed ----

// The seed that a game gives in its last line.
fn seed_in(text: Str) -> Int {
  seed = text.cut_text("use --seed ").1?.strip_suffix(".\n")?.to_int()
  seed else panic("it ends with the seed")
}

test "a new game's seed can't be found by trying the first million" with scenarios {
  on_machine(() => { expect seed_in(run_command("").stdout) >= 1_000_000 })
}

test "the seed is in no line but the last, whether you chose it or not" with scenarios {
  on_machine(() => {
    text = run_command(each("", "--seed 987654"), input: each("help\nquit\n", holds(31))).stdout
    expect text.count("{seed_in(text)}") == 1
  })
}

test "main, which holds the seed, adds nothing to a game but its last line" with scenarios {
  input = holds(31)
  var printed = ""
  on_machine(() => {
    result = run_command(each("", "--seed 3"), input: input)
    expect result.stderr == ""
    printed = result.stdout
  })

  seed = seed_in(printed)
  played = lines_for(Game.deal(seed), input).join("\n")
  expect printed == "{played}\nTo play this weather again, use --seed {seed}.\n"
}

// ---- The cards ----

// A card that differs in every way that the rules allow.
fn unlike(card: Card, day: Day) -> Card {
  Card {
    toward: weather.Direction.all[(Int(card.toward) + 1) % 4],
    strength: 3 - card.strength,
    rains: day == 6 or not card.rains,
  }
}

// By week, the days that You, Ceiba, Randu and Onyina see.
const seen_days: [weather.SeenDays; 4] = [[0, 2, 4, 6], [5, 0, 1, 3], [3, 6, 5, 1], [6, 4, 2, 0]]

test "a card changes nothing that's printed until it blows, but the moves of a rival who saw it"
    with scenarios {
  set_time_limit(120s)
  var rng = random.new(8)
  var season = [weather.deal(edit rng); 4]
  for week in 0..4 {
    season[week] = Week { ..weather.deal(edit rng), seen_days: seen_days[week] }
  }

  input = ["h", "3", "", "", "5", "", "", ""].map(line => "f\n{line}\n").join("").repeat(4)
  printed = lines_for(Game.new(season), input)
  for week in 0..4 {
    for day in 0..7 {
      var changed = copy season
      changed[week].cards[day] = unlike(season[week].cards[day], day)
      seer = Tree.all.first_where(tree => seen_days[week][Int(tree)] == day)

      // You're shown your own card, so all that it has to leave alone is the play.
      [before, after] = [printed, lines_for(Game.new(changed), input)].map(lines => {
        lines.filter(line => seer != :you or is_move(line) or line.contains(" brings a gust "))
      }) else panic("there are two games")

      var at = 0
      while before[at] == after[at] { at += 1 }
      days_gone = before[..at].count(line => line.contains(" brings a gust "))
      if before[at].contains(" brings a gust ") {
        expect days_gone == 7 * week + day
      } else {
        expect 7 * week <= days_gone <= 7 * week + day
        expect is_move(before[at]) and is_move(after[at])
        expect seer is some(rival) and rival != :you and before[at].starts_with(rival.title)
      }
    }
  }
}
