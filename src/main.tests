// Runs the real main on a simulated machine. The tests here are of its command line, and those in
// play/ are of the games that it prints.
import server/scenarios { run_command }
import ./play/transcripts { holds }

pub fn on_machine(scene: fn()) { scenarios.run(main, autostart: false, scene) }

fn play_to_the_end(game: Game) -> u8 {
  var session = Session.new(game)
  play_season(edit session) catch _ { return 1 }
  0
}

// What's printed when this game is played with these lines.
pub fn lines_for(game: Game, input: Str) -> List<Text> {
  var lines = List<Text>()
  scenarios.run(() => play_to_the_end(game), autostart: false, () => {
    result = run_command("", input: input)
    expect result.exit_code == 0
    lines = result.stdout.lines().map(line => "{line}")
  })

  lines
}

test "a seed that isn't a number is refused" with scenarios {
  on_machine(() => { expect run_command("--seed windy").exit_code == 2 })
}

test "the usage fits in 80 columns, and so does a season in which Onyina holds five clearings"
    with scenarios {
  on_machine(() => {
    text = run_command(each("--help", "--seed 9"), input: holds(31)).stdout
    expect text.contains("--seed")
    expect text.lines().filter(line => line.size > 80).is_empty()
  })
}
