// These run the real main on a simulated machine.
import server/scenarios { becomes_true, run_command, start_command }

fn on_machine(scene: fn()) { scenarios.run(main, autostart: false, scene) }

// What a game with seed 3 prints. In its first week, your first turn is on Monday.
fn transcript(input: Str) -> Text {
  result = run_command("--seed 3", input: input)
  expect result.exit_code == 0 and result.stderr == ""
  result.stdout
}

fn weather_in(text: Str) -> List<Text> {
  text.lines().filter(line => line.contains("day brings ")).map(line => "{line}")
}

const farewell = "You leave the season unfinished.\nTo play this weather again, use --seed 3.\n"

test "each week ends with a map and scores, and the weather is the same however you play"
    with scenarios {
  on_machine(() => {
    idle = transcript("\n".repeat(31))
    eager = transcript("5\n3\n2\n\n".repeat(4))
    expect weather_in(idle).size == 28
    expect weather_in(eager) == weather_in(idle)
    expect idle.count("You hold.") == 28 and eager.count("You hold.") == 0
    for text in [idle, eager] {
      endings = text.split_text("======== End of week ").list()[1..]
      expect endings.size == 4
      for ending in endings {
        shown = ending.cut_text("======== Week").0
        expect shown.contains("- N -") and shown.contains("Score  Week")
      }

      expect text.contains(" the season with ")
      expect text.lines().all(line => line.size <= 80)
    }
  })
}

test "help and mistyped lines cost neither a turn nor a pod" with scenarios {
  on_machine(() => {
    clean = transcript("5\n3\n")
    messy = transcript("4\nhelp\n5\n5\nburst\n3\n")
    expect messy.count("That isn't a move.") == 2
    expect messy.count("You have no such pod to burst now.") == 1
    expect messy.count(commands.help) == 2
    expect messy.cut_text("Tuesday brings").1 == clean.cut_text("Tuesday brings").1
    expect clean.contains("Wednesday: burst 2, or hold (h)?")
  })
}

test "quitting or ending the input leaves the game, and only then is the seed shown"
    with scenarios {
  on_machine(() => {
    text = transcript(each("", "quit\n5\n"))
    expect text.ends_with("Monday: burst 2, 3 or 5, or hold (h)?\n{farewell}")
    expect text.count("--seed") == 1
  })
}

test "a prompt is shown before its answer is read" with scenarios {
  on_machine(() => {
    process = start_command("--seed 3")
    expect becomes_true(
      1s,
      () => process.stdout().ends_with("Monday: burst 2, 3 or 5, or hold (h)?\n"),
    )
    process.type_text("2\n")
    expect becomes_true(
      1s,
      () => process.stdout().ends_with("Tuesday: burst 3 or 5, or hold (h)?\n"),
    )
    process.type_text("q\n")
    expect process.wait_for_exit(1s) == 0
  })
}

test "a seed that isn't a number is refused" with scenarios {
  on_machine(() => { expect run_command("--seed windy").exit_code == 2 })
}

test "the usage fits in 80 columns, and so does a season in which Onyina holds five clearings"
    with scenarios {
  on_machine(() => {
    text = run_command(each("--help", "--seed 9"), input: "\n".repeat(31)).stdout
    expect text.contains("--seed")
    expect text.lines().filter(line => line.size > 80).is_empty()
  })
}
