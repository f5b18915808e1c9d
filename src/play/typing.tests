// What each prompt does with the lines that are typed at it.
import server/scenarios { becomes_true, run_command, start_command }
import /src/commands
import /src/main { on_machine }
import ./transcripts { Typed, farewell, holds, monday_prompt, transcript, week_prompt, your_moves }

const not_a_move = "That isn't a move. Type help for the rules, or quit.\n"
const no_such_pod = "You have no such pod to burst now.\n"
const not_between_weeks = "No pod can burst between weeks.\n"
const no_forecast = "There's no forecast between weeks.\n"
const not_on_monday = "On Monday, type h to hold.\n"

// ---- On your turn ----

test "a prompt is shown before its answer is read" with scenarios {
  on_machine(() => {
    process = start_command("--seed 3")
    expect becomes_true(1s, () => process.stdout().ends_with(monday_prompt))
    process.type_text("2\n")
    expect becomes_true(
      1s,
      () => process.stdout().ends_with("Tuesday: burst 3 or 5, or hold (h)?\n"),
    )
    process.type_text("quit\n")
    expect process.wait_for_exit(1s) == 0
  })
}

test "each of your pods can be burst on any day, up to Sunday" with scenarios {
  on_machine(() => {
    day = each(0..7)
    size = each(2, 3, 5)
    text = transcript("{holds(day)}{size}\n")
    yours = your_moves(text)
    expect yours.size == day + 1 and yours[day].ends_with(" a pod of {size}.")
  })
}

test "a line may end in CR LF, and the last needs no end" with scenarios {
  on_machine(() => { expect transcript("h\r\nh\r\n5") == transcript("h\nh\n5\n") })
}

test "on your turn, you're told that you no longer have a pod that has burst" with scenarios {
  on_machine(() => {
    prompt = "Tuesday: burst 2 or 3, or hold (h)?\n"
    expect transcript("5\n5\n").ends_with("\n\n{prompt}{no_such_pod}{prompt}{farewell}")
  })
}

test "help and mistyped lines cost neither a turn nor a pod" with scenarios {
  on_machine(() => {
    clean = transcript("5\n3\n")
    messy = transcript("4\nhelp\n5\n5\nburst\n3\n")
    expect messy.count("That isn't a move.") == 2
    expect messy.count("You have no such pod to burst now.") == 1
    expect messy.count(commands.help) == 2
    expect messy.cut_text("Tuesday brings").1 == clean.cut_text("Tuesday brings").1
    expect clean.contains("Wednesday: burst 2, or hold (h)?")
  })
}

test "Ctrl-L, which clears the screen in a shell, doesn't cost you Sunday's turn" with scenarios {
  on_machine(() => {
    text = transcript("{holds(6)}\u{c}\n5\n")
    expect text.count("You hold.") == 6
    expect text.contains("You follow with a pod of 5.\nSunday brings")
  })
}

test "q, the key below 2, is refused, and the game goes on as if you hadn't typed it"
    with scenarios {
  on_machine(() => {
    prompt = "Tuesday: burst 2, 3 or 5, or hold (h)?\n"
    clean = transcript("h\n5\nquit\n")
    expect clean.count(prompt) == 1
    expect transcript("h\nq\n5\nquit\n") == clean.replace(prompt, "{prompt}{not_a_move}{prompt}")
  })
}

test "q is refused whatever its capitals or spaces" with scenarios {
  on_machine(() => {
    expect transcript("Q\n q \n5\n").contains("""
      {monday_prompt}{not_a_move}{monday_prompt}{not_a_move}{monday_prompt}You burst a pod of 5.
      Monday brings a gust 2 squares east, then rain.
        5 seeds fall in the Estuary (You 5).
      """)
  })
}

// ---- Enter on a Monday ----

test "one Enter too many between weeks doesn't cost you Monday" with scenarios {
  on_machine(() => {
    text = transcript("5\n3\n2\n\n\n5\n", seed: 59)
    expect text.contains("{week_prompt}\n======== Week 2 of 4")
    monday = (text.cut_text("Week 2 of 4").1 else "").cut_text("\n-- Tuesday").0
    expect monday.contains("{monday_prompt}{not_on_monday}{monday_prompt}You burst a pod of 5.\n")
    expect monday.ends_with("\n  10 seeds fall in the Estuary (You 5, Randu 5).\n")
  })
}

test "empty and blank lines are refused on the first Monday too, but Enter holds on Tuesday"
    with scenarios {
  on_machine(() => {
    refused = "{not_on_monday}{monday_prompt}".repeat(2)
    expect transcript("\n  \t\nh\n\n")
      == transcript("h\nh\n").replace(monday_prompt, "{monday_prompt}{refused}")
  })
}

test "Enter is refused on Monday however often it's typed" with scenarios {
  on_machine(() => {
    refused = "{not_on_monday}{monday_prompt}".repeat(31)
    expect transcript(each("\n", "\r\n").repeat(31))
      .ends_with("\n\n{monday_prompt}{refused}{farewell}")
  })
}

// ---- Between weeks ----

test "Enter, blanks, h and hold all open the next week" with scenarios {
  on_machine(() => {
    text = transcript("5\n3\n2\n{each("", " \t", "h", "hold")}\n")
    expect text.contains("{week_prompt}\n======== Week 2 of 4")
    expect text.ends_with("\n\n{monday_prompt}{farewell}")
  })
}

test "no pod can burst between weeks, whichever you have left" with scenarios {
  on_machine(() => {
    week = "{holds(4)}{each("", "2")}\n{each("", "3")}\n{each("", "5")}\n"
    refused = "{not_between_weeks}{week_prompt}".repeat(3)
    expect transcript("{week}2\n3\n5\n").ends_with("\n\n{week_prompt}{refused}{farewell}")
  })
}

test "between weeks, you aren't told that you lack a pod which the calendar has just listed"
    with scenarios {
  on_machine(() => {
    text = transcript("{holds(7)}5\n\n")
    expect text.contains("{week_prompt}{not_between_weeks}{week_prompt}\n======== Week 2 of 4")
    expect text.ends_with("\n\n{monday_prompt}{farewell}")
  })
}

test "between weeks, a pod that has burst gets the same answer, and 4 still isn't a move"
    with scenarios {
  on_machine(() => {
    expect transcript("5\n3\n2\nburst 2\n4\n").ends_with(
      "\n\n{week_prompt}{not_between_weeks}{week_prompt}{not_a_move}{week_prompt}{farewell}"
    )
  })
}

test "there's no forecast between weeks" with scenarios {
  on_machine(() => {
    text = transcript("5\n3\n2\nFORECAST\n\n")
    expect text.contains("{week_prompt}{no_forecast}{week_prompt}\n======== Week 2 of 4")
  })
}

test "q is refused between weeks" with scenarios {
  on_machine(() => {
    text = transcript("5\n3\n2\nq\n\n")
    expect text.contains("{week_prompt}{not_a_move}{week_prompt}\n======== Week 2 of 4")
  })
}

// ---- Leaving ----

test "quitting or ending the input leaves the game, and only then is the seed shown"
    with scenarios {
  on_machine(() => {
    text = transcript(each("", "quit\n5\n"))
    expect text.ends_with("{monday_prompt}{farewell}")
    expect text.count("--seed") == 1
  })
}

test "QUIT leaves at once, and so does the end of the input after a q" with scenarios {
  on_machine(() => {
    expect transcript("QUIT\n5\n").ends_with("\n\n{monday_prompt}{farewell}")
    expect transcript(each("q", "q\n"))
      .ends_with("\n\n{monday_prompt}{not_a_move}{monday_prompt}{farewell}")
  })
}

test "between weeks, ? gets the help and quit leaves before the next week opens" with scenarios {
  on_machine(() => {
    text = transcript("5\n3\n2\n?\nquit\n\n")
    expect text.ends_with("\n\n{week_prompt}\n{commands.help}\n\n{week_prompt}{farewell}")
    expect not text.contains("Week 2 of 4")
  })
}

// ---- At every prompt of a season ----

// The lines that play these days without a mistake. A pick that isn't allowed becomes a hold.
fn lines_to_play(weeks: [[Typed; 7]; 4]) -> List<Text> {
  var lines = List<Text>()
  for picks in weeks {
    var pods: List<Text> = ["2", "3", "5"]
    for day, pick in picks {
      if pods.is_empty() { break }
      hold = if day == 0 { "h" } else { "" }
      lines.push(if pods.any(pod => pod == pick.line) { pick.line } else { hold })
      pods.retain(pod => pod != pick.line)
    }

    lines.push("")
  }

  lines
}

fn is_prompt(line: Str) -> Bool { line.ends_with(", or hold (h)?\n") or line == week_prompt }

// The keys around 2, 3, 5 and h, and commands that are cut short or run on.
const mistakes: List<Text> = [
  "q", " Q\t", "w", "e", "t", "1", "4", "6", "g", "j", "2q", "qui", "quit 2", "burst", "b 4",
]

// Lines that this prompt has to refuse, each with the reason that it has to give.
fn refusals_at(prompt: Str) -> List<(Text, Text)> {
  var refusals = List<(Text, Text)>()
  for mistake in mistakes { refusals.push((mistake, not_a_move)) }
  if prompt.starts_with("Monday") {
    for blank in ["", "", " ", "\t", " \t "] { refusals.push((blank, not_on_monday)) }
  }

  for size in [2, 3, 5] {
    if prompt.contains("{size}") { continue }
    reason = if prompt == week_prompt { not_between_weeks } else { no_such_pod }
    for line in ["{size}", "b {size}", " BURST\t{size}"] { refusals.push((line, reason)) }
  }

  refusals
}

test "at every prompt of a season, a wrong line is told the right reason, and changes nothing" (
  seed: Int,
  weeks: [[Typed; 7]; 4],
) with scenarios {
  set_time_limit(120s)
  on_machine(() => {
    moves = lines_to_play(weeks)
    clean = run_command("--seed={seed}", input: "{moves.join("\n")}\n").stdout
    expect clean.contains(" the season with ")

    var input = "", expected = "", asked = 0
    for printed in clean.lines() {
      line = "{printed}\n"
      expected.add(line)
      if not is_prompt(line) { continue }
      for (wrong, reason) in refusals_at(line) {
        input.add("{wrong}\n")
        expected.add("{reason}{line}")
      }

      input.add("{moves[asked]}\n")
      asked += 1
    }

    expect run_command("--seed={seed}", input: input).stdout == expected
  })
}

test "at every prompt of a season, two forecasts are the same, and change nothing" (
  seed: Int,
  weeks: [[Typed; 7]; 4],
) with scenarios {
  set_time_limit(120s)
  on_machine(() => {
    moves = lines_to_play(weeks)
    clean = run_command("--seed={seed}", input: "{moves.join("\n")}\n").stdout
    expect clean.contains(" the season with ")

    input = moves.map(move => "f\n Forecast\t\n{move}\n").join("")
    var rest = run_command("--seed={seed}", input: input).stdout
    for printed in clean.lines() {
      line = "{printed}\n"
      var expected = copy line
      if is_prompt(line) {
        answer = rest.trim_prefix(line).cut_text(line).0
        expect if line == week_prompt {
          answer == no_forecast
        } else {
          answer.starts_with("Burst on ")
        }

        expected.add("{answer}{line}".repeat(2))
      }

      expect rest.starts_with(expected)
      rest = "{rest[expected.size..]}"
    }

    expect rest == ""
  })
}
