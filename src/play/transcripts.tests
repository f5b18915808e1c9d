// What the tests of whole games share: ways to type a game, and to read what it printed.
import server/scenarios { run_command }

// What a game prints. In its first week, your first turn is on Monday.
pub fn transcript(input: Str, seed: Int = 3) -> Text {
  result = run_command("--seed {seed}", input: input)
  expect result.exit_code == 0 and result.stderr == ""
  result.stdout
}

// The lines that hold from the start of a season: h on Mondays, and Enter at every other prompt.
pub fn holds(lines: Int) -> Text {
  List.filled_by(lines, at => if at % 8 == 0 { "h\n" } else { "\n" }).join("")
}

pub const monday_prompt = "Monday: burst 2, 3 or 5, or hold (h)?\n"
pub const week_prompt = "Press Enter for the next week.\n"

pub const farewell = "You leave the season unfinished.\nTo play this weather again, use --seed 3.\n"

pub fn is_move(line: Str) -> Bool {
  line.ends_with(" hold.") or line.ends_with(" holds.") or line.contains(" a pod of ")
}

pub fn your_moves(text: Str) -> List<Str> {
  text.lines().filter(line => line.starts_with("You ") and is_move(line))
}

// What a generated test may type.
pub table Typed | line: Str {
  enter         | ""
  two           | "2"
  three         | "3"
  five          | "5"
  mistake       | "4"
}

// The Odds column of the last map, from the top.
pub fn last_odds(text: Str) -> Text {
  lines = text.lines()
  top = lines.find_last_where(line => line.ends_with(" Odds")) else panic("there's been a turn")
  lines[top + 1..top + 9].map(line => line.cut_last(' ').1 else "").join(" ")
}

// The names in the last calendar.
pub fn last_names(text: Str) -> Text {
  lines = text.lines()
  top = lines.find_last_where(line => line.starts_with("Weather "))
    else panic("there's been a turn")
  lines[top + 1..top + 5].map(line => line.cut(' ').0).join(" ")
}
