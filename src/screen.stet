// Draws the map and the tables. It's given a Board or a View, so it has no hidden card to show.
import ./board { Board }
import ./game
import ./hunches { Hunches, Odds }
import ./land { Clearing, Square }
import ./owners { owners }
import ./scoring
import ./trees { Tree }
import ./view { View }
import ./weather { Card, Day, days_per_week }

// No line that the game prints is wider than this.
pub const columns = 80

const day_names = ["Monday", "Tuesday", "Wednesday", "Thursday", "Friday", "Saturday", "Sunday"]

pub fn day_name(day: Day) -> Str { day_names[day] }

// Never rounds a chance to impossible or to certain.
pub fn percent(chance: F64) -> Text {
  if chance == 0.0 { return "-" }
  if chance < 0.01 { return "<1%" }
  if 0.99 < chance < 1.0 { return ">99%" }
  "{(chance * 100.0).to_fixed(0)}%"
}

// Such as "N2 dry".
fn short_card(card: Card) -> Text {
  "{card.toward.name[..1].upper_ascii()}{card.strength} {if card.rains { "rain" } else { "dry" }}"
}

// The initial of the tree that holds a clearing, or = for a tie.
fn holder_mark(board: Board, clearing: Clearing) -> Str {
  match scoring.tally_in(board.crop, clearing).leaders() {
    [] => " "
    [tree] => tree.title[..1]
    else => "="
  }
}

// Four columns wide, of which the first shows whether seeds are in the air there.
fn square_text(board: Board, square: Square) -> Text {
  fluff = if board.crop.pods.any(pod => pod.place == :in_air(square)) { "*" } else { " " }
  match square.clearing() {
    some(clearing) => "{fluff}{Char(clearing.letter)}{holder_mark(board, clearing)} "
    none => if square == land.grove { "{fluff}@@ " } else { "{fluff}^^ " }
  }
}

fn map_lines(board: Board) -> List<Text> {
  edge = "-".repeat(13)
  var lines: List<Text> = ["+{edge} N {edge}+"]
  for y in 0..land.width {
    var row = ""
    for x in 0..land.width { row.add(square_text(board, Square { x, y })) }
    lines.push(if y == land.grove.y { "W {row}E" } else { "| {row}|" })
  }

  lines.push("+{edge} S {edge}+")
  lines
}

// One right-aligned cell for each tree, under its name.
fn tree_columns(cell: fn(Tree) -> Text) -> Text {
  Tree.all.map(tree => cell(tree).pad_start(tree.title.size + 1)).join("")
}

// Has as many lines as the map. With odds, it has a column for them.
fn clearing_lines(board: Board, odds: Odds?) -> List<Text> {
  var rows: List<Text> = ["Clearing  Worth{tree_columns(tree => tree.title)}"]
  for clearing in Clearing.all {
    tally = scoring.tally_in(board.crop, clearing)
    counts = tree_columns(tree => {
      if tally.seeds_of(tree) == 0 { "." } else { "{tally.seeds_of(tree)}" }
    })

    worth = "{clearing.worth}".pad_start(5)
    rows.push("{Char(clearing.letter)} {clearing.title.pad_end(8)}{worth}{counts}")
  }

  some(known) = odds else return rows + ["", ""]
  chances =
    known.clearings.map(chance => percent(chance)) + [percent(known.forest), percent(known.off_map)]
  width = rows[0].size
  rows += ["^ forest", "  off the map"]
  for at, edit row in rows {
    row = row.pad_end(width) + (if at == 0 { "Odds" } else { chances[at - 1] }).pad_start(6)
  }

  rows
}

fn census_line(board: Board) -> Text {
  seeds = board.crop.census()
  total = seeds.in_pods + seeds.in_air + seeds.on_ground + seeds.off_map
  "Seeds: {seeds.in_pods} in pods + {seeds.in_air} in the air + {seeds.on_ground} on the ground"
    + " + {seeds.off_map} off the map = {total}"
}

// The map, with the clearings beside it and the count of seeds below.
pub fn map(board: Board, odds: Odds? = none) -> Text {
  beside = clearing_lines(board, odds)
  var text = ""
  for at, line in map_lines(board) { text.add("{"{line}  {beside[at]}".trim_end()}\n") }
  text + census_line(board)
}

fn calendar_row(label: Str, last: Str, cell: fn(Day) -> Text) -> Text {
  var row = label.pad_end(9)
  for day in 0..days_per_week { row.add(cell(day).pad_end(9)) }
  (row + last).trim_end()
}

fn weather_cell(view: View, day: Day) -> Text {
  if view.board.past_cards.get(day) is some(card) { return short_card(card) }
  if day == view.board.day_seen_by(view.tree) { return short_card(view.card) }
  if day == weather.sunday { "?? rain" } else { "?" }
}

fn move_cell(board: Board, tree: Tree, day: Day) -> Text {
  move = match board.turns.first_where(turn => turn.tree == tree and turn.day == day)?.move {
    some(:burst(size)) => "{size.seeds}"
    some(:hold) => "-"
    none => " "
  }

  if day == board.day_seen_by(tree) { "[{move}]" } else { " {move}" }
}

// The week so far: the weather, each tree's moves with its seen day in brackets, and its pods.
pub fn calendar(view: View) -> Text {
  var rows: List<Text> = [
    calendar_row("", "Pods", day => day_name(day)[..3]),
    calendar_row("Weather", "", day => weather_cell(view, day)),
  ]

  for tree in Tree.all {
    pods = view.board.ripe_pods(tree).map(size => "{size.seeds}").join(" ")
    name = "{tree.title}{if view.board.is_doubted(tree) { "?" } else { "" }}"
    rows.push(calendar_row(name, pods, day => move_cell(view.board, tree, day)))
  }

  rows.join("\n")
}

// A tree's score from the weeks that are over, and what it stands to be paid on Sunday night.
fn score_entry(view: View, tree: Tree) -> Text {
  // No week pays more than the 46 that the clearings are worth, so no score tops 4 * 46 = 184.
  // `scores_line` relies on this to fit in 80 columns.
  claim result.size <= tree.title.size + " 184 (+46)".size

  "{tree.title} {view.board.score(tree)} (+{view.points_due(tree)})"
}

fn scores_line(view: View) -> Text {
  claim result.size <= 80

  "Scores: {Tree.all.map(tree => score_entry(view, tree)).join(", ")}"
}

fn uncounted_line(view: View) -> Text? {
  claim (result is none)
    == ((view.board.seen_days[Int(view.tree)] == view.board.day and view.card.rains)
      or every pod in view.board.crop.pods { pod.place is not :in_air(_) })
  claim if result is some(line) { line.size <= 80 }

  pods = view.uncounted_pods()
  if pods.is_empty() { return none }
  "Not counted yet: {pods.sum(pod => pod.size.seeds)} seeds in the air ({owners(pods)})."
}

// What the player has to go on. The odds read the clues just as a rival does.
pub fn position(view: View, hunches: Hunches) -> Text {
  odds = view.outlook(hunches).odds(view.board.day)
  warning = if uncounted_line(view) is some(line) { "{line}\n" } else { "" }
  "{map(view.board, odds)}\n{scores_line(view)}\n{warning}\n{calendar(view)}"
}

// A right-aligned cell for each clearing, under its name, and one for any of them.
fn forecast_row(label: Str, any_clearing: Str, cell: fn(Clearing) -> Text) -> Text {
  cells = Clearing.all.map(clearing => cell(clearing).pad_start(clearing.title.size + 2))
  "{label.pad_end(9)}{cells.join("")}{any_clearing.pad_start(6)}"
}

// The odds of each clearing, for a pod that bursts today or on a later day of the week.
pub fn forecast_table(view: View, hunches: Hunches) -> Text {
  outlook = view.outlook(hunches)
  var rows: List<Text> = [forecast_row("Burst on", "Any", clearing => clearing.title)]
  for day in view.board.day..days_per_week {
    odds = outlook.odds(day)
    any_clearing = percent(odds.clearings.sum())
    rows.push(forecast_row(day_name(day), any_clearing, clearing => percent(odds.of(clearing))))
  }

  rows.join("\n")
}

// Whatever the cards that a tree hasn't seen, its position and its forecast look the same.
pub proof fn hidden_cards_dont_show(a: game.Game, b: game.Game, tree: Tree, hunches: Hunches) {
  require identical(a.board, b.board), a.view(tree).card == b.view(tree).card

  claim position(a.view(tree), hunches) == position(b.view(tree), hunches)
  claim forecast_table(a.view(tree), hunches) == forecast_table(b.view(tree), hunches)
}
