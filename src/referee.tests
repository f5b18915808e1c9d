// Follows a printed game as a spectator with pencil and paper would, and checks what it's told. It
// works from the help's rules and imports none of the game's code, so that it can't share a slip.
// The rules don't say how strong a hunch is, so it has to be told the rivals' hunches.

const names = ["You", "Ceiba", "Randu", "Onyina"]
const days = ["Monday", "Tuesday", "Wednesday", "Thursday", "Friday", "Saturday", "Sunday"]
const clearings = ["Anthill", "Burn", "Camp", "Delta", "Estuary", "Ford"]
const worths = [10, 12, 4, 6, 8, 6]
const map = ["..aa.bb", ".aa.bbb", "...c.b.", "dd...ee", "d....e.", "..ff...", ".ff...."]

data Cloud { tree: Int, seeds: Int, x: Int = 3, y: Int = 3 }
pub data Gust { dx: Int, dy: Int, rains: Bool }

// For each day of the week, the gusts that the rivals think it may bring, with their chances.
pub type Hunches = List<List<(Gust, F64)>>

const steps = [(0, -2), (0, -1), (0, 1), (0, 2), (-2, 0), (-1, 0), (1, 0), (2, 0)]

type Referee {
  // The rivals' hunches as your turn comes, for each day of the season.
  hunches: List<Hunches>,

  aloft: List<Cloud> = [],
  landed: List<Cloud> = [],
  in_pods: Int = 160,
  lost: Int = 0,
  gusts: Int = 0,
  scores: [Int; 4] = [0; 4],
  doubted: [Bool; 4] = [false; 4],

  // This week's bursts, as seeds by tree and day, its cards so far, and the one you were shown.
  burst: [[Int; 7]; 4] = [[0; 7]; 4],
  cards: List<Text> = [],
  your_card: Text = "",
  seen_days: [Int; 4] = [0; 4],

  // Today's order of turns, and the trees that have still to move.
  order: List<Int> = [],
  waiting: List<Int> = [],

  // The brackets that have been shown with no warning under them, since the last burst this week.
  promises: List<List<Int>> = [],

  score_lines: Int = 0,
  has_ended: Bool = false,
}

fn number(word: Str) -> Int { word.trim_chars(".").to_int() else panic("it's a number") }

// `card` is such as "a gust 2 squares north, then rain."
fn gust_of(card: Str) -> Gust {
  squares = number(card.words().list()[2])
  Gust {
    dx: squares * (card.count("east") - card.count("west")),
    dy: squares * (card.count("south") - card.count("north")),
    rains: card.ends_with("then rain."),
  }
}

fn is_on_map(x: Int, y: Int) -> Bool { 0 <= x < 7 and 0 <= y < 7 }

fn clearing_at(x: Int, y: Int) -> Int? { "abcdef".bytes.find(map[y][x]) }

fn Referee.seeds_in(self, clearing: Int, tree: Int) -> Int {
  @landed
    .filter(cloud => cloud.tree == tree and clearing_at(cloud.x, cloud.y) == clearing)
    .sum(cloud => cloud.seeds)
}

fn Referee.holders(self, clearing: Int) -> List<Int> {
  counts = List.filled_by(4, tree => @seeds_in(clearing, tree))
  [0, 1, 2, 3].filter(tree => counts[tree] > 0 and counts.max() == counts[tree])
}

fn Referee.points(self, tree: Int) -> Int {
  var points = 0
  for clearing, worth in worths {
    holders = @holders(clearing)
    if holders.has(tree) { points += worth / holders.size }
  }

  points
}

fn Referee.today(self) -> Int { @gusts % 7 }

fn Referee.shut_pods(self, tree: Int) -> List<Int> {
  [2, 3, 5].filter(size => not @burst[tree].has(size))
}

fn Referee.see_who_sees(edit self, line: Str) {
  for tree, name in names {
    verb = if tree == 0 { "see" } else { "sees" }
    if days.find_where(day => line.contains("{name} {verb} {day}")) is some(seen) {
      @seen_days[tree] = seen
    }
  }

  if line.cut_text("'s card: ") is (_, some(card)) { @your_card = card }
}

fn Referee.see_dawn(edit self, line: Str) {
  expect line == "-- {days[@today()]} --"
  first =
    List.filled_by(7, wait => (@today() + wait) % 7).filter_map(day => @seen_days.find(day))[0]
  @order = List.filled_by(4, at => (first + at) % 4)
  @waiting = @order.filter(tree => @shut_pods(tree).size > 0)
}

fn Referee.see_prompt(self, day: Str, offer: Str) {
  expect day == days[@today()] and @waiting.first() == 0
  expect offer.words().filter_map(word => word.trim_chars(",").to_int()) == @shut_pods(0)
}

fn Referee.see_move(edit self, line: Str, tree: Int, seeds: Int?) {
  expect @waiting.first() == tree
  expect line.contains("has seen today's card") == (tree != 0 and @seen_days[tree] == @today())
  @waiting.remove(0)
  some(size) = seeds else return
  expect @shut_pods(tree).has(size)
  expect line.contains(" follow") == @burst.any(by_day => by_day[@today()] > 0)
  @burst[tree][@today()] = size
  @in_pods -= size
  @aloft.push(Cloud { tree, seeds: size })
  @promises.clear()
}

// `next` is the line after one of your moves.
fn Referee.see_reaction(self, next: Str) {
  is_your_day = @today() == @seen_days[0]
  expect next.starts_with("The rivals are watching.") == (is_your_day and not @doubted[0])
  expect (next == "The rivals doubt you, and read nothing into it.")
    == (is_your_day and @doubted[0])
}

// Where a cloud has got to, as its square and in words. All that leave the map are told together.
fn fate_of(cloud: Cloud, rains: Bool) -> (Int, Int, Text) {
  if not is_on_map(cloud.x, cloud.y) { return (-1, -1, "blow off the map") }
  ground = match clearing_at(cloud.x, cloud.y) {
    some(clearing) => clearings[clearing]
    none => if cloud.x == 3 and cloud.y == 3 { "grove" } else { "forest" }
  }

  (cloud.x, cloud.y, "{if rains { "fall in" } else { "drift over" }} the {ground}")
}

// Such as "You 2, Randu 5".
fn owners_of(clouds: [Cloud]) -> Text {
  counts = List.filled_by(4, tree => clouds.filter(it => it.tree == tree).sum(it => it.seeds))
  [0, 1, 2, 3]
    .filter(tree => counts[tree] > 0)
    .map(tree => "{names[tree]} {counts[tree]}")
    .join(", ")
}

fn check_clouds(clouds: [Cloud], rains: Bool, told: [Str]) {
  fates = Set.of(clouds.map(cloud => fate_of(cloud, rains)))
  expect told.size == fates.size
  for fate in fates {
    here = clouds.filter(cloud => fate_of(cloud, rains) == fate)
    expect told.has("  {here.sum(cloud => cloud.seeds)} seeds {fate.2} ({owners_of(here)}).")
  }
}

// Judges the tree that saw today's card, and returns what has to be said of it.
fn Referee.judge(edit self, gust: Gust) -> Text? {
  tree = try @seen_days.find(@today())
  if @burst[tree][@today()] == 0 or not gust.rains { return none }

  name = names[tree]
  if clearing_at(3 + gust.dx, 3 + gust.dy) is not none {
    if not replace(edit @doubted[tree], false) { return none }
    return "  {name} told the truth, and {if tree == 0 { "are" } else { "is" }} believed again."
  }

  pods_at_dawn = 3 - @burst[tree][..@today()].count(seeds => seeds > 0)
  if pods_at_dawn >= days[@today()..].size { return none }
  @doubted[tree] = true
  if tree == 0 { return "  You were bluffing, and are doubted." }
  "  {name} was bluffing, and is doubted."
}

fn Referee.blown_by(self, gust: Gust) -> List<Cloud> {
  @aloft.map(cloud => Cloud { ..cloud, x: cloud.x + gust.dx, y: cloud.y + gust.dy })
}

fn Referee.see_gust(edit self, day: Str, card: Str, told: [Str]) {
  expect day == days[@today()] and @waiting.is_empty()
  expect @today() != @seen_days[0] or card == @your_card

  gust = gust_of(card)
  blown = @blown_by(gust)
  if @judge(gust) is some(verdict) {
    expect told[told.size - 1] == verdict
    check_clouds(blown, gust.rains, told[..told.size - 1])
  } else {
    check_clouds(blown, gust.rains, told)
  }

  @aloft.clear()
  for moved in blown {
    if not is_on_map(moved.x, moved.y) {
      @lost += moved.seeds
    } else if gust.rains {
      @landed.push(moved)
    } else {
      @aloft.push(moved)
    }
  }

  @gusts += 1
  @cards.push(card)
  if day == "Sunday" {
    expect @aloft.is_empty()
    paid = List.filled_by(4, tree => @points(tree))
    for promised in replace(edit @promises, []) { expect promised == paid }
    for tree in 0..4 { @scores[tree] += paid[tree] }
  }
}

// The gusts that a day may bring, for all that you know, with their chances.
fn Referee.may_come(self, day: Int) -> List<(Gust, F64)> {
  if day == @seen_days[0] { return [(gust_of(@your_card), 1.0)] }
  if @seen_days.find(day) is some(seer) and not @doubted[seer] { return @hunches[@gusts][day] }
  wet = steps.map(((dx, dy)) => Gust { dx, dy, rains: true })
  gusts = if day == 6 { wet } else { wet + wet.map(gust => Gust { ..gust, rains: false }) }
  gusts.map(gust => (gust, 1.0 / F64(gusts.size)))
}

// The chances that a pod burst on this day ends in each clearing, in the forest and off the map.
fn Referee.odds(self, burst_day: Int) -> [F64; 8] {
  (forest, off_map) = (6, 7)
  var odds = [0.0; 8], above = [[0.0; 7]; 7]
  above[3][3] = 1.0
  for day in burst_day..7 {
    gusts = @may_come(day)
    for from_y, row in replace(edit above, [[0.0; 7]; 7]) {
      for from_x, chance in row {
        if chance == 0.0 { continue }
        for (gust, its_chance) in gusts {
          share = chance * its_chance
          (x, y) = (from_x + gust.dx, from_y + gust.dy)
          if not is_on_map(x, y) {
            odds[off_map] += share
          } else if gust.rains {
            odds[clearing_at(x, y) else forest] += share
          } else {
            above[y][x] += share
          }
        }
      }
    }
  }

  odds
}

// A chance of just 12.5% may be shown either way, and adding it up can leave it a hair to one side.
fn is_shown_as(chance: F64, shown: Str) -> Bool {
  match shown {
    "-" => chance == 0.0
    "<1%" => 0.0 < chance < 0.01
    ">99%" => 0.99 < chance < 1.0
    else => (F64(number(shown.trim_suffix("%"))) - 100.0 * chance).abs() <= 0.5 + 1e-12
  }
}

// `drawn` is such as "*aC", for seeds in the air over the Anthill, which Ceiba holds.
fn Referee.see_square(self, x: Int, y: Int, drawn: Str) {
  expect (drawn[0] == '*') == @aloft.any(cloud => cloud.x == x and cloud.y == y)
  ground = match clearing_at(x, y).map(clearing => @holders(clearing)) {
    none => if x == 3 and y == 3 { "@@" } else { "^^" }
    some([]) => "{Char(map[y][x])} "
    some([tree]) => "{Char(map[y][x])}{names[tree][..1]}"
    some(_) => "{Char(map[y][x])}="
  }

  expect drawn[1..] == ground
}

// The map's nine lines, which have rows such as "a Anthill 10 . 5 . . 16%" beside them.
fn Referee.see_map(self, lines: [Str]) {
  for y in 0..7 {
    for x in 0..7 { @see_square(x, y, lines[y + 1][4 * x + 2..4 * x + 5]) }
  }

  rows = lines[1..].map(line => line[31..].words().list())
  for clearing, worth in worths {
    expect number(rows[clearing][2]) == worth
    for tree, count in rows[clearing][3..7] {
      expect (if count == "." { 0 } else { number(count) }) == @seeds_in(clearing, tree)
    }
  }

  if @waiting.first() == 0 {
    for at, chance in @odds(@today()) { expect is_shown_as(chance, rows[at][rows[at].size - 1]) }
  }
}

// `below` is the lines after a forecast's heading: a row for each day that's left, then the prompt.
fn Referee.see_forecast(self, below: [Str]) {
  expect @waiting.first() == 0 and below[7 - @today()].ends_with(", or hold (h)?")
  for day in @today()..7 {
    row = below[day - @today()].words().list()
    chances = @odds(day)[..6]
    expect row.size == 8 and row[0] == days[day] and is_shown_as(chances.sum(), row[7])
    for at, chance in chances { expect is_shown_as(chance, row[at + 1]) }
  }
}

// Such as "N2 rain", for "a gust 2 squares north, then rain."
fn in_short(card: Str) -> Text {
  words = card.words().list()
  "{words[4][..1].upper_ascii()}{words[2]} {if gust_of(card).rains { "rain" } else { "dry" }}"
}

fn Referee.weather_cell(self, day: Int) -> Text {
  if day < @cards.size { return in_short(@cards[day]) }
  if day == @seen_days[0] { return in_short(@your_card) }
  if day == 6 { "?? rain" } else { "?" }
}

// A calendar is drawn on your turn, or when the week is over.
fn Referee.move_cell(self, tree: Int, day: Int) -> Text {
  is_before_you = @order.split_where(other => other == 0)[0].has(tree)
  has_moved = day < @cards.size or (day == @cards.size and is_before_you)
  mark = if @burst[tree][day] > 0 { "{@burst[tree][day]}" } else if has_moved { "-" } else { " " }
  if day == @seen_days[tree] { "[{mark}]" } else { " {mark}" }
}

fn in_columns(cells: [Text]) -> Text { cells.map(cell => cell.pad_end(9)).join("").trim_end() }

// The calendar's row for the weather, and then one for each tree.
fn Referee.see_calendar(self, rows: [Str]) {
  expect rows[0] == in_columns(["Weather"] + List.filled_by(7, day => @weather_cell(day)))
  for tree, name in names {
    pods = @shut_pods(tree).map(size => "{size}").join(" ")
    moves = List.filled_by(7, day => @move_cell(tree, day))
    expect rows[tree + 1]
      == in_columns(["{name}{if @doubted[tree] { "?" } else { "" }}"] + moves + [pods])
  }
}

// `line` follows `above`. It has to be the scores on your turn under a map, and nowhere else.
fn Referee.see_scores(self, above: Str, line: Str) {
  is_due = above.starts_with("Seeds: ") and @waiting.first() == 0
  expect line.starts_with("Scores:") == is_due
  if not is_due { return }

  // You know where the seeds in the air will fall only if you've seen today's card, and it rains.
  var known = copy self
  gust = gust_of(@your_card)
  if @today() == @seen_days[0] and gust.rains {
    known.landed += @blown_by(gust).filter(cloud => is_on_map(cloud.x, cloud.y))
  }

  entries = List.filled_by(4, tree => "{names[tree]} {@scores[tree]} (+{known.points(tree)})")
  expect line == "Scores: {entries.join(", ")}"
}

// `line` follows `above`. Under the scores, and nowhere else, it has to own up to seeds in the air.
fn Referee.see_uncounted(edit self, above: Str, line: Str) {
  if not above.starts_with("Scores:") {
    expect not line.starts_with("Not counted yet")
    return
  }

  if line == "" {
    @promises.push(above.split_text("(+").list()[1..].map(rest => number(rest.cut(')').0)))
  }

  sees_rain = @today() == @seen_days[0] and gust_of(@your_card).rains
  seeds = @aloft.sum(cloud => cloud.seeds)
  expect line
    == if seeds == 0 or sees_rain {
      ""
    } else {
      "Not counted yet: {seeds} seeds in the air ({owners_of(@aloft)})."
    }
}

// `listed` is such as "Anthill 10, Burn 6 (tied)", with any spacing.
fn Referee.see_clearings_held(self, tree: Int, listed: Str) {
  var held = List<Text>()
  for clearing, name in clearings {
    holders = @holders(clearing)
    if not holders.has(tree) { continue }
    held.push(
      "{name} {worths[clearing] / holders.size}{if holders.size > 1 { " (tied)" } else { "" }}"
    )
  }

  expect listed.words().list().join(" ") == held.join(", ")
}

fn Referee.see_result(edit self, line: Str) {
  best = @scores.max() else panic("there are four trees")
  for tree, name in names { expect line.contains(name) == (@scores[tree] == best) }
  expect line.contains(" the season with {best} point")
  @has_ended = true
}

// `below` is the indented lines that go on from this one.
fn Referee.see(edit self, line: Str, below: [Str]) {
  words = line.words().list()
  who = names.find_where(name => line.starts_with(name))
  if line.cut_text(" brings ") is (day, some(card)) {
    @see_gust(day, card, below)
  } else if line.starts_with("======== Week ") {
    @burst = [[0; 7]; 4]
    @cards.clear()
  } else if words is [_, "see" | "sees", ..] and who is not none {
    @see_who_sees(line)
  } else if line.starts_with("-- ") {
    @see_dawn(line)
  } else if line.cut_text(": burst ") is (day, some(offer)) {
    @see_prompt(day, offer)
  } else if line.contains(" the season with ") {
    @see_result(line)
  } else if who is some(tree) and line.contains(" a pod of ") {
    @see_move(line, tree, number(words[words.size - 1]))
  } else if who is some(tree) and words.last() is some("hold." | "holds.") {
    @see_move(line, tree, none)
  } else if who is some(tree) and words is [_, score, gained, ..] and gained.starts_with("+") {
    expect number(score) == @scores[tree] and number(gained) == @points(tree)
    @see_clearings_held(tree, (words[3..] + below).join(" "))
    @score_lines += 1
  } else if line.starts_with("Seeds: ") {
    expect line
      == "Seeds: {@in_pods} in pods + {@aloft.sum(cloud => cloud.seeds)} in the air"
        + " + {@landed.sum(cloud => cloud.seeds)} on the ground + {@lost} off the map = 160"
  }
}

// Checks all that a whole season printed.
pub fn check_season(printed: Str, take hunches: List<Hunches>) {
  var referee = Referee { hunches }
  lines = printed.lines()
  for at, line in lines {
    expect line.size <= 80
    if line.starts_with("Seeds: ") { referee.see_map(lines[at - 9..at]) }
    if at > 0 {
      referee.see_scores(lines[at - 1], line)
      referee.see_uncounted(lines[at - 1], line)
    }

    if line.starts_with("Weather ") { referee.see_calendar(lines[at..at + 5]) }
    if line.starts_with("Burst on ") { referee.see_forecast(lines[at + 1..]) }
    if line.starts_with("You ") and (line == "You hold." or line.contains(" a pod of ")) {
      referee.see_reaction(lines[at + 1])
    }

    if line.starts_with("  ") { continue }
    rest = lines[at + 1..]
    referee.see(line, rest[..rest.find_where(next => not next.starts_with("  ")) else rest.size])
  }

  expect referee.gusts == 28 and referee.score_lines == 16 and referee.has_ended
}
