// Follows a printed game as a spectator with pencil and paper would, and checks what it's told. It
// works from the help's rules and imports none of the game's code, so that it can't share a slip.

const names = ["You", "Ceiba", "Randu", "Onyina"]
const days = ["Monday", "Tuesday", "Wednesday", "Thursday", "Friday", "Saturday", "Sunday"]
const worths = [10, 12, 4, 6, 8, 6]
const map = ["..aa.bb", ".aa.bbb", "...c.b.", "dd...ee", "d....e.", "..ff...", ".ff...."]

data Cloud { tree: Int, seeds: Int, x: Int = 3, y: Int = 3 }

type Referee {
  aloft: List<Cloud> = [],
  landed: List<Cloud> = [],
  in_pods: Int = 160,
  lost: Int = 0,
  gusts: Int = 0,
  scores: [Int; 4] = [0; 4],

  // This week's pods that have burst, as (tree, seeds), and the card that you were shown.
  burst: Set<(Int, Int)> = Set(),
  your_card: Text = "",
  seen_days: [Int; 4] = [0; 4],

  // The trees that have still to move today, in order.
  waiting: List<Int> = [],

  score_lines: Int = 0,
  has_ended: Bool = false,
}

fn number(word: Str) -> Int { word.trim_chars(".").to_int() else panic("it's a number") }

fn Referee.seeds_in(self, clearing: Int, tree: Int) -> Int {
  @landed
    .filter(cloud => cloud.tree == tree and Int(map[cloud.y][cloud.x]) == Int('a') + clearing)
    .sum(cloud => cloud.seeds)
}

fn Referee.points(self, tree: Int) -> Int {
  var points = 0
  for clearing, worth in worths {
    counts = List.filled_by(4, each_tree => @seeds_in(clearing, each_tree))
    if counts[tree] > 0 and counts.max() == counts[tree] {
      points += worth / counts.count(count => count == counts[tree])
    }
  }

  points
}

fn Referee.today(self) -> Int { @gusts % 7 }

fn Referee.shut_pods(self, tree: Int) -> List<Int> {
  [2, 3, 5].filter(size => not @burst.has((tree, size)))
}

fn Referee.see_who_sees(edit self, line: Str) {
  for tree, name in names {
    verb = if tree == 0 { "see" } else { "sees" }
    if days.find_where(day => line.contains("{name} {verb} {day}")) is some(seen) {
      @seen_days[tree] = seen
    }
  }

  if line.cut_text("'s card: ") is (_, some(card)) { @your_card = card }
}

fn Referee.see_dawn(edit self, line: Str) {
  expect line == "-- {days[@today()]} --"
  first =
    List.filled_by(7, wait => (@today() + wait) % 7).filter_map(day => @seen_days.find(day))[0]
  @waiting = List.filled_by(4, at => (first + at) % 4).filter(tree => @shut_pods(tree).size > 0)
}

fn Referee.see_prompt(self, day: Str, offer: Str) {
  expect day == days[@today()] and @waiting.first() == 0
  expect offer.words().filter_map(word => word.trim_chars(",").to_int()) == @shut_pods(0)
}

fn Referee.see_move(edit self, tree: Int, seeds: Int?) {
  expect @waiting.first() == tree
  @waiting.remove(0)
  some(size) = seeds else return
  expect @shut_pods(tree).has(size)
  @burst.add((tree, size))
  @in_pods -= size
  @aloft.push(Cloud { tree, seeds: size })
}

// `card` is such as "a gust 2 squares north, then rain."
fn Referee.see_gust(edit self, day: Str, card: Str) {
  expect day == days[@today()] and @waiting.is_empty()
  expect @today() != @seen_days[0] or card == @your_card

  squares = number(card.words().list()[2])
  for cloud in replace(edit @aloft, []) {
    var moved = copy cloud
    if card.contains("north") { moved.y -= squares }
    if card.contains("south") { moved.y += squares }
    if card.contains("west") { moved.x -= squares }
    if card.contains("east") { moved.x += squares }
    if not (0 <= moved.x < 7 and 0 <= moved.y < 7) {
      @lost += moved.seeds
    } else if card.ends_with("then rain.") {
      @landed.push(moved)
    } else {
      @aloft.push(moved)
    }
  }

  @gusts += 1
  if day == "Sunday" {
    expect @aloft.is_empty()
    for tree in 0..4 { @scores[tree] += @points(tree) }
    @burst = Set()
  }
}

fn Referee.see_result(edit self, line: Str) {
  best = @scores.max() else panic("there are four trees")
  for tree, name in names { expect line.contains(name) == (@scores[tree] == best) }
  expect line.contains(" the season with {best} point")
  @has_ended = true
}

fn Referee.see(edit self, line: Str) {
  words = line.words().list()
  who = names.find_where(name => line.starts_with(name))
  if line.cut_text(" brings ") is (day, some(card)) {
    @see_gust(day, card)
  } else if words is [_, "see" | "sees", ..] and who is not none {
    @see_who_sees(line)
  } else if line.starts_with("-- ") {
    @see_dawn(line)
  } else if line.cut_text(": burst ") is (day, some(offer)) {
    @see_prompt(day, offer)
  } else if line.contains(" the season with ") {
    @see_result(line)
  } else if who is some(tree) and line.contains(" a pod of ") {
    @see_move(tree, number(words[words.size - 1]))
  } else if who is some(tree) and words.last() is some("hold." | "holds.") {
    @see_move(tree, none)
  } else if who is some(tree) and words is [_, score, gained, ..] and gained.starts_with("+") {
    expect number(score) == @scores[tree] and number(gained) == @points(tree)
    @score_lines += 1
  } else if line.starts_with("Seeds: ") {
    expect line
      == "Seeds: {@in_pods} in pods + {@aloft.sum(cloud => cloud.seeds)} in the air"
        + " + {@landed.sum(cloud => cloud.seeds)} on the ground + {@lost} off the map = 160"
  } else if line.starts_with("| ") or line.starts_with("W ") {
    // Beside the map is a row such as "a Anthill 10 . 5 . .".
    [letter, _, worth, you, ceiba, randu, onyina, ..] = line[31..].words().list() else return
    clearing = Int(letter[0]) - Int('a')
    expect number(worth) == worths[clearing]
    for tree, count in [you, ceiba, randu, onyina] {
      expect (if count == "." { 0 } else { number(count) }) == @seeds_in(clearing, tree)
    }
  }
}

// Checks all that a whole season printed.
pub fn check_season(printed: Str) {
  var referee = Referee {}
  for line in printed.lines() {
    expect line.size <= 80
    if not line.starts_with("  ") { referee.see(line) }
  }

  expect referee.gusts == 28 and referee.score_lines == 16 and referee.has_ended
}
