// Tells what happens, in sentences. Like the screen, it's never given a hidden card.
import ./board { Board, Move }
import ./hunches { Hunches }
import ./land { Square }
import ./owners { owners }
import ./scoring
import ./screen { day_name }
import ./seeds { Place, Pod }
import ./trees { Tree }
import ./view { View }
import ./weather { Card }

// Such as "a, b or c".
pub fn listed(items: [Text], conjunction: Str) -> Text {
  last = items.last() else return ""
  if items.size == 1 { last } else { "{items[..items.size - 1].join(", ")} {conjunction} {last}" }
}

fn card_text(card: Card) -> Text {
  squares = card.strength.with_noun("square", "squares")
  "a gust {squares} {card.toward.name}, {if card.rains { "then rain" } else { "and no rain" }}"
}

pub fn week_opens(view: View) -> Text {
  others = Tree.all
    .filter(tree => tree != view.tree)
    .map(tree => "{tree.title} sees {day_name(view.board.day_seen_by(tree))}")
  "======== Week {view.board.week + 1} of {seeds.weeks_per_season} ========\n"
    + "You see {day_name(view.board.day_seen_by(view.tree))}'s card: {card_text(view.card)}.\n"
    + "{listed(others, "and")}."
}

// Tells of a move that's about to be made.
pub fn move_made(board: Board, tree: Tree, move: Move) -> Text {
  is_in_the_know = tree != :you and board.has_seen_todays_card(tree)
  who = if is_in_the_know { "{tree.title}, who has seen today's card," } else { "{tree.title}" }
  s = if tree == :you { "" } else { "s" }
  :burst(size) = move else return "{who} hold{s}."
  is_following = board.turns.any(turn => turn.day == board.day and turn.move != :hold)
  "{who} {if is_following { "follow{s} with" } else { "burst{s}" }} a pod of {size.seeds}."
}

// Tells the player what a move on their own day gave away.
pub fn rivals_react(board: Board, before: Hunches, after: Hunches) -> Text {
  if board.is_doubted(:you) { return "The rivals doubt you, and read nothing into it." }

  was = screen.percent(before.odds(board.day).clearings.sum())
  now = screen.percent(after.odds(board.day).clearings.sum())
  "The rivals are watching. Their odds that today reaches a clearing: {was} -> {now}."
}

fn ground_at(square: Square) -> Text {
  if square.clearing() is some(clearing) { return "the {clearing.title}" }
  if square == land.grove { "the grove" } else { "the forest" }
}

fn fluff_line(pods: [Pod], place: Place) -> Text {
  fate = match place {
    :in_air(square) => "drift over {ground_at(square)}"
    :on_ground(square) => "fall in {ground_at(square)}"
    :off_map => "blow off the map"
    :in_pod => panic("seeds never go back into a pod")
  }

  "  {pods.sum(pod => pod.size.seeds)} seeds {fate} ({owners(pods)})."
}

// Every bluff is called, but the truth is news only from a tree that was doubted.
fn verdict_line(before: Board, tree: Tree, card: Card) -> Text? {
  (was, is_now) = if tree == :you { ("were", "are") } else { ("was", "is") }
  match try before.verdict(tree, card) {
    :bluff => "  {tree.title} {was} bluffing, and {is_now} doubted."
    :truth if before.is_doubted(tree) =>
      "  {tree.title} told the truth, and {is_now} believed again."
    :truth => none
  }
}

// Tells of a day's weather, of each cloud of seeds that it moved, and of what it showed of a burst.
pub fn day_ends(before: Board, after: Board, card: Card) -> Text {
  var clouds = Map<Place, List<Pod>>()
  for at, pod in after.crop.pods {
    if before.crop.pods[at].place is :in_air(_) { clouds.get_or_insert(pod.place, []).push(pod) }
  }

  var text = "{day_name(before.day)} brings {card_text(card)}."
  for place, pods in clouds { text.add("\n{fluff_line(pods, place)}") }
  for line in Tree.all.filter_map(tree => verdict_line(before, tree, card)) { text.add("\n{line}") }
  text
}

// Puts the items after the label, with commas. Those that don't fit go on under the first.
fn wrap_list(label: Str, items: [Text]) -> List<Text> {
  claim if label.size <= 80 and every item in items { label.size + item.size < 80 } {
    every line in result { line.size <= 80 }
  }

  var lines = List<Text>(), line = "{label}"
  for at, item in items {
    if at > 0 and line.size + ", ".size + item.size + ",".size > screen.columns {
      lines.push("{line},")
      line = " ".repeat(label.size)
    } else if at > 0 {
      line.add(", ")
    }

    line.add(item)
  }

  lines.push(line)
  lines
}

fn score_lines(board: Board, tree: Tree) -> Text {
  held = land.Clearing.all.filter_map(clearing => {
    tally = scoring.tally_in(board.crop, clearing)
    if not tally.is_led_by(tree) { return none }
    shared = if tally.leaders().size > 1 { " (tied)" } else { "" }
    "{clearing.title} {tally.payout(tree, clearing.worth)}{shared}"
  })

  total = "{board.score(tree)}".pad_start(5)
  gained = "+{scoring.points(board.crop, tree)}".pad_start(6)
  wrap_list("{tree.title.pad_end(7)}{total}{gained}  ", held).join("\n").trim_end()
}

pub fn week_closes(view: View) -> Text {
  scores =
    Tree.all.sorted_by(tree => -view.board.score(tree)).map(tree => score_lines(view.board, tree))
  "======== End of week {view.board.week + 1} ========\n"
    + "{screen.calendar(view)}\n\n{screen.map(view.board)}\n\n"
    + "       Score  Week\n{scores.join("\n")}"
}

pub fn season_closes(board: Board) -> Text {
  winners = board.winners()
  names = listed(winners.map(tree => "{tree.title}"), "and")
  verb = if winners.size > 1 { "share" } else if winners[0] == :you { "win" } else { "wins" }
  "{names} {verb} the season with {board.score(winners[0]).with_noun("point", "points")}."
}
