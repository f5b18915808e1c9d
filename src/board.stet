// All that's public in a game: the seeds, the moves, the weather so far, the scores and who is
// doubted. It holds no card that's still to come, so it's safe to give to a rival or to the screen.
import ./land
import ./scoring
import ./seeds { Crop, Place, Pod, PodSize, WeekNumber }
import ./trees { Tree }
import ./weather { Card, Day, SeenDays }

pub type Move = hold | burst(PodSize)
pub data Turn { day: Day, tree: Tree, move: Move }

// What has to happen next.
pub type Stage = turn(Tree) | gust | next_week | game_over

// What the rain shows of a burst on the day that its tree has seen.
pub type Verdict = bluff | truth

pub type NoSuchPod { pub size: PodSize }

pub type Board {
  pub readonly crop: Crop = Crop.new(),
  pub readonly scores: [Int; trees.count] = [0; trees.count],
  pub readonly doubted: [Bool; trees.count] = [false; trees.count],
  pub readonly week: WeekNumber = 0,

  // These start again each week.
  pub readonly seen_days: SeenDays,
  pub readonly day: Day = 0,
  pub readonly turns: List<Turn> = [],
  pub readonly past_cards: List<Card> = [],
}
  // A score changes only as Sunday's card is turned over, and then by what the clearings owe.
  claim every method {
    is_scored = (old @past_cards).size == 6 and @past_cards.size == 7
    every tree: Tree {
      @scores[Int(tree)]
        == (old @scores)[Int(tree)] + if is_scored { scoring.owed(@crop, tree) } else { 0 }
    }
  }

  // No week pays a tree more than the six clearings are worth.
  claim every score in @scores {
    0 <= score <= 46 * (@week + if @past_cards.size == 7 { 1 } else { 0 })
  }

  // Who is doubted changes only as a card is turned over, by that card and the public board.
  claim every method {
    is_turned_over = @past_cards.size == (old @past_cards).size + 1
    every tree: Tree {
      @doubted[Int(tree)]
        == if is_turned_over {
          (old self).is_doubted_after(tree, @past_cards[@past_cards.size - 1])
        } else {
          (old @doubted)[Int(tree)]
        }
    }
  }

  claim @past_cards.size == @day or (@day == 6 and @past_cards.size == 7)

  // Today's turns have gone round in order from the first tree, and no later day has any.
  claim every turn in @turns { turn.day <= @day }
  claim {
    moved = @turns.count(turn => turn.day == @day)
    first = first_to_move(@seen_days, @day)
    moved <= trees.count and every tree: Tree {
      has_moved = (Int(tree) - Int(first)).floor_mod(trees.count) < moved
      @turns.count(turn => turn.day == @day and turn.tree == tree) == if has_moved { 1 } else { 0 }
    }
  }

pub fn Board.new(seen_days: SeenDays) -> Board {
  claim result.scores == [0, 0, 0, 0] and result.week == 0 and result.day == 0
  claim result.doubted == [false, false, false, false]
  claim every pod in result.crop.pods { pod.place == :in_pod }

  Board { seen_days }
}

pub fn Board.day_seen_by(self, tree: Tree) -> Day { @seen_days[Int(tree)] }

pub fn Board.has_seen_todays_card(self, tree: Tree) -> Bool { @day_seen_by(tree) == @day }

pub fn Board.tree_that_saw(self, day: Day) -> Tree? {
  Tree.all.first_where(tree => @day_seen_by(tree) == day)
}

pub fn Board.ripe_pods(self, tree: Tree) -> List<PodSize> {
  claim every size: PodSize { result.has(size) == @allows(tree, :burst(size)) }

  @crop.ripe_pods(tree, @week)
}

// A tree may always hold, and may burst any of this week's pods that's still shut.
pub spec fn Board.allows(self, tree: Tree, move: Move) -> Bool {
  match move {
    :hold => true
    :burst(size) => @crop.pods.has(Pod { tree, week: @week, size, place: :in_pod })
  }
}

pub fn Board.score(self, tree: Tree) -> Int { @scores[Int(tree)] }

pub fn Board.is_doubted(self, tree: Tree) -> Bool { @doubted[Int(tree)] }

pub fn Board.winners(self) -> List<Tree> {
  claim every tree: Tree {
    result.has(tree)
      == (@scores[Int(tree)] == max(max(@scores[0], @scores[1]), max(@scores[2], @scores[3])))
  }

  Tree.all.filter(tree => @scores.all(score => score <= @score(tree)))
}

// The tree whose day comes soonest goes first, so that the others can read its move before they
// make theirs.
fn first_to_move(seen_days: SeenDays, today: Day) -> Tree {
  soonest = Tree.all.min_by(tree => (seen_days[Int(tree)] - today).floor_mod(weather.days_per_week))
  soonest else panic("there are four trees")
}

spec fn Board.turns_today(self, tree: Tree) -> Int {
  @turns.count(turn => turn.day == @day and turn.tree == tree)
}

pub fn Board.stage(self) -> Stage {
  claim (result == :next_week) == (@past_cards.size == 7 and @week < 3)
  claim (result == :game_over) == (@past_cards.size == 7 and @week == 3)

  // No tree moves twice in a day, and the gust waits for them all.
  claim if result is :turn(tree) { @turns_today(tree) == 0 }
  claim if result == :gust {
    every tree: Tree { @turns_today(tree) == 1 }
  }

  // Nobody moves before a tree that has seen today's card.
  claim if result is :turn(tree) and @day_seen_by(tree) != @day and @seen_days.has(@day) {
    any seer: Tree { @day_seen_by(seer) == @day and @turns_today(seer) == 1 }
  }

  if @past_cards.size == weather.days_per_week {
    return if @week == seeds.weeks_per_season - 1 { :game_over } else { :next_week }
  }

  moved = @turns.count(turn => turn.day == @day)
  if moved == trees.count { return :gust }
  :turn(Tree.all[(Int(first_to_move(@seen_days, @day)) + moved) % trees.count])
}

// Makes a move for the tree whose turn it is.
pub fn Board.play(edit self, move: Move) {
  require @stage() is :turn(_)
  claim if old @stage() is :turn(mover) {
    if move is :burst(size)
        and not (old @crop).pods.has(Pod { tree: mover, week: @week, size, place: :in_pod }) {
      fails
    } else {
      succeeds and @turns == old @turns + [Turn { day: @day, tree: mover, move }]
    }
  }

  claim if succeeds and old @stage() is :turn(mover) and move is :burst(size) {
    @crop.has_launched(old @crop, Pod { tree: mover, week: @week, size, place: :in_pod })
  }

  claim if fails or move == :hold { @crop == old @crop }
  claim if fails { self == old self }

  :turn(tree) = @stage() else panic("it's a tree's turn")
  if move is :burst(size) and not @crop.burst(tree, @week, size) { fail NoSuchPod { size } }
  @turns.push(Turn { day: @day, tree, move })
}

// Whether the rules have a tree doubted once this card has been turned over.
pub spec fn Board.is_doubted_after(self, tree: Tree, card: Card) -> Bool {
  has_burst_on_its_day = @seen_days[Int(tree)] == @day
    and any size: PodSize { @turns.has(Turn { day: @day, tree, move: :burst(size) }) }
  if not has_burst_on_its_day or not card.rains { return @doubted[Int(tree)] }

  // These are the four gusts that lead from the grove to a clearing.
  if (card.toward, card.strength) is (:north, 1) | (:east | :south | :west, 2) { return false }

  // It could have held if each pod that's still shut, and the one it burst, had a later day.
  still_shut = PodSize.all.count(size => @allows(tree, :burst(size)))
  @doubted[Int(tree)] or still_shut + 1 <= 6 - @day
}

// What today's card, as it's turned over, shows of the move that a tree has made today.
pub fn Board.verdict(self, tree: Tree, card: Card) -> Verdict? {
  has_burst = @turns.any(turn => turn.day == @day and turn.tree == tree and turn.move != :hold)
  if not @has_seen_todays_card(tree) or not has_burst { return none }

  :on_ground(square) = Place.in_air(land.grove).after(card) else return none
  if square.clearing() is not none { return :truth }

  // It's no bluff if holding would have wasted a pod.
  pods_before = @ripe_pods(tree).size + 1
  if pods_before >= weather.days_per_week - @day { none } else { :bluff }
}

// Turns over today's card, calls any bluff and lets it blow. After Sunday's, the week is scored.
pub fn Board.end_day(edit self, card: Card) {
  require @stage() == :gust
  claim every tree: Tree {
    @score(tree)
      == (old self).score(tree) + if old @day == 6 { scoring.points(@crop, tree) } else { 0 }
  }

  // No tree falls under doubt on a Sunday, or for a card that it hadn't seen, or for a good one.
  claim every tree: Tree {
    if @is_doubted(tree) and not (old self).is_doubted(tree) {
      old @day != 6
        and card.rains
        and @day_seen_by(tree) == old @day
        and land.grove.blown_by(card) is some(square)
        and every clearing: land.Clearing { not clearing.covers(square) }
    }
  }

  for tree in Tree.all {
    if @verdict(tree, card) is some(verdict) { @doubted[Int(tree)] = verdict == :bluff }
  }

  @crop.blow(card)
  @past_cards.push(card)
  if @day < weather.sunday {
    @day += 1
  } else {
    for tree in Tree.all { @scores[Int(tree)] += scoring.points(@crop, tree) }
  }
}

pub fn Board.start_next_week(edit self, seen_days: SeenDays) {
  require @stage() == :next_week

  self = Board { crop: @crop, scores: @scores, doubted: @doubted, week: @week + 1, seen_days }
}
