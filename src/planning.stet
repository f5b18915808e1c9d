// What each of a tree's moves is worth to it, in points a week, given its outlook on the weather.
import ./board { Board, Move }
import ./hunches { Hunches, Odds }
import ./land { Clearing }
import ./scoring { Tally }
import ./seeds { PodSize }
import ./trees { Tree }
import ./weather { days_per_week }

// A day that another tree has seen is worth waiting for, since its move will be a clue, unless
// that tree is doubted.
const clue_bonus = 1.2

pub data Option { move: Move, worth: F64 }

// A tree's prospects of holding a clearing, from 0 to 1. A lead counts for less while there are
// still weeks in which to overturn it.
fn prospects(tally: Tally, tree: Tree, week: seeds.WeekNumber) -> F64 {
  nobody = 0.3  // The strength of the clearing's staying empty.
  safe_lead = 0.8 + 0.4 * F64(seeds.weeks_per_season - 1 - week)
  strengths = tally.seeds.map(count => (F64(count) / safe_lead).exp() - 1.0)
  strengths[Int(tree)] / (strengths.sum() + nobody)
}

// What a pod of each size would gain if it landed in this clearing, along with `company`.
fn gains_in(board: Board, tree: Tree, clearing: Clearing, company: [seeds.Pod]) -> List<F64> {
  var tally = scoring.tally_in(board.crop, clearing)
  for pod in company { tally.seeds[Int(pod.tree)] += pod.size.seeds }
  PodSize.all.map(size => {
    var landed = copy tally
    landed.seeds[Int(tree)] += size.seeds
    rise = prospects(landed, tree, board.week) - prospects(tally, tree, board.week)
    rise * F64(clearing.worth)
  })
}

// The most that these pods can gain, at one a day. `gains` is by day and then by size.
fn best_use(pods: [PodSize], gains: [List<F64>]) -> F64 {
  if pods.is_empty() or gains.is_empty() { return 0.0 }
  var best = best_use(pods, gains[1..])
  for size in pods { best = max(best, use_now(size, pods, gains)) }
  best
}

fn use_now(size: PodSize, pods: [PodSize], gains: [List<F64>]) -> F64 {
  gains[0][Int(size)] + best_use(pods.filter(other => other != size), gains[1..])
}

// Lists a tree's moves: holding, and then each ripe pod from the smallest. `patience` multiplies
// what later days promise. It plays best a little below 1, since other trees' pods will crowd those
// days too.
pub fn options(board: Board, tree: Tree, outlook: Hunches, patience: F64) -> List<Option> {
  claim every option in result { board.allows(tree, option.move) }

  // Seeds that are above the grove now will land wherever a pod that bursts today does.
  company = board.crop.pods.filter(pod => pod.place == :in_air(land.grove))
  today = Clearing.all.map(clearing => gains_in(board, tree, clearing, company))
  later = Clearing.all.map(clearing => gains_in(board, tree, clearing, []))

  var gains: List<List<F64>> = [expected_gains(outlook.odds(board.day), today, 1.0)]
  for day in board.day + 1..days_per_week {
    has_clue =
      board.tree_that_saw(day) is some(other) and other != tree and not board.is_doubted(other)
    scale = if has_clue { patience * clue_bonus } else { patience }
    gains.push(expected_gains(outlook.odds(day), later, scale))
  }

  pods = board.ripe_pods(tree)
  var found: List<Option> = [Option { move: :hold, worth: best_use(pods, gains[1..]) }]
  for size in pods {
    found.push(Option { move: :burst(size), worth: use_now(size, pods, gains) })
  }

  found
}

// Averages each size's gain over where it may land. `gains` is by clearing and then by size.
fn expected_gains(odds: Odds, gains: [List<F64>], scale: F64) -> List<F64> {
  PodSize.all.map(size => {
    scale * Clearing.all.sum(clearing => odds.of(clearing) * gains[Int(clearing)][Int(size)])
  })
}
