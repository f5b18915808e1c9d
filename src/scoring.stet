// Who holds each clearing, and what it pays.
import ./land { Clearing }
import ./seeds { Crop }
import ./trees { Tree }

// How many seeds each tree has in one clearing.
pub data Standing { seeds: [Size; trees.count] }

pub fn standing_in(crop: Crop, clearing: Clearing) -> Standing {
  var standing = Standing { seeds: [0; trees.count] }
  for tree in Tree.all { standing.seeds[Int(tree)] = crop.seeds_in(clearing, tree) }
  standing
}

pub fn Standing.seeds_of(self, tree: Tree) -> Size { @seeds[Int(tree)] }

// Nobody leads in an empty clearing, and several trees may in a tie.
pub fn Standing.is_led_by(self, tree: Tree) -> Bool {
  @seeds_of(tree) > 0 and @seeds.all(count => count <= @seeds_of(tree))
}

pub fn Standing.leaders(self) -> List<Tree> { Tree.all.filter(tree => @is_led_by(tree)) }

// What a clearing of this worth pays a tree. Leaders share it, rounded down.
pub fn Standing.payout(self, tree: Tree, worth: Size) -> Size {
  claim {
    most = max(max(@seeds[0], @seeds[1]), max(@seeds[2], @seeds[3]))
    has_most = most > 0 and @seeds[Int(tree)] == most
    result == if has_most { worth / @seeds.count(count => count == most) } else { 0 }
  }

  if @is_led_by(tree) { worth / @leaders().size } else { 0 }
}

pub proof fn never_pays_more_than_its_worth(standing: Standing, worth: Size) {
  claim standing.payout(:you, worth)
      + standing.payout(:ceiba, worth)
      + standing.payout(:randu, worth)
      + standing.payout(:onyina, worth)
    <= worth
}

pub proof fn more_seeds_never_cost_points(
  fewer: Standing,
  more: Standing,
  tree: Tree,
  worth: Size,
) {
  require fewer.seeds_of(tree) <= more.seeds_of(tree)
  require every other: Tree {
    other == tree or fewer.seeds_of(other) == more.seeds_of(other)
  }

  claim fewer.payout(tree, worth) <= more.payout(tree, worth)
}

// What a tree would score if the week ended now.
pub fn points(crop: Crop, tree: Tree) -> Int {
  Clearing.all.sum(clearing => standing_in(crop, clearing).payout(tree, clearing.worth))
}
