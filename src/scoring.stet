// Who holds each clearing, and what it pays.
import ./land { Clearing }
import ./seeds { Crop }
import ./trees { Tree }

// How many seeds each tree has in one clearing.
pub data Tally { seeds: [Size; trees.count] }

pub fn tally_in(crop: Crop, clearing: Clearing) -> Tally {
  claim every tree: Tree { result.seeds[Int(tree)] == crop.landed(clearing, tree) }

  var tally = Tally { seeds: [0; trees.count] }
  for tree in Tree.all { tally.seeds[Int(tree)] = crop.seeds_in(clearing, tree) }
  tally
}

pub fn Tally.seeds_of(self, tree: Tree) -> Size { @seeds[Int(tree)] }

// Nobody leads in an empty clearing, and several trees may in a tie.
pub fn Tally.is_led_by(self, tree: Tree) -> Bool {
  @seeds_of(tree) > 0 and @seeds.all(count => count <= @seeds_of(tree))
}

pub fn Tally.leaders(self) -> List<Tree> { Tree.all.filter(tree => @is_led_by(tree)) }

// What a clearing of this worth pays a tree. Leaders share it, rounded down.
pub fn Tally.payout(self, tree: Tree, worth: Size) -> Size {
  claim {
    most = max(max(@seeds[0], @seeds[1]), max(@seeds[2], @seeds[3]))
    has_most = most > 0 and @seeds[Int(tree)] == most
    result == if has_most { worth / @seeds.count(count => count == most) } else { 0 }
  }

  if @is_led_by(tree) { worth / @leaders().size } else { 0 }
}

pub proof fn never_pays_more_than_its_worth(tally: Tally, worth: Size) {
  claim tally.payout(:you, worth)
      + tally.payout(:ceiba, worth)
      + tally.payout(:randu, worth)
      + tally.payout(:onyina, worth)
    <= worth
}

pub proof fn more_seeds_never_cost_points(fewer: Tally, more: Tally, tree: Tree, worth: Size) {
  require fewer.seeds_of(tree) <= more.seeds_of(tree)
  require every other: Tree {
    other == tree or fewer.seeds_of(other) == more.seeds_of(other)
  }

  claim fewer.payout(tree, worth) <= more.payout(tree, worth)
}

// What the rules owe a tree from one clearing.
spec fn share(crop: Crop, clearing: Clearing, worth: Int, tree: Tree) -> Int {
  mine = crop.landed(clearing, tree)
  counts = [
    crop.landed(clearing, :you),
    crop.landed(clearing, :ceiba),
    crop.landed(clearing, :randu),
    crop.landed(clearing, :onyina),
  ]

  if mine == 0 or counts.any(count => count > mine) { return 0 }
  worth / counts.count(count => count == mine)
}

// What the rules owe a tree on a Sunday night.
pub spec fn owed(crop: Crop, tree: Tree) -> Int {
  share(crop, :anthill, 10, tree)
    + share(crop, :burn, 12, tree)
    + share(crop, :camp, 4, tree)
    + share(crop, :delta, 6, tree)
    + share(crop, :estuary, 8, tree)
    + share(crop, :ford, 6, tree)
}

fn points_from(crop: Crop, clearing: Clearing, tree: Tree) -> Size {
  claim result == share(crop, clearing, clearing.worth, tree)

  tally_in(crop, clearing).payout(tree, clearing.worth)
}

// What a tree would score if the week ended now.
pub fn points(crop: Crop, tree: Tree) -> Int {
  claim result == owed(crop, tree)

  Clearing.all.sum(clearing => points_from(crop, clearing, tree))
}

pub proof fn a_week_pays_at_most_what_the_map_is_worth(crop: Crop) {
  claim points(crop, :you) + points(crop, :ceiba) + points(crop, :randu) + points(crop, :onyina)
    <= 46

  // No clearing pays more than it's worth, and the six worths add up to 46.
  shares_fit(crop, :anthill, 10)
  shares_fit(crop, :burn, 12)
  shares_fit(crop, :camp, 4)
  shares_fit(crop, :delta, 6)
  shares_fit(crop, :estuary, 8)
  shares_fit(crop, :ford, 6)
}

proof fn shares_fit(crop: Crop, clearing: Clearing, worth: Size) {
  claim share(crop, clearing, worth, :you)
      + share(crop, clearing, worth, :ceiba)
      + share(crop, clearing, worth, :randu)
      + share(crop, clearing, worth, :onyina)
    <= worth
}

// Seeds that are in a pod, in the air or off the map score nothing.
pub proof fn only_landed_seeds_score(crop: Crop, tree: Tree) {
  require every pod in crop.pods { pod.tree != tree or pod.place is not :on_ground(_) }

  claim points(crop, tree) == 0
}
