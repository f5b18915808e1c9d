import ./cards { to_estuary }
import ./weather { Card }

fn payouts(counts: [Size; 4], worth: Size) -> List<Size> {
  Tree.all.map(tree => Tally { seeds: counts }.payout(tree, worth))
}

expect payouts([0, 0, 0, 0], 10) == [0, 0, 0, 0]
expect payouts([5, 3, 0, 7], 10) == [0, 0, 0, 10]
expect payouts([5, 5, 2, 0], 10) == [5, 5, 0, 0]
expect payouts([2, 0, 2, 2], 10) == [3, 0, 3, 3]

test "only seeds on the ground score, and a clearing's squares count together" {
  var crop = Crop.new()
  expect crop.burst(:you, 0, :medium) and crop.burst(:ceiba, 0, :large)
  crop.blow(to_estuary)
  expect points(crop, :you) == 0 and points(crop, :ceiba) == 8

  expect crop.burst(:you, 0, :large)
  crop.blow(Card { toward: :east, strength: 2, rains: false })
  expect points(crop, :you) == 0 and points(crop, :ceiba) == 8

  expect crop.burst(:you, 0, :small)
  crop.blow(Card { toward: :south, strength: 1, rains: true })
  expect points(crop, :you) == 8 and points(crop, :ceiba) == 0
}
