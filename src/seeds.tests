import ./cards { dry_north, to_estuary }

test "seeds drift until it rains, and then stay down" {
  var crop = Crop.new()
  expect crop.burst(:you, 0, :large)
  crop.blow(dry_north)
  expect crop.census() == Census { in_pods: 155, in_air: 5, on_ground: 0, off_map: 0 }
  expect crop.seeds_in(:burn, :you) == 0

  expect crop.burst(:randu, 0, :small)
  for card in [to_estuary, dry_north, to_estuary] {
    crop.blow(card)
    expect crop.census() == Census { in_pods: 153, in_air: 0, on_ground: 7, off_map: 0 }
    expect crop.seeds_in(:burn, :you) == 5 and crop.seeds_in(:estuary, :randu) == 2
    expect crop.seeds_in(:burn, :randu) == 0 and crop.seeds_in(:estuary, :you) == 0
  }
}

test "seeds that leave the map don't blow back" {
  var crop = Crop.new()
  expect crop.burst(:you, 0, :medium)
  for card in [dry_north, dry_north, Card { toward: :south, strength: 2, rains: true }] {
    crop.blow(card)
  }

  expect crop.census() == Census { in_pods: 157, in_air: 0, on_ground: 0, off_map: 3 }
}

test "a pod bursts only once" {
  var crop = Crop.new()
  expect crop.burst(:ceiba, 1, :medium)
  expect not crop.burst(:ceiba, 1, :medium)
  expect crop.ripe_pods(:ceiba, 1) == [:small, :large]
  expect crop.ripe_pods(:ceiba, 2) == [:small, :medium, :large]
}

test "each tree has one pod of each size for each week, and there are no others" {
  pod = Pod { tree: each(Tree.all), week: each(0..4), size: each(PodSize.all), place: :in_pod }
  expect Crop.new().pods.count(other => other == pod) == 1
  expect Crop.new().pods.size == 48
}
