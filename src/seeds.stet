// Every seed in the game, and the only two ways that one can move: a burst and a day's weather.
import ./land { Clearing, Square }
import ./trees { Tree }
import ./weather { Card }

pub const weeks_per_season = 4
pub const total_seeds = 160

// A week of the season, where the first is 0.
pub type WeekNumber = Int where 0 <= it < weeks_per_season

// Each tree ripens one pod of each size every week.
pub table PodSize | seeds: Size {
  small           | 2
  medium          | 3
  large           | 5
}

pub type Place = in_pod | in_air(Square) | on_ground(Square) | off_map

// The seeds of one pod, which stay together wherever they go.
pub data Pod { tree: Tree, week: WeekNumber, size: PodSize, place: Place }

// How many seeds are in each kind of place.
pub data Census { in_pods: Int, in_air: Int, on_ground: Int, off_map: Int }

pub type Crop { pub readonly pods: List<Pod> }
  claim @pods.sum(pod => pod.size.seeds) == total_seeds

  // Seeds never change hands, and those that are down or gone stay where they are.
  claim every method {
    @pods.size == (old @pods).size and every at, pod in old @pods {
      @pods[at] == Pod { ..pod, place: @pods[at].place }
        and (pod.place is :in_pod | :in_air(_) or @pods[at] == pod)
    }
  }

pub fn Crop.new() -> Crop {
  claim every pod in result.pods { pod.place == :in_pod }
  claim result.pods.size == 48
  claim every tree: Tree {
    every week: WeekNumber {
      every size: PodSize { result.pods.has(Pod { tree, week, size, place: :in_pod }) }
    }
  }

  var pods = List<Pod>()
  for week in 0..weeks_per_season {
    for tree in Tree.all {
      for size in PodSize.all { pods.push(Pod { tree, week, size, place: :in_pod }) }
    }
  }

  Crop { pods }
}

pub fn Crop.census(self) -> Census {
  claim result.in_pods + result.in_air + result.on_ground + result.off_map == total_seeds
  claim result.in_pods == @pods.sum(pod => if pod.place is :in_pod { pod.size.seeds } else { 0 })
  claim result.in_air == @pods.sum(pod => if pod.place is :in_air(_) { pod.size.seeds } else { 0 })
  claim result.off_map == @pods.sum(pod => if pod.place is :off_map { pod.size.seeds } else { 0 })

  var census = Census { in_pods: 0, in_air: 0, on_ground: 0, off_map: 0 }
  for at, pod in @pods {
    invariant census.in_pods + census.in_air + census.on_ground + census.off_map
      == @pods[..at].sum(counted => counted.size.seeds)

    match pod.place {
      :in_pod => census.in_pods += pod.size.seeds
      :in_air(_) => census.in_air += pod.size.seeds
      :on_ground(_) => census.on_ground += pod.size.seeds
      :off_map => census.off_map += pod.size.seeds
    }
  }

  census
}

// The sizes that a tree can still burst in this week, smallest first.
pub fn Crop.ripe_pods(self, tree: Tree, week: WeekNumber) -> List<PodSize> {
  claim every size: PodSize {
    result.has(size) == @pods.has(Pod { tree, week, size, place: :in_pod })
  }

  PodSize.all.filter(size => @pods.has(Pod { tree, week, size, place: :in_pod }))
}

// How many of a tree's seeds lie on the ground in a clearing, for claims.
pub spec fn Crop.landed(self, clearing: Clearing, tree: Tree) -> Int {
  @pods.sum(pod => match pod.place {
    :on_ground(square) if pod.tree == tree and clearing.covers(square) => pod.size.seeds
    else => 0
  })
}

pub fn Crop.seeds_in(self, clearing: Clearing, tree: Tree) -> Size {
  claim result == @landed(clearing, tree)

  @pods.sum(pod => {
    has_landed = pod.place is :on_ground(square) and square.clearing() == clearing
    if has_landed and pod.tree == tree { pod.size.seeds } else { 0 }
  })
}

// Whether this pod's seeds have gone into the air above the grove, and nothing else has changed.
pub spec fn Crop.has_launched(self, before: Crop, pod: Pod) -> Bool {
  before.pods.find(pod) is some(at)
    and @pods == before.pods.with_item_at(at, Pod { ..pod, place: :in_air(Square { x: 3, y: 3 }) })
}

// Puts a pod's seeds in the air above the grove. Returns false if it has burst already.
pub fn Crop.burst(edit self, tree: Tree, week: WeekNumber, size: PodSize) -> Bool {
  claim result == (old @pods).has(Pod { tree, week, size, place: :in_pod })
  claim if not result { self == old self }
  claim if result {
    @has_launched(old self, Pod { tree, week, size, place: :in_pod })
  }

  at = @pods.find(Pod { tree, week, size, place: :in_pod }) else return false
  @pods[at].place = :in_air(land.grove)
  true
}

// Where seeds are after a day's gust, and then its rain.
pub fn Place.after(self, card: Card) -> Place {
  claim match self {
    :in_air(from) => {
      (x, y) = match card.toward {
        :north => (from.x, from.y - card.strength)
        :east => (from.x + card.strength, from.y)
        :south => (from.x, from.y + card.strength)
        :west => (from.x - card.strength, from.y)
      }

      match result {
        :in_pod => false
        :in_air(to) => to.x == x and to.y == y and not card.rains
        :on_ground(to) => to.x == x and to.y == y and card.rains
        :off_map => not (0 <= x < 7 and 0 <= y < 7)
      }
    }
    else => result == self
  }

  :in_air(from) = self else return self
  to = from.blown_by(card) else return :off_map
  if card.rains { :on_ground(to) } else { :in_air(to) }
}

pub fn Crop.blow(edit self, card: Card) {
  claim @pods == (old @pods).map(pod => Pod { ..pod, place: pod.place.after(card) })

  for edit pod in @pods { pod.place = pod.place.after(card) }
}
