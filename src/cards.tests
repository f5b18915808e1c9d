// The cards that several modules' tests deal. The wet ones are named for where they drop a pod that
// has just burst.
import ./weather { Card }

pub const to_estuary = Card { toward: :east, strength: 2, rains: true }
pub const to_forest = Card { toward: :east, strength: 1, rains: true }
pub const dry_north = Card { toward: :north, strength: 2, rains: false }
