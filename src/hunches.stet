// Hunches about the week's cards, and where they say that a pod's seeds will land.
import ./land { Clearing, Square }
import ./seeds { Place }
import ./weather { Card, Day, days_per_week, deck }

// For each day, the chance of each card in the deck.
pub type Hunches { pub readonly days: List<List<F64>> }

// The chances of where a pod's seeds end up, which add up to 1.
pub data Odds { clearings: [F64; land.clearing_count], forest: F64, off_map: F64 }

pub fn Odds.of(self, clearing: Clearing) -> F64 { @clearings[Int(clearing)] }

// Scales the weights to add up to 1.
fn as_chances(weights: [F64]) -> List<F64> {
  total = weights.sum()
  weights.map(weight => weight / total)
}

fn evenly_among(is_possible: fn(Card) -> Bool) -> List<F64> {
  as_chances(deck.map(card => if is_possible(card) { 1.0 } else { 0.0 }))
}

// The hunches of someone who knows only the rules.
pub fn Hunches.blank() -> Hunches {
  Hunches {
    days: List.filled_by(days_per_week, day => evenly_among(card => weather.can_come(card, day))),
  }
}

pub fn Hunches.knowing(self, day: Day, seen: Card) -> Hunches {
  var days = copy @days
  days[day] = evenly_among(card => card == seen)
  Hunches { days }
}

// Updates one day by Bayes' rule. `likelihood` is the chance, if that day had a given card, of what
// has just been seen. It has to be above 0.
pub fn Hunches.weighed(self, day: Day, likelihood: fn(Card) -> F64) -> Hunches {
  var days = copy @days
  for at, card in deck {
    if days[day][at] > 0.0 { days[day][at] *= likelihood(card) }
  }

  days[day] = as_chances(days[day])
  Hunches { days }
}

// Follows a pod that bursts on this day through every run of weather, up to Sunday's rain.
pub fn Hunches.odds(self, burst_day: Day) -> Odds {
  var odds = Odds { clearings: [0.0; land.clearing_count], forest: 0.0, off_map: 0.0 }
  var aloft = Map.of_pairs([(land.grove, 1.0)])
  for day in burst_day..days_per_week {
    var still_aloft = Map<Square, F64>()
    for from, chance_here in aloft {
      for at, card in deck {
        chance = chance_here * @days[day][at]
        if chance == 0.0 { continue }
        match Place.in_air(from).after(card) {
          :in_air(to) => still_aloft.get_or_insert(to, 0.0) += chance
          :on_ground(to) => odds.add_landing(to, chance)
          :off_map => odds.off_map += chance
          :in_pod => panic("seeds never go back into a pod")
        }
      }
    }

    aloft = still_aloft
  }

  odds
}

fn Odds.add_landing(edit self, square: Square, chance: F64) {
  match square.clearing() {
    some(clearing) => @clearings[Int(clearing)] += chance
    none => @forest += chance
  }
}
