import random
import ./seeds { Crop }

fn is_near(a: F64, b: F64, margin: F64 = 1e-9) -> Bool { (a - b).abs() <= margin }

test "a blind burst on Sunday has one chance in eight of each clearing that's a gust away" {
  expect Hunches.blank().odds(weather.sunday)
    == Odds { clearings: [0.0, 0.0, 0.125, 0.125, 0.125, 0.125], forest: 0.5, off_map: 0.0 }
}

test "seeing rain makes that day's landing certain, and says nothing of later days" {
  seen = Hunches.blank().knowing(2, Card { toward: :west, strength: 2, rains: true })
  expect seen.odds(2).of(:delta) == 1.0
  expect seen.odds(3) == Hunches.blank().odds(3)
}

test "the odds add up to 1" (seen_day: Day, card: Card, burst_day: Day) {
  if not weather.can_come(card, seen_day) { return }
  odds = Hunches.blank().knowing(seen_day, card).odds(burst_day)
  expect is_near(odds.clearings.sum() + odds.forest + odds.off_map, 1.0)
}

test "the odds match what happens to real pods in dealt weeks" {
  weeks = 4000
  var rng = random.new(5), landed = [0; land.clearing_count], lost = 0
  for _ in 0..weeks {
    var crop = Crop.new()
    expect crop.burst(:you, 0, :small)
    for card in weather.deal(edit rng).cards { crop.blow(card) }
    for clearing in Clearing.all { landed[Int(clearing)] += crop.seeds_in(clearing, :you) }
    lost += crop.census().off_map
  }

  odds = Hunches.blank().odds(0)
  for clearing in Clearing.all {
    expect is_near(odds.of(clearing), F64(landed[Int(clearing)]) / F64(2 * weeks), 0.015)
  }

  expect is_near(odds.off_map, F64(lost) / F64(2 * weeks), 0.015)
}
