// The weather cards, and how a week of them is dealt.
import random
import ./trees { Tree }

pub const days_per_week = 7

// A day of the week, where Monday is 0.
pub type Day = Int where 0 <= it < days_per_week

pub const monday: Day = 0
pub const sunday: Day = 6

// The way that a gust blows, as a step on the map, which has north at the top.
pub table Direction | dx: Int | dy: Int {
  north             | 0       | -1
  east              | 1       | 0
  south             | 0       | 1
  west              | -1      | 0
}

// How many squares a gust carries a seed.
pub type Strength = Int where 1 <= it <= 2

// One day's weather. Its rain falls after its gust.
pub data Card { toward: Direction, strength: Strength, rains: Bool }

fn every_card() -> List<Card> {
  var cards = List<Card>()
  for rains in [false, true] {
    for toward in Direction.all {
      for strength in 1..=2 { cards.push(Card { toward, strength, rains }) }
    }
  }

  cards
}

// Each day's card is drawn from a fresh deck, so one day says nothing about another.
pub const deck: List<Card> = every_card()

// Sunday always rains, so that every seed is down when the week is scored.
pub fn can_come(card: Card, day: Day) -> Bool { card.rains or day != sunday }

// For each tree, the day whose card it gets to see.
pub type SeenDays = [Day; trees.count]

pub data Week { cards: [Card; days_per_week], seen_days: SeenDays } where cards[sunday].rains

pub fn Week.card_seen_by(self, tree: Tree) -> Card { @cards[@seen_days[Int(tree)]] }

fn draw(edit rng: random.Rng, day: Day) -> Card {
  rng.choice(deck.filter(card => can_come(card, day))) else panic("the deck has rain in it")
}

// No two trees see the same day.
pub fn deal(edit rng: random.Rng) -> Week {
  claim every a in 0..4 {
    every b in 0..a { result.seen_days[a] != result.seen_days[b] }
  }

  var days: [Day; days_per_week] = [0, 1, 2, 3, 4, 5, 6]
  var cards = [deck[0]; days_per_week]
  for day in days { cards[day] = draw(edit rng, day) }
  rng.shuffle(edit days)
  Week { cards, seen_days: [days[0], days[1], days[2], days[3]] }
}
