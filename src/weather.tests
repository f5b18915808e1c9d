expect deck.size == 16
expect deck.all(card => deck.count(other => other == card) == 1)
expect deck.count(card => card.rains) == 8

test "each tree sees a different day, and Sunday rains" (seed: Int) {
  var rng = random.new(seed)
  week = deal(edit rng)
  expect Set.of(week.seen_days).size == 4
  expect week.cards[6].rains
}

test "every card comes about as often as any other, and so does every seen day" {
  var rng = random.new(1), weeks = List<Week>()
  for _ in 0..1600 { weeks.push(deal(edit rng)) }
  for card in deck {
    expect 65 <= weeks.count(week => week.cards[2] == card) <= 135
  }

  for day in 0..7 {
    expect 180 <= weeks.count(week => week.seen_days[0] == day) <= 280
  }
}
