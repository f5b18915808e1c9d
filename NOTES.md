# Notes

## Open questions about the spec
None.

## Rules that must always hold
1. Every seed is in a pod, in the air, on the ground or off the map, and the total never changes.
2. The weather is fixed before anyone acts. No move changes a card.
3. Rivals don't peek: they forecast only from their own card and public play.
4. Airborne seeds drift with every gust until rain drops them, and a seed that's down stays down.
5. A clearing goes to the tree with the most seeds in it, and never pays more than it's worth.
6. Nothing that I'm shown gives away a card that I haven't seen.
7. A mistyped line never costs me a turn, a pod or the season. Only `quit` or the end of the input
   leaves a season early.
8. A refused line changes nothing: the game goes on as if I hadn't typed it.

## Other rules
The game's help has the main rules. These are the rest.
- A season has four weeks. Sunday always rains, so no seed is in the air when a week ends.
- Each day's card is drawn afresh from 16: four directions, 1 or 2 squares, and rain or not.
  Sunday's is drawn from the 8 with rain.
- No two trees see the same day. Which day a tree has seen is public, and only its card is secret.
- The tree whose seen day comes soonest moves first, counting on from Sunday to Monday. Turns then
  go round in the order You, Ceiba, Randu, Onyina. A tree with no pods left is passed over.
- A gust carries seeds over the squares between, and seeds that leave the map never come back.
- A pod that isn't burst in its own week stays shut, and its seeds still count as in a pod.
- Trees that tie for a clearing share its worth, rounded down.
- Trees that tie on points share the season.
- In the week's scores, a list of clearings that's too long for 80 columns goes on under its first.
- The rivals' hunches start afresh each week, so they don't learn that you bluff.
- A rival may go on waiting for a clue from a tree that has no pods left.
- The seed is printed only when the game ends or you quit, since it gives away the weather. A new
  game's has up to 18 digits, so that it can't be found by trying seeds against the cards so far.
- `hold`, `b 5`, `burst 5` and `?` work too, but `q` is a mistake. Capitals, spaces and tabs make no
  difference, so a line of only spaces holds. A line with any other control key in it is a mistake.
- Between weeks, a burst of 2, 3 or 5 gets "No pod can burst between weeks.", whichever pods are
  left, and the prompt comes again.
- A line has no limit on its length.
- `quit` and the end of the input leave at once, with no question asked. Both print the seed and
  exit with 0. A game isn't saved.
