# Notes

## Open questions about the spec
The spec is a short brief. These are the readings that were chosen.
- **Who gets a clearing when trees tie for the most?** They share its points, rounded down.
- **Is it secret which day a tree has seen?** No. Only the card is secret, so that there is
  something to read in a tree's timing.
- **How long is a game?** Four weeks. Seeds stay on the ground, and count again each week.
- **What of seeds that are in the air when a week ends?** There are none: Sunday always rains.
- **Should leaving ask first?** It doesn't. `q` ends the season at once, and it's the key below `2`.
- **Should Ctrl-C print the seed?** It doesn't, so that game's weather can't be played again.
- **Should a rival stop waiting for a clue from a tree that has no pods left?** It doesn't stop.
  That changes some of its moves, but costs it too few points to measure in 1,500 seasons.

## Rules that must always hold
1. Every seed is in a pod, in the air, on the ground or off the map, and the total never changes.
2. The weather is fixed before anyone acts. No move changes a card.
3. Rivals don't peek: they forecast only from their own card and public play.
4. Airborne seeds drift with every gust until rain drops them, and a seed that's down stays down.
5. A clearing goes to the tree with the most seeds in it, and never pays more than it's worth.
6. Nothing that I'm shown gives away a card that I haven't seen.
7. A mistyped line never costs me a turn or a pod.

## Other rules
The game's help has the main rules. These are the rest.
- Each day's card is drawn afresh from 16: four directions, 1 or 2 squares, and rain or not.
  Sunday's is drawn from the 8 with rain.
- No two trees see the same day.
- The tree whose seen day comes soonest moves first, counting on from Sunday to Monday. Turns then
  go round in the order You, Ceiba, Randu, Onyina. A tree with no pods left is passed over.
- A gust carries seeds over the squares between, and seeds that leave the map never come back.
- A pod that isn't burst in its own week stays shut, and its seeds still count as in a pod.
- Trees that tie on points share the season.
- In the week's scores, a list of clearings that's too long for 80 columns goes on under its first.
- The rivals' hunches start afresh each week, so they don't learn that you bluff.
- The seed is printed only when the game ends or you leave, since it gives away the weather. A new
  game's has up to 18 digits, so that it can't be found by trying seeds against the cards so far.
- `hold`, `b 5`, `burst 5`, `?` and `q` work too. Capitals, spaces and tabs make no difference, so a
  line of only spaces holds. A line with any other control key in it is a mistake.
- The end of the input is the same as `quit`, and exits with 0. A game isn't saved.
