# Notes

## Open questions about the spec
None.

## Rules that must always hold
1. Every seed is in a pod, in the air, on the ground or off the map, and the total never changes.
2. The weather is fixed before anyone acts. No move changes a card.
3. Rivals don't peek: they forecast only from their own card and public play.
4. Airborne seeds drift with every gust until rain drops them, and a seed that's down stays down.
5. A clearing goes to the tree with the most seeds in it, and never pays more than it's worth.
6. Nothing that I'm shown gives away a card that I haven't seen.
7. A mistyped line never costs me a turn, a pod or the season. Only `quit` or the end of the input
   leaves a season early.
8. A refused line changes nothing: the game goes on as if I hadn't typed it.
9. A tree is doubted or believed only for what everyone has seen. Nobody's standing changes before
   the card is turned over.
10. My odds and forecast depend only on my own card and public play.
11. Asking for a forecast changes nothing: the game goes on as if I hadn't.
12. Showing the score changes nothing in the game. Points are paid only on Sunday night.
13. The numbers in brackets on the "Scores:" line never add up to more than the clearings are worth.
14. The "Scores:" line fits in 80 columns, and so does the "Not counted yet" line.
15. If my turn has no "Not counted yet" line, and no more pods burst, Sunday pays just what the
    brackets say.
16. On a Monday, an empty line changes nothing: the game goes on as if I hadn't typed it.

## Other rules
The game's help has the main rules. These are the rest.
- A season has four weeks. Sunday always rains, so no seed is in the air when a week ends.
- Each day's card is drawn afresh from 16: four directions, 1 or 2 squares, and rain or not.
  Sunday's is drawn from the 8 with rain.
- No two trees see the same day. Which day a tree has seen is public, and only its card is secret.
- The tree whose seen day comes soonest moves first, counting on from Sunday to Monday. Turns then
  go round in the order You, Ceiba, Randu, Onyina. A tree with no pods left is passed over.
- A gust carries seeds over the squares between, and seeds that leave the map never come back.
- A pod that isn't burst in its own week stays shut, and its seeds still count as in a pod.
- Trees that tie for a clearing share its worth, rounded down.
- Trees that tie on points share the season.
- In the week's scores, a list of clearings that's too long for 80 columns goes on under its first.
- The "Scores:" line comes once a turn, under the map's "Seeds:" line, and not at the end of a week.
  Its order is always You, Ceiba, Randu, Onyina, and a doubted tree has no "?" there.
- Its brackets count the seeds on the ground. On the day that you've seen, if your card has rain,
  they also count the seeds in the air, where that rain will drop them. The map doesn't, so the
  brackets can then differ from what its holders would be paid.
- The "Not counted yet" line comes straight under the "Scores:" line, and nowhere else. It counts
  all the seeds in the air, even those that your own dry card will blow off the map today. Their
  owners are in the order of the scores, with no "?", and a tree with none is left out.
- The rivals' hunches start afresh each week, but doubt carries over.
- Your odds and forecast go by those hunches, except that your card alone counts for your own day.
- A forecast's "Any" is added up before rounding, so it can differ from the sum of what's shown.
- Only the pod that a tree bursts on its own day, and only that day's rain, change its standing. A
  dry day changes nothing, wherever the pod falls later, and nor does a burst that was no bluff
  because holding would have wasted a pod.
- Every bluff is called, even a doubted tree's. The truth gets a line only if it ends a doubt.
- Nobody reads a doubted tree's move itself, on any day, and no rival waits for its clue. But its
  seeds can change what a believed tree's move means, and so your odds. They count as ever, and it
  still reads the others.
- A rival may go on waiting for a clue from a believed tree that has no pods left.
- When you move on your own day you're told how the rivals read it, or that they doubt you.
- The seed is printed only when the game ends or you quit, since it gives away the weather. A new
  game's has up to 18 digits, so that it can't be found by trying seeds against the cards so far.
- `hold`, `b 5`, `burst 5` and `?` work too, but `q` is a mistake. Capitals make no difference, and
  nor do spaces and tabs around a word, so a line of only those counts as Enter. A line with any
  other control key in it is a mistake, and so is a word with a space inside, such as `fore cast`.
- On every Monday, in week 1 too, Enter gets "On Monday, type h to hold." and the same prompt,
  however often it's typed. Between weeks, Enter, `h` and `hold` all open the next week.
- Between weeks, a burst of 2, 3 or 5 gets "No pod can burst between weeks.", whichever pods are
  left, and `forecast` gets "There's no forecast between weeks." The prompt then comes again.
- A line has no limit on its length.
- `quit` and the end of the input leave at once, with no question asked. Both print the seed and
  exit with 0. Ctrl-C leaves at once too, but prints no seed. A game isn't saved.
