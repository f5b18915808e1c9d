# Notes

## Open questions about the spec
None.

## Rules that must always hold
1. Every seed is in a pod, in the air, on the ground or off the map, and the total never changes.
2. The weather is fixed before anyone acts. No move changes a card.
3. Rivals don't peek: they go only by their own card and public play.
4. Nothing that I'm shown gives away a card that I haven't seen. My odds and forecast depend only on
   my own card and public play.
5. Airborne seeds drift with every gust until rain drops them, and a seed that's down stays down.
6. A clearing goes to the tree with the most seeds in it, and never pays more than it's worth.
   Points are paid only on Sunday night, and showing the score changes nothing in the game.
7. The brackets on the "Scores:" line never add up to more than the clearings are worth. If my turn
   has no "Not counted yet" line, and no more pods burst, Sunday pays just what they say.
8. The "Scores:" line fits in 80 columns, and so does the "Not counted yet" line.
9. A tree is doubted or believed only for what everyone has seen, and that never changes before the
   card is turned over.
10. A mistyped or refused line, an empty line on a Monday or asking for a forecast costs me nothing:
    the game goes on as if I hadn't typed it. Only `quit` or the end of the input leaves a season
    early.

## Other rules
SPEC.md, README.md and the game's help have the main rules. These are the rest.

### Weather, turns and points
- Each day's card is drawn afresh from 16: four directions, 1 or 2 squares, and rain or not.
  Sunday's is drawn from the 8 with rain.
- Which day a tree has seen is public, and only its card is secret.
- The tree whose seen day comes soonest moves first, counting on from Sunday to Monday. Turns then
  go round in the order You, Ceiba, Randu, Onyina. A tree with no pods left is passed over.
- A gust carries seeds over the squares between.
- A pod that isn't burst in its own week stays shut, and its seeds still count as in a pod.
- A tied clearing's shares are rounded down. Trees that tie on points share the season.

### Hunches and doubt
- The rivals' hunches start afresh each week, but doubt carries over.
- Only the pod that a tree bursts on its own day, and only that day's rain, change whether it's
  doubted. A dry day changes nothing, wherever the pod falls later, and nor does a burst that was no
  bluff because holding would have wasted a pod.
- A rival may wait for a clue from a believed tree that has no pods left.

### What's printed
- The "Scores:" line comes once a turn, under the map's "Seeds:" line, and not at the end of a week.
  It and the "Not counted yet" line list the trees in the order You, Ceiba, Randu, Onyina, with no
  "?" for a doubted one.
- The "Not counted yet" line leaves out a tree with no seeds in the air. It counts even the seeds
  that your own dry card will blow off the map today.
- The map's holders go by the seeds on the ground alone, so they can differ from the brackets.
- A forecast's "Any" is added up before rounding, so it can differ from the sum of what's shown.
- When you move on your own day you're told how the rivals read it, or that they doubt you.
- Every bluff is called, even a doubted tree's. The truth gets a line only if it ends a doubt.
- In the week's scores, a list of clearings that's too long for 80 columns goes on under its first.
- A new game's seed has up to 18 digits.

### What's typed
- `hold`, `b 5`, `burst 5` and `?` work too, but `q` is a mistake. Capitals make no difference, and
  nor do spaces and tabs around a word, so a line of only those counts as Enter. A line with any
  other control key in it is a mistake, and so is a word with a space inside, such as `fore cast`.
  A line may be of any length.
- Between weeks, `h` and `hold` open the next week, as Enter does. A burst of 2, 3 or 5 gets "No pod
  can burst between weeks.", whichever pods are left, and `forecast` gets "There's no forecast
  between weeks." The prompt then comes again.
- The end of the input leaves just as `quit` does, and both exit with 0.
