# Waiting for the Wind

A majority game among kapok trees, played in a terminal a line at a time. You and three computer
trees each see one card of the week's weather, and take turns to burst a pod or hold. Seeds drift
with every gust until rain drops them, and each clearing pays the tree with the most seeds in it.
On the day that you've seen you move first, so a burst invites the others to follow you. Or to fall
for a bluff, but a bluff is called, and nobody reads that tree's moves until it tells the truth.

    stet build
    tmp/main             # new weather
    tmp/main --seed 3    # the same weather each time

Type `2`, `3` or `5` to burst the pod with that many seeds, `h` or just Enter to hold, `forecast`
or `f` for the odds of each day that's left, `help` or `quit`. Your odds go by your own card and by
the hunches that the rivals draw from this week's moves. The game prints its full rules as it
starts. It lasts four weeks, and needs 80 columns.

On each of your turns, the "Scores:" line gives each tree's points from the weeks that are over, and
in brackets what Sunday night will pay it if no more pods burst. Seeds in the air count only if
you've seen today's card and it has rain, since otherwise the brackets would give away the weather.

To leave early with the seed, so that you can play the same weather again, type `quit`. Ctrl-C
prints no seed.

```
+------------- N -------------+  Clearing  Worth You Ceiba Randu Onyina  Odds
|  ^^  ^^  a   a   ^^  b=  b= |  a Anthill    10   .     .     .      .   10%
|  ^^  a   a   ^^  b=  b=  b= |  b Burn       12   5     .     5      .    2%
|  ^^  ^^  ^^  cO  ^^  b=  ^^ |  c Camp        4   .     .     .      5    2%
W  d   d   ^^  @@  ^^  e   e  E  d Delta       6   .     .     .      .   16%
|  d   ^^  ^^  ^^  ^^  e   ^^ |  e Estuary     8   .     .     .      .    2%
|  ^^  ^^  f   f   ^^  ^^  ^^ |  f Ford        6   .     .     .      .   10%
|  ^^  f   f   ^^  ^^  ^^  ^^ |  ^ forest                                 54%
+------------- S -------------+    off the map                             4%
Seeds: 145 in pods + 0 in the air + 15 on the ground + 0 off the map = 160
Scores: You 0 (+6), Ceiba 0 (+0), Randu 0 (+6), Onyina 0 (+4)

         Mon      Tue      Wed      Thu      Fri      Sat      Sun      Pods
Weather  E2 rain  E1 rain  E2 dry   N1 rain  W1 dry   ?        ?? rain
You       -        -        5        -       [ ]                        2 3
Ceiba     -       [-]       -        -                                  2 3 5
Randu     -        -       [5]       -                                  2 3
Onyina    -        -        -       [5]                                 2 3

Friday: burst 2 or 3, or hold (h)?
f
Burst on   Anthill  Burn  Camp  Delta  Estuary  Ford   Any
Friday         10%    2%    2%    16%       2%   10%   42%
Saturday        5%    5%    8%     9%      10%    9%   45%
Sunday           -     -   13%    13%      13%   13%   50%
Friday: burst 2 or 3, or hold (h)?
3
You burst a pod of 3.
The rivals are watching. Their odds that today reaches a clearing: 39% -> 60%.
Ceiba follows with a pod of 5.
```

## What's proved
- **Seeds.** Every seed is in a pod, in the air, on the ground or off the map, and there are
  always 160. A burst puts the mover's own pod in the air above the grove, and moves no other. A
  gust moves every airborne seed just as its card says, and rain drops it. Seeds that are down or
  off the map never move again, and none is in the air when a week is scored. Each tree starts with
  one pod of each size for each week.
- **Weather.** No move changes it, none is dealt once play has begun, and each day's gust is the
  card that was dealt for it. A dealt week gives no two trees the same day. That the deal is fair is
  only tested.
- **Turns.** Each tree has just one turn before each gust, and goes first on the day that it has
  seen. Who goes first on other days is only tested.
- **Scores.** They start at 0 and change only on Sunday night. Each clearing then pays the tree with
  the most seeds on its ground, shares a tie, and never pays more than it's worth. That covers
  counting the seeds and adding up the clearings. The winners are just the trees with the top score.
- **The score while you play.** The points for the brackets are what the clearings owe for the seeds
  on the ground, and for those that your own card drops today. If no seed is in the air, or your
  card has rain for today, that's just what Sunday pays if no more pods burst. The four never add up
  to more than the clearings' 46. Showing them changes nothing in the game. Which number is printed
  where, and when the line comes, is only tested.
- **Doubt.** Every tree starts believed. A standing changes only as a card is turned over, and then
  just as the help says, going by that card and the public board. Nobody falls under doubt on a
  Sunday, on a day that it hadn't seen, or unless that day's rain drops a new pod in the forest. A
  doubted tree's move changes no hunch. That no rival waits for its clue is only tested.
- **Rivals don't peek.** The move that a rival makes depends only on its own card, the public board
  and hunches that are worked out from public moves.
- **Nor do you.** The view that the terminal is given has your card, and the map, odds, scores,
  forecast and calendar on your turn depend only on that card, the public board and the rivals'
  hunches. Nothing else in the program can ask for a tree's view, except to play a rival's turn.
  Unless you choose the seed, it's one of too many to try. These proofs stop at the views: `main`
  holds the seed, and src/game.stet the cards, and that neither gives them away by another route is
  only tested.
- **Moves.** While you have a pod, the only move that's played for you is the one that your last
  line asked for. Which move a line asks for is only tested. On your turn, the prompt takes every
  move that the rules allow. The game refuses a move only if the tree has no such pod left, and then
  nothing in it changes. No rival's move is refused. Whatever you ask for before you move, a
  forecast included, your move is made with the game and the hunches as they were.
- **Leaving.** No line leaves a season but the word `quit`, whatever its capitals or the blanks
  around it. Short of that, a season is played to its end unless the input ends or can't be read.
  That `quit` leaves at once is only tested.

The "Scores:" line is proved to fit in 80 columns. Otherwise the proofs are about the game's values,
and not the text that's printed from them. They don't show that the program never panics.

## What's checked at run time
Nothing is played out of its turn, and Sunday's card has rain. If not, the program panics.

## What's only tested
- **What's printed.** A referee that shares no code with the game follows whole printed seasons. It
  checks the order of turns, the pods on offer, and every map, calendar, Odds column, forecast,
  count, score and winner, where seeds are said to drift and fall, and who is said to be doubted or
  believed. It has to be told the rivals' hunches for a day that a believed rival has seen, so it
  doesn't check how strong those are. The other wording is tested by examples.
- **The "Scores:" line.** The referee checks each one, and that it comes under the map on your turn
  and nowhere else. Weeks are also played out from each of your turns with no more bursts, and have
  to pay what the brackets said, unless seeds were in the air whose fall you couldn't know.
- **What's typed.** Every line that's one key away from a command is refused, unless it spells one.
  Wrong lines are typed at every prompt of whole seasons, between weeks too. Each has to get the
  right reason and the same prompt, and leave the rest of the output as it was. A forecast is asked
  for at every prompt too, and has to leave the rest as it was.
- **That nothing printed gives a card away.** Each of a season's 28 cards is changed in turn. The
  first line to differ has to be its gust, or a move by the rival who saw it. For your own cards,
  only moves and gusts are compared. The seed is in no line but the last, which is all that `main`
  adds to a game.
- **80 columns.** This is tested on the longest scores and sentences, and on hundreds of seasons.
- **The deal.** Over 1,600 seasons, each day is drawn fairly, no two days match more or less than by
  chance, and no week comes twice. Odds with no hunches match what happens in 4,000 dealt weeks.
- **The rivals.** Examples show how they read and follow moves, and one season without a bluff has
  all their moves written out. Reading lands more seeds in clearings than not reading, over 300
  weeks. slow/reading_pays.stet, which is run by hand, shows that it wins more points too, over
  2,000 seasons.
