# Waiting for the Wind

A majority game among kapok trees, played in a terminal a line at a time. You and three computer
trees each see one card of the week's weather, and take turns to burst a pod or hold. Seeds drift
with every gust until rain drops them, and each clearing pays the tree with the most seeds in it.
On the day that you've seen you move first, so a burst invites the others to follow you. Or to fall
for a bluff, but a bluff is called, and nobody reads that tree's moves until it tells the truth.

    stet build
    tmp/main             # new weather
    tmp/main --seed 3    # the same weather each time

Type `2`, `3` or `5` to burst the pod with that many seeds, `h` or just Enter to hold, `forecast`
or `f` for the odds of each day that's left, `help` or `quit`. On every Monday, Enter only gets "On
Monday, type h to hold." and the prompt again, so that one too many can't cost you that turn.
Your odds go by your own card and by the hunches that
the rivals draw from this week's moves. The hunches allow for whims, so a strong clue is usually
surer than the odds show. The game prints its full rules as it starts. It lasts four weeks, and
needs 80 columns.

On each of your turns, the "Scores:" line gives each tree's points from the weeks that are over, and
in brackets what Sunday night will pay it if no more pods burst. Seeds in the air count only if
you've seen today's card and it has rain, since otherwise the brackets would give away the weather.
On other days with seeds in the air, Sunday can pay more or less than the brackets say, and a line
under them tells you so:

    Not counted yet: 5 seeds in the air (Ceiba 3, Randu 2).

To leave at once, type `quit`. A game isn't saved, but its last line gives the seed, so that you can
play the same weather again. Ctrl-C leaves too, but prints no seed.

```
+------------- N -------------+  Clearing  Worth You Ceiba Randu Onyina  Odds
|  ^^  ^^  a   a   ^^  b=  b= |  a Anthill    10   .     .     .      .   10%
|  ^^  a   a   ^^  b=  b=  b= |  b Burn       12   5     .     5      .    2%
|  ^^  ^^  ^^  cO  ^^  b=  ^^ |  c Camp        4   .     .     .      5    2%
W  d   d   ^^  @@  ^^  e   e  E  d Delta       6   .     .     .      .   16%
|  d   ^^  ^^  ^^  ^^  e   ^^ |  e Estuary     8   .     .     .      .    2%
|  ^^  ^^  f   f   ^^  ^^  ^^ |  f Ford        6   .     .     .      .   10%
|  ^^  f   f   ^^  ^^  ^^  ^^ |  ^ forest                                 54%
+------------- S -------------+    off the map                             4%
Seeds: 145 in pods + 0 in the air + 15 on the ground + 0 off the map = 160
Scores: You 0 (+6), Ceiba 0 (+0), Randu 0 (+6), Onyina 0 (+4)

         Mon      Tue      Wed      Thu      Fri      Sat      Sun      Pods
Weather  E2 rain  E1 rain  E2 dry   N1 rain  W1 dry   ?        ?? rain
You       -        -        5        -       [ ]                        2 3
Ceiba     -       [-]       -        -                                  2 3 5
Randu     -        -       [5]       -                                  2 3
Onyina    -        -        -       [5]                                 2 3

Friday: burst 2 or 3, or hold (h)?
f
Burst on   Anthill  Burn  Camp  Delta  Estuary  Ford   Any
Friday         10%    2%    2%    16%       2%   10%   42%
Saturday        5%    5%    8%     9%      10%    9%   45%
Sunday           -     -   13%    13%      13%   13%   50%
Friday: burst 2 or 3, or hold (h)?
3
You burst a pod of 3.
The rivals are watching. Their odds that today reaches a clearing: 39% -> 60%.
Ceiba follows with a pod of 5.
```

## What's proved
- **Seeds.** Every seed is in a pod, in the air, on the ground or off the map, and there are
  always 160. A burst puts the mover's own pod in the air above the grove, and moves no other. A
  gust moves every airborne seed just as its card says, and rain drops it. Seeds that are down or
  off the map never move again, and none is in the air when a week is scored. Each tree starts with
  one pod of each size for each week.
- **Weather.** It's all dealt before play begins, and no move changes it. Each day's gust is the
  card that was dealt for it. A dealt week gives no two trees the same day. That the deal is fair is
  only tested.
- **Turns.** Each tree has just one turn before each gust, and goes first on the day that it has
  seen. Who goes first on other days is only tested.
- **Scores.** They start at 0 and change only on Sunday night. Each clearing then pays the tree with
  the most seeds on its ground, shares a tie, and never pays more than it's worth. The winners are
  just the trees with the top score.
- **The "Scores:" line.** Its brackets count the seeds on the ground, and those that your own card
  drops today. If no seed is in the air, or you've seen today's card and it has rain, they're just
  what Sunday pays if no more pods burst. They never add up to more than the 46 that the clearings
  are worth. The line fits in 80 columns, and showing it changes nothing in the game.
- **The "Not counted yet" line.** There's none in just those two cases, so a turn without one has
  brackets that come true if no more pods burst. Otherwise its total is all the seeds in the air,
  and it fits in 80 columns. Whose seeds it says they are is only tested.
- **Doubt.** Every tree starts believed. It's doubted, or believed again, only as a card is turned
  over, and just as the help says. It falls under doubt only on the day that it has seen, when that
  day's rain drops new pods in the forest, and never on a Sunday. A doubted tree's move itself
  changes no hunch. That its seeds can change what a believed tree's move means is only tested, and
  so is that no rival waits for its clue.
- **Rivals don't peek.** A rival's move depends only on its own card and on public play.
- **Nor do you.** The map, odds, scores, "Not counted yet" line, forecast and calendar on your turn
  depend only on your own card and on public play. Unless you choose the seed, it's one of too many
  to try. That nothing else that's printed gives away a card or the seed is only tested.
- **Moves.** While you have a pod, the only move that's played for you is the one that your last
  line asked for. On your turn you may make any move that the rules allow, and a refused line, help
  or a forecast changes nothing in the game. A move is refused only if the tree has no such pod
  left, and no rival's ever is. On a Monday, no empty or blank line plays your move. Which move a
  line asks for is only tested.
- **Leaving.** The only command that leaves a season is `quit`. Short of that, a season stops early
  only if the input ends or can't be read. That `quit` leaves at once is only tested, and so is that
  a very long line doesn't end the season.

Except where a rule says so, these proofs are about the game and not its printed text. That the
right words and numbers are printed, in the right place and at the right time, is only tested. The
proofs also don't show that the program never panics or hangs.

## What's checked at run time
Nothing is played out of its turn, and Sunday's card has rain. If not, the program panics.

## What's only tested
- **What's printed.** A referee that shares no code with the game follows whole printed seasons. It
  checks the order of turns, the pods on offer, and every map, calendar, Odds column, forecast,
  count, score and winner, where seeds are said to drift and fall, and who is said to be doubted or
  believed. It has to be told the rivals' hunches for a day that a believed rival has seen, so it
  doesn't check how strong those are. The other wording is tested by examples.
- **The "Scores:" line.** The referee checks each one, and that it comes under the map on your turn
  and nowhere else. Weeks are also played out from each of your turns with no more bursts, and have
  to pay what the brackets said, unless seeds were in the air whose fall you couldn't know. The
  referee also checks each "Not counted yet" line, and holds Sunday's pay to any brackets that were
  printed without one, if no more pods burst.
- **What's typed.** Every line that's one key away from a command is refused, unless it spells one.
  Wrong lines are typed at every prompt of whole seasons, between weeks too, and blank lines on
  every Monday. Each has to get the right reason and the same prompt, and leave the rest of the
  output as it was. A forecast is asked for at every prompt too, and has to leave the rest as it
  was.
- **That nothing printed gives a card away.** Each of a season's 28 cards is changed in turn. The
  first line to differ has to be its gust, or a move by the rival who saw it. For your own cards,
  only moves and gusts are compared. The seed is in no line but the last, which is all that `main`
  adds to a game.
- **80 columns.** This is tested on the longest scores and sentences, and on hundreds of seasons.
- **The deal.** Over 1,600 seasons, each day is drawn fairly, no two days match more or less than by
  chance, and no week comes twice. Odds with no hunches match what happens in 4,000 dealt weeks.
- **That the odds are cautious.** On days that a believed rival has seen, in 300 first weeks,
  chances of 80% or more come true more often than they say, and those under 10% less often.
- **The rivals.** Examples show how they read and follow moves, and one season without a bluff has
  all their moves written out. Reading lands more seeds in clearings than not reading, over 300
  weeks. slow/reading_pays.stet, which is run by hand, shows that it wins more points too, over
  2,000 seasons.
