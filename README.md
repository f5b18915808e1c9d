# Waiting for the Wind

Waiting for the Wind is a majority game among kapok trees, which you play in a terminal a line at a
time. You and three computer trees each see one card of the week's weather, and take turns to burst
a pod of seeds or to hold. Seeds drift with every gust until rain drops them. Each Sunday night,
every clearing pays the tree with the most seeds in it, and the most points after four weeks wins.

You move first on the day whose card you've seen, so a burst then invites the others to follow you.
You can also bluff, and lead them into the forest. But the rain gives a bluff away, and nobody reads
that tree's moves again until it tells the truth.

## How to build and play it
You need Stet, and a terminal with 80 columns. Run these in the project's folder.

    stet build
    tmp/main

The game prints its full rules as it starts. It deals new weather each time, unless you give it a
seed, as in `tmp/main --seed 3`.

On your turn, type one of these lines.

| Type | To |
|-|-|
| `2`, `3` or `5` | burst the pod with that many seeds |
| `h`, or just Enter | hold |
| `f` or `forecast` | see the odds for each day that's left in the week |
| `help` | read the rules again |
| `quit` | leave at once |

Between weeks, Enter opens the next one. So that one Enter too many can't cost you a turn, it
doesn't hold on any Monday. It gets "On Monday, type h to hold." and the same prompt.

A game isn't saved. When it ends or you quit, its last line gives the seed, so that you can play the
same weather again. Ctrl-C leaves at once too, but prints no seed.

### An example
This command holds on Monday and Tuesday, bursts the 5 on Wednesday and holds on Thursday. On Friday
it asks for the forecast, and then bursts the 3. It shows just Friday, without the typed lines.

    printf 'h\nh\n5\nh\nf\n3\n' | tmp/main --seed 3 | sed -n '/^-- Friday/,/seeds drift/p'

```
-- Friday --

+------------- N -------------+  Clearing  Worth You Ceiba Randu Onyina  Odds
|  ^^  ^^  a   a   ^^  b=  b= |  a Anthill    10   .     .     .      .   10%
|  ^^  a   a   ^^  b=  b=  b= |  b Burn       12   5     .     5      .    2%
|  ^^  ^^  ^^  cO  ^^  b=  ^^ |  c Camp        4   .     .     .      5    2%
W  d   d   ^^  @@  ^^  e   e  E  d Delta       6   .     .     .      .   16%
|  d   ^^  ^^  ^^  ^^  e   ^^ |  e Estuary     8   .     .     .      .    2%
|  ^^  ^^  f   f   ^^  ^^  ^^ |  f Ford        6   .     .     .      .   10%
|  ^^  f   f   ^^  ^^  ^^  ^^ |  ^ forest                                 54%
+------------- S -------------+    off the map                             4%
Seeds: 145 in pods + 0 in the air + 15 on the ground + 0 off the map = 160
Scores: You 0 (+6), Ceiba 0 (+0), Randu 0 (+6), Onyina 0 (+4)

         Mon      Tue      Wed      Thu      Fri      Sat      Sun      Pods
Weather  E2 rain  E1 rain  E2 dry   N1 rain  W1 dry   ?        ?? rain
You       -        -        5        -       [ ]                        2 3
Ceiba     -       [-]       -        -                                  2 3 5
Randu     -        -       [5]       -                                  2 3
Onyina    -        -        -       [5]                                 2 3

Friday: burst 2 or 3, or hold (h)?
Burst on   Anthill  Burn  Camp  Delta  Estuary  Ford   Any
Friday         10%    2%    2%    16%       2%   10%   42%
Saturday        5%    5%    8%     9%      10%    9%   45%
Sunday           -     -   13%    13%      13%   13%   50%
Friday: burst 2 or 3, or hold (h)?
You burst a pod of 3.
The rivals are watching. Their odds that today reaches a clearing: 39% -> 60%.
Ceiba follows with a pod of 5.
Randu holds.
Onyina holds.
Friday brings a gust 1 square west, and no rain.
  8 seeds drift over the forest (You 3, Ceiba 5).
```

### The odds
The Odds column says where a pod would land if you burst it now. It and the forecast go by your own
card, and by the hunches that the rivals draw from this week's moves. The hunches allow for whims,
so a strong clue is usually surer than the odds show.

### The scores
The "Scores:" line gives each tree's points from the weeks that are over, and in brackets what
Sunday night will pay it if no more pods burst. Seeds in the air count only if you've seen today's
card and it has rain, since otherwise the brackets would give away the weather. On other days with
seeds in the air, Sunday can pay more or less than the brackets say. A line straight under them then
tells you so:

    Not counted yet: 5 seeds in the air (Ceiba 3, Randu 2).

## What's proved
`stet prove` proves these rules. They're about the game and not its printed text, except where one
says so. They don't show that the program never panics or hangs.

- **Seeds.** Every seed is in a pod, in the air, on the ground or off the map, and there are
  always 160. A burst puts the mover's own pod in the air above the grove, and moves no other. A
  gust moves every airborne seed just as its card says, and rain drops it. Seeds that are down or
  off the map never move again, and none is in the air when a week is scored. Each tree starts with
  one pod of each size for each week.
- **Weather.** It's all dealt before play begins, and no move changes it. Each day's gust is the
  card that was dealt for it. A dealt week gives no two trees the same day.
- **Turns.** Each tree has just one turn before each gust, and goes first on the day that it has
  seen.
- **Scores.** They start at 0 and change only on Sunday night. Each clearing then pays the tree with
  the most seeds on its ground, shares a tie, and never pays more than it's worth. The winners are
  just the trees with the top score.
- **The "Scores:" line.** Its brackets count the seeds on the ground, and those that your own card
  drops today. If no seed is in the air, or you've seen today's card and it has rain, they're just
  what Sunday pays if no more pods burst. They never add up to more than the 46 that the clearings
  are worth. The line fits in 80 columns, and showing it changes nothing in the game.
- **The "Not counted yet" line.** It's left out just when no seed is in the air, or you've seen
  today's card and it has rain. Its total is all the seeds in the air, and it fits in 80 columns.
- **Doubt.** Every tree starts believed. It's doubted, or believed again, only as a card is turned
  over, and just as the help says. It falls under doubt only on the day that it has seen, when that
  day's rain drops new pods in the forest, and never on a Sunday. A doubted tree's move itself
  changes no hunch.
- **Hidden cards.** A rival's move depends only on its own card and on public play. The map, odds,
  scores, "Not counted yet" line, forecast and calendar on your turn depend only on your own card
  and on public play. Unless you choose the seed, it's one of too many to try.
- **Moves.** While you have a pod, the only move that's played for you is the one that your last
  line asked for. On your turn you may make any move that the rules allow, and a refused line, help
  or a forecast changes nothing in the game. A move is refused only if the tree has no such pod
  left, and no rival's ever is. On a Monday, no empty or blank line plays your move.
- **Leaving.** The only command that leaves a season is `quit`. Short of that, a season stops early
  only if the input ends or can't be read.

## What's checked at run time
Nothing is played out of its turn, and Sunday's card has rain. If not, the program panics.

## What's only tested
`stet test --scripts` runs these tests. Those that play the whole program are in src/play/ and
test/season.sh, and the rest are beside their modules.

- **What's printed.** The right words and numbers have to come in the right place and at the right
  time. A referee that shares no code with the game follows whole printed seasons. It checks who
  moves first on each day and who comes next, the pods on offer, and every map, calendar, Odds
  column, forecast, count, score and winner. It also checks where seeds are said to drift and fall,
  and who is said to be doubted or believed. It has to be told the rivals' hunches for a day that a
  believed rival has seen, so it doesn't check how strong those are. The other wording is tested by
  examples.
- **The scores as they're printed.** The referee checks each "Scores:" line, and that it comes under
  the map on your turn and nowhere else. It checks each "Not counted yet" line, and whose seeds it
  says they are. It holds Sunday's pay to any brackets that were printed without that line, if no
  more pods burst. Another test plays out the week from each of your turns with no more bursts, and
  compares the pay with any brackets that were sure.
- **What's typed.** Each command is tested to ask for the right move, and every line that's one key
  away from a command is refused, unless it spells one. Wrong lines are typed at every prompt of
  whole seasons, between weeks too, and blank lines on every Monday. Each has to get the right
  reason and the same prompt, and leave the rest of the output as it was. A forecast at every prompt
  has to leave the rest as it was too. Examples show that `quit` leaves at once, and that a very
  long line doesn't end the season.
- **Other ways to give away a card.** Each of a season's 28 cards is changed in turn. The first line
  to differ has to be its gust, or a move by the rival who saw it. For your own cards, only moves
  and gusts are compared. The seed is in no line but the last, which is all that `main` adds to a
  game.
- **The width of the other lines.** The longest scores and sentences fit in 80 columns, and so does
  every line of hundreds of seasons.
- **The deal.** Over 1,600 seasons, each day is drawn fairly, no two days match more or less than by
  chance, and no week comes twice.
- **The odds.** With no hunches, they match what happens in 4,000 dealt weeks. On days that a
  believed rival has seen, in 300 first weeks, chances of 80% or more come true more often than they
  say, and those under 10% less often.
- **The rivals.** Examples show how they read and follow moves, that none waits for a doubted tree's
  clue, and that a doubted tree's seeds can change what a believed tree's move means. One season
  without a bluff has all their moves written out. Reading the others lands more seeds in clearings
  than not reading, over 300 weeks. It wins more points too, over the 2,000 seasons of
  slow/reading_pays.stet, which is run by hand.
