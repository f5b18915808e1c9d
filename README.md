# Waiting for the Wind

A majority game among kapok trees, played in a terminal a line at a time. You and three computer
trees each see one card of the week's weather, and take turns to burst a pod or hold. Seeds drift
with every gust until rain drops them, and each clearing pays the tree with the most seeds in it.
On the day that you've seen you move first, so a burst invites the others to follow you. Or to fall
for a bluff.

    stet build
    tmp/main             # new weather
    tmp/main --seed 3    # the same weather each time

Type `2`, `3` or `5` to burst the pod with that many seeds, `h` or just Enter to hold, `help` or
`quit`. The game prints its full rules as it starts. It lasts four weeks, and needs 80 columns.

```
+------------- N -------------+  Clearing  Worth You Ceiba Randu Onyina  Odds
|  ^^  ^^  a   a   ^^  b=  b= |  a Anthill    10   .     .     .      .   10%
|  ^^  a   a   ^^  b=  b=  b= |  b Burn       12   5     .     5      .    2%
|  ^^  ^^  ^^  cO  ^^  b=  ^^ |  c Camp        4   .     .     .      5    2%
W  d   d   ^^  @@  ^^  e   e  E  d Delta       6   .     .     .      .   16%
|  d   ^^  ^^  ^^  ^^  e   ^^ |  e Estuary     8   .     .     .      .    2%
|  ^^  ^^  f   f   ^^  ^^  ^^ |  f Ford        6   .     .     .      .   10%
|  ^^  f   f   ^^  ^^  ^^  ^^ |  ^ forest                                 54%
+------------- S -------------+    off the map                             4%
Seeds: 145 in pods + 0 in the air + 15 on the ground + 0 off the map = 160

         Mon      Tue      Wed      Thu      Fri      Sat      Sun      Pods
Weather  E2 rain  E1 rain  E2 dry   N1 rain  W1 dry   ?        ?? rain
You       -        -        5        -       [ ]                        2 3
Ceiba     -       [-]       -        -                                  2 3 5
Randu     -        -       [5]       -                                  2 3
Onyina    -        -        -       [5]                                 2 3

Friday: burst 2 or 3, or hold (h)?
3
You burst a pod of 3.
The rivals are watching. Their odds that today reaches a clearing: 39% -> 60%.
Ceiba follows with a pod of 5.
```

## What's proved
- Every seed is in a pod, in the air, on the ground or off the map, and there are always 160.
- No move changes the weather, and each day's gust is the card that was dealt for it.
- A rival's move depends only on its own card, the public board and hunches that are worked out
  from public moves. No other card that's still to come can change it.
- A gust moves every airborne seed just as its card says, and rain drops it. Seeds that are down or
  off the map never move again.
- Given a clearing's counts of seeds, it pays the tree with the most, shares a tie, and never pays
  more than it's worth. Counting those seeds and adding up the clearings are only tested.
- The map, odds and calendar that you see on your turn don't depend on any card you haven't seen.
- A move is refused only if its pod has already burst, and then nothing in the game changes.

## What's only tested
The deal, the turn order, the odds (against 4,000 dealt weeks), how the rivals read and follow
moves, that reading beats not reading over 80 seasons, the wording of all that's printed, and that
a mistyped line costs nothing. The sentences between turns are built without any hidden card, but
no proof covers them. That turns and gusts come in order is checked at run time.
