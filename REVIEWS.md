# Reviews

## 2027-01-07, after the "Scores:" line

**No bug found.**

### What was tried
- 5,000 seasons of random play, against a model written for this review. It agreed on the order of
  turns, every drift and fall, the maps, the count of seeds, bluffs and doubt, 122,410 "Scores:"
  lines, each week's pay and the winners, of which 167 were shared. No line was over 80 columns.
  Odds and forecasts matched exact fractions wherever no hunch bears on them. The hunches and the
  rivals' choices were read, and not modeled.
- Odd lines: CR LF, control keys, Unicode spaces and digits, bytes that aren't text, two commands on
  a line, a line of 1 GB, and the game's own output as its input.
- A terminal: arrow keys, backspace, Ctrl-C, Ctrl-D in mid-line, stopping and resuming, input that
  doesn't block, and nearly seven minutes idle at a prompt.
- Input that's closed or a folder, and output to a full disk. Each ends with a message.
- Seeds that are negative, the lowest there is, too large, malformed or given twice.

### For the owner to decide
These are all deliberate, and NOTES.md has them.

1. **The brackets can show you winning a season that you then lose, though no more pods burst.**
   They leave out seeds in the air unless your own card drops them today, where the ticket asked for
   every pod that has burst. Counting them would give away a card. They differed from what Sunday
   would pay on 36,254 of the 122,410 turns, or 30%. The help says that those seeds are left out,
   but the line has no mark when that happens.

   With `--seed 438`, type `h 2 h 5 h 3`, Enter, `2 5 3`, Enter, `h 5 2 3`, Enter, `h h 5 2 h h`,
   an item to a line. The last Sunday has 5 seeds in the air, and shows:

       Scores: You 18 (+9), Ceiba 18 (+3), Randu 16 (+0), Onyina 8 (+18)

   That has you winning with 27. Type `h`. Nobody bursts, you're paid 3, and you come third with 21.
   Should the line say when its brackets may still change?
2. **One key can end a season.** Ctrl-D leaves with no question asked, and nothing is saved. Ctrl-C
   prints no seed either, so weather that you didn't choose can't be played again.
3. **A rival may wait for a clue from a tree that has no pods left,** and so can give none. A trial
   build that doesn't wait made different moves in 43 of 300 seasons. It breaks no rule.

## 2027-01-07, a second look, at the hunches and the rivals

**No bug found.** The three questions above are still open.

### What was tried
- 2,000 seasons in four styles of play, by a player on two pipes who types only once it has read a
  prompt. A model read the printed text and worked out the hunches, and each rival's best move from
  that rival's card and public play alone. It agreed on 156,320 rival moves, 52,905 Odds columns,
  218,657 forecast rows and 7,531 lines on how the rivals read you. No document gives the rivals'
  formulas, so the model takes them from the code, and doesn't show that they're good ones.
- Plainly bad play by a rival, in those seasons. None wasted a pod, or kept back its largest from a
  Sunday that it knew was good. Only Onyina bluffed.
- What the tickets said must stay as it was, against builds from before each of the last three, on
  1,000 seasons. From week 1 on, only the "Scores:" line is new since the last ticket. Until the
  first bluff, the rivals move as they did before there was doubt.
- The odds against what then happened. The hunches make them better, and no certainty was wrong.
- Byte-order marks, UTF-16, lines that end in CR alone, a last line with no end, `05`, `hold 5`, odd
  options and a closed output.
- slow/reading_pays.stet, which the gate doesn't run. It passes, by 3.6 points a season.

### For the owner to decide
None of these breaks a rule. What's typed is an item to a line.

4. **A doubted tree's burst can still change your odds, through its seeds.** The help says that its
   moves "change no hunch, nor your odds", but also that "its seeds count as ever", and they change
   what a believed rival's next move means. With `--seed 1957`, type `2`, and you're doubted. Then
   `h f` gives Wednesday's Ford 6%, and `5 f` gives it 24%, though the rivals make the same moves in
   both games. Should the help say so?
5. **The odds understate a strong clue.** On a day that a believed rival has seen, an "Any" of 80%
   to 99% for that day averaged 90%, and came true 1,834 times in 1,881, or 98%. One of 1% to 9%
   averaged 5%, and came true once in 718. The hunches allow for whims, which the rivals never
   have. The ticket asked for those same hunches, but a player who goes by the numbers will trust a
   rival too little. Should the help say that the odds are cautious?
6. **Enter pressed twice between weeks costs you Monday,** since the second one holds. With
   `--seed 59`, type `5 3 2`, Enter, Enter. You hold on the day that you've seen, whose rain would
   have dropped your pod in the empty Estuary. Should holding need an `h`?

## 2027-01-07, the owner's answers

All six questions above are decided. For 1, a "Not counted yet" line now comes under the scores. 2
and 3 stay as they are. The help now says 4 and 5. For 6, Enter no longer holds on Monday.
