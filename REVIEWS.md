# Reviews

## 2027-01-07, after the "Scores:" line

**No bug found.**

### What was tried
- 5,000 seasons of random play, against a model written for this review. It agreed on the order of
  turns, every drift and fall, the maps, the count of seeds, bluffs and doubt, 122,410 "Scores:"
  lines, each week's pay and the winners, of which 167 were shared. No line was over 80 columns.
  Odds and forecasts matched exact fractions wherever no hunch bears on them. The hunches and the
  rivals' choices were read, and not modeled.
- Odd lines: CR LF, control keys, Unicode spaces and digits, bytes that aren't text, two commands on
  a line, a line of 1 GB, and the game's own output as its input.
- A terminal: arrow keys, backspace, Ctrl-C, Ctrl-D in mid-line, stopping and resuming, input that
  doesn't block, and nearly seven minutes idle at a prompt.
- Input that's closed or a folder, and output to a full disk. Each ends with a message.
- Seeds that are negative, the lowest there is, too large, malformed or given twice.

### For the owner to decide
These are all deliberate, and NOTES.md has them.

1. **The brackets can show you winning a season that you then lose, though no more pods burst.**
   They leave out seeds in the air unless your own card drops them today, where the ticket asked for
   every pod that has burst. Counting them would give away a card. They differed from what Sunday
   would pay on 36,254 of the 122,410 turns, or 30%. The help says that those seeds are left out,
   but the line has no mark when that happens.

   With `--seed 438`, type `h 2 h 5 h 3`, Enter, `2 5 3`, Enter, `h 5 2 3`, Enter, `h h 5 2 h h`,
   an item to a line. The last Sunday has 5 seeds in the air, and shows:

       Scores: You 18 (+9), Ceiba 18 (+3), Randu 16 (+0), Onyina 8 (+18)

   That has you winning with 27. Type `h`. Nobody bursts, you're paid 3, and you come third with 21.
   Should the line say when its brackets may still change?
2. **One key can end a season.** Ctrl-D leaves with no question asked, and nothing is saved. Ctrl-C
   prints no seed either, so weather that you didn't choose can't be played again.
3. **A rival may wait for a clue from a tree that has no pods left,** and so can give none. A trial
   build that doesn't wait made different moves in 43 of 300 seasons. It breaks no rule.
