#!/bin/sh
# Plays whole seasons through the built program.
set -e

# Enough lines for any season. Bursts that aren't allowed are refused, and the next line is read.
for _ in $(seq 40); do printf 'h\n5\nf\n\n3\n2\n'; done > moves

for seed in 0 1 2 -7 9223372036854775807; do
  "$PROGRAM" --seed="$seed" < moves > out
  test "$(grep -c '^======== End of week' out)" = 4
  grep -q ' the season with ' out

  # Each count of seeds adds up.
  awk '/^Seeds:/ { seen++; if ($2 + $6 + $11 + $16 != 160) bad = 1 } END { exit bad || !seen }' out
done

# Every line fits in 80 columns. Lists of clearings are longest when you leave them to the rivals.
yes h | head -n 31 > holds
for seed in $(seq 300); do "$PROGRAM" --seed "$seed" < holds; done > out
test "$(grep -c ' the season with ' out)" = 300
awk 'length > 80 { print; bad = 1 } END { exit bad }' out

# The seed that a game prints at its end plays the same game again.
"$PROGRAM" < moves > first
seed=$(sed -n 's/^To play this weather again, use --seed \(.*\)\.$/\1/p' first)
"$PROGRAM" --seed "$seed" < moves > again
cmp first again

# Without a seed the weather is new.
test "$(for _ in 1 2 3; do "$PROGRAM" < /dev/null | tail -n 1; done | sort -u | wc -l)" -gt 1

# A flood of forecasts changes nothing.
"$PROGRAM" --seed 1 < moves | tail -n 30 > plain
{ yes f | head -n 20000; cat moves; } | "$PROGRAM" --seed 1 > out
test "$(grep -c '^Burst on ' out)" -gt 20000
tail -n 30 out | cmp - plain

# Nor does a flood of Enters on Monday, or a huge line of blanks.
"$PROGRAM" --seed 1 < moves | grep -v '^Monday: ' > plain
{ yes '' | head -n 200000; head -c 20000000 /dev/zero | tr '\0' ' '; echo; cat moves; } |
  "$PROGRAM" --seed 1 > out
test "$(grep -c '^On Monday, type h' out)" -eq "$(($(grep -c '^On Monday, type h' plain) + 200001))"
grep -v '^On Monday, type h' plain > expected
grep -v -e '^Monday: ' -e '^On Monday, type h' out | cmp - expected

# A huge line and bytes that aren't text are just mistakes.
{ head -c 20000000 /dev/zero | tr '\0' 5; printf '\n\377\376\n'; cat moves; } | "$PROGRAM" --seed 1 > out
test "$(grep -c "^That isn't a move" out)" = 2
grep -q ' the season with ' out
