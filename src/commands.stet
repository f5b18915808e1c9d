// What the player can type.
import ./board { Move }
import ./seeds { PodSize }

// `enter` is a line that's empty, or has only spaces and tabs. What it does is up to the prompt.
pub type Command = enter | play(Move) | forecast | help | quit

pub const help = """
  You and three rivals are kapok trees in one grove (@@). A season has four weeks.
  Each week you get pods of 2, 3 and 5 seeds, and each day you may burst one or
  hold. A pod that's still shut after Sunday is wasted.

  After everyone has moved, the day's card is turned over. Its gust carries all
  seeds in the air (*) 1 or 2 squares, and if it rains they fall there for good.
  Half of the cards bring rain, and Sunday's always does. Any card can come twice.

  Each Sunday night, a clearing (a to f) pays its worth to the tree with the most
  seeds in it, counting earlier weeks. Ties share it. The map shows the holder's
  initial, or = for a tie. The most points after four weeks wins.
  On your turn, "Scores" gives each tree's points from the weeks that are over,
  and in brackets what Sunday night will pay it if no more pods burst. Seeds in
  the air count only if you've seen today's card, and it has rain. Whenever the
  brackets leave some out, a "Not counted yet" line under them says whose.

  Each tree sees one day's card in advance, marked [ ] in the calendar. On that
  day it moves first, and the others can follow it. So watch what your rivals do,
  and know that they watch you. Ceiba is patient, Randu is hasty, Onyina bluffs.
  "Odds" is where a pod would land if it burst now, going by your card and by the
  hunches that the rivals draw from this week's moves. For the day that you've
  seen, your card alone counts. The forecast gives each clearing's odds for a
  burst today and on each later day of the week. "Any" adds up the six. The
  hunches allow for whims, so a strong clue is usually surer than the odds show.

  A tree bluffs if it bursts a pod on the day that it has seen, and that day's
  rain drops the pod in the forest. It's no bluff if holding would have wasted a
  pod: if, before the burst, the tree had at least as many pods as days left,
  counting that day. So nobody bluffs on Sunday.

  Every tree starts out believed. One that bluffs, even you, is doubted from week
  to week, and has a ? after its name in the calendar. It's believed again once it
  bursts a pod on the day that it has seen, and that day's rain drops the pod in a
  clearing, whether or not it could have held.

  Nobody reads a doubted tree's move itself, and no rival waits for its clue. But
  its seeds can change what a believed tree's move means, and so your odds. They
  count as ever, and it still reads the others. So a bluff may buy you a good day
  that nobody follows.

  Type 2, 3 or 5 to burst that pod, h or just Enter to hold, forecast (f) on your
  turn, help, or quit. Enter doesn't hold on Monday, so type h then.
  """

fn burst(word: Str) -> Command? {
  :play(:burst(try PodSize.all.first_where(size => word == "{size.seeds}")))
}

// Returns none for a line that isn't a command.
pub fn parse(line: [u8]) -> Command? {
  // No line leaves the season but the word quit, in any capitals and with any blanks around it.
  claim if result == :quit { line.lower_ascii().trim() == "quit".bytes }
  claim if line.lower_ascii() == "quit".bytes { result == :quit }

  if line.all(byte => byte is ' ' | '\t') { return :enter }

  // `words` would skip some control keys, such as Ctrl-L, as if they were spaces.
  if line.any(byte => byte < ' ' and byte != '\t') { return none }

  text = (try line.utf8()).lower_ascii()
  match text.words().list() {
    ["h" | "hold"] => :play(:hold)
    ["f" | "forecast"] => :forecast
    ["?" | "help"] => :help
    ["quit"] => :quit
    [word] | ["b" | "burst", word] => burst(word)
    else => none
  }
}
