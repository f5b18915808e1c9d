// The two prompts: one for your move, and one between weeks. Neither is given the session, so
// nothing that's typed can change the game until a move is returned.
import io
import ./board { Board, Move }
import ./commands { Command }
import ./screen
import ./story
import ./weather { Day }

// The player has quit, or the input has ended.
pub type PlayerLeft {}

// The commands that each prompt answers in its own way.
type Request = enter | play(Move) | forecast

// Prints a prompt until a line makes a request. Help, quit and mistakes are the same at any prompt.
fn ask(edit input: io.Reader, prompt: Str) -> Request {
  loop {
    Console.print(prompt)
    line = input.read_line() else fail PlayerLeft {}
    match commands.parse(line) {
      some(:enter) => return :enter
      some(:play(move)) => return :play(move)
      some(:forecast) => return :forecast
      some(:help) => Console.print("\n{commands.help}\n")
      some(:quit) => fail PlayerLeft {}
      none => Console.print("That isn't a move. Type help for the rules, or quit.")
    }
  }
}

// Whether the last line was quit, or there was none to read.
pub spec fn has_left() -> Bool {
  last io.Reader.read_line returned none
    or (last io.Reader.read_line returned some(line) and commands.parse(line) == :quit)
}

// The move that a command asks for on your turn. Enter holds, except on Monday.
spec fn move_meant(command: Command?, day: Day) -> Move? {
  match command {
    some(:play(move)) => move
    some(:enter) if day != 0 => Move.hold
    else => none
  }
}

// `forecast` is the table to print if it's asked for.
pub fn ask_for_move(edit input: io.Reader, board: Board, forecast: Str) -> Move {
  // The move is one that the rules allow, and it's what the last line asked for.
  claim if succeeds {
    board.allows(:you, result)
      and last io.Reader.read_line returned some(line)
      and move_meant(commands.parse(line), board.day) == result
  }

  // No mistake ends the game.
  claim if fails PlayerLeft(_) { has_left() }

  // Once a line has asked for a move that the rules allow, no other is read.
  claim before io.Reader.read_line {
    every io.Reader.read_line returned typed {
      not (typed is some(line)
        and move_meant(commands.parse(line), board.day) is some(move)
        and board.allows(:you, move))
    }
  }

  pods = board.ripe_pods(:you)
  sizes = story.listed(pods.map(size => "{size.seeds}"), "or")
  prompt = "{screen.day_name(board.day)}: burst {sizes}, or hold (h)?"
  loop {
    match ask(edit input, prompt) {
      :enter if board.day == weather.monday => Console.print("On Monday, type h to hold.")
      :enter | :play(:hold) => return :hold
      :play(:burst(size)) if pods.has(size) => return :burst(size)
      :play(:burst(_)) => Console.print("You have no such pod to burst now.")
      :forecast => Console.print(forecast)
    }
  }
}

spec fn opens_next_week(command: Command?) -> Bool { command is some(:enter | :play(:hold)) }

pub fn wait_for_next_week(edit input: io.Reader) {
  // The week opens at the first line that asks for it, and no sooner.
  claim if succeeds {
    last io.Reader.read_line returned some(line) and opens_next_week(commands.parse(line))
  }

  claim before io.Reader.read_line {
    every io.Reader.read_line returned typed {
      not (typed is some(line) and opens_next_week(commands.parse(line)))
    }
  }

  // No mistake ends the game.
  claim if fails PlayerLeft(_) { has_left() }

  loop {
    match ask(edit input, "Press Enter for the next week.") {
      :enter | :play(:hold) => return
      :play(:burst(_)) => Console.print("No pod can burst between weeks.")
      :forecast => Console.print("There's no forecast between weeks.")
    }
  }
}
