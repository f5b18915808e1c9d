// Plays one season at the terminal, a line at a time.
import cli
import io
import ./board
import ./commands
import ./game { Game }
import ./prompts { PlayerLeft }
import ./screen
import ./session { Session }
import ./story
import ./trees { Tree }
import ./weather

// Waiting for the Wind, a majority game among kapok trees. It prints its rules.
data Options {
  seed: Int?,  // deal the same weather as another game with this seed
}

Options is cli.Cli

// A card is only ever looked at in your own view, by a rival on its own turn, or as it blows.
claim never uses Game.view except [Session.your_view, Session.play_rival]
claim never uses Game.end_day except [Session.end_day]

// No move gets into the game but yours and those that the rivals choose.
claim never uses Game.play except [Session.play_yours, Session.play_rival]
claim never uses Session.play_yours except [your_turn]

fn your_turn(edit session: Session, edit input: io.Reader) {
  require session.board().stage() == :turn(:you)

  // The prompt goes by the game's own board, so it takes just the moves that the game accepts.
  claim never fails board.NoSuchPod(_)
  claim before prompts.ask_for_move(board: offered) { identical(offered, (old session).board()) }

  // While you have a pod, you're asked once, and nothing is played for you but what you typed.
  claim prompts.ask_for_move.calls.size <= 1
  claim before Session.play_yours(playing, move) {
    last prompts.ask_for_move returned typed and typed == move
      or playing.board().ripe_pods(:you).is_empty()
  }

  // An Enter that's left over from the prompt before can't play your Monday.
  claim before Session.play_yours(playing, _) {
    if playing.board().day == 0 and not playing.board().ripe_pods(:you).is_empty() {
      last io.Reader.read_line returned some(line) and line.any(byte => byte is not ' ' | '\t')
    }
  }

  // Your odds and forecast are drawn from your own view and the rivals' hunches, and nothing else.
  claim before screen.position(shown, hunches) {
    identical(shown, (old session).your_view()) and identical(hunches, (old session).hunches)
  }

  claim before screen.forecast_table(shown, hunches) {
    identical(shown, (old session).your_view()) and identical(hunches, (old session).hunches)
  }

  // Whatever you've asked for at the prompt, your move is made in the game as it was.
  claim before Session.play_yours(playing, _) { identical(playing, old session) }

  view = session.your_view()
  if view.board.ripe_pods(:you).is_empty() { return session.play_yours(:hold) }

  Console.print("\n{screen.position(view, session.hunches)}\n")
  forecast = screen.forecast_table(view, session.hunches)
  move = prompts.ask_for_move(edit input, view.board, forecast)

  before = copy session.hunches
  Console.print(story.move_made(view.board, :you, move))
  session.play_yours(move)
  if view.board.has_seen_todays_card(:you) {
    Console.print(story.rivals_react(view.board, before, session.hunches))
  }
}

fn rival_turn(edit session: Session, rival: Tree) {
  require session.board().stage() == :turn(rival)

  before = copy session.board()
  move = session.play_rival(rival)
  if not before.ripe_pods(rival).is_empty() { Console.print(story.move_made(before, rival, move)) }
}

// A tree that has no pods left holds without a word.
fn play_day(edit session: Session, edit input: io.Reader) {
  Console.print("\n-- {screen.day_name(session.board().day)} --")
  while session.board().stage() is :turn(tree) {
    if tree == :you { your_turn(edit session, edit input) } else { rival_turn(edit session, tree) }
  }

  before = copy session.board()
  card = session.end_day()  // allow(slow-guard): it counts at most a week's 28 turns.
  Console.print(story.day_ends(before, session.board(), card))
}

fn play_week(edit session: Session, edit input: io.Reader) {
  claim if succeeds { session.board().past_cards.size == weather.days_per_week }

  Console.print("\n{story.week_opens(session.your_view())}")
  for _ in 0..weather.days_per_week { play_day(edit session, edit input) }
  Console.print("\n{story.week_closes(session.your_view())}\n")
}

// It isn't given the seed, and its ports leave it no way to ask for it.
fn play_season(edit session: Session) uses Console, Stdin, files.read {
  // Once play begins, no weather is dealt and the game isn't swapped for another.
  claim never uses weather.deal
  claim never uses Game.new
  claim never uses Session.new

  // A season is played to its end, unless you type quit or the input ends.
  claim if succeeds { session.board().stage() == :game_over }
  claim if fails PlayerLeft(_) { prompts.has_left() }

  var input = io.stdin()
  Console.print("WAITING FOR THE WIND\n\n{commands.help}")
  play_week(edit session, edit input)
  while session.board().stage() == :next_week {
    prompts.wait_for_next_week(edit input)
    session.start_next_week()
    play_week(edit session, edit input)
  }

  Console.print(story.season_closes(session.board()))
}

fn main() -> u8 {
  // Unless you chose it, the seed is one of too many to try against the cards that you've seen.
  claim before Game.deal(dealt_from) {
    (last cli.read<Options> returned given and given.seed == dealt_from)
      or (last Random.below(count) returned drawn and drawn == dealt_from and count >= 1 << 59)
  }

  options = cli.read<Options>("wind") catch e { return cli.report(e) }
  seed = options.seed else Random.below(1_000_000_000_000_000_000)
  var session = Session.new(Game.deal(seed))
  play_season(edit session) catch e {
    match e {
      PlayerLeft(_) => Console.print("You leave the season unfinished.")
      io.Error(failure) => return io.report(1, "wind: {failure}")
      board.NoSuchPod(_) => panic("only ripe pods are offered to a tree")
    }
  }

  // The seed gives away every card, so it's kept until the end.
  Console.print("To play this weather again, use --seed {seed}.")
  0
}
