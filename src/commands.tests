expect parse(each("", "  ")) == :enter
expect parse(each("h", "HOLD")) == :play(:hold)
expect parse(each("5", " 5\t", "b 5", "Burst  5")) == :play(:burst(:large))
expect parse("2") == :play(:burst(:small)) and parse("3") == :play(:burst(:medium))
expect parse(each("f", "F", "forecast", " FORECAST\t")) == :forecast
expect parse(each("?", "help")) == :help
expect parse(each("quit", " QUIT\t")) == :quit
expect parse(each("q", "Q", " q\t")) is none
expect parse(each("4", "-5", "55", "2 3", "burst", "hold 5", "99999999999999999999", "é")) is none
expect parse([0xff]) is none

// Every command, in lower case and with one space between its words.
const commands: List<(Text, Command)> = [
  ("", :enter),
  ("h", :play(:hold)),
  ("hold", :play(:hold)),
  ("2", :play(:burst(:small))),
  ("b 2", :play(:burst(:small))),
  ("burst 2", :play(:burst(:small))),
  ("3", :play(:burst(:medium))),
  ("b 3", :play(:burst(:medium))),
  ("burst 3", :play(:burst(:medium))),
  ("5", :play(:burst(:large))),
  ("b 5", :play(:burst(:large))),
  ("burst 5", :play(:burst(:large))),
  ("f", :forecast),
  ("forecast", :forecast),
  ("?", :help),
  ("help", :help),
  ("quit", :quit),
]

// A line is a command only if it's one of those, but for capitals, spaces and tabs.
fn meaning(line: [u8]) -> Command? {
  var tidy = List<u8>(), has_gap = false
  for byte in line {
    if byte is ' ' | '\t' {
      has_gap = not tidy.is_empty()
    } else {
      if has_gap { tidy.push(' ') }
      tidy.push(if byte is 'A'..='Z' { byte - 'A' + 'a' } else { byte })
      has_gap = false
    }
  }

  commands.first_where(((spelling, _)) => spelling.bytes == tidy)?.1
}

fn misread(lines: [List<u8>]) -> List<List<u8>> {
  lines.filter(line => parse(line) != meaning(line))
}

test "one key too many, too few or wrong in a command is refused, unless that spells a command" {
  var lines = List<List<u8>>()
  for (spelling, _) in commands {
    for at in 0..=spelling.size {
      for dropped in 0..=min(1, spelling.size - at) {
        (start, end) = (spelling.bytes[..at], spelling.bytes[at + dropped..])
        lines.push(concat([start, end]))
        for key in 0..256 { lines.push(concat([start, [u8(key)], end])) }
      }
    }
  }

  expect misread(lines) == []
}

test "two commands on one line are refused" {
  spellings = commands.map(command => command.0)
  lines = spellings.flat_map(first => spellings.map(second => concat([first, " ", second])))
  expect misread(lines) == []
}

test "any line at all means just what it spells" (line: List<u8>) {
  expect parse(line) == meaning(line)
}

// The help as one line, so that a test doesn't depend on where its lines break.
fn help_says(words: Str) -> Bool { help.replace("\n", " ").contains(words) }

expect help_says(`a "Not counted yet" line`)
expect help_says("Enter doesn't hold on Monday")

expect help_says(
  "The hunches allow for whims, so a strong clue is usually surer than the odds show."
)

test "the help promises no more about a doubted tree than is so" {
  expect help_says("Nobody reads a doubted tree's move itself")
  expect help_says("its seeds can change what a believed tree's move means, and so your odds")
  expect not help_says("nor your odds")
}
