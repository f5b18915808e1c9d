// How a season runs from week to week, where its seeds are said to go, and how it ends.
import server/scenarios
import /src/main { on_machine }
import ./transcripts { holds, transcript }

// You burst your pods on each week's first three days, largest first.
const eager_season = "5\n3\n2\n\n".repeat(4)

fn weather_in(text: Str) -> List<Text> {
  text.lines().filter(line => line.contains("day brings ")).map(line => "{line}")
}

test "each week ends with a map and scores, and the weather is the same however you play"
    with scenarios {
  on_machine(() => {
    idle = transcript(holds(31))
    eager = transcript(eager_season)
    expect weather_in(idle).size == 28
    expect weather_in(eager) == weather_in(idle)
    expect idle.count("You hold.") == 28 and eager.count("You hold.") == 0
    for text in [idle, eager] {
      endings = text.split_text("======== End of week ").list()[1..]
      expect endings.size == 4
      for ending in endings {
        shown = ending.cut_text("======== Week").0
        expect shown.contains("- N -") and shown.contains("Score  Week")
      }

      expect text.contains(" the season with ")
      expect text.lines().all(line => line.size <= 80)
    }
  })
}

test "seeds drift over the grove and fall in it, where they pay nothing" with scenarios {
  on_machine(() => {
    text = transcript("h\n".repeat(7), seed: 11)
    expect text.contains("""
      Thursday brings a gust 2 squares west, and no rain.
        7 seeds drift over the grove (Ceiba 2, Randu 5).
      """)
    expect text.contains("""
      Sunday brings a gust 1 square south, then rain.
        12 seeds fall in the grove (Ceiba 7, Randu 5).
      """)
    expect text.contains("""
             Score  Week
      Ceiba      2    +2  Ford 2 (tied)
      Randu      2    +2  Ford 2 (tied)
      Onyina     2    +2  Ford 2 (tied)
      You        0    +0

      """)
  })
}

test "two clouds that fall on different squares of a clearing each get a line" with scenarios {
  on_machine(() => {
    expect transcript("5\n3\n2\n").contains("""
        3 seeds fall in the Anthill (Ceiba 3).
        3 seeds fall in the Anthill (Randu 3).

      ======== End of week 1
      """)
  })
}

test "the top score wins the season, and trees that tie for it share it" with scenarios {
  on_machine(() => {
    expect transcript(eager_season, seed: 2).contains("\nYou win the season with 70 points.\n")
    expect transcript(eager_season, seed: 141).contains("""
             Score  Week
      You       46   +15  Burn 12, Ford 3 (tied)
      Ceiba     46   +16  Camp 2 (tied), Delta 6, Estuary 8
      Randu     16    +2  Camp 2 (tied)
      Onyina    16    +3  Ford 3 (tied)

      You and Ceiba share the season with 46 points.
      """)
  })
}

const readme: [u8] = embed "../../README.md"

test "the example in README.md runs as it's shown" with scenarios {
  on_machine(() => {
    command = `printf 'h\nh\n5\nh\nf\n3\n' | tmp/main --seed 3 | `
    below = readme.utf8()?.cut_text(command).1 else panic("it gives the command")
    shown = below.split_text("```\n").list()[1]
    expect transcript("h\nh\n5\nh\nf\n3\n").contains("\n\n{shown}\n-- Saturday --")
  })
}
