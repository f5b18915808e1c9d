// The "Scores:" line on your turn, and the "Not counted yet" line under it.
import server/scenarios
import /src/main { on_machine }
import ./transcripts { farewell, last_names, transcript, week_prompt }

// ---- The "Scores:" line ----

fn scores_in(text: Str) -> List<Text> {
  text.lines().filter(line => line.starts_with("Scores:")).map(line => "{line}")
}

test "the scores come straight under the count of seeds, and start at 0" with scenarios {
  on_machine(() => {
    expect transcript("").contains("""
      Seeds: 160 in pods + 0 in the air + 0 on the ground + 0 off the map = 160
      Scores: You 0 (+0), Ceiba 0 (+0), Randu 0 (+0), Onyina 0 (+0)

               Mon      Tue
      """)
  })
}

test "the scores come once a turn, and not after a forecast, help or a mistake" with scenarios {
  on_machine(() => {
    shown = scores_in(transcript("h\nh\n5\nh\n"))
    expect shown.size == 5
    expect shown[4] == "Scores: You 0 (+6), Ceiba 0 (+0), Randu 0 (+6), Onyina 0 (+4)"
    expect scores_in(transcript("h\nh\n5\nh\nf\nhelp\nx\n")) == shown
  })
}

test "there's no line of scores once your pods are gone, or at the end of a week" with scenarios {
  on_machine(() => {
    rest = transcript("5\n3\n2\n").cut_text("-- Thursday --").1 else ""
    expect scores_in(rest).is_empty()
    expect rest.ends_with("""
      Seeds: 120 in pods + 0 in the air + 40 on the ground + 0 off the map = 160

             Score  Week
      Randu     11   +11  Anthill 5 (tied), Burn 6 (tied)
      Ceiba      9    +9  Anthill 5 (tied), Camp 4
      You        8    +8  Estuary 8
      Onyina     6    +6  Burn 6 (tied)

      {week_prompt}{farewell}
      """)
  })
}

test "the scores carry on from week to week, and Sunday pays what was in the brackets"
    with scenarios {
  on_machine(() => {
    to_monday = "2\n3\n5\n\n"
    monday = transcript(to_monday, seed: 290)
    expect last_names(monday).starts_with("You? ")
    expect scores_in(monday).last()
      == "Scores: You 0 (+0), Ceiba 15 (+15), Randu 5 (+5), Onyina 8 (+8)"

    to_sunday = "{to_monday}5\n{"h\n".repeat(5)}"
    expect scores_in(transcript(to_sunday, seed: 290)).last()
      == "Scores: You 0 (+6), Ceiba 15 (+21), Randu 5 (+5), Onyina 8 (+14)"

    lines = transcript("{to_sunday}h\n", seed: 290).lines()
    top = lines.find_last("       Score  Week") else panic("a week has ended")
    expect lines[top + 1..top + 5].map(row => row.words().list()[..3].join(" "))
      == ["Ceiba 36 +21", "Onyina 22 +14", "Randu 10 +5", "You 6 +6"]

    expect scores_in(transcript("{to_sunday}h\n\nh\nh\n", seed: 290)).last()
      == "Scores: You 6 (+6), Ceiba 36 (+17), Randu 10 (+5), Onyina 22 (+18)"
  })
}

test "the brackets share a tied clearing, rounded down" with scenarios {
  on_machine(() => {
    expect scores_in(transcript("h\n3\nh\nh\n5\nh\n", seed: 29))[6..]
      == ["Scores: You 0 (+2), Ceiba 0 (+2), Randu 0 (+4), Onyina 0 (+2)"]
  })
}

test "the brackets leave out seeds in the air that a card you haven't seen will drop"
    with scenarios {
  on_machine(() => {
    expect transcript("h\nh\n5\n").contains("""
      Seeds: 145 in pods + 15 in the air + 0 on the ground + 0 off the map = 160
      Scores: You 0 (+0), Ceiba 0 (+0), Randu 0 (+0), Onyina 0 (+0)
      """)
  })
}

test "the brackets count seeds in the air that your own card will drop today" with scenarios {
  on_machine(() => {
    text = transcript("h\n".repeat(5), seed: 40)
    expect text.contains("You see Saturday's card: a gust 2 squares south, then rain.")
    expect text.contains("""
      Seeds: 149 in pods + 11 in the air + 0 on the ground + 0 off the map = 160
      Scores: You 0 (+0), Ceiba 0 (+0), Randu 0 (+6), Onyina 0 (+4)
      """)
  })
}

// ---- The "Not counted yet" line ----

// For each of your turns, the line that comes straight under the scores.
fn lines_under_scores(text: Str) -> List<Text> {
  text.split_text("\nScores: ").list()[1..].map(rest => "{rest.lines()[1]}")
}

test "nothing is said to be left out when no seed is in the air" with scenarios {
  on_machine(() => {
    expect lines_under_scores(transcript("h\nh\n5\nh\n")) == [
      "",
      "",
      "Not counted yet: 5 seeds in the air (Randu 5).",
      "Not counted yet: 15 seeds in the air (You 5, Randu 5, Onyina 5).",
      "",
    ]
  })
}

test "seeds in the air aren't counted yet, until the day that your own card drops them"
    with scenarios {
  on_machine(() => {
    text = transcript("h\n".repeat(5), seed: 40)
    expect lines_under_scores(text)[4..]
      == ["Not counted yet: 11 seeds in the air (Ceiba 2, Randu 7, Onyina 2).", ""]
  })
}

test "a dry card of your own leaves seeds uncounted, which is said once a turn" with scenarios {
  on_machine(() => {
    line = "Not counted yet: 12 seeds in the air (Ceiba 7, Randu 5)."
    text = transcript("{"h\n".repeat(5)}f\nhelp\nx\n", seed: 11)
    expect text.contains("You see Saturday's card: ") and lines_under_scores(text)[5..] == [line]
    expect (text.cut_text("-- Saturday --").1 else "").count("Not counted yet:") == 1
  })
}

test "seeds that your own dry card will blow off the map aren't counted yet either" with scenarios {
  on_machine(() => {
    text = transcript("h\n".repeat(6), seed: 97)
    expect text.contains("You see Saturday's card: a gust 2 squares east, and no rain.")
    expect lines_under_scores(text)[5] == "Not counted yet: 3 seeds in the air (Ceiba 3)."
    expect text.contains("""
      Saturday brings a gust 2 squares east, and no rain.
        3 seeds blow off the map (Ceiba 3).
      """)
  })
}

test "brackets that show you winning a season that you then lose say what they leave out"
    with scenarios {
  on_machine(() => {
    weeks = ["h\n2\nh\n5\nh\n3\n", "2\n5\n3\n", "h\n5\n2\n3\n", "h\nh\n5\n2\nh\nh\nh\n"]
    text = transcript(weeks.join("\n"), seed: 438)
    scores = "Scores: You 18 (+9), Ceiba 18 (+3), Randu 16 (+0), Onyina 8 (+18)"
    expect scores_in(text).last_items(2) == [scores, scores]
    for left_out in [
      "Not counted yet: 7 seeds in the air (You 2, Onyina 5).",
      "Not counted yet: 5 seeds in the air (Ceiba 3, Randu 2).",
    ] {
      expect text.contains("\n{scores}\n{left_out}\n\n         Mon      Tue")
    }

    expect text.contains("\nCeiba wins the season with 27 points.\n")
  })
}
