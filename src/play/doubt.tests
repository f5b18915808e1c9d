// How a bluff is called, and what follows from being doubted.
import server/scenarios
import /src/main { on_machine }
import ./transcripts { is_move, last_names, last_odds, monday_prompt, transcript, week_prompt }

const you_bluffed = "  You were bluffing, and are doubted.\n"
const rivals_doubt = "The rivals doubt you, and read nothing into it.\n"
const onyina_bluffed = "  Onyina was bluffing, and is doubted.\n"

// ---- Calling a bluff ----

test "your bluff is called after the gust, though a rival has fallen for it" with scenarios {
  on_machine(() => {
    text = transcript("2\n", seed: 290)
    expect text.contains("Their odds that today reaches a clearing: 43% -> 56%.\n")
    expect text.contains("Randu follows with a pod of 5.\n")
    expect text.contains(
      "  7 seeds fall in the forest (You 2, Randu 5).\n{you_bluffed}\n-- Tuesday"
    )
    expect text.contains("\nYou?     [2]")
  })
}

test "a rival's bluff doesn't show until the card is turned over" with scenarios {
  on_machine(() => {
    monday = transcript("", seed: 71)
    expect monday.contains("Onyina, who has seen today's card, bursts a pod of 2.")
    expect last_names(monday) == "You Ceiba Randu Onyina"

    tuesday = transcript("h\n", seed: 71)
    expect tuesday.contains("{onyina_bluffed}\n-- Tuesday")
    expect last_names(tuesday) == "You Ceiba Randu Onyina?"
  })
}

test "a burst into the forest is a bluff only if holding would have wasted no pod" with scenarios {
  on_machine(() => {
    forced = transcript("{"h\n".repeat(5)}2\n", seed: 25)
    expect forced.contains("\nSunday: burst 3 or 5") and not forced.contains(you_bluffed)
    expect last_names(forced).starts_with("You ")
    expect transcript("2\n3\nh\nh\nh\n5\n", seed: 25).contains("{you_bluffed}\n-- Sunday")
  })
}

test "a bluff is called even when you're doubted already" with scenarios {
  on_machine(() => {
    second_week = transcript("2\n3\n5\n\nh\n2\n", seed: 104).cut_text("Week 2 of 4").1 else ""
    tuesday = second_week.cut_text("-- Tuesday").1 else ""
    expect tuesday.contains(" a pod of 2.\n{rivals_doubt}")
    expect tuesday.contains("{you_bluffed}\n-- Wednesday")
  })
}

test "the closing calendar marks each tree that's doubted" with scenarios {
  on_machine(() => {
    text = transcript("2\n3\n5\n", seed: 104)
    expect text.contains("{you_bluffed}\n-- Tuesday")
      and text.contains("{onyina_bluffed}\n-- Thursday")
    expect text.contains(week_prompt) and last_names(text) == "You? Ceiba Randu Onyina?"
  })
}

test "a doubted tree has a ? in the calendar, but not in the two lines above it" with scenarios {
  on_machine(() => {
    saturday = transcript("h\n".repeat(5), seed: 0).cut_text("-- Saturday --").1 else ""
    expect last_names(saturday) == "You Ceiba Randu Onyina?"
    expect saturday.contains("""
      Scores: You 0 (+0), Ceiba 0 (+12), Randu 0 (+8), Onyina 0 (+0)
      Not counted yet: 10 seeds in the air (Randu 5, Onyina 5).
      """)
  })
}

// ---- While a tree is doubted ----

test "nobody follows you while you're doubted, and the truth gets you believed again"
    with scenarios {
  on_machine(() => {
    text = transcript("2\n3\n5\n\n5\n", seed: 290)
    second_week = text.cut_text("Week 2 of 4").1 else ""
    expect second_week.contains("""
      {monday_prompt}You burst a pod of 5.
      {rivals_doubt}Ceiba holds.
      Randu holds.
      Onyina holds.
      Monday brings
      """)
    expect second_week.contains("""
        5 seeds fall in the Ford (You 5).
        You told the truth, and are believed again.

      -- Tuesday
      """)
    expect last_names(second_week).starts_with("You ")
  })
}

test "your odds ignore a doubted rival's burst, and a dry day leaves it doubted" with scenarios {
  on_machine(() => {
    first_week = "{"h\n".repeat(7)}\n"
    monday = transcript(first_week, seed: 71).cut_text("Week 2 of 4").1 else ""
    expect monday.contains("Onyina, who has seen today's card, bursts a pod of 2.")
    expect last_odds(monday) == "5% 6% 8% 8% 8% 7% 42% 17%"

    tuesday = transcript("{first_week}h\n", seed: 71).cut_text("Week 2 of 4").1 else ""
    expect tuesday.contains("and no rain.\n") and tuesday.contains("-- Tuesday")
    expect not tuesday.contains("doubted") and not tuesday.contains("believed")
    expect last_names(tuesday).ends_with(" Onyina?")
  })
}

test "a doubted tree's seeds can change what a rival's move means, and so your odds"
    with scenarios {
  on_machine(() => {
    var rival_moves = List<List<Text>>()
    for (tuesday, ford) in [("h", "6%"), ("5", "24%")] {
      text = transcript("2\n{tuesday}\nf\n", seed: 1957)
      expect text.contains("{you_bluffed}\n-- Tuesday")
      row = text.lines().first_where(line => line.starts_with("Wednesday  ")) else ""
      expect row.words().get(6) == ford
      moves = text.lines().filter(line => is_move(line) and not line.starts_with("You "))
      rival_moves.push(moves.map(line => line.replace("follows with", "bursts")))
    }

    expect rival_moves[0] == rival_moves[1]
  })
}
