// What the rivals and your odds make of the moves of trees that are believed.
import server/scenarios
import /src/main { on_machine }
import ./transcripts { holds, last_odds, transcript }

test "you're told how the rivals read your move, on the day that you've seen and no other"
    with scenarios {
  on_machine(() => {
    text = transcript("h\n\n5\n\n3\n\n\n")
    expect text.count("The rivals are watching.") == 1
    expect text.contains("""
      Friday: burst 2 or 3, or hold (h)?
      You burst a pod of 3.
      The rivals are watching. Their odds that today reaches a clearing: 39% -> 60%.
      Ceiba follows with a pod of 5.
      """)
  })
}

test "your odds fall when a rival holds on its own day, and rise when one bursts" with scenarios {
  on_machine(() => {
    tuesday = transcript("h\n")
    expect tuesday.contains("Ceiba, who has seen today's card, holds.")
    expect last_odds(tuesday) == "1% 2% 3% 4% 4% 6% 65% 13%"

    wednesday = transcript("h\nh\n")
    expect wednesday.contains("Randu, who has seen today's card, bursts a pod of 5.")
    expect last_odds(wednesday) == "3% 4% 7% 23% 8% 25% 23% 8%"
  })
}

test "f prints a forecast and the same prompt, and nothing else changes" with scenarios {
  on_machine(() => {
    prompt = "Wednesday: burst 2, 3 or 5, or hold (h)?\n"
    rows = """
      Burst on   Anthill  Burn  Camp  Delta  Estuary  Ford   Any
      Wednesday       3%    4%    7%    23%       8%   25%   70%
      Thursday        5%    2%    8%    12%      11%   12%   49%
      Friday         10%    2%    2%    16%       2%   10%   42%
      Saturday        5%    5%    8%     9%      10%    9%   45%
      Sunday           -     -   13%    13%      13%   13%   50%
      """
    clean = transcript("h\nh\n5\n")
    expect clean.count(prompt) == 1
    expect transcript("h\nh\nf\n5\n") == clean.replace(prompt, "{prompt}{rows}\n{prompt}")
  })
}

test "odds that are nearly sure aren't shown as sure, and Sunday's forecast has one row"
    with scenarios {
  on_machine(() => {
    text = transcript("{"h\n".repeat(6)}f\n", seed: 59)
    expect last_odds(text) == "- - <1% <1% <1% <1% >99% -"
    expect text.contains("""
      Burst on   Anthill  Burn  Camp  Delta  Estuary  Ford   Any
      Sunday           -     -   <1%    <1%      <1%   <1%   <1%
      Sunday: burst
      """)
  })
}

// Each week has Ceiba's, Randu's and Onyina's rows of its closing calendar, without their spaces.
test "in a season with no bluff, the rivals make just these moves" with scenarios {
  on_machine(() => {
    text = transcript(holds(31), seed: 2)
    expect not text.contains(" bluffing")
    weeks = text.split_text("======== End of week ").list()[1..].map(ending => {
      ending.lines()[4..7].map(row => row.words().list()[1..].join("")).join(" ")
    })

    expect weeks == [
      "---5[-]23 -5---2[3] -2[5]---3",
      "--2[-]-53 -[3]5---2 -5--2[3]-",
      "--3[5]--2 32--[-]-5 5---2[-]3",
      "-5--32[-] [-]---352 -2-[-]-53",
    ]
  })
}
