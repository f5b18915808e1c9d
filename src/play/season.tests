// How a season runs from week to week, and how it ends.
import server/scenarios
import /src/main { on_machine }
import ./transcripts { holds, transcript }

fn weather_in(text: Str) -> List<Text> {
  text.lines().filter(line => line.contains("day brings ")).map(line => "{line}")
}

test "each week ends with a map and scores, and the weather is the same however you play"
    with scenarios {
  on_machine(() => {
    idle = transcript(holds(31))
    eager = transcript("5\n3\n2\n\n".repeat(4))
    expect weather_in(idle).size == 28
    expect weather_in(eager) == weather_in(idle)
    expect idle.count("You hold.") == 28 and eager.count("You hold.") == 0
    for text in [idle, eager] {
      endings = text.split_text("======== End of week ").list()[1..]
      expect endings.size == 4
      for ending in endings {
        shown = ending.cut_text("======== Week").0
        expect shown.contains("- N -") and shown.contains("Score  Week")
      }

      expect text.contains(" the season with ")
      expect text.lines().all(line => line.size <= 80)
    }
  })
}
