// What one tree knows, and what it can work out from that. A view has no card but its tree's own.
import ./board { Board }
import ./forecast { Forecast }
import ./scoring
import ./seeds { Crop, Pod }
import ./trees { Tree }
import ./weather { Card }

pub data View { board: Board, tree: Tree, card: Card }

// What a tree expects of the week: its own card on the day that it has seen, and else the hunches.
pub fn View.outlook(self, hunches: Forecast) -> Forecast {
  hunches.knowing(@board.day_seen_by(@tree), @card)
}

// The seeds, as far ahead as a tree can follow them: through today's gust, if it has seen the card.
fn View.foreseen_crop(self) -> Crop {
  claim result.pods
    == if @board.seen_days[Int(@tree)] == @board.day {
      @board.crop.pods.map(pod => Pod { ..pod, place: pod.place.after(@card) })
    } else {
      @board.crop.pods
    }

  var crop = copy @board.crop
  if @board.day == @board.day_seen_by(@tree) { crop.blow(@card) }
  crop
}

// What Sunday night will pay a tree if no more pods burst, as far as this view can tell. Seeds in
// the air count only if its own card drops them today, since any other fall would give a card away.
pub fn View.points_due(self, tree: Tree) -> Int {
  claim result == scoring.owed(@foreseen_crop(), tree)
  claim 0 <= result <= 46

  scoring.points(@foreseen_crop(), tree)
}

// The seeds that the points due leave out: all that are in the air, unless a tree's own card has
// rain today.
pub fn View.uncounted_pods(self) -> List<Pod> {
  claim result.sum(pod => pod.size.seeds)
    == if @board.seen_days[Int(@tree)] == @board.day and @card.rains {
      0
    } else {
      @board.crop.census().in_air
    }

  if @board.day == @board.day_seen_by(@tree) and @card.rains { return [] }
  @board.crop.pods.filter(pod => pod.place is :in_air(_))
}

pub proof fn points_due_never_top_what_the_map_is_worth(view: View) {
  claim view.points_due(:you)
      + view.points_due(:ceiba)
      + view.points_due(:randu)
      + view.points_due(:onyina)
    <= 46

  scoring.a_week_pays_at_most_what_the_map_is_worth(view.foreseen_crop())
}
