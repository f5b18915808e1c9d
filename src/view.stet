// What one tree knows, and what it can work out from that. A view has no card but its tree's own.
import ./board { Board }
import ./hunches { Hunches }
import ./scoring
import ./seeds { Crop, Pod }
import ./trees { Tree }
import ./weather { Card }

pub data View { board: Board, tree: Tree, card: Card }

// What a tree expects of the week: its own card on the day that it has seen, and else the hunches.
pub fn View.outlook(self, hunches: Hunches) -> Hunches {
  hunches.knowing(@board.day_seen_by(@tree), @card)
}

// The seeds as the brackets on the "Scores:" line count them. Those in the air are followed down
// only if the tree has seen today's card and it rains, since any other fall would give a card away.
fn View.foreseen_crop(self) -> Crop {
  claim result.pods
    == if @board.seen_days[Int(@tree)] == @board.day and @card.rains {
      @board.crop.pods.map(pod => Pod { ..pod, place: pod.place.after(@card) })
    } else {
      @board.crop.pods
    }

  var crop = copy @board.crop
  if @board.has_seen_todays_card(@tree) and @card.rains { crop.blow(@card) }
  crop
}

// What Sunday night will pay a tree if no more pods burst, as far as this view can tell.
pub fn View.points_due(self, tree: Tree) -> Int {
  claim result == scoring.owed(@foreseen_crop(), tree)
  claim 0 <= result <= 46  // That's what the six clearings are worth.

  scoring.points(@foreseen_crop(), tree)
}

// The seeds that the points due leave out, since this view can't tell where they'll fall.
pub fn View.uncounted_pods(self) -> List<Pod> {
  claim result.sum(pod => pod.size.seeds)
    == if @board.seen_days[Int(@tree)] == @board.day and @card.rains {
      0
    } else {
      @board.crop.census().in_air
    }

  @foreseen_crop().pods.filter(pod => pod.place is :in_air(_))
}

pub proof fn points_due_never_top_what_the_map_is_worth(view: View) {
  claim view.points_due(:you)
      + view.points_due(:ceiba)
      + view.points_due(:randu)
      + view.points_due(:onyina)
    <= 46

  scoring.a_week_pays_at_most_what_the_map_is_worth(view.foreseen_crop())
}
