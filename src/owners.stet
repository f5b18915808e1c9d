// Says whose seeds some pods hold, for the "Not counted yet" line and for each cloud in a gust.
import ./seeds { Pod }
import ./trees { Tree }

fn seeds_owned_by(pods: [Pod], tree: Tree) -> Size {
  pods.sum(pod => if pod.tree == tree { pod.size.seeds } else { 0 })
}

fn owner_entry(tree: Tree, count: Size) -> Text {
  // `owners` needs both bounds, since one of its counts may have three digits and the rest two.
  claim if count < 100 { result.size <= tree.title.size + " 10".size }
  claim if count < 1000 { result.size <= tree.title.size + " 100".size }

  "{tree.title} {count}"
}

// Such as "You 2, Randu 5".
pub fn owners(pods: [Pod]) -> Text {
  // There are 160 seeds, so at most one tree has 100 of them, and no list is longer than this one.
  // The "Not counted yet" line relies on that to fit in 80 columns.
  claim if pods.sum(pod => pod.size.seeds) <= seeds.total_seeds {
    result.size <= "You 100, Ceiba 10, Randu 10, Onyina 10".size
  }

  // The four counts add up to the total, which is how the prover sees that two can't reach 100.
  prove seeds_owned_by(pods, :you)
      + seeds_owned_by(pods, :ceiba)
      + seeds_owned_by(pods, :randu)
      + seeds_owned_by(pods, :onyina)
    == pods.sum(pod => pod.size.seeds)
  var entries = List<Text>()
  for tree in Tree.all {
    count = seeds_owned_by(pods, tree)
    if count > 0 { entries.push(owner_entry(tree, count)) }
  }

  entries.join(", ")
}
