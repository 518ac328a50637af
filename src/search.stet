// Finds the cheapest or the dearest set of lines that can be taken together.
//
// An accessory's alternatives may hang on different main items, so choices can't be made one by
// one. This searches them, and splits the lines into clusters that don't affect each other, which
// keeps the search short for the quotes that people write.
import graph { UnionFind }

// A line that can still be ordered. In a list of them, a main item comes before its accessories.
pub data Prospect {
  id: Size,
  choice: Size,  // The id of its group's first line, or its own if it has no group.
  main: Size?,   // The id of its main item, unless that has been ordered or taken.
  is_optional: Bool,
  least: Int,  // What it adds if it's taken, for each goal.
  most: Int,
}

pub type Goal = lowest | highest

// Returns none if it would take more than `max_steps`.
pub fn best(goal: Goal, prospects: [Prospect], max_steps: Int) -> Int? {
  var search = Search { goal, steps_left: max_steps }
  search.best(prospects)
}

type Search { goal: Goal, steps_left: Int }

// Returns none if the steps run out.
// allow(may-not-terminate): each level takes at least one line, and an offer has at most 500.
fn Search.best(edit self, prospects: [Prospect]) -> Int? {
  var total = 0
  for _, cluster in clusters_of(prospects) { total += try @best_in_cluster(cluster) }
  total
}

fn Search.best_in_cluster(edit self, cluster: [Prospect]) -> Int? {
  choice = @next_choice(cluster) else return 0

  var values = List<Int>()
  for alternative in cluster {
    if alternative.choice != choice { continue }
    @steps_left -= cluster.size
    if @steps_left < 0 { return none }

    taken = with_main_items(alternative, cluster)
    value = taken.sum(each => if @goal is :lowest { each.least } else { each.most })
    values.push(value + try @best(left_after(taken, cluster)))
  }

  if @goal is :lowest { values.min() } else { values.max() }
}

// Returns a choice from which the best answer takes something. For the lowest, that's one that can
// be made now and isn't optional. For the highest it's any that can be made now, since no price is
// negative. A lone line goes first, as it needs no search, and then the choice with the most
// alternatives, as it's likeliest to split the cluster.
fn Search.next_choice(self, cluster: [Prospect]) -> Size? {
  var sizes = Map<Size, Int>()
  for each in cluster { sizes.increment(each.choice) }

  due = cluster.filter(each => each.main is none and (@goal is :highest or not each.is_optional))
  due.max_by(each => (sizes[each.choice] == 1, sizes[each.choice]))?.choice
}

// Lines are in one cluster if they're alternatives, or if one is the other's main item.
fn clusters_of(prospects: [Prospect]) -> Map<Size, List<Prospect>> {
  var linked = UnionFind()
  for each in prospects {
    _ = linked.union(each.id, each.choice)
    if each.main is some(main) { _ = linked.union(each.id, main) }
  }

  prospects.group_by(each => linked.find(each.id))
}

// Returns `wanted`, its main item, that one's main item, and so on. An Offer makes sure that no
// two of those are alternatives.
fn with_main_items(wanted: Prospect, cluster: [Prospect]) -> List<Prospect> {
  var chain: List<Prospect> = [wanted], needed = wanted.main
  for _, each in reverse cluster {
    if needed == some(each.id) {
      chain.push(each)
      needed = each.main
    }
  }

  chain
}

// Leaves out the lines that are taken, their alternatives, and whatever needed those alternatives.
fn left_after(taken: [Prospect], cluster: [Prospect]) -> List<Prospect> {
  taken_ids = Set.of(taken.map(each => each.id))
  decided = Set.of(taken.map(each => each.choice))

  var left = List<Prospect>(), excluded = Set<Size>()
  for each in cluster {
    if taken_ids.has(each.id) { continue }
    if decided.has(each.choice) or (each.main is some(main) and excluded.has(main)) {
      excluded.add(each.id)
    } else if each.main is some(main) and taken_ids.has(main) {
      left.push(Prospect { ..each, main: none })
    } else {
      left.push(each)
    }
  }

  left
}
