// The lowest and highest value that can still be ordered from a quote.
//
// An accessory's alternatives may hang on different main items, so choices can't be made one by
// one. This searches them, and splits the lines into clusters that don't affect each other, which
// keeps the search short for the quotes that people write.
import graph { UnionFind }
import ./quote { Quote }
import ./standing

// `lowest` is the cheapest way to finish the quote, after which only optional lines can be ordered.
// `highest` is the dearest. If `is_exact` is false, they're only bounds on those.
pub data Outlook { lowest: Int, highest: Int, is_exact: Bool = true }

// Some quotes are as hard as any puzzle, so a search has to end somewhere. If each group's
// alternatives share their main item, it takes at most the square of the number of lines.
const default_steps = 500_000

// Returns none if nothing more can be ordered. A waiting acceptance isn't an order yet, so its
// lines count like any others.
pub fn of(quote: Quote, max_steps: Int = default_steps) -> Outlook? {
  prospects = prospects_of(quote)
  if quote.is_closed or prospects.is_empty() { return none }

  var low = Search { goal: :lowest, steps_left: max_steps }
  var high = Search { goal: :highest, steps_left: max_steps }
  if low.best(prospects) is some(lowest) and high.best(prospects) is some(highest) {
    return Outlook { lowest, highest }
  }

  // This ignores the main items, but still counts only one alternative from each group.
  dearest = prospects.group_by(each => each.choice).map((_, rivals) => {
    rivals.map(each => each.most).max() else panic("a group has a line")
  })

  Outlook { lowest: 0, highest: dearest.sum(), is_exact: false }
}

// A line that can still be ordered. In a list of them, a main item comes before its accessories.
data Prospect {
  id: Size,
  choice: Size,  // The id of its group's first line, or its own if it has no group.
  main: Size?,   // The id of its main item, unless that has been ordered or taken.
  is_optional: Bool,
  least: Int,  // What it adds if it's taken, for each goal.
  most: Int,
}

fn prospects_of(quote: Quote) -> List<Prospect> {
  standings = standing.of_lines(quote)
  var prospects = List<Prospect>(), ids = Map<Text, Size>(), choices = Map<Text, Size>()
  for key, line in quote.offer.lines {
    if standings[key] is :ordered | :excluded { continue }

    (id, ordered) = (prospects.size, quote.ledger.ordered(key))
    ids[key] = id
    prospects.push(Prospect {
      id,
      choice: if line.group is some(group) { choices.get_or_insert(group, id) } else { id },
      main: if standings[key] is :needs_main_item {
        line.requires.map(main => ids[main])
      } else {
        none
      },
      is_optional: line.optional,
      least: if line.optional { line.least_for_any(ordered) } else { line.least_for_rest(ordered) },
      most: line.most_for_rest(ordered),
    })
  }

  prospects
}

type Goal = lowest | highest
type Search { goal: Goal, steps_left: Int }

// Returns none if the steps run out.
// allow(may-not-terminate): each level takes at least one line, and an offer has at most 500.
fn Search.best(edit self, prospects: [Prospect]) -> Int? {
  var total = 0
  for _, cluster in clusters_of(prospects) { total += try @best_in_cluster(cluster) }
  total
}

fn Search.best_in_cluster(edit self, cluster: [Prospect]) -> Int? {
  choice = @next_choice(cluster) else return 0

  var values = List<Int>()
  for alternative in cluster {
    if alternative.choice != choice { continue }
    @steps_left -= cluster.size
    if @steps_left < 0 { return none }

    taken = with_main_items(alternative, cluster)
    value = taken.sum(each => if @goal is :lowest { each.least } else { each.most })
    values.push(value + try @best(left_after(taken, cluster)))
  }

  if @goal is :lowest { values.min() } else { values.max() }
}

// Returns a choice from which the best answer takes something. For the lowest, that's one that can
// be made now and isn't optional. For the highest it's any that can be made now, since no price is
// negative. A lone line goes first, as it needs no search, and then the choice with the most
// alternatives, as it's likeliest to split the cluster.
fn Search.next_choice(self, cluster: [Prospect]) -> Size? {
  var sizes = Map<Size, Int>()
  for each in cluster { sizes.increment(each.choice) }

  due = cluster.filter(each => each.main is none and (@goal is :highest or not each.is_optional))
  due.max_by(each => (sizes[each.choice] == 1, sizes[each.choice]))?.choice
}

// Lines are in one cluster if they're alternatives, or if one is the other's main item.
fn clusters_of(prospects: [Prospect]) -> Map<Size, List<Prospect>> {
  var linked = UnionFind()
  for each in prospects {
    _ = linked.union(each.id, each.choice)
    if each.main is some(main) { _ = linked.union(each.id, main) }
  }

  prospects.group_by(each => linked.find(each.id))
}

// Returns `wanted`, its main item, that one's main item, and so on. An Offer makes sure that no
// two of those are alternatives.
fn with_main_items(wanted: Prospect, cluster: [Prospect]) -> List<Prospect> {
  var chain: List<Prospect> = [wanted], needed = wanted.main
  for _, each in reverse cluster {
    if needed == some(each.id) {
      chain.push(each)
      needed = each.main
    }
  }

  chain
}

// Leaves out the lines that are taken, their alternatives, and whatever needed those alternatives.
fn left_after(taken: [Prospect], cluster: [Prospect]) -> List<Prospect> {
  taken_ids = Set.of(taken.map(each => each.id))
  decided = Set.of(taken.map(each => each.choice))

  var left = List<Prospect>(), excluded = Set<Size>()
  for each in cluster {
    if taken_ids.has(each.id) { continue }
    if decided.has(each.choice) or (each.main is some(main) and excluded.has(main)) {
      excluded.add(each.id)
    } else if each.main is some(main) and taken_ids.has(main) {
      left.push(Prospect { ..each, main: none })
    } else {
      left.push(each)
    }
  }

  left
}
