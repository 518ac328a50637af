// Finds the cheapest or the dearest set of lines that can be taken together.
//
// An accessory's alternatives may hang on different main items, so choices can't be made one by
// one. This searches them, and splits the lines into clusters that don't affect each other, which
// keeps the search short for the quotes that people write.
part proofs/search

import graph { UnionFind }

// A line that can still be ordered.
pub data Prospect {
  id: Size,
  choice: Size,  // The id of its group's first line, or its own if it has no group.
  main: Size?,   // The id of its main item, unless that has been ordered or taken.
  is_optional: Bool,
  least: Size,  // What it adds if it's taken, for each goal.
  most: Size,
}

pub type Goal = lowest | highest

// Returns none if it would take more than `max_steps`.
pub fn best(goal: Goal, prospects: [Prospect], max_steps: Int) -> Int? {
  proved require are_in_order(prospects)
  claim if result is some(value) {
    is_reached(goal, prospects, value) and is_unbeaten(goal, prospects, value)
  }

  var search = Search { goal, steps_left: max_steps }
  search.best(prospects)
}

// ## Terms for claims

// The ids of the prospects that are taken.
pub type Picks = SpecSet<Size>

// The ids rise, and each main item is there, before its accessories.
pub spec fn are_in_order(prospects: [Prospect]) -> Bool {
  (every later in 0..prospects.size {
    every earlier in 0..later { prospects[earlier].id < prospects[later].id }
  })
    and every each in prospects {
      if each.main is some(main) { main < each.id and has_id(prospects, main) }
    }
}

pub spec fn has_id(prospects: [Prospect], id: Size) -> Bool {
  any each in prospects { each.id == id }
}

// Whether each one that's picked has its main item, and none of its alternatives.
pub spec fn go_together(prospects: [Prospect], picks: Picks) -> Bool {
  every each in prospects {
    if picks.has(each.id) {
      (if each.main is some(main) { picks.has(main) }) and every other in prospects {
        if picks.has(other.id) and other.choice == each.choice { other.id == each.id }
      }
    }
  }
}

// Whether each choice has been made, if it can be and isn't optional.
pub spec fn leave_nothing_due(prospects: [Prospect], picks: Picks) -> Bool {
  every each in prospects {
    if not each.is_optional and (if each.main is some(main) { picks.has(main) }) {
      decide(prospects, picks, each.choice)
    }
  }
}

pub spec fn decide(prospects: [Prospect], picks: Picks, choice: Size) -> Bool {
  any each in prospects { each.choice == choice and picks.has(each.id) }
}

pub spec fn qualify(goal: Goal, prospects: [Prospect], picks: Picks) -> Bool {
  go_together(prospects, picks) and (goal is :highest or leave_nothing_due(prospects, picks))
}

pub spec fn value_of(goal: Goal, prospects: [Prospect], picks: Picks) -> Int {
  prospects.sum(each => if not picks.has(each.id) {
    0
  } else if goal is :lowest {
    each.least
  } else {
    each.most
  })
}

pub spec fn is_as_good(goal: Goal, value: Int, other: Int) -> Bool {
  if goal is :lowest { value <= other } else { value >= other }
}

pub spec fn is_reached(goal: Goal, prospects: [Prospect], value: Int) -> Bool {
  opaque
  any picks: Picks {
    qualify(goal, prospects, picks) and value_of(goal, prospects, picks) == value
  }
}

pub spec fn is_unbeaten(goal: Goal, prospects: [Prospect], value: Int) -> Bool {
  opaque
  every picks: Picks {
    if qualify(goal, prospects, picks) { is_as_good(goal, value, value_of(goal, prospects, picks)) }
  }
}

// ## The search

// Different alternatives often leave the same cluster behind, so each one's value is kept.
type Search { goal: Goal, steps_left: Int, known: Map<List<Prospect>, Int> = Map() }
  claim every cluster, value in @known {
    is_reached(@goal, cluster, value) and is_unbeaten(@goal, cluster, value)
  }

// Returns none if the steps run out.
// allow(may-not-terminate): each level settles at least one line, and an offer has at most 500.
fn Search.best(edit self, prospects: [Prospect]) -> Int? {
  proved require are_in_order(prospects)
  claim @goal == old @goal
  claim if result is some(value) {
    is_reached(@goal, prospects, value) and is_unbeaten(@goal, prospects, value)
  }

  labels = cluster_labels(prospects)
  clusters = prospects.group_by(each => labels[each.id])
  var total = 0
  spec var done = SpecSet<Size>()
  proof nothing_is_due(@goal, labeled(prospects, labels, done))
  for label, cluster in clusters {
    invariant @goal == old @goal
    invariant every each: Size {
      done.has(each) == (clusters.has(each) and not _rest.has(each))
    }

    invariant is_reached(@goal, labeled(prospects, labels, done), total)
    invariant is_unbeaten(@goal, labeled(prospects, labels, done), total)

    prove cluster == labeled(prospects, labels, SpecSet<Size>().with_key(label))
    proof cluster_is_in_order(prospects, labels, SpecSet<Size>().with_key(label))
    value = try @best_in_cluster(cluster)
    proof clusters_add_up(@goal, prospects, labels, done, label, total, value)
    spec done = done.with_key(label)
    total += value
  }

  prove labeled(prospects, labels, done) == prospects
  total
}

fn Search.best_in_cluster(edit self, cluster: [Prospect]) -> Int? {
  proved require are_in_order(cluster)
  claim @goal == old @goal
  claim if result is some(value) {
    is_reached(@goal, cluster, value) and is_unbeaten(@goal, cluster, value)
  }

  if @known.get(cluster) is some(value) { return value }

  choice = @next_choice(cluster) else {
    proof nothing_is_due(@goal, cluster)
    return 0
  }

  var values = List<Int>()
  for at, alternative in cluster {
    // Each value is one that some picks reach.
    invariant every value in values { is_reached(@goal, cluster, value) }

    // No alternative that has been tried can do better than all of them.
    invariant every tried in cluster[..at] {
      if tried.choice == choice {
        any value in values { is_unbeaten_with(@goal, cluster, tried.id, value) }
      }
    }

    if alternative.choice != choice { continue }
    @steps_left -= cluster.size
    if @steps_left < 0 { return none }

    values.push(try @best_with(alternative, cluster))
  }

  if is_skippable(@goal, cluster, choice) {
    @steps_left -= cluster.size
    if @steps_left < 0 { return none }

    values.push(try @best_without(choice, cluster))
  }

  found = try if @goal is :lowest { values.min() } else { values.max() }
  proof one_alternative_is_best(@goal, cluster, choice, values, found)
  @known[cluster] = found
  found
}

// The best that can be done if `wanted` is taken.
fn Search.best_with(edit self, wanted: Prospect, cluster: [Prospect]) -> Int? {
  proved require are_in_order(cluster) and cluster.has(wanted)
  claim @goal == old @goal
  claim if result is some(value) {
    is_reached(@goal, cluster, value) and is_unbeaten_with(@goal, cluster, wanted.id, value)
  }

  (taken, decided) = with_main_items(wanted, cluster)
  excluded = excluded_by(taken, decided, cluster)
  spec picked = Picks.of(taken.keys())
  spec dropped = Picks.of(excluded.keys())
  spec settled = Choices.of(decided.keys())
  proof left_is_in_order(cluster, picked, settled, dropped)

  value = sum_of(@goal, cluster, taken)
  rest = try @best(left_after(taken, excluded, cluster))
  proof taking_is_reached(@goal, cluster, picked, settled, dropped, rest)
  proof taking_is_unbeaten(@goal, cluster, wanted.id, picked, settled, dropped, rest)
  value + rest
}

// The best that can be done if none of an optional choice's alternatives is taken.
fn Search.best_without(edit self, choice: Size, cluster: [Prospect]) -> Int? {
  proved require are_in_order(cluster) and is_skippable(@goal, cluster, choice)
  claim @goal == old @goal
  claim if result is some(value) {
    is_reached(@goal, cluster, value) and is_unbeaten_without(@goal, cluster, choice, value)
  }

  (taken, decided) = (Set<Size>(), Set.of([choice]))
  excluded = excluded_by(taken, decided, cluster)
  spec picked = Picks.of(taken.keys())
  spec dropped = Picks.of(excluded.keys())
  spec settled = Choices.of(decided.keys())
  proof left_is_in_order(cluster, picked, settled, dropped)

  rest = try @best(left_after(taken, excluded, cluster))
  proof taking_is_reached(@goal, cluster, picked, settled, dropped, rest)
  proof skipping_is_unbeaten(@goal, cluster, choice, picked, settled, dropped, rest)
  rest
}

// Whether the best answer might take none of the choice. No price is negative, so skipping one
// can't raise the highest.
fn is_skippable(goal: Goal, cluster: [Prospect], choice: Size) -> Bool {
  goal is :lowest and cluster.all(each => each.choice != choice or each.is_optional)
}

// Returns the choice to make next, or none if nothing is due. For the lowest, a line is due if it
// can be taken now and isn't optional. For the highest, any that can be taken now is.
fn Search.next_choice(self, cluster: [Prospect]) -> Size? {
  claim if result is some(choice) {
    is_skippable(@goal, cluster, choice)
      or any each in cluster { each.choice == choice and is_due(@goal, each) }
  }

  claim if result is none {
    every each in cluster { not is_due(@goal, each) }
  }

  due = cluster.filter(each => each.main is none and (@goal is :highest or not each.is_optional))
  if due.is_empty() { return none }
  if top_choice(cluster) is some(top)
      and (due.any(each => each.choice == top) or is_skippable(@goal, cluster, top)) {
    return top
  }

  // A lone line goes first, as it needs no search, and then the choice with the most alternatives,
  // as it's likeliest to split the cluster.
  var sizes = Map<Size, Int>()
  for each in cluster { sizes.increment(each.choice) }
  due.max_by(each => (sizes[each.choice] == 1, sizes[each.choice]))?.choice
}

// Returns the choice that the rest of the cluster hangs on, or none if some choice's alternatives
// lead up to different ones. Making it first leaves each branch below it in one of a few states,
// and those are only solved once. Making a lower one first could leave any mix of the branches.
fn top_choice(cluster: [Prospect]) -> Size? {
  var roots = Map<Size, Size>()  // For each id, the choice at the end of its chain of main items.
  var above = Map<Size, Size>()  // The same for each choice that has an accessory in it.
  for each in cluster {
    root = if each.main is some(main) { roots[main] } else { each.choice }
    roots[each.id] = root
    if each.main is not none and above.get_or_insert(each.choice, root) != root { return none }
  }

  // If choices hang on each other in a ring, this stops at one of those.
  var top = cluster[0].choice
  for _ in 0..above.size { top = above.get(top) else break }
  top
}

// Returns the label of each id's cluster. Lines are in one cluster if they're alternatives, or if
// one is the other's main item.
fn cluster_labels(prospects: [Prospect]) -> List<Size> {
  proved require are_in_order(prospects)
  claim keep_links(prospects, result)

  var linked = UnionFind()
  for at, each in prospects {
    invariant every seen in prospects[..at] {
      linked.smallest_in_set(seen.id) == linked.smallest_in_set(seen.choice)
        and if seen.main is some(main) {
          linked.smallest_in_set(seen.id) == linked.smallest_in_set(main)
        }
    }

    _ = linked.union(each.id, each.choice)
    if each.main is some(main) { _ = linked.union(each.id, main) }
  }

  // Deep in a search few ids are left, so this is much faster than `linked.labels`.
  var labels = List.filled(if prospects.last() is some(last) { last.id + 1 } else { 0 }, Size(0))
  spec whole = linked
  for at, each in prospects {
    invariant every id: Int { linked.smallest_in_set(id) == whole.smallest_in_set(id) }
    invariant every seen in prospects[..at] {
      labels.get(seen.id) == some(whole.smallest_in_set(seen.id))
    }

    labels[each.id] = linked.find(each.id)
  }

  labels
}

// Returns the ids of `wanted`, its main item, that one's main item, and so on, and their choices.
fn with_main_items(wanted: Prospect, cluster: [Prospect]) -> (Set<Size>, Set<Size>) {
  proved require are_in_order(cluster) and cluster.has(wanted)
  claim is_least_with(cluster, wanted.id, Picks.of(result.0.keys()))
  claim every choice: Size {
    result.1.has(choice) == decide(cluster, Picks.of(result.0.keys()), choice)
  }

  var taken = Set<Size>(), decided = Set<Size>(), needed: Size? = wanted.id
  for at, each in reverse cluster {
    invariant if needed is some(id) { has_id(cluster[..at], id) }
    invariant taken.has(wanted.id) or needed == some(wanted.id)
    invariant every id in taken { has_id(cluster[at..], id) }
    invariant every choice: Size {
      decided.has(choice) == any one in cluster { one.choice == choice and taken.has(one.id) }
    }

    invariant every one in cluster {
      if taken.has(one.id) {
        (if one.main is some(main) { taken.has(main) or needed == some(main) })
          and every other in cluster {
            if taken.has(other.id) and other.choice == one.choice { other.id == one.id }
          }
      }
    }

    invariant every picks: Picks {
      if go_together(cluster, picks) and picks.has(wanted.id) {
        (if needed is some(id) { picks.has(id) }) and every id in taken { picks.has(id) }
      }
    }

    if needed != some(each.id) { continue }
    if decided.has(each.choice) { panic("an offer has no line that needs its own alternative") }
    taken.add(each.id)
    decided.add(each.choice)
    needed = each.main
  }

  (taken, decided)
}

// Returns the ids of the decided choices' lines that weren't taken, and of whatever needed those.
fn excluded_by(taken: Set<Size>, decided: Set<Size>, cluster: [Prospect]) -> Set<Size> {
  proved require are_in_order(cluster)
  claim are_excluded(
    cluster,
    Picks.of(taken.keys()),
    Choices.of(decided.keys()),
    Picks.of(result.keys()),
  )

  var excluded = Set<Size>()
  for at, each in cluster {
    invariant every id in excluded { has_id(cluster[..at], id) }
    invariant every seen in cluster[..at] {
      excluded.has(seen.id)
        == (not taken.has(seen.id)
          and (decided.has(seen.choice) or (seen.main is some(main) and excluded.has(main))))
    }

    if taken.has(each.id) { continue }
    if decided.has(each.choice) or (each.main is some(main) and excluded.has(main)) {
      excluded.add(each.id)
    }
  }

  excluded
}

// Leaves out the lines that are taken or excluded, and frees the accessories of those that are
// taken.
fn left_after(taken: Set<Size>, excluded: Set<Size>, cluster: [Prospect]) -> List<Prospect> {
  claim result == left_of(cluster, Picks.of(taken.keys()), Picks.of(excluded.keys()))

  var left = List<Prospect>()
  for at, each in cluster {
    invariant left == left_of(cluster[..at], Picks.of(taken.keys()), Picks.of(excluded.keys()))

    if taken.has(each.id) or excluded.has(each.id) { continue }
    left.push(
      if each.main is some(main) and taken.has(main) {
        Prospect { ..each, main: none }
      } else {
        each
      }
    )
  }

  left
}

fn sum_of(goal: Goal, cluster: [Prospect], taken: Set<Size>) -> Int {
  claim result == value_of(goal, cluster, Picks.of(taken.keys()))

  var sum = 0
  for each in cluster {
    if taken.has(each.id) {
      sum += if goal is :lowest { each.least } else { each.most }
    }
  }

  sum
}
