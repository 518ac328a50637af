// Why the search's answer is reached, and can't be beaten.
part of search

// ## Choosing

spec fn is_due(goal: Goal, each: Prospect) -> Bool {
  each.main is none and (goal is :highest or not each.is_optional)
}

spec fn is_unbeaten_with(goal: Goal, prospects: [Prospect], id: Size, value: Int) -> Bool {
  opaque
  every picks: Picks {
    if qualify(goal, prospects, picks) and picks.has(id) {
      is_as_good(goal, value, value_of(goal, prospects, picks))
    }
  }
}

spec fn is_unbeaten_without(goal: Goal, prospects: [Prospect], choice: Size, value: Int) -> Bool {
  opaque
  every picks: Picks {
    if qualify(goal, prospects, picks) and not decide(prospects, picks, choice) {
      is_as_good(goal, value, value_of(goal, prospects, picks))
    }
  }
}

proof fn nothing_is_due(goal: Goal, prospects: [Prospect]) {
  require are_in_order(prospects) and every each in prospects { not is_due(goal, each) }

  claim is_reached(goal, prospects, 0) and is_unbeaten(goal, prospects, 0)

  prove if prospects.size > 0 { prospects[0].main is none }
  prove qualify(goal, prospects, Picks()) and value_of(goal, prospects, Picks()) == 0
}

// Any picks have one of the choice's alternatives, or would be no worse with one, or else skipping
// it has been tried too.
proof fn one_alternative_is_best(
  goal: Goal,
  cluster: [Prospect],
  choice: Size,
  values: [Int],
  found: Int,
) {
  require are_in_order(cluster)
  require (any each in cluster { each.choice == choice and is_due(goal, each) })
    or any value in values { is_unbeaten_without(goal, cluster, choice, value) }
  require every value in values { is_as_good(goal, found, value) }
  require every each in cluster {
    if each.choice == choice {
      any value in values { is_unbeaten_with(goal, cluster, each.id, value) }
    }
  }

  claim is_unbeaten(goal, cluster, found)

  if cluster.first_where(each => each.choice == choice and is_due(goal, each)) is some(due) {
    prove every picks: Picks {
      if qualify(goal, cluster, picks) { is_as_good(goal, found, value_of(goal, cluster, picks)) }
    } by {
      if not decide(cluster, picks, choice) {
        // Picks for the lowest have to make this choice, so these are for the highest.
        prove goal is :highest
        spec more = picks.with_key(due.id)
        prove qualify(goal, cluster, more)
      }
    }
  }
}

// ## Taking a line

// Whether `taken` is just what it takes to have that id.
spec fn is_least_with(cluster: [Prospect], id: Size, taken: Picks) -> Bool {
  taken.has(id) and go_together(cluster, taken) and every picks: Picks {
    if go_together(cluster, picks) and picks.has(id) { picks.has_all(taken) }
  }
}

type Choices = SpecSet<Size>

spec fn are_excluded(cluster: [Prospect], taken: Picks, decided: Choices, excluded: Picks) -> Bool {
  every each in cluster {
    excluded.has(each.id)
      == (not taken.has(each.id)
        and (decided.has(each.choice) or (each.main is some(main) and excluded.has(main))))
  }
}

spec fn freed(each: Prospect, taken: Picks) -> Prospect {
  if each.main is some(main) and taken.has(main) { Prospect { ..each, main: none } } else { each }
}

spec fn left_of(cluster: [Prospect], taken: Picks, excluded: Picks) -> [Prospect] {
  claim every one in result {
    any each in cluster {
      one == freed(each, taken) and not taken.has(each.id) and not excluded.has(each.id)
    }
  }

  claim every each in cluster {
    taken.has(each.id) or excluded.has(each.id) or result.has(freed(each, taken))
  }

  cluster
    .filter(each => not taken.has(each.id) and not excluded.has(each.id))
    .map(each => freed(each, taken))
}

proof fn left_is_in_order(cluster: [Prospect], taken: Picks, decided: Choices, excluded: Picks) {
  require are_in_order(cluster) and are_excluded(cluster, taken, decided, excluded)

  claim are_in_order(left_of(cluster, taken, excluded))
}

proof fn value_splits(
  goal: Goal,
  cluster: [Prospect],
  taken: Picks,
  excluded: Picks,
  all: Picks,
  rest: Picks,
) {
  require every each in cluster {
    all.has(each.id) == (taken.has(each.id) or (rest.has(each.id) and not excluded.has(each.id)))
  }

  claim value_of(goal, cluster, all)
    == value_of(goal, cluster, taken) + value_of(goal, left_of(cluster, taken, excluded), rest)
}

proof fn taking_is_reached(
  goal: Goal,
  cluster: [Prospect],
  taken: Picks,
  decided: Choices,
  excluded: Picks,
  value: Int,
) {
  require are_in_order(cluster)
    and go_together(cluster, taken)
    and are_excluded(cluster, taken, decided, excluded)

  // A choice is decided by taking one of its lines, or by skipping it if it's optional.
  require every each in cluster {
    if decided.has(each.choice) {
      each.is_optional or decide(cluster, taken, each.choice)
    } else {
      not taken.has(each.id)
    }
  }

  require is_reached(goal, left_of(cluster, taken, excluded), value)

  claim is_reached(goal, cluster, value_of(goal, cluster, taken) + value)

  spec left = left_of(cluster, taken, excluded)
  prove every rest: Picks {
    if qualify(goal, left, rest) and value_of(goal, left, rest) == value {
      is_reached(goal, cluster, value_of(goal, cluster, taken) + value)
    }
  } by {
    spec all = taken.union(rest.difference(excluded))
    value_splits(goal, cluster, taken, excluded, all, rest)
    prove go_together(cluster, all)
    prove qualify(goal, cluster, all)
  }
}

proof fn excluded_is_not_picked(
  cluster: [Prospect],
  taken: Picks,
  decided: Choices,
  excluded: Picks,
  picks: Picks,
  below: Int,
) {
  require are_in_order(cluster) and are_excluded(cluster, taken, decided, excluded)
  require go_together(cluster, picks) and 0 <= below <= cluster.size
  require every each in cluster {
    if decided.has(each.choice) and picks.has(each.id) { taken.has(each.id) }
  }

  decreases below

  claim every at in 0..below {
    not (excluded.has(cluster[at].id) and picks.has(cluster[at].id))
  }

  if below > 0 {
    excluded_is_not_picked(cluster, taken, decided, excluded, picks, below - 1)
  }
}

proof fn taking_is_unbeaten(
  goal: Goal,
  cluster: [Prospect],
  id: Size,
  taken: Picks,
  decided: Choices,
  excluded: Picks,
  value: Int,
) {
  require are_in_order(cluster)
    and is_least_with(cluster, id, taken)
    and are_excluded(cluster, taken, decided, excluded)
  require every choice: Size { decided.has(choice) == decide(cluster, taken, choice) }
  require is_unbeaten(goal, left_of(cluster, taken, excluded), value)

  claim is_unbeaten_with(goal, cluster, id, value_of(goal, cluster, taken) + value)

  spec left = left_of(cluster, taken, excluded)
  prove every picks: Picks {
    if qualify(goal, cluster, picks) and picks.has(id) {
      is_as_good(goal, value_of(goal, cluster, taken) + value, value_of(goal, cluster, picks))
    }
  } by {
    excluded_is_not_picked(cluster, taken, decided, excluded, picks, cluster.size)
    value_splits(goal, cluster, taken, excluded, picks, picks)
    prove go_together(left, picks)
    prove qualify(goal, left, picks)
  }
}

proof fn skipping_is_unbeaten(
  goal: Goal,
  cluster: [Prospect],
  choice: Size,
  taken: Picks,
  decided: Choices,
  excluded: Picks,
  value: Int,
) {
  require are_in_order(cluster) and are_excluded(cluster, taken, decided, excluded)
  require every id: Size { not taken.has(id) and decided.has(id) == (id == choice) }
  require is_unbeaten(goal, left_of(cluster, taken, excluded), value)

  claim value_of(goal, cluster, taken) == 0 and is_unbeaten_without(goal, cluster, choice, value)

  spec left = left_of(cluster, taken, excluded)
  prove every picks: Picks {
    if qualify(goal, cluster, picks) and not decide(cluster, picks, choice) {
      is_as_good(goal, value, value_of(goal, cluster, picks))
    }
  } by {
    excluded_is_not_picked(cluster, taken, decided, excluded, picks, cluster.size)
    value_splits(goal, cluster, taken, excluded, picks, picks)
    prove go_together(left, picks)
    prove qualify(goal, left, picks)
  }
}

// ## Clusters

// Whether each line has the label of its alternatives and of its main item.
spec fn keep_links(prospects: [Prospect], labels: [Size]) -> Bool {
  every each in prospects {
    each.id < labels.size and every other in prospects {
      if other.choice == each.choice or each.main == some(other.id) {
        labels.get(other.id) == labels.get(each.id)
      }
    }
  }
}

spec fn is_labeled(id: Size, labels: [Size], wanted: SpecSet<Size>) -> Bool {
  labels.get(id) is some(label) and wanted.has(label)
}

spec fn labeled(prospects: [Prospect], labels: [Size], wanted: SpecSet<Size>) -> [Prospect] {
  prospects.filter(each => is_labeled(each.id, labels, wanted))
}

proof fn cluster_is_in_order(prospects: [Prospect], labels: [Size], wanted: SpecSet<Size>) {
  require are_in_order(prospects) and keep_links(prospects, labels)

  claim are_in_order(labeled(prospects, labels, wanted))
}

// Picks from two clusters are judged, and valued, one cluster at a time.
proof fn clusters_are_apart(
  goal: Goal,
  prospects: [Prospect],
  labels: [Size],
  done: SpecSet<Size>,
  label: Size,
  all: Picks,
  first: Picks,
  second: Picks,
) {
  require are_in_order(prospects) and keep_links(prospects, labels) and not done.has(label)

  spec one = SpecSet<Size>().with_key(label)

  require every id: Size {
    if is_labeled(id, labels, done) { all.has(id) == first.has(id) }
  }

  require every id: Size {
    if is_labeled(id, labels, one) { all.has(id) == second.has(id) }
  }

  spec both = labeled(prospects, labels, done.with_key(label))
  spec earlier = labeled(prospects, labels, done)
  spec cluster = labeled(prospects, labels, one)
  claim go_together(both, all) == (go_together(earlier, first) and go_together(cluster, second))
  claim leave_nothing_due(both, all)
    == (leave_nothing_due(earlier, first) and leave_nothing_due(cluster, second))
  claim value_of(goal, both, all)
    == value_of(goal, earlier, first) + value_of(goal, cluster, second)

  prove every each in earlier {
    decide(both, all, each.choice) == decide(earlier, first, each.choice)
  }

  prove every each in cluster {
    decide(both, all, each.choice) == decide(cluster, second, each.choice)
  }

  prove every each in earlier {
    if each.main is some(main) { all.has(main) == first.has(main) }
  }

  prove every each in cluster {
    if each.main is some(main) { all.has(main) == second.has(main) }
  }

  prove every each in both { earlier.has(each) or cluster.has(each) }
  prove every each in earlier { both.has(each) }
  prove every each in cluster { both.has(each) }
  values_are_apart(goal, prospects, labels, done, label, all, first, second)
}

proof fn values_are_apart(
  goal: Goal,
  prospects: [Prospect],
  labels: [Size],
  done: SpecSet<Size>,
  label: Size,
  all: Picks,
  first: Picks,
  second: Picks,
) {
  require not done.has(label)

  spec one = SpecSet<Size>().with_key(label)

  require every id: Size {
    if is_labeled(id, labels, done) { all.has(id) == first.has(id) }
  }

  require every id: Size {
    if is_labeled(id, labels, one) { all.has(id) == second.has(id) }
  }

  claim value_of(goal, labeled(prospects, labels, done.with_key(label)), all)
    == value_of(goal, labeled(prospects, labels, done), first)
      + value_of(goal, labeled(prospects, labels, one), second)
}

proof fn clusters_add_up(
  goal: Goal,
  prospects: [Prospect],
  labels: [Size],
  done: SpecSet<Size>,
  label: Size,
  total: Int,
  value: Int,
) {
  require are_in_order(prospects) and keep_links(prospects, labels) and not done.has(label)

  spec one = SpecSet<Size>().with_key(label)
  spec both = labeled(prospects, labels, done.with_key(label))
  spec earlier = labeled(prospects, labels, done)
  spec cluster = labeled(prospects, labels, one)

  require is_reached(goal, earlier, total) and is_unbeaten(goal, earlier, total)
  require is_reached(goal, cluster, value) and is_unbeaten(goal, cluster, value)

  claim is_reached(goal, both, total + value) and is_unbeaten(goal, both, total + value)

  prove every all: Picks {
    if qualify(goal, both, all) { is_as_good(goal, total + value, value_of(goal, both, all)) }
  } by {
    clusters_are_apart(goal, prospects, labels, done, label, all, all, all)
  }

  prove every first: Picks {
    every second: Picks {
      if qualify(goal, earlier, first)
          and value_of(goal, earlier, first) == total
          and qualify(goal, cluster, second)
          and value_of(goal, cluster, second) == value {
        is_reached(goal, both, total + value)
      }
    }
  } by {
    spec all = first
      .filter(id => is_labeled(id, labels, done))
      .union(second.filter(id => is_labeled(id, labels, one)))
    clusters_are_apart(goal, prospects, labels, done, label, all, first, second)
  }
}
