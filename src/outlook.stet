// The lowest and highest value that can still be ordered from a quote.
part proofs/outlook

import ./basket {
  Basket, can_order, counts_groups_once, finishes, is_left, least_cost, least_of, most_cost,
  most_of,
}
import ./line { Line }
import ./offer
import ./quote { Quote }
import ./search { Picks, Prospect }
import ./standing

// `lowest` is the cheapest way to finish the quote, after which only optional lines can be ordered.
// `highest` is the dearest. If `is_exact` is false, they're only bounds on those.
pub data Outlook { lowest: Int, highest: Int, is_exact: Bool = true }

// Raise this if `of` may now give any quote other values. The saved ones are then worked out again.
pub const version = 1

// Some tangled quotes are as hard as any puzzle, so their search has to end somewhere.
const default_steps = 750_000

// Returns none if nothing more can be ordered. A waiting acceptance isn't an order yet, so its
// lines count like any others. `max_steps` only applies if a group has several main items.
pub fn of(quote: Quote, max_steps: Int = default_steps) -> Outlook? {
  claim (result is none)
    == (quote.is_closed
      or every key, _ in quote.offer.lines { not can_order(quote, Basket.of([key])) })

  // Nobody can order more than the highest, or finish the quote for less than the lowest.
  claim if result is some(outlook) {
    is_highest_unbeaten(quote, outlook.highest) and is_lowest_unbeaten(quote, outlook.lowest)
  }

  // The highest never counts two alternatives, even if it's only a bound.
  claim if result is some(outlook) {
    any basket: Basket {
      counts_groups_once(quote, basket) and most_cost(quote, basket) == outlook.highest
    }
  }

  // If they're exact, a customer can reach each of them.
  claim if result is some(outlook) and outlook.is_exact {
    is_highest_reached(quote, outlook.highest) and is_lowest_reached(quote, outlook.lowest)
  }

  // They are exact if each group has one main item or none.
  claim if result is some(outlook) and is_untangled(quote) { outlook.is_exact }

  left = lines_left(quote)
  if quote.is_closed or left.is_empty() { return none }

  prove can_order(quote, Basket.of([left[0].key]))
  prospects = prospects_of(quote, left)
  is_limited = has_tangled_group(quote)
  steps = if is_limited { max_steps } else { Int.max_value() }
  if search.best(:lowest, prospects, steps) is some(lowest)
      and search.best(:highest, prospects, steps) is some(highest) {
    proof lowest_carries_over(quote, left, prospects, lowest)
    proof highest_carries_over(quote, left, prospects, highest)
    return Outlook { lowest, highest }
  }

  // Untangled groups form trees, with at most one ring in each. A group is then solved with its
  // main item or without, and with the ring's end cut off or not. That's at most 8 steps for a pair
  // of lines.
  if not is_limited { panic("untangled groups take few steps") }

  // This ignores the main items, but still counts only one alternative from each group.
  loose = prospects.map(each => Prospect { ..each, main: none })
  highest = search.best(:highest, loose, Int.max_value()) else panic("lone groups take few steps")
  proof bound_carries_over(quote, left, prospects, loose, highest)
  Outlook { lowest: 0, highest, is_exact: false }
}

// Whether some group's alternatives need different main items.
fn has_tangled_group(quote: Quote) -> Bool {
  claim if result { not is_untangled(quote) }

  var mains = Map<Text, Text>()
  for _, line in quote.offer.lines {
    invariant every group, main in mains {
      any _, seen in quote.offer.lines { seen.group == some(group) and seen.requires == some(main) }
    }

    if line.group is some(group)
        and line.requires is some(main)
        and mains.get_or_insert(group, main) != main {
      return true
    }
  }

  false
}

spec fn is_untangled(quote: Quote) -> Bool {
  every _, line in quote.offer.lines {
    every _, other in quote.offer.lines {
      if line.group is not none and line.group == other.group {
        line.requires is none or other.requires is none or line.requires == other.requires
      }
    }
  }
}

spec fn is_highest_unbeaten(quote: Quote, highest: Int) -> Bool {
  every basket: Basket {
    if can_order(quote, basket) { most_cost(quote, basket) <= highest }
  }
}

spec fn is_lowest_unbeaten(quote: Quote, lowest: Int) -> Bool {
  every basket: Basket {
    if can_order(quote, basket) and finishes(quote, basket) { least_cost(quote, basket) >= lowest }
  }
}

spec fn is_highest_reached(quote: Quote, highest: Int) -> Bool {
  any basket: Basket {
    can_order(quote, basket) and most_cost(quote, basket) == highest
  }
}

spec fn is_lowest_reached(quote: Quote, lowest: Int) -> Bool {
  any basket: Basket {
    can_order(quote, basket) and finishes(quote, basket) and least_cost(quote, basket) == lowest
  }
}

// Returns the lines that can still be ordered, alone or with their main items.
fn lines_left(quote: Quote) -> List<Line> {
  claim are_left(quote, result)

  standings = standing.of_lines(quote)
  spec lines = quote.offer.lines.values()
  var left = List<Line>()
  for at, line in quote.offer.lines.values() {
    invariant every each in left {
      lines[..at].has(each) and standings.get(each.key) is some(:open) | some(:needs_main_item)
    }

    invariant every each in lines[..at] {
      left.has(each) or standings.get(each.key) is some(:ordered) | some(:excluded)
    }

    invariant mains_come_first(quote, left)
    invariant every basket: Basket {
      if every key: Text {
        if basket.has(key) { standings.get(key) is some(:open) | some(:needs_main_item) }
      } {
        least_in(quote, left, basket) == least_in(quote, lines[..at], basket)
          and most_in(quote, left, basket) == most_in(quote, lines[..at], basket)
      }
    }

    prove offer.may_follow(line, lines[..at])
    if standings[line.key] is :open | :needs_main_item { left.push(line) }
  }

  left
}

// A line's id is its position in `left`.
fn prospects_of(quote: Quote, left: [Line]) -> List<Prospect> {
  proved require are_left(quote, left)
  claim stand_for(quote, left, result)

  var prospects = List<Prospect>(), ids = Map<Text, Size>(), choices = Map<Text, Size>()
  for id, line in left {
    invariant prospects.size == id
      and every at in 0..id { stands_for(quote, left, at, prospects[at]) }
    invariant every key, at in ids { at < id and left[at].key == key }
    invariant every group, at in choices { at < id and left[at].group == some(group) }
    invariant every at in 0..id {
      if left[at].group is some(group) {
        choices.get(group) == some(prospects[at].choice)
      } else {
        prospects[at].choice == at
      }
    }

    ordered = quote.ledger.ordered(line.key)
    prospects.push(Prospect {
      id,
      choice: if line.group is some(group) { choices.get_or_insert(group, id) } else { id },
      main: if line.requires is some(main) and quote.ledger.ordered(main) == 0 {
        ids[main]
      } else {
        none
      },
      is_optional: line.optional,
      least: Size(
        if line.optional { line.least_for_any(ordered) } else { line.least_for_rest(ordered) }
      ),
      most: Size(line.most_for_rest(ordered)),
    })

    ids[line.key] = id
  }

  prospects
}
