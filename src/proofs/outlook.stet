// Why the search's answer about ids is also the answer about a quote's lines.
part of outlook

spec fn least_in(quote: Quote, lines: [Line], basket: Basket) -> Int {
  lines.sum(line => if basket.has(line.key) { least_of(quote, line) } else { 0 })
}

spec fn most_in(quote: Quote, lines: [Line], basket: Basket) -> Int {
  lines.sum(line => if basket.has(line.key) { most_of(quote, line) } else { 0 })
}

spec fn has_key(lines: [Line], key: Text) -> Bool {
  any line in lines { line.key == key }
}

spec fn is_among(basket: Basket, lines: [Line]) -> Bool {
  every key: Text {
    if basket.has(key) { has_key(lines, key) }
  }
}

spec fn mains_come_first(quote: Quote, left: [Line]) -> Bool {
  every at, line in left {
    (every earlier in 0..at { left[earlier].key != line.key })
      and if line.requires is some(main) and quote.ledger.ordered(main) == 0 {
        any earlier in 0..at { left[earlier].key == main }
      }
  }
}

// Whether these are all of the lines that matter, each once, and after its main item.
spec fn are_left(quote: Quote, left: [Line]) -> Bool {
  mains_come_first(quote, left)
    and (every line in left {
      quote.offer.lines.get(line.key) == some(line) and is_left(quote, line)
    })
    and (every key, line in quote.offer.lines {
      if is_left(quote, line)
          and (if line.requires is some(main) {
            quote.ledger.ordered(main) > 0 or has_key(left, main)
          }) {
        has_key(left, key)
      }
    })
    and (every basket: Basket {
      if can_order(quote, basket) { is_among(basket, left) }
    })
    and every basket: Basket {
      if is_among(basket, left) {
        least_cost(quote, basket) == least_in(quote, left, basket)
          and most_cost(quote, basket) == most_in(quote, left, basket)
      }
    }
}

spec fn stands_for(quote: Quote, left: [Line], at: Int, each: Prospect) -> Bool {
  line = left.get(at) else return false
  each.id == at
    and each.is_optional == line.optional
    and each.least == least_of(quote, line)
    and each.most == most_of(quote, line)
    and if line.requires is some(main) and quote.ledger.ordered(main) == 0 {
      each.main is some(id) and id < at and left[id].key == main
    } else {
      each.main is none
    }
}

spec fn stand_for(quote: Quote, left: [Line], prospects: [Prospect]) -> Bool {
  prospects.size == left.size
    and search.are_in_order(prospects)
    and (every at, each in prospects { stands_for(quote, left, at, each) })
    and every a in 0..left.size {
      every b in 0..left.size {
        (prospects[a].choice == prospects[b].choice)
          == (a == b or quote.ledger.are_alternatives(left[a].key, left[b].key))
      }
    }
}

// ## Baskets and picks

spec fn are_the_same(left: [Line], prospects: [Prospect], basket: Basket, picks: Picks) -> Bool {
  prospects.size == left.size
    and is_among(basket, left)
    and every at in 0..left.size { basket.has(left[at].key) == picks.has(prospects[at].id) }
}

spec fn picks_of(left: [Line], prospects: [Prospect], basket: Basket) -> Picks {
  Picks.of(prospects.map(each => each.id))
    .filter(id => left.get(id) is some(line) and basket.has(line.key))
}

spec fn basket_of(left: [Line], prospects: [Prospect], picks: Picks) -> Basket {
  Basket.of(left.map(line => line.key)).filter(
    key => prospects.any(
      each => picks.has(each.id) and left.get(each.id) is some(line) and line.key == key
    )
  )
}

proof fn to_picks(quote: Quote, left: [Line], prospects: [Prospect], basket: Basket) {
  require are_left(quote, left) and stand_for(quote, left, prospects) and can_order(quote, basket)

  claim are_the_same(left, prospects, basket, picks_of(left, prospects, basket))
}

proof fn to_basket(quote: Quote, left: [Line], prospects: [Prospect], picks: Picks) {
  require mains_come_first(quote, left) and stand_for(quote, left, prospects)

  claim are_the_same(left, prospects, basket_of(left, prospects, picks), picks)
}

proof fn rules_agree(
  quote: Quote,
  left: [Line],
  prospects: [Prospect],
  basket: Basket,
  picks: Picks,
) {
  require are_left(quote, left)
    and stand_for(quote, left, prospects)
    and are_the_same(left, prospects, basket, picks)

  claim can_order(quote, basket) == search.go_together(prospects, picks)
  claim finishes(quote, basket) == search.leave_nothing_due(prospects, picks)
}

proof fn values_agree(
  quote: Quote,
  left: [Line],
  prospects: [Prospect],
  basket: Basket,
  picks: Picks,
  count: Int,
) {
  require 0 <= count <= left.size == prospects.size
  require every at in 0..left.size {
    basket.has(left[at].key) == picks.has(prospects[at].id)
      and prospects[at].least == least_of(quote, left[at])
      and prospects[at].most == most_of(quote, left[at])
  }

  decreases count

  claim least_in(quote, left[..count], basket)
    == search.value_of(:lowest, prospects[..count], picks)
  claim most_in(quote, left[..count], basket)
    == search.value_of(:highest, prospects[..count], picks)

  if count > 0 {
    values_agree(quote, left, prospects, basket, picks, count - 1)
  }
}

proof fn all_agree(
  quote: Quote,
  left: [Line],
  prospects: [Prospect],
  basket: Basket,
  picks: Picks,
) {
  require are_left(quote, left)
    and stand_for(quote, left, prospects)
    and are_the_same(left, prospects, basket, picks)

  claim can_order(quote, basket) == search.qualify(:highest, prospects, picks)
  claim (can_order(quote, basket) and finishes(quote, basket))
    == search.qualify(:lowest, prospects, picks)
  claim least_cost(quote, basket) == search.value_of(:lowest, prospects, picks)
  claim most_cost(quote, basket) == search.value_of(:highest, prospects, picks)

  rules_agree(quote, left, prospects, basket, picks)
}

// ## The answers

proof fn lowest_carries_over(quote: Quote, left: [Line], prospects: [Prospect], lowest: Int) {
  require are_left(quote, left) and stand_for(quote, left, prospects)
  require search.is_reached(:lowest, prospects, lowest)
    and search.is_unbeaten(:lowest, prospects, lowest)

  claim is_lowest_unbeaten(quote, lowest) and is_lowest_reached(quote, lowest)

  prove every basket: Basket {
    if can_order(quote, basket) and finishes(quote, basket) { least_cost(quote, basket) >= lowest }
  } by {
    to_picks(quote, left, prospects, basket)
    all_agree(quote, left, prospects, basket, picks_of(left, prospects, basket))
  }

  prove every picks: Picks {
    if search.qualify(:lowest, prospects, picks)
        and search.value_of(:lowest, prospects, picks) == lowest {
      is_lowest_reached(quote, lowest)
    }
  } by {
    to_basket(quote, left, prospects, picks)
    all_agree(quote, left, prospects, basket_of(left, prospects, picks), picks)
  }
}

proof fn highest_carries_over(quote: Quote, left: [Line], prospects: [Prospect], highest: Int) {
  require are_left(quote, left) and stand_for(quote, left, prospects)
  require search.is_reached(:highest, prospects, highest)
    and search.is_unbeaten(:highest, prospects, highest)

  claim is_highest_unbeaten(quote, highest) and is_highest_reached(quote, highest)

  prove every basket: Basket {
    if can_order(quote, basket) { most_cost(quote, basket) <= highest }
  } by {
    to_picks(quote, left, prospects, basket)
    all_agree(quote, left, prospects, basket, picks_of(left, prospects, basket))
  }

  prove every picks: Picks {
    if search.qualify(:highest, prospects, picks)
        and search.value_of(:highest, prospects, picks) == highest {
      is_highest_reached(quote, highest)
    }
  } by {
    all_agree(quote, left, prospects, basket_of(left, prospects, picks), picks)
  }
}

spec fn are_loosened(prospects: [Prospect], loose: [Prospect]) -> Bool {
  loose.size == prospects.size
    and every at, each in prospects { loose[at] == Prospect { ..each, main: none } }
}

proof fn loose_ones_agree(
  quote: Quote,
  left: [Line],
  prospects: [Prospect],
  loose: [Prospect],
  basket: Basket,
  picks: Picks,
) {
  require are_left(quote, left)
    and stand_for(quote, left, prospects)
    and are_the_same(left, prospects, basket, picks)
  require are_loosened(prospects, loose)

  claim counts_groups_once(quote, basket) == search.qualify(:highest, loose, picks)
  claim most_cost(quote, basket) == search.value_of(:highest, loose, picks)

  values_agree(quote, left, loose, basket, picks, left.size)
}

proof fn bound_carries_over(
  quote: Quote,
  left: [Line],
  prospects: [Prospect],
  loose: [Prospect],
  highest: Int,
) {
  require are_left(quote, left)
    and stand_for(quote, left, prospects)
    and are_loosened(prospects, loose)
  require search.is_reached(:highest, loose, highest)
    and search.is_unbeaten(:highest, loose, highest)

  claim is_highest_unbeaten(quote, highest) and is_lowest_unbeaten(quote, 0)
  claim any basket: Basket {
    counts_groups_once(quote, basket) and most_cost(quote, basket) == highest
  }

  prove every basket: Basket { least_cost(quote, basket) >= 0 }
  prove every basket: Basket {
    if can_order(quote, basket) { most_cost(quote, basket) <= highest }
  } by {
    // A basket is some picks, which still go together once their main items are ignored.
    to_picks(quote, left, prospects, basket)
    loose_ones_agree(quote, left, prospects, loose, basket, picks_of(left, prospects, basket))
  }

  prove every picks: Picks {
    if search.qualify(:highest, loose, picks)
        and search.value_of(:highest, loose, picks) == highest {
      any basket: Basket {
        counts_groups_once(quote, basket) and most_cost(quote, basket) == highest
      }
    }
  } by {
    loose_ones_agree(quote, left, prospects, loose, basket_of(left, prospects, picks), picks)
  }
}
