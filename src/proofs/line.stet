// Lemmas about what the rest of a line costs.
part of line

proof fn singles_are_dearer(line: Line, ordered: Size, done: Int, total: Int) {
  require line.has_orderly_breaks() and ordered <= done <= total <= line.quantity
  decreases done - ordered

  claim line.one_by_one(ordered, done) >= (done - ordered) * line.price_at(total)

  if done > ordered { singles_are_dearer(line, ordered, done - 1, total) }
}

proof fn same_between_breaks(line: Line, ordered: Size, done: Int, total: Int) {
  require ordered <= done <= total <= line.quantity
  require line.breaks.all(each => each.from <= done + 1 or each.from > total)
  decreases total - done

  claim line.one_by_one(ordered, total)
    == line.one_by_one(ordered, done) + line.at_once(done, total)

  if done < total { same_between_breaks(line, ordered, done, total - 1) }
}

// An order costs more with each unit, until it reaches a break.
proof fn breaks_are_cheapest(line: Line, ordered: Size, total: Int, least: Int) {
  require ordered < total <= line.quantity and least <= line.at_once(ordered, ordered + 1)
  require every each in line.breaks {
    if ordered < each.from <= line.quantity { least <= line.at_once(ordered, each.from) }
  }

  decreases total - ordered

  claim least <= line.cheapest_order(ordered, total)

  if total > ordered + 1 { breaks_are_cheapest(line, ordered, total - 1, least) }
}
