// One line of a quote, and its quantity prices.
part proofs/line

import json { Json }

// The sizes are generous, and small enough that a quote's totals fit in an Int.
pub type Cents = Int where 0 <= it <= 10_000_000_000
pub type Quantity = Int where 1 <= it <= 100_000

// Names a line or a group, in every revision of one quote.
pub type Key = Text
  where 1 <= it.size <= 64 and it.bytes.all(c => c.is_letter() or c.is_digit() or c is '-' | '_'),
    "must be 1 to 64 letters, digits, hyphens or underscores"

pub type Description = Text where 1 <= it.char_count() <= 200

// The unit price once `from` units have been reached.
pub data PriceBreak is Json { from: Quantity, unit_price: Cents }
pub type PriceBreaks = List<PriceBreak> where it.size <= 20

pub data Line {
  key: Key,
  description: Description,
  quantity: Quantity,  // The most that may be ordered, counting orders on earlier revisions.
  unit_price: Cents,
  unit_cost: Cents,
  breaks: PriceBreaks = [],
  optional: Bool = false,
  group: Key? = none,     // Lines that share a group are alternatives.
  requires: Key? = none,  // An accessory's main item.
}

pub Line is Json

// Whether each break starts at a larger quantity than those before it, and is no dearer.
pub fn Line.has_orderly_breaks(self) -> Bool {
  @breaks.all(each => each.from > 1 and each.unit_price <= @unit_price)
    and every later in 0..@breaks.size {
      every earlier in 0..later {
        @breaks[earlier].from < @breaks[later].from
          and @breaks[earlier].unit_price >= @breaks[later].unit_price
      }
    }
}

// The unit price of an order that brings the line's ordered units to `total`.
pub fn Line.price_at(self, total: Int) -> Cents {
  claim if @breaks.all(each => total < each.from) { result == @unit_price }

  // Otherwise it's the price of the largest break that has been reached.
  claim every reached in @breaks {
    if @has_orderly_breaks()
        and reached.from <= total
        and @breaks.all(other => other.from <= reached.from or total < other.from) {
      result == reached.unit_price
    }
  }

  @breaks.last_where(each => each.from <= total)?.unit_price else @unit_price
}

// Buying more never makes a unit dearer, and no unit costs more than the line's own price.
pub proof fn more_is_never_dearer(line: Line, fewer: Int, more: Int) {
  require line.has_orderly_breaks() and fewer <= more

  claim line.price_at(more) <= line.price_at(fewer) <= line.unit_price
}

// ## What's left of a line
// Each of these is for a line that has `ordered` units ordered, and at least one left.

// The least that all of the rest can cost, which is in one order.
pub fn Line.least_for_rest(self, ordered: Size) -> Int {
  proved require ordered < @quantity
  claim result == @at_once(ordered, @quantity)

  @one_order(ordered, @quantity)
}

// The least that any of the rest can cost. A steep break can make many units cheaper than one.
pub fn Line.least_for_any(self, ordered: Size) -> Int {
  proved require ordered < @quantity
  claim result == @cheapest_order(ordered, @quantity)

  var least = @one_order(ordered, ordered + 1)
  for each in @breaks {
    if ordered < each.from <= @quantity { least = min(least, @one_order(ordered, each.from)) }
  }

  proof breaks_are_cheapest(self, ordered, @quantity, least)
  least
}

// The most that the rest can cost, which is when no order gets a break for the units before it.
pub fn Line.most_for_rest(self, ordered: Size) -> Int {
  proved require ordered < @quantity and @has_orderly_breaks()
  claim result == @one_by_one(ordered, @quantity)

  var most = 0, done: Int = ordered
  for each in @breaks {
    invariant ordered <= done < @quantity and most == @one_by_one(ordered, done)

    if done < each.from <= @quantity {
      proof same_between_breaks(self, ordered, done, each.from - 1)
      most += @one_order(done, each.from - 1)
      done = each.from - 1
    }
  }

  proof same_between_breaks(self, ordered, done, @quantity)
  most + @one_order(done, @quantity)
}

fn Line.one_order(self, ordered: Int, total: Int) -> Int { (total - ordered) * @price_at(total) }

// ## Terms for claims

// What the units after the first `ordered` cost, up to `total`, if they're in one order.
pub spec fn Line.at_once(self, ordered: Int, total: Int) -> Int {
  if 0 <= ordered < total <= @quantity { (total - ordered) * @price_at(total) } else { 0 }
}

// What they cost if each is in an order of its own.
pub spec fn Line.one_by_one(self, ordered: Int, total: Int) -> Int {
  decreases total - ordered
  claim result >= 0

  if total <= ordered { return 0 }
  @one_by_one(ordered, total - 1) + @at_once(total - 1, total)
}

// The least that an order of any of them costs.
pub spec fn Line.cheapest_order(self, ordered: Int, total: Int) -> Int {
  decreases total - ordered
  claim result >= 0
  claim every reached in ordered + 1..=total { result <= @at_once(ordered, reached) }

  if total <= ordered + 1 { return @at_once(ordered, total) }
  min(@cheapest_order(ordered, total - 1), @at_once(ordered, total))
}

// However the rest of a line is split into orders, they cost no less than one order would, and no
// more than single units would. That follows from this, which is about the first of those orders.
pub proof fn splitting_stays_in_range(line: Line, ordered: Size, reached: Int) {
  require line.has_orderly_breaks() and ordered < reached <= line.quantity

  spec paid = line.at_once(ordered, reached)
  claim paid + line.at_once(reached, line.quantity) >= line.at_once(ordered, line.quantity)
  claim paid + line.one_by_one(reached, line.quantity) <= line.one_by_one(ordered, line.quantity)

  more_is_never_dearer(line, reached, line.quantity)
  singles_are_dearer(line, ordered, reached, reached)
}
