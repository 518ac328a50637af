// One line of a quote, and its quantity prices.
import json { Json }

// The sizes are generous, and small enough that a quote's totals fit in an Int.
pub type Cents = Int where 0 <= it <= 10_000_000_000
pub type Quantity = Int where 1 <= it <= 100_000

// Names a line or a group, in every revision of one quote.
pub type Key = Text
  where 1 <= it.size <= 64 and it.bytes.all(c => c.is_letter() or c.is_digit() or c is '-' | '_'),
    "must be 1 to 64 letters, digits, hyphens or underscores"

pub type Description = Text where 1 <= it.char_count() <= 200

// The unit price once `from` units have been reached.
pub data PriceBreak is Json { from: Quantity, unit_price: Cents }
pub type PriceBreaks = List<PriceBreak> where it.size <= 20

pub data Line {
  key: Key,
  description: Description,
  quantity: Quantity,  // The most that may be ordered, counting orders on earlier revisions.
  unit_price: Cents,
  unit_cost: Cents,
  breaks: PriceBreaks = [],
  optional: Bool = false,
  group: Key? = none,     // Lines that share a group are alternatives.
  requires: Key? = none,  // An accessory's main item.
}

pub Line is Json

// Whether each break starts at a larger quantity than those before it, and is no dearer.
pub fn Line.has_orderly_breaks(self) -> Bool {
  @breaks.all(each => each.from > 1 and each.unit_price <= @unit_price)
    and every later in 0..@breaks.size {
      every earlier in 0..later {
        @breaks[earlier].from < @breaks[later].from
          and @breaks[earlier].unit_price >= @breaks[later].unit_price
      }
    }
}

// The unit price of an order that brings the line's ordered units to `total`.
pub fn Line.price_at(self, total: Int) -> Cents {
  claim if @breaks.all(each => total < each.from) { result == @unit_price }

  // Otherwise it's the price of the largest break that has been reached.
  claim every reached in @breaks {
    if @has_orderly_breaks()
        and reached.from <= total
        and @breaks.all(other => other.from <= reached.from or total < other.from) {
      result == reached.unit_price
    }
  }

  @breaks.last_where(each => each.from <= total)?.unit_price else @unit_price
}

// Buying more never makes a unit dearer, and no unit costs more than the line's own price.
pub proof fn more_is_never_dearer(line: Line, fewer: Int, more: Int) {
  require line.has_orderly_breaks() and fewer <= more

  claim line.price_at(more) <= line.price_at(fewer) <= line.unit_price
}

// ## What's left of a line
// Each of these is for a line that has `ordered` units ordered, and at least one left.

// The least that all of the rest can cost, which is in one order.
pub fn Line.least_for_rest(self, ordered: Size) -> Int { @one_order(ordered, @quantity) }

// The least that any of the rest can cost. A steep break can make many units cheaper than one.
pub fn Line.least_for_any(self, ordered: Size) -> Int {
  var least = @one_order(ordered, ordered + 1)
  for each in @breaks {
    if ordered < each.from <= @quantity { least = min(least, @one_order(ordered, each.from)) }
  }

  least
}

// The most that the rest can cost, which is when no order gets a break for the units before it.
pub fn Line.most_for_rest(self, ordered: Size) -> Int {
  var most = 0, done: Int = ordered
  for each in @breaks {
    if done < each.from <= @quantity {
      most += @one_order(done, each.from - 1)
      done = each.from - 1
    }
  }

  most + @one_order(done, @quantity)
}

fn Line.one_order(self, ordered: Int, total: Int) -> Int { (total - ordered) * @price_at(total) }
