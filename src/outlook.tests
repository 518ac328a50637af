import random { Rng }
import ./line { Cents, Key, Line, Quantity }
import ./offer { Offer }
import ./samples { item }

fn range_of(lines: [Line]) -> (Int, Int)? { exact_range(Quote(Offer(lines))) }

fn exact_range(quote: Quote) -> (Int, Int)? {
  found = try of(quote)
  expect found.is_exact
  (found.lowest, found.highest)
}

// Returns the quote after this order, or none if it's refused.
fn after_order(quote: Quote, key: Text, quantity: Int) -> Quote? {
  var next = copy quote
  _ = next.accept(
    next.revision,
    Map.of_pairs([(key, Quantity(quantity))]),
    0,
    Moment.epoch(),
  ) catch _ {
    return none
  }

  next
}

test "a group counts once, and an optional line only raises the highest" {
  lines = [
    item("small", 1000, group: "digger"),
    item("large", 2000, group: "digger"),
    item("care", 50, optional: true),
  ]

  expect range_of(lines) == (1000, 2050)
}

test "an alternative is weighed along with its accessories" {
  lines = [
    item("small", 1000, group: "digger"),
    item("large", 1200, group: "digger"),
    item("ballast", 300, requires: "small"),
    item("hammer", 500, optional: true, requires: "small"),
  ]

  expect range_of(lines) == (1200, 1800)
}

test "a group's alternatives can hang on different main items" {
  lines = [
    item("digger", 1000),
    item("trailer", 100, optional: true),
    item("delivery", 300, group: "transport", requires: "digger"),
    item("hitch", 20, group: "transport", requires: "trailer"),
  ]

  expect range_of(lines) == (1120, 1400)
}

test "a quote has no outlook once it's closed, or nothing is left" {
  var quote = Quote(Offer([item("small", 1, group: "digger"), item("large", 2, group: "digger")]))
  expect of(after_order(quote, "small", 1) else panic("it's on offer")) is none
  quote.close()
  expect of(quote) is none
}

test "the longest chain and the widest group are exact" {
  chain =
    List.filled_by(500, i => item("k{i}", 1, requires: if i == 0 { none } else { "k{i - 1}" }))
  expect range_of(chain) == (500, 500)
  expect range_of(List.filled_by(500, i => item("k{i}", Cents(i + 1), group: "g"))) == (1, 500)
}

test "a quote is exact when only the best of each kind of option needs the large machine" {
  var lines: List<Line> = [
    item("small", 30_000, group: "digger"),
    item("large", 50_000, group: "digger"),
  ]
  for i in 0..14 {
    lines.push(item("basic{i}", 100, group: "option{i}"))
    lines.push(item("better{i}", 200, group: "option{i}"))
    lines.push(item("best{i}", 300, group: "option{i}", requires: "large"))
  }

  expect range_of(lines) == (31_400, 54_200)
}

test "a quote is exact when its options have grades of accessory too, optional or not" {
  (optional_digger, optional_arm) = (each(false, true), each(false, true))
  var lines: List<Line> = [
    item("small", 30_000, optional: optional_digger, group: "digger"),
    item("large", 50_000, optional: optional_digger, group: "digger"),
  ]

  for i in 0..20 {
    lines.push(item("short{i}", 10, optional: optional_arm, group: "arm{i}"))
    lines.push(item("long{i}", 20, optional: optional_arm, group: "arm{i}", requires: "large"))
  }

  for kind in ["hose", "pin"] {
    for i in 0..20 {
      lines.push(item("basic-{kind}{i}", 100, group: "{kind}{i}"))
      lines.push(item("better-{kind}{i}", 200, group: "{kind}{i}"))
      lines.push(item("fitted-{kind}{i}", 50, group: "{kind}{i}", requires: "short{i}"))
    }
  }

  expect range_of(lines) == (if optional_digger { 2_200 } else { 32_200 }, 58_400)
}

// ## Against a slow model
// The model knows nothing of groups, main items or breaks. It places every sequence of orders that
// the quote accepts, and notes the value of each that finishes the quote.

fn finishing_totals(quote: Quote, keys: [Text]) -> List<Int> {
  key = keys.first() else {
    is_finished =
      quote.offer.lines.all((each, line) => line.optional or after_order(quote, each, 1) is none)
    return if is_finished { [quote.ordered.price] } else { [] }
  }

  var totals = finishing_totals(quote, keys[1..])
  for quantity in 1..=quote.offer.lines[key].quantity {
    if after_order(quote, key, quantity) is some(next) {
      totals.append(finishing_totals(next, keys))
    }
  }

  totals
}

// Returns up to `count` lines, in any arrangement that an Offer allows.
fn random_offer(edit rng: Rng, count: Int, groups: [Int]) -> Offer {
  var lines = List<Line>()
  optional_groups = [rng.below(3) == 0, rng.below(3) == 0, rng.below(3) == 0]
  for i in 0..count {
    if i > 0 and rng.below(8) == 0 { continue }
    price = rng.below(100)
    lines.push(
      item(
        "k{i}",
        Cents(price),
        Quantity(if i < 3 { 1 + rng.below(3) } else { 1 }),
        [(Quantity(2 + rng.below(2)), Cents(rng.below(price + 1)))],
        optional: optional_groups.get(groups[i]) else (rng.below(2) == 0),
        group: if groups[i] < 3 { "g{groups[i]}" } else { none },
        requires: if i > 0 and rng.below(2) == 0 { "k{rng.below(i)}" } else { none },
      )
    )

    _ = Offer(lines) catch _ { _ = lines.pop() }
  }

  Offer(lines)
}

test "the outlook agrees with trying every order, through orders and revisions" {
  set_time_limit(120s)
  for seed in 0..300 {
    var rng = random.new(u64(seed))
    groups = List.filled_by(8, _ => rng.below(5))
    var quote = Quote(random_offer(edit rng, 8, groups))
    for _ in 0..4 {
      totals =
        finishing_totals(quote, quote.offer.lines.keys()).map(total => total - quote.ordered.price)
      (lowest, highest) = exact_range(quote) else (0, 0)
      expect totals.min() == lowest and totals.max() == highest

      is_anything_left = quote.offer.lines.any((key, _) => after_order(quote, key, 1) is not none)
      expect (of(quote) is not none) == is_anything_left

      // A tangled quote's search that's cut short still gives bounds.
      if of(quote, max_steps: 3) is some(rough) {
        expect rough.lowest <= lowest and highest <= rough.highest
      }

      if rng.below(3) == 0 {
        quote.revise(quote.revision, random_offer(edit rng, 8, groups)) catch _ {}
      } else if after_order(quote, "k{rng.below(8)}", 1) is some(next) {
        quote = next
      }
    }
  }
}

test "bounds that aren't exact say so, and still count a group once" {
  quote = Quote(Offer([
    item("c", 4),
    item("d", 8),
    item("a", 1, group: "g", requires: "c"),
    item("b", 2, group: "g", requires: "d"),
  ]))

  expect of(quote, max_steps: 1) == Outlook { lowest: 0, highest: 14, is_exact: false }
}

// ## When the values have to be exact
// Nothing cuts these searches short, and no claim says how long they take.

fn expect_exact_in_few_steps(lines: [Line]) {
  quote = Quote(Offer(lines))
  prospects = prospects_of(quote, lines_left(quote))
  for goal in search.Goal.all {
    expect search.best(goal, prospects, 8 * lines.size * lines.size) is not none
  }

  expect of(quote)?.is_exact == true
}

// Whether the line at `at` is in the group, or its main item is, and so on.
fn hangs_on(lines: [Line], main_items: Map<Text, Int>, at: Int, group: Text) -> Bool {
  var line = copy lines[at]
  while line.group != some(group) {
    if line.requires is none { return false }
    line = lines[main_items[line.group else panic("each line has a group")]]
  }

  true
}

// Returns 500 lines, in which each group has at most one main item. Any number of its alternatives
// may need that. The groups form stars, chains, trees and rings, and their lines may be
// interleaved.
fn random_untangled_lines(edit rng: Rng) -> List<Line> {
  width = [1, 2, 2, 3, 3, 5, 20, 250][rng.below(8)]
  scatter = [1, 1, 2, 4, 500][rng.below(5)]
  reach = [1, 2, 4, 10, 500][rng.below(5)]
  is_star = rng.below(4) == 0
  (needs_main, is_optional) = (rng.between(2, 10), rng.below(10))
  optional_groups = List.filled_by(500, _ => rng.below(10) < is_optional)

  var lines = List<Line>(), main_items = Map<Text, Int>()
  for at in 0..500 {
    number = (at / width + rng.below(scatter)) % 500.ceil_div(width)
    group = "g{number}"
    var line =
      item("k{at}", Cents(rng.below(100)), optional: optional_groups[number], group: Key(group))
    if at > 0 and rng.below(10) < needs_main {
      step = rng.below(min(at, reach * width))
      main = main_items.get(group) else (if is_star { step } else { at - 1 - step })
      if not hangs_on(lines, main_items, main, group) {
        main_items[group] = main
        line.requires = lines[main].key
      }
    }

    lines.push(line)
  }

  lines
}

test "the values are exact whenever each group has one main item or none" {
  set_time_limit(120s)
  for seed in 0..300 {
    var rng = random.new(u64(seed))
    expect_exact_in_few_steps(random_untangled_lines(edit rng))
  }
}

// Returns 500 lines in a short ring of groups, with nearly all of them in one group or two. Rings
// take the most steps, and wide groups the most for each line.
fn random_lopsided_ring(edit rng: Rng) -> List<Line> {
  count = rng.between(3, 8)
  is_optional = List.filled_by(count, _ => rng.below(4) == 0)
  var lines = List.filled_by(2 * count, i => {
    item("k{i}", Cents(rng.below(100)), optional: is_optional[i / 2], group: Key("g{i / 2}"))
  })

  rng.shuffle(edit lines)
  for n in 0..count {
    is_chained = 0 < n < count - 1 and rng.below(3) == 0
    main = if is_chained { "fitted{n - 1}" } else { "k{2 * ((n + count - 1) % count)}" }
    lines.push(
      item("fitted{n}", 50, optional: is_optional[n], group: Key("g{n}"), requires: Key(main))
    )
  }

  widened = List.filled_by(rng.between(1, 2), _ => copy lines[rng.below(lines.size)])
  for at in lines.size..500 {
    lines.push(Line { ..copy widened[at % widened.size], key: Key("more{at}") })
  }

  lines
}

test "a lopsided ring is exact, within 8 steps for each pair of lines" {
  set_time_limit(120s)
  for seed in 0..100 {
    var rng = random.new(u64(seed))
    expect_exact_in_few_steps(random_lopsided_ring(edit rng))
  }
}

test "the longest ring of groups is exact" {
  is_optional = List.filled_by(250, i => i % 2 == 0)
  plain =
    List.filled_by(250, i => item("plain{i}", 1, optional: is_optional[i], group: Key("g{i}")))
  fitted = List.filled_by(250, i => Line {
    ..plain[i],
    key: Key("fitted{i}"),
    requires: plain[(i + 249) % 250].key,
  })

  expect range_of(plain + fitted) == (125, 250)
}

// Four groups that hang on each other in a ring, with `width` alternatives in one of them.
fn lopsided_ring(width: Int) -> List<Line> {
  first: List<Line> = [
    item("t2", 100, group: "T"),
    item("x1", 100, group: "X"),
    item("t1", 100, group: "T", requires: "x1"),
    item("m1", 100, group: "M", requires: "t2"),
    item("m2", 100, group: "M"),
    item("m3", 100, group: "M"),
    item("b0", 100, group: "B", requires: "m2"),
  ]

  first
    + List.filled_by(width - 1, i => item("b{i + 1}", 100, group: "B"))
    + [item("x2", 100, group: "X", requires: "b1")]
}

test "a ring with one very wide group is exact, up to the most lines" {
  expect range_of(lopsided_ring(433)) == (400, 400)

  prices = Map<Text, Cents>.of_pairs([("t1", 10), ("b0", 20), ("m1", 30), ("x2", 40)])
  lines = lopsided_ring(493).map(line => Line { ..line, unit_price: prices.get(line.key) else 100 })
  expect lines.size == 500 and range_of(lines) == (230, 400)
}
