// The lowest and highest value that can still be ordered from a quote.
import ./quote { Quote }
import ./search { Prospect }
import ./standing

// `lowest` is the cheapest way to finish the quote, after which only optional lines can be ordered.
// `highest` is the dearest. If `is_exact` is false, they're only bounds on those.
pub data Outlook { lowest: Int, highest: Int, is_exact: Bool = true }

// Some quotes are as hard as any puzzle, so a search has to end somewhere. If each group's
// alternatives share their main item, it takes at most the square of the number of lines.
const default_steps = 500_000

// Returns none if nothing more can be ordered. A waiting acceptance isn't an order yet, so its
// lines count like any others.
pub fn of(quote: Quote, max_steps: Int = default_steps) -> Outlook? {
  prospects = prospects_of(quote)
  if quote.is_closed or prospects.is_empty() { return none }

  if search.best(:lowest, prospects, max_steps) is some(lowest)
      and search.best(:highest, prospects, max_steps) is some(highest) {
    return Outlook { lowest, highest }
  }

  // This ignores the main items, but still counts only one alternative from each group.
  dearest = prospects.group_by(each => each.choice).map((_, rivals) => {
    rivals.map(each => each.most).max() else panic("a group has a line")
  })

  Outlook { lowest: 0, highest: dearest.sum(), is_exact: false }
}

fn prospects_of(quote: Quote) -> List<Prospect> {
  standings = standing.of_lines(quote)
  var prospects = List<Prospect>(), ids = Map<Text, Size>(), choices = Map<Text, Size>()
  for key, line in quote.offer.lines {
    if standings[key] is :ordered | :excluded { continue }

    (id, ordered) = (prospects.size, quote.ledger.ordered(key))
    ids[key] = id
    prospects.push(Prospect {
      id,
      choice: if line.group is some(group) { choices.get_or_insert(group, id) } else { id },
      main: if standings[key] is :needs_main_item {
        line.requires.map(main => ids[main])
      } else {
        none
      },
      is_optional: line.optional,
      least: if line.optional { line.least_for_any(ordered) } else { line.least_for_rest(ordered) },
      most: line.most_for_rest(ordered),
    })
  }

  prospects
}
