# Notes

## Open questions
SPEC.md leaves these open. Each says what the program does for now.

- **Does a quantity price count one order, or all of them?** It counts all that has been ordered of
  that line on that quote, including the new units. Earlier orders are never repriced or refunded.
- **What is the lowest value of a quote, when a customer can always walk away?** It's the cheapest
  way to finish the quote: all of each line that isn't optional, and one alternative from each group
  that isn't optional. An accessory only has to be taken if its main item is.
- **What is the combined margin?** (price − cost) / price, over all of the quote's orders and the new
  acceptance. So once a manager has let it fall, each acceptance waits until one lifts it to the floor.
- **What may happen while an acceptance waits?** Nothing else on that quote: no acceptance, revision
  or closing. So the manager approves exactly the prices and the margin that they see. The customer
  can withdraw it.
- **What makes a line the same line in another revision?** Its `key`. The same goods under a new key
  and outside the group are a new line, which the program can't tell from any other.

## Rules that must always hold
1. Two alternatives from one group are never both ordered, even across revisions.
2. An ordered line keeps the price at which it was accepted.
3. An acceptance that would put the combined margin below the floor isn't ordered until a manager
   approves it.
4. I pay the right quantity price, on the revision that I accepted, for no more than was quoted.
5. An accessory is never ordered without its main item.
6. The pipeline's lowest and highest values are ones that the customer can really reach, so
   alternatives are never counted twice.
7. A customer never sees another customer's quotes, or the dealer's costs and margins.
