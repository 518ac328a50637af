# Notes

## Open questions
None.

## Rules that must always hold
What *stands ordered* is a quote's orders less its approved cancellations. In every rule here, a unit
counts as ordered only while it stands.

1. Two alternatives from one group never both stand ordered, even across revisions.
2. A customer pays the right quantity price, on the revision that they accepted, for no more than was
   quoted. An order then keeps its lines, prices and total.
3. An accessory never stands ordered without its main item. A unit needs the main item that its line
   had in the revision on which it was accepted.
4. A quote's ordered quantities and totals are those of what stands ordered.
5. These need a manager's approval, and nothing else does:
   - An acceptance or a cancellation that would leave the combined margin below the floor that applied
     when it was sent. That margin is (price − cost) / price, over all that would then stand ordered.
     If nothing would, it isn't below.
   - A cancellation that keeps a quantity price without the units that earned it. That is, it takes just
     part of what's left of an order's line, and that order's revision gives a higher unit price than
     was paid, for all of that line's units that would stay.
6. A manager can always approve an acceptance or a cancellation that waits, even on a quote that they
   wrote or that has since expired.
7. A sound revision is accepted, and puts just its own lines on offer.
8. A quote's expiry changes only when a revision sends `expires_at`. One that leaves it out keeps the
   last expiry as its own, even if that has passed.
9. No unit is credited twice, or at any price but the one paid for it, whoever cancels it.
10. Every cancellation shows the account that sent it, and that never changes. One from before sellers
    could cancel shows the quote's customer.
11. The pipeline never counts alternatives twice. Its lowest and highest values are ones that the
    customer can really reach, or else it says that they're only bounds. They're never bounds if each
    group has one main item or none, whether all of its alternatives need that item or only some, and
    whichever build saved the quote.
12. A customer never sees another customer's quotes, the dealer's costs and margins, or whether a
    cancellation needs a manager, even in a refusal. They do see that an acceptance waits, and who
    decided on an acceptance or a cancellation.
13. An account has at most one token that works. A write that overlaps the replacement of its token is
    either saved before the replacement answers, or gets 401.
14. A request that's refused leaves nothing behind.

## Other rules

### Lines and revisions
- A line that has been in a group stays in it: a revision may drop the line, but can't list it under
  another group or none. A line may join a group, unless it and one of the group are both ordered.
- A revision can't set a line's quantity below what stands ordered. It may drop an ordered line.
- A revision can renew a quote that has expired or is fully ordered.
- A main item is listed above its accessories, and one unit of it allows any quantity of them.
- A line can't depend on one of its own alternatives, and a group is optional or not as a whole.
- Breaks are listed by rising quantity, from 2, and their prices don't rise.
- The seller who writes a line vouches for its cost, even a cost of 0 that lets a thin line be ordered
  without a manager. The revision records who wrote it.
- A revision has at most 500 lines, and a quote 5,000 different ones. A line has at most 20 breaks and
  100,000 units, at up to 10,000,000,000 cents each.

### Acceptances
- An order for part of an alternative decides its group. The rest of that line stays open.
- A line that isn't optional needn't be in any acceptance. It only counts toward the lowest value.
- A customer may accept and withdraw without limit, though each time adds to the quote's history.

### Cancellations
- Any unit that stands ordered may be cancelled, even if its line was dropped, or its quote is closed
  or expired. A seller doesn't need the customer's consent.
- If several lines have the fault that a request is refused for, the refusal names the first of them.
- One that has been decided gets `not_waiting`, even from a salesperson who couldn't have approved it.
- Cancelled units may be ordered again on the current revision's terms. When none of an alternative
  stays, its group is open again.
- A retry of a request from before sellers could cancel may get its first reply, without `asked_by`.

### The pipeline
- A quote is live if it's neither closed nor expired, and has something left to order. An expired quote
  isn't live even while an acceptance waits.
- The values leave out what stands ordered, count waiting lines as not yet ordered, and assume that
  managers approve.
- The lowest value is the cheapest way to finish the quote: all of each line that isn't optional, and
  one alternative from each group that isn't optional. An accessory only has to be taken if its main
  item is.
- The highest value is for a customer who orders a unit at a time, and so gets each break as late as
  possible.
- If many groups have alternatives that hang on different main items, the exact values can take too
  long to find. The quote then has `is_exact: false`, a lowest of 0, and a highest that ignores main
  items but still counts each group once. Those bounds go into the report's sums.

### Accounts
- A manager may replace their own token, or a customer's. So they can sign in as a customer, and what
  they send that way looks like the customer's.
