# Notes

## Open questions
None.

## Rules that must always hold
What *stands ordered* is a quote's orders less its approved cancellations. In every rule here, a unit
counts as ordered only while it stands.

1. Two alternatives from one group never both stand ordered, even across revisions.
2. An ordered line keeps the price at which it was accepted.
3. An acceptance that would put the combined margin below the floor isn't ordered until a manager
   approves it.
4. I pay the right quantity price, on the revision that I accepted, for no more than was quoted.
5. An accessory never stands ordered without its main item. A unit needs the main item that its line
   had in the revision on which it was accepted.
6. The pipeline never counts alternatives twice. Its lowest and highest values are ones that the
   customer can really reach, or else it says that they're only bounds.
7. A customer never sees another customer's quotes, or the dealer's costs and margins, even in a
   refusal. Nor are they shown whether a cancellation needs a manager.
8. A sound revision is accepted, and puts just its own lines on offer. A manager can always approve an
   acceptance or a cancellation that waits.
9. A quote's ordered quantities and totals are those of its orders less its approved cancellations.
   An order keeps its lines and total as they were accepted.
10. An account has at most one token that works. Once a token has been replaced, nothing more is saved
    with it.
11. No unit is credited twice, or at any price but the one paid for it.
12. No cancellation leaves a margin below the floor, or takes away the units that earned a quantity
    price that's kept, unless a manager approves.
13. Every cancellation shows who really asked for it, and that never changes.
14. A seller's cancellation credits the customer exactly what their own would have.
15. A request that's refused leaves nothing behind.
16. A quote's expiry changes only when a revision says so.
17. If each group of a quote has one main item or none, its pipeline values are exact, whichever build
    saved it.

## Other rules
- A line is the same line in another revision if it has the same `key`. The same goods under a new key
  and outside the group are a new line.
- A line that has been in a group stays in it: a revision may drop the line, but can't list it under
  another group or none. A line may join a group, unless it and one of the group are both ordered.
- An order for part of an alternative decides its group. The rest of that line stays open.
- A revision can't set a line's quantity below what stands ordered. It may drop an ordered line.
- A revision that leaves out `expires_at` keeps that of the one it replaces, even if it has passed, and
  shows it as its own. A new quote without one never expires.
- A main item is listed above its accessories, and one unit of it allows any quantity of them. If a
  revision makes an ordered line an accessory, only its later units need the main item.
- A line can't depend on one of its own alternatives, and a group is optional or not as a whole.
- Breaks are listed by rising quantity, from 2, and their prices don't rise.
- A quantity price counts all that stands ordered of that line on that quote, including the new units.
  Earlier orders are never repriced, and only a cancellation credits them.
- The combined margin is (price − cost) / price, over all that stands ordered and the new acceptance.
  So once a manager has let it fall, each acceptance waits until one lifts it to the floor.
- The salesperson who writes a line vouches for its cost, even a cost of 0 that lets a thin line be
  ordered without a manager. The revision records who wrote it.
- A customer sees that an acceptance waits, though that tells them that the margin is below the floor.
- While an acceptance or a cancellation waits, nothing else happens on that quote: no acceptance,
  cancellation, revision or closing.
- A customer may accept and withdraw without limit, though each time adds to the quote's history.
- Managers hand out each token, so they can sign in as a customer. An order or a cancellation that
  they send that way looks like the customer's.
- A write that overlaps the replacement of its token is either saved before that answers, or gets 401.
  So a replacement waits for the account's writes that are being saved. A manager may replace their own.
- A line that isn't optional needn't be in any one acceptance. It only counts toward the lowest value.
- A waiting acceptance can still be approved after its quote expires. A new floor only applies to later
  acceptances and cancellations. A manager may approve an acceptance of a quote that they wrote.
- A quote is live if it's neither closed nor expired, and has something left to order. A revision can
  renew one that has expired or is fully ordered. An expired quote isn't live even while an acceptance
  waits.
- A quote's lowest value is the cheapest way to finish it: all of each line that isn't optional, and
  one alternative from each group that isn't optional. An accessory only has to be taken if its main
  item is.
- The pipeline leaves out what's been ordered, counts waiting lines as not yet ordered, and assumes
  that managers approve. Its highest value is for a customer who orders a unit at a time, and so gets
  each break as late as possible.
- If many groups have alternatives that hang on different main items, the exact values can take too
  long to find. The pipeline then gives `is_exact: false`, a lowest of 0, and a highest that ignores
  main items but still counts each group once. That never happens if each group has one main item or
  none, whether all of its alternatives need that item or only some. Such a revision is still accepted,
  and its bounds go into the report's sums.
- After an upgrade, each live quote has the values that the new build would have saved. So does one that
  an older copy saves later, in the new build's next report.
- A revision has at most 500 lines, and a quote 5,000 different ones. A line has at most 20 breaks and
  100,000 units, at up to 10,000,000,000 cents each.

### Cancellations
- Any unit that stands ordered may be cancelled, even if its line was dropped, or its quote is closed
  or expired. The quote stays closed or expired.
- A line's newest units that aren't yet cancelled go first, each credited at the price paid for it.
- A request is refused for the first of these that applies: something waits on the quote, it asks for
  more than stands ordered of a line, or none of a main item would stay while a unit that needs it
  does. If several lines have that fault, the refusal names the first in the request.
- A customer's cancellation waits, and its units count as ordered until it's approved. The quote's
  salesperson or a manager approves or rejects it, or the customer withdraws it.
- The quote's salesperson or a manager may cancel too, without the customer's consent. That's approved
  at once, in their own name. If only a manager could approve it, a salesperson gets `needs_manager`,
  after the other refusals, and a manager has to send it.
- `asked_by` is the account that sent the cancellation. For one from before sellers could cancel, it's
  the quote's customer. A retry of one from then may get its first reply, without `asked_by`.
- Only a manager may approve if the combined margin of what would stay is below the floor that applied
  when it was asked for. If nothing stays, it isn't below.
- Only a manager may approve if it takes just part of what's left of an order's line, and that order's
  revision gives a higher unit price than was paid, for all of that line's units that would stay.
- One that has been decided gets `not_waiting`, even from a salesperson who couldn't have approved it.
- A customer is shown who decided, so they can see that a manager did, but not whether one had to.
- Cancelled units may be ordered again on the current revision's terms. When none of an alternative
  stays, its group is open again.
