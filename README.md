# Quotes Taken in Parts

This is an HTTP service for an equipment dealer, whose customers order from a quote a few lines at a
time. A quote can have optional lines, either-or choices, accessories and quantity prices. Salespeople
revise it, managers approve thin margins, and a pipeline report shows what can still be won. A customer
can cancel ordered units with a seller's approval, and a seller can cancel those that can't be supplied.

SPEC.md is the owner's brief, and NOTES.md has the rules that were chosen where it's silent. AGENTS.md
says where things are in the code.

## Trying it
You need Stet, Postgres 14 or later, and curl 7.82 or later. From the top of a checkout, these commands
build the server and start it on a new database of its own:

    stet build
    export ADMIN_TOKEN=$(openssl rand -hex 16)    # This signs in as the first manager.
    DATA=$(mktemp -d) kit/bin/with-database tmp/main &
    until curl -sf 127.0.0.1:8080/healthz; do sleep 1; done

In the same shell, these add a customer and send her a quote. She can choose one of two diggers, and
buckets that fit the large one. Prices are in cents.

    call() { token=$1 route=$2; shift 2; curl -s -w '\n' "127.0.0.1:8080$route" -H "Authorization: Bearer $token" "$@"; }

    call $ADMIN_TOKEN /accounts --json '{"name": "Ann", "role": "customer"}'
    ANN=$(call $ADMIN_TOKEN /accounts/2/token -X POST | cut -d '"' -f 4)

    call $ADMIN_TOKEN /quotes --json '{"title": "Site works", "customer_id": 2, "lines": [
      {"key": "small", "description": "2 t digger", "quantity": 1, "unit_price": 3000000,
       "unit_cost": 2000000, "group": "digger"},
      {"key": "large", "description": "5 t digger", "quantity": 1, "unit_price": 5000000,
       "unit_cost": 4500000, "group": "digger"},
      {"key": "bucket", "description": "Bucket", "quantity": 4, "unit_price": 100000,
       "unit_cost": 60000, "breaks": [{"from": 3, "unit_price": 90000}],
       "optional": true, "requires": "large"}]}'
    call $ADMIN_TOKEN /pipeline    # The lowest value is 3000000, and the highest is 5380000.

Ann accepts the large digger and three buckets. Their margin is 11%, which is below the floor of 20%, so
they aren't ordered until the manager approves. The last command stops the server.

    call $ANN /quotes/1/acceptances --json '{"revision": 1, "lines": {"large": 1, "bucket": 3}}'
    call $ADMIN_TOKEN /acceptances/1/approve -X POST
    call $ADMIN_TOKEN /pipeline    # One optional bucket is left, so the values are 0 and 90000.
    kill $!

## Running it as a service
Run tmp/main with ADMIN_TOKEN set to a secret of at least 16 bytes, and DATABASE_URL set to an address
such as `postgres://user:password@localhost/quotes`. It listens on 127.0.0.1:8080, unless you set HOST or
PORT. It creates its own tables, and any number of copies can share them.

### Upgrading
A new build changes the tables as it starts. Before it serves, it also works out the pipeline's values
again for each live quote that an older build saved last. That takes about 15 s for 20,000 quotes, once.

Older copies can go on serving meanwhile, but **stop them before you rely on replacing a token.** A copy
from before tokens were held until the commit can still save a write with one that has just ended.

### The limit on cancelling
**Cancelling works on a quote with up to 500,000 ordered lines,** and with units standing on up to 1,000
of its revisions. Nothing stops a quote from growing past that. A request may then run out of memory or
reach the 30 s limit, and get 500 or 503. That has been seen at 1,000,000 lines, and at 2,200 revisions.
One request should also take from no more than 100,000 ordered lines, since taking from 200,000 needs
nearly all of the 30 s.

### How long requests take
A request slows as its own quote's history grows, however many other quotes there are.
- At each acceptance, the database adds up the quote's accepted lines, even withdrawn ones. That takes
  about 2 ms, or 10 ms once the quote has 1,000 small orders, and 300 ms at 200,000 accepted lines.
- Asking to cancel reads the lines of the quote's orders, and each revision that has units standing. One
  unit takes about 0.15 s with 2,000 orders of ten lines, and 1.5 s at 200,000 ordered lines. At the
  limit above, with the largest lines, it takes about 14 s.

## The API
Each request has a bearer token, and money is in whole cents. A *seller* is a salesperson or a manager.
Customers and salespeople reach only their own quotes, and managers reach all of them. Customers aren't
shown costs or margins.

| Route | Who | What it does |
|-|-|-|
| `POST /accounts` | Manager | Adds a `name` with a `role`: `customer`, `salesperson` or `manager` |
| `POST /accounts/:id/token` | Manager | Returns a new bearer token, and ends the last one. Account 1's is ADMIN_TOKEN, so it's refused |
| `GET /customers` | Seller | Lists the customers |
| `GET /margin-floor` | Seller | Shows the floor's `percent`, which starts at 20 |
| `PUT /margin-floor` | Manager | Sets it |
| `POST /quotes` | Seller | Adds a quote: `title`, `customer_id`, `lines`, and optionally `expires_at`. Without that, it never expires |
| `POST /quotes/:id/revisions` | Seller | Replaces `lines`. `replaces` is the current revision's number. The expiry stays unless you send `expires_at`, as a time or `null` |
| `POST /quotes/:id/close` | Any | Ends the quote for good. Its orders stand |
| `GET /quotes`, `GET /quotes/:id` | Any | Lists the quotes, or shows one. A line's `standing` is `open`, `needs_main_item`, `ordered` or `excluded` |
| `GET /quotes/:id/revisions/:number` | Any | Shows a revision as it was written |
| `POST /quotes/:id/acceptances` | Customer | Accepts `lines`, a quantity for each key, of a `revision`. Its `status` is `ordered` or `waiting` |
| `POST /acceptances/:id/approve`, `…/reject` | Manager | Decides on a waiting acceptance |
| `POST /acceptances/:id/withdraw` | Customer | Takes a waiting acceptance back |
| `GET /acceptances`, `GET /acceptances/:id` | Any | Lists the acceptances, or shows one. Filter by `quote_id` or `status`. A manager's queue is `?status=waiting` |
| `GET /orders` | Any | Lists the acceptances that became orders. Filter by `quote_id` |
| `POST /quotes/:id/cancellations` | Any | Asks to cancel `lines`, a quantity for each key. The reply has the `credit`, and the units taken from each order. A customer's is `waiting`, and a seller's is `approved` at once. A salesperson gets 403 `needs_manager` if only a manager could approve it |
| `POST /cancellations/:id/approve`, `…/reject` | Seller | Decides on a waiting cancellation. Only a manager may approve one that `needs_manager` |
| `POST /cancellations/:id/withdraw` | Customer | Takes a waiting cancellation back |
| `GET /cancellations`, `GET /cancellations/:id` | Any | Lists the cancellations, or shows one. Filter by `quote_id` or `status`. Each shows the account that it was `asked_by`. On a single one, sellers also see `needs_manager`, and the `margin` of what would stay |
| `GET /pipeline` | Seller | Reports the `lowest` and `highest` value left in each live quote, and in all of them |
| `GET /healthz` | Public | Says whether the server is ready |

A line has a `key`, a `description`, a `unit_price`, a `unit_cost` and a `quantity`, which is the most
that may stand ordered over all revisions. It may also have `breaks`, `optional`, a `group` of
alternatives, and the key of a main item that it `requires`. A line is the same line in another revision
if it has the same key.

While an acceptance or a cancellation waits, nothing else happens on its quote. Another acceptance or
cancellation is refused, and so is revising or closing it.

An order keeps its lines and `total`. It also shows the amount `credited` by approved cancellations,
and how many of each line are `cancelled`. Those units no longer count as ordered, here or below.

A list has up to 100 `items`, or a smaller `limit`, and a `next` to pass as `after` if there are more. A
refusal has an `error`, and often a `code` and a `field`. src/refusal.stet lists the codes. Send an
`idempotency-key` header with an acceptance or a cancellation, so that a retry can't make a second one.
If the first reply was over 1 MiB, the retry gets 409 `already_done`.

## What's proved, and what's only tested
`stet prove` checks the proofs, and `stet test --scripts` runs the tests. The rules for changing a quote
and for the pipeline's values are proved. The routes and the SQL around them are only tested, and the
database checks the main rules again.

The proofs are about calls that return, so they don't rule out a panic or a timeout, either of which
fails its request. They stop at the database: none of them sees what a statement reads or writes.
They also trust each route to say whether the caller is the customer, a salesperson or a manager.

### Proved of each change to a quote
These claims are in src/quote.stet and what it imports.
- Two lines of one group are never both ordered. No revision or cancellation takes a line out of its
  group, and no revision forgets an order. Lines and groups are known by their keys, so the same goods
  under a new key and outside the group aren't covered.
- An acceptance is refused just when its revision is stale, the quote is closed or expired, something
  waits on the quote, or a line can't be ordered. A line can't if it isn't on offer in that quantity,
  lacks its main item, or has an alternative that's ordered or in the same acceptance. A refusal
  changes nothing.
- New units are priced at the largest break that their line reaches, counting them and those that
  stand ordered. On one revision, buying more never makes a unit dearer.
- An acceptance waits just when the combined margin is below the floor, with no rounding. One that
  would leave the quote at a loss waits, whatever the floor is. Every route passes it the floor that
  it read in the same transaction (src/main.stet).
- A waiting acceptance can always be approved or dropped. An approval adds the lines at the prices at
  which they were accepted. Nothing but an acceptance, a seller's cancellation, or the approval of an
  acceptance or a cancellation, changes the ordered quantities or totals.
- A revision is accepted just when it replaces the current one of an open quote with nothing waiting,
  and keeps NOTES.md's rules about keys, main items, groups, breaks, ordered quantities and the 5,000
  lines. Its lines and expiry are then on offer as they were written, and nothing else changes those.
  The check that breaks are in order, the reason that a refused revision is given, and carrying the
  expiry over to a revision that leaves it out, are only tested.

### Proved of a cancellation
These claims are in src/cancellation.stet and src/quote.stet. They hold for the ordered units that were
found in the database. Finding those units, their prices and their accessories is only tested. That
they're newest first, and add up to the ordered count of each line that's asked for, is checked on every
call.
- It's refused just when something waits on the quote, it asks for more than stands ordered, a unit
  would stay without its main item, or it's a salesperson's and needs a manager. The refusal gives the
  first of those, and for the second or third, a line that has that fault. It changes nothing.
- It takes just the quantities that were asked for, newest first, at the prices paid for them. A
  seller's takes the same units for the same credit as the customer's would.
- It needs a manager just when the margin of what stays is below the floor, or it takes part of an
  order's line and too few units stay to earn that price. So without a manager, no cancellation leaves
  a loss, or keeps a quantity price while taking units that were needed to earn it. Every route passes
  it the floor that it read in the same transaction.
- While a customer's waits, nothing changes the quote but a decision on it. A manager can always approve
  it, and a salesperson only if it needs no manager.
- An approval, or a seller's own cancellation, takes just those units and their credit off the quote, and
  leaves nothing waiting. It doesn't reopen a closed quote, or change its terms or expiry.

### Proved of what's left of one quote
These claims are in src/standing.stet and src/outlook.stet, in the terms of src/basket.stet. They suppose
that the quote isn't closed, expired or waiting, that managers approve, and that nothing more is revised
or cancelled.
- A line stands `open` just when it could be ordered by itself. No acceptance can have one that stands
  `ordered` or `excluded`. One that `needs_main_item` has a main item that's neither of those.
- No set of lines that can be ordered is worth more than the highest value, and none that finishes the
  quote costs less than the lowest. Each line counts at the dearest or the cheapest way to order it.
- The highest is the value of some lines that are left, no two of which are alternatives. If the
  values are exact, each is that of lines that can really be ordered together.
- If each group has one main item or none, the values are never given as bounds. That's checked on every
  call: such a search has no limit, and would panic if it gave up. That it's quick is only tested. The
  proofs would let any other quote be marked as not exact, with a lowest of 0.
- The search checks on every call that no line needs its own alternative, and panics if one does.

### Proved of the dealer's costs
These claims are in src/privacy.stet. Two quotes or revisions that differ only in their costs look the
same to a customer. Neither the costs nor the floor affect whether an acceptance is refused, or the
reason and the line that the refusal names. They do decide whether it waits, so a customer who tries
many acceptances can estimate a margin.

### Checked by the database
The database checks these rules at each commit, whichever program writes. They're in src/database.stet.
- Each line's ordered count and a quote's totals are those of its orders less its approved
  cancellations, and an acceptance's total is that of its lines. A group has one ordered line, and a
  line keeps the group that a revision gave it.
- No revision, quote line, acceptance or accepted line is deleted. A revision or an accepted line isn't
  edited, an acceptance gains no line later, and only its decision changes, once.
- An acceptance records the real combined margin. If that's below the floor that it records, it
  becomes an order only with a manager's id on it.
- A cancellation is kept as an acceptance is. Its lines are from that quote's orders, at the prices
  paid, and no unit is credited twice. It records the real credit, and the margin of what would stay.
- A cancellation starts as waiting, and no acceptance waits or is added meanwhile. It's approved only
  with the id of a manager or the quote's salesperson on it. That has to be a manager's if it records
  that it needs one, which it must if the margin is below the floor that it records.
- Who asked for a cancellation never changes. One in the customer's name is left waiting, and anyone
  else's is approved in their own name before the commit. One that's saved with no asker, as by an older
  build, is the customer's.
- The admin has no token but ADMIN_TOKEN.

The database doesn't check an order's prices, quantities or main items against the quote, that the floor
it records was the real one, or the pipeline's values. Nor does it check that a cancellation takes the
newest units, leaves each accessory its main item, or needs a manager for a quantity price.

### Only tested
No proof covers any of these. Their tests are in src/scenes/ and test/.
- A quote, its orders and its pipeline values are loaded as they were saved. The server is compared with
  a quote in memory, through random steps.
- A cancellation finds what's left of each order and is saved as it was planned, and an order shows the
  right `cancelled` and `credited`. The same steps compare those with a model that counts single units.
- A decision only reaches the acceptance or the cancellation that it names, and only while that waits.
- `asked_by` is the caller, or the customer for an older cancellation, and a refused cancellation saves
  nothing.
- The pipeline values that an older build saved are replaced, at the start and before each report.
- The floor is read as it was set, the pipeline's sums are right, and expired quotes are left out of it.
- A lock makes a quote's changes take turns, and a retry after a crash takes effect once.
- Each route admits just the right callers. A customer can't tell anything of another's acceptance, or
  read their cancellation.
- A new token ends the last, even for a write that has already begun, on any copy.
- The rest of a customer's replies, such as an acceptance, a cancellation or the wording of a refusal,
  are the same whatever the costs and the floor are.
- A long history stays quick. test/long_histories.py times cancelling. slow/every_plan.py times the
  routes that read a history under each kind of plan that Postgres may make, but has to be run by hand.
