# Quotes Taken in Parts

An HTTP service for an equipment dealer, whose customers order from a quote a few lines at a time.
A quote can have optional lines, either-or choices, accessories and quantity prices. Salespeople
revise it, managers approve thin margins, and a pipeline report shows what can still be won. A customer
can cancel ordered units, with a seller's approval, and a seller can cancel those that can't be supplied.
NOTES.md has the choices that were made where SPEC.md is silent.

## Running it
It needs Postgres 14 or later, and creates its own tables. Any number of copies can share them.
Before it serves, it works out the pipeline's values again for each live quote that an older build saved
last. That takes about 15 s for 20,000 quotes, once, and older copies can go on serving meanwhile. A
copy from before tokens were held until the commit can still save a write with one that has just ended.

    stet build
    export ADMIN_TOKEN=$(openssl rand -hex 16)    # signs in as the first manager
    DATABASE_URL=postgres://user:password@localhost/quotes tmp/main

It listens on 127.0.0.1:8080, unless you set HOST or PORT. On a new database, with the same
ADMIN_TOKEN, this adds a customer, quotes to her, and accepts two lines in her name:

    call() { token=$1 path=$2; shift 2; curl -s "127.0.0.1:8080$path" -H "Authorization: Bearer $token" "$@"; }

    call $ADMIN_TOKEN /accounts --json '{"name": "Ann", "role": "customer"}'
    ANN=$(call $ADMIN_TOKEN /accounts/2/token -X POST | cut -d '"' -f 4)

    call $ADMIN_TOKEN /quotes --json '{"title": "Site works", "customer_id": 2, "lines": [
      {"key": "small", "description": "2 t digger", "quantity": 1, "unit_price": 3000000,
       "unit_cost": 2000000, "group": "digger"},
      {"key": "large", "description": "5 t digger", "quantity": 1, "unit_price": 5000000,
       "unit_cost": 4500000, "group": "digger"},
      {"key": "bucket", "description": "Bucket", "quantity": 4, "unit_price": 100000,
       "unit_cost": 60000, "breaks": [{"from": 3, "unit_price": 90000}],
       "optional": true, "requires": "large"}]}'
    call $ADMIN_TOKEN /pipeline    # lowest 3000000, highest 5380000

    call $ANN /quotes/1/acceptances --json '{"revision": 1, "lines": {"large": 1, "bucket": 3}}'
    call $ADMIN_TOKEN /acceptances/1/approve -X POST    # It waited, as its margin is 11%.
    call $ADMIN_TOKEN /pipeline    # lowest 0, highest 90000

## The API
Money is in whole cents. A *seller* is a salesperson or a manager. Customers and salespeople reach
only their own quotes, and managers reach all of them. Customers aren't shown costs or margins.

| Route | Who | What it does |
|-|-|-|
| `POST /accounts` | Manager | Adds a `name` with a `role`: `customer`, `salesperson` or `manager` |
| `POST /accounts/:id/token` | Manager | Returns a new bearer token, and ends the last one. Account 1's is ADMIN_TOKEN, so it's refused |
| `GET /customers` | Seller | Lists the customers |
| `GET /margin-floor` | Seller | Shows the floor's `percent`, which starts at 20 |
| `PUT /margin-floor` | Manager | Sets it |
| `POST /quotes` | Seller | Adds a quote: `title`, `customer_id`, `lines`, and optionally `expires_at` |
| `POST /quotes/:id/revisions` | Seller | Replaces `lines`. `replaces` is the current revision's number. The expiry stays unless you send `expires_at`, as a time or `null` |
| `POST /quotes/:id/close` | Any | Ends the quote for good. Its orders stand |
| `GET /quotes`, `GET /quotes/:id` | Any | A line's `standing` is `open`, `needs_main_item`, `ordered` or `excluded` |
| `GET /quotes/:id/revisions/:number` | Any | Shows a revision as it was written |
| `POST /quotes/:id/acceptances` | Customer | Accepts `lines`, a quantity for each key, of a `revision`. Its `status` is `ordered` or `waiting` |
| `POST /acceptances/:id/approve`, `…/reject` | Manager | Decides on a waiting acceptance |
| `POST /acceptances/:id/withdraw` | Customer | Takes a waiting acceptance back |
| `GET /acceptances`, `GET /acceptances/:id` | Any | Filter by `quote_id` or `status`. A manager's queue is `?status=waiting` |
| `GET /orders` | Any | Lists the acceptances that became orders. Filter by `quote_id` |
| `POST /quotes/:id/cancellations` | Any | Asks to cancel `lines`, a quantity for each key. The reply has the `credit`, and the units taken from each order. A customer's is `waiting`, and a seller's is `approved` at once. A salesperson gets 403 `needs_manager` if only a manager could approve it |
| `POST /cancellations/:id/approve`, `…/reject` | Seller | Decides on a waiting cancellation. Only a manager may approve one that `needs_manager` |
| `POST /cancellations/:id/withdraw` | Customer | Takes a waiting cancellation back |
| `GET /cancellations`, `GET /cancellations/:id` | Any | Filter by `quote_id` or `status`. Each shows the account that it was `asked_by`. On a single one, sellers also see `needs_manager`, and the `margin` of what would stay |
| `GET /pipeline` | Seller | The `lowest` and `highest` value left in each live quote, and in all of them |
| `GET /healthz` | Public | Says whether the server is ready |

A line has a `key`, a `description`, a `unit_price`, a `unit_cost` and a `quantity`, which is the most
that may stand ordered over all revisions. It may also have `breaks`, `optional`, a `group` of
alternatives, and the key of a main item that it `requires`.

An order keeps its lines and `total`. It also shows the amount `credited` by approved cancellations,
and how many of each line are `cancelled`. Those units no longer count as ordered, here or below.

A list has `items`, and a `next` to pass as `after` if there are more. A refusal has an `error`, and
often a `code` and a `field`. src/refusal.stet lists the codes. Send an `idempotency-key` header with
an acceptance or a cancellation, so that a retry can't make a second one. If the first reply was over
1 MiB, the retry gets 409 `already_done`.

## What's proved, and what isn't
The proofs are about calls that return, so they don't rule out a panic or a timeout, either of which
fails its request. They stop at the database: none of them sees what a statement reads or writes.
They also trust each route to say whether the caller is the customer, a salesperson or a manager.

**Proved,** of each change to a quote (src/quote.stet and what it imports):
- Two lines of one group are never both ordered. No revision or cancellation takes a line out of its
  group, and no revision forgets an order. Lines and groups are known by their keys, so the same goods
  under a new key and outside the group aren't covered.
- An acceptance is refused just when its revision is stale, the quote is closed or expired, something
  waits on the quote, or a line can't be ordered. A line can't if it isn't on offer in that quantity,
  lacks its main item, or has an alternative that's ordered or in the same acceptance. A refusal
  changes nothing.
- New units are priced at the largest break that their line reaches, counting them and those that
  stand ordered. On one revision, buying more never makes a unit dearer.
- An acceptance waits just when the combined margin is below the floor, with no rounding. One that
  would leave the quote at a loss waits, whatever the floor is. Every route passes it the floor that
  it read in the same transaction (src/main.stet).
- A waiting acceptance can always be approved or dropped. An approval adds the lines at the prices at
  which they were accepted. Nothing but an acceptance, a seller's cancellation, or the approval of an
  acceptance or a cancellation, changes the ordered quantities or totals.
- A revision is accepted just when it replaces the current one of an open quote with nothing waiting,
  and keeps NOTES.md's rules about keys, main items, groups, breaks, ordered quantities and the 5,000
  lines. Its lines and expiry are then on offer as they were written, and nothing else changes those.
  The check that breaks are in order, the reason that a refused revision is given, and carrying the
  expiry over to a revision that leaves it out, are only tested.

**Proved,** of a cancellation (src/cancellation.stet and src/quote.stet). These hold for the ordered
units that were found in the database. Finding those units, their prices and their accessories is only
tested. That they're newest first, and add up to the ordered count of each line that's asked for, is
checked on every call.
- It's refused just when something waits on the quote, it asks for more than stands ordered, a unit
  would stay without its main item, or it's a salesperson's and needs a manager. The refusal gives the
  first of those, and for the second or third, a line that has that fault. It changes nothing.
- It takes just the quantities that were asked for, newest first, at the prices paid for them. A
  seller's takes the same units for the same credit as the customer's would.
- It needs a manager just when the margin of what stays is below the floor, or it takes part of an
  order's line and too few units stay to earn that price. So without a manager, no cancellation leaves
  a loss, or keeps a quantity price while taking units that were needed to earn it. Every route passes
  it the floor that it read in the same transaction.
- While a customer's waits, nothing changes the quote but a decision on it. A manager can always approve
  it, and a salesperson only if it needs no manager.
- An approval, or a seller's own cancellation, takes just those units and their credit off the quote, and
  leaves nothing waiting. It doesn't reopen a closed quote, or change its terms or expiry.

**Proved,** of what's left of one quote (src/standing.stet and src/outlook.stet, in the terms of
src/basket.stet). These suppose that the quote isn't closed, expired or waiting, that managers
approve, and that nothing more is revised or cancelled.
- A line stands `open` just when it could be ordered by itself. No acceptance can have one that stands
  `ordered` or `excluded`. One that `needs_main_item` has a main item that's neither of those.
- No set of lines that can be ordered is worth more than the highest value, and none that finishes the
  quote costs less than the lowest. Each line counts at the dearest or the cheapest way to order it.
- The highest is the value of some lines that are left, no two of which are alternatives. If the
  values are exact, each is that of lines that can really be ordered together.
- If each group has one main item or none, the values are never given as bounds. That's checked on every
  call: such a search has no limit, and would panic if it gave up. That it's quick is only tested. The
  proofs would let any other quote be marked as not exact, with a lowest of 0.
- The search checks on every call that no line needs its own alternative, and panics if one does.

**Proved,** of the dealer's costs (src/privacy.stet): two quotes or revisions that differ only in their
costs look the same to a customer. Neither the costs nor the floor affect whether an acceptance is
refused, or the reason and the line that the refusal names. They do decide whether it waits, so a
customer who tries many acceptances can estimate a margin.

**Checked by the database** at each commit, whichever program writes:
- Each line's ordered count and a quote's totals are those of its orders less its approved
  cancellations, and an acceptance's total is that of its lines. A group has one ordered line, and a
  line keeps the group that a revision gave it.
- No revision, quote line, acceptance or accepted line is deleted. A revision or an accepted line isn't
  edited, an acceptance gains no line later, and only its decision changes, once.
- An acceptance records the real combined margin. If that's below the floor that it records, it
  becomes an order only with a manager's id on it.
- A cancellation is kept as an acceptance is. Its lines are from that quote's orders, at the prices
  paid, and no unit is credited twice. It records the real credit, and the margin of what would stay.
- A cancellation starts as waiting, and no acceptance waits or is added meanwhile. It's approved only
  with the id of a manager or the quote's salesperson on it. That has to be a manager's if it records
  that it needs one, which it must if the margin is below the floor that it records.
- Who asked for a cancellation never changes. One in the customer's name is left waiting, and anyone
  else's is approved in their own name before the commit. One that's saved with no asker, as by an older
  build, is the customer's.
- The admin has no token but ADMIN_TOKEN.

These add up a quote's accepted lines at each acceptance, even withdrawn ones. That takes about 2 ms,
or 10 ms once the quote has 1,000 small orders, and 300 ms at 200,000 accepted lines. The database
doesn't check an order's prices, quantities or main items against the quote, that the floor it records
was the real one, or the pipeline's values. Nor does it check that a cancellation takes the newest
units, leaves each accessory its main item, or needs a manager for a quantity price.

Asking to cancel reads the quote's own history, however many other quotes there are: the lines of its
orders, and each revision that has units standing. One unit takes about 0.15 s with 2,000 orders of ten
lines, and 1.5 s at 200,000 ordered lines.

**The limit** for cancelling is 500,000 ordered lines on one quote, with units standing on 1,000 of its
revisions. With the largest lines, one unit then takes about 14 s. Nothing stops a quote from growing past
that. A request may then run out of memory or reach the 30 s limit, and get 500 or 503. That has been
seen at 1,000,000 lines, and at 2,200 revisions. One request should also take from no more than 100,000
ordered lines, since taking from 200,000 needs nearly all of the 30 s.

**Only tested:**
- Loading and saving a quote, its orders and its pipeline values. The server is compared with a quote
  in memory, through random steps.
- Finding what's left of each order for a cancellation, saving it, and an order's `cancelled` and
  `credited`. Those steps compare them with a model that counts single units.
- How long those take. test/long_histories.py times cancelling, and slow/every_plan.py times the routes
  that read a history under each kind of plan that Postgres may make. The gate doesn't run that one.
- That `asked_by` is the caller, or the customer for an older cancellation, and that a refused
  cancellation saves nothing.
- Replacing the pipeline values that an older build saved, at the start and before each report.
- Reading and setting the floor, the pipeline's sums, and which quotes have expired out of it.
- The lock that makes a quote's changes take turns, and retries after a crash.
- Who may call each route, and that a customer can't tell anything of another's acceptance, or read
  their cancellation.
- That a new token ends the last, even for a write that has already begun, on any copy.
- That the rest of a customer's replies, such as an acceptance, a cancellation or the wording of a
  refusal, are the same whatever the costs and the floor are.
