# Quotes Taken in Parts

An HTTP service for an equipment dealer, whose customers order from a quote a few lines at a time.
A quote can have optional lines, either-or choices, accessories and quantity prices. Salespeople
revise it, managers approve thin margins, and a pipeline report shows what can still be won.
NOTES.md has the choices that were made where SPEC.md is silent.

## Running it
It needs Postgres 14 or later, and creates its own tables. Any number of copies can share them.

    stet build
    export ADMIN_TOKEN=$(openssl rand -hex 16)    # signs in as the first manager
    DATABASE_URL=postgres://user:password@localhost/quotes tmp/main

It listens on 127.0.0.1:8080, unless you set HOST or PORT. On a new database, with the same
ADMIN_TOKEN, this adds a customer, quotes to her, and accepts two lines in her name:

    call() { token=$1 path=$2; shift 2; curl -s "127.0.0.1:8080$path" -H "Authorization: Bearer $token" "$@"; }

    call $ADMIN_TOKEN /accounts --json '{"name": "Ann", "role": "customer"}'
    ANN=$(call $ADMIN_TOKEN /accounts/2/token -X POST | cut -d '"' -f 4)

    call $ADMIN_TOKEN /quotes --json '{"title": "Site works", "customer_id": 2, "lines": [
      {"key": "small", "description": "2 t digger", "quantity": 1, "unit_price": 3000000,
       "unit_cost": 2000000, "group": "digger"},
      {"key": "large", "description": "5 t digger", "quantity": 1, "unit_price": 5000000,
       "unit_cost": 4500000, "group": "digger"},
      {"key": "bucket", "description": "Bucket", "quantity": 4, "unit_price": 100000,
       "unit_cost": 60000, "breaks": [{"from": 3, "unit_price": 90000}],
       "optional": true, "requires": "large"}]}'
    call $ADMIN_TOKEN /pipeline    # lowest 3000000, highest 5380000

    call $ANN /quotes/1/acceptances --json '{"revision": 1, "lines": {"large": 1, "bucket": 3}}'
    call $ADMIN_TOKEN /acceptances/1/approve -X POST    # It waited, as its margin is 11%.
    call $ADMIN_TOKEN /pipeline    # lowest 0, highest 90000

## The API
Money is in whole cents. A *seller* is a salesperson or a manager. Customers and salespeople reach
only their own quotes, and managers reach all of them. Customers aren't shown costs or margins.

| Route | Who | What it does |
|-|-|-|
| `POST /accounts` | Manager | Adds a `name` with a `role`: `customer`, `salesperson` or `manager` |
| `POST /accounts/:id/token` | Manager | Returns a new bearer token, and ends the last one |
| `GET /customers` | Seller | Lists the customers |
| `GET /margin-floor` | Seller | Shows the floor's `percent`, which starts at 20 |
| `PUT /margin-floor` | Manager | Sets it |
| `POST /quotes` | Seller | Adds a quote: `title`, `customer_id`, `lines`, and optionally `expires_at` |
| `POST /quotes/:id/revisions` | Seller | Replaces `lines` and `expires_at`. `replaces` is the current revision's number |
| `POST /quotes/:id/close` | Any | Ends the quote for good. Its orders stand |
| `GET /quotes`, `GET /quotes/:id` | Any | A line's `standing` is `open`, `needs_main_item`, `ordered` or `excluded` |
| `GET /quotes/:id/revisions/:number` | Any | Shows a revision as it was written |
| `POST /quotes/:id/acceptances` | Customer | Accepts `lines`, a quantity for each key, of a `revision`. Its `status` is `ordered` or `waiting` |
| `POST /acceptances/:id/approve`, `…/reject` | Manager | Decides on a waiting acceptance |
| `POST /acceptances/:id/withdraw` | Customer | Takes a waiting acceptance back |
| `GET /acceptances`, `GET /acceptances/:id` | Any | Filter by `quote_id` or `status`. A manager's queue is `?status=waiting` |
| `GET /orders` | Any | Lists the acceptances that became orders. Filter by `quote_id` |
| `GET /pipeline` | Seller | The `lowest` and `highest` value left in each live quote, and in all of them |
| `GET /healthz` | Public | Says whether the server is ready |

A line has a `key`, a `description`, a `unit_price`, a `unit_cost` and a `quantity`, which is the most
that may be ordered over all revisions. It may also have `breaks`, `optional`, a `group` of
alternatives, and the key of a main item that it `requires`.

A list has `items`, and a `next` to pass as `after` if there are more. A refusal has an `error`, and
often a `code` and a `field`. src/refusal.stet lists the codes. Send an `idempotency-key` header with
an acceptance, so that a retry can't order twice.

## What's proved, and what isn't
**Proved,** of the rules that decide each change to a quote (src/quote.stet and what it imports):
- Two lines of one group are never both ordered. No revision takes a line out of its group, or
  forgets an order.
- An acceptance is refused just when its revision is stale, closed or expired, another is waiting, or
  a line isn't on offer in that quantity, lacks its main item, or has an alternative that's ordered or
  in the same acceptance. A refusal changes nothing.
- Each line is priced at the largest break that its units so far have reached, and buying more never
  makes a unit dearer.
- An acceptance waits just when the combined margin is below the floor, with no rounding. One that
  would leave the quote at a loss waits, whatever the floor is.
- An approval adds the lines at the prices at which they were accepted. Nothing but an acceptance or
  an approval changes the ordered quantities or totals.

**Checked by the database** on each write: one ordered line to a group, a line keeps its group, a
revision isn't edited, an accepted line isn't edited or deleted, a decision is final, and an
acceptance whose recorded margin is thin becomes an order only with a manager's id on it.

**Only tested:** loading and saving a quote, and the lock that makes its changes take turns; who may
call each route, and that costs are hidden; which revisions are refused; retries after a crash; and the
pipeline. Its values are compared with a model that tries every sequence of orders on small quotes.
