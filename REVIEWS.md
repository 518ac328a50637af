# Reviews

## 2027-01-06, at 0b595d8
Two bugs, both on large quotes. Neither loses data, or makes an order or a credit wrong.

### 1. Cancelling one unit of a quote with many orders sometimes takes 20 s, or fails with 503
**Input.** On Postgres 15, as `stet run` starts it, with everything sent through the API:
1. Add 20,000 small quotes. Each has six lines, one order for 2 of every line, and a seller's
   cancellation of 1 each of two lines. (The database also held the review's other 450 or so quotes,
   a few of them large. I didn't try a smaller one.)
2. Add a quote with ten lines, `k0` to `k9`, each of quantity 100,000, price 100 and cost 0.
   Accept 1 of every line, 2,000 times.
3. Start a new copy of the server. As a manager, send it `POST /quotes/:id/cancellations` with
   `{"lines": {"k0": 1}}` eight times, one after another on one connection.

**Right answer.** 201 each time, in well under a second. A manager may cancel any unit that stands,
and README.md gave about 2 s for a quote with ten times as many accepted lines.

**What it did.** Seven took about 0.15 s each. The sixth ran for 30 s and got 503 "it can't be done
now", on an otherwise idle server. It did so on both new copies where that was the sixth request.
With 1,000 orders, the sixth took 22 s and the others 0.1 s.

It isn't only after a start, and a retry isn't always quick. On a server that had been up a while:
- With 200 orders of 50 lines, ten such requests in a row took 3.4 to 4.7 s each. The salesperson's
  took 0.6 s.
- With 100 orders of 500 lines, nearly all cancelled, a manager waited 27 s, and later 24 s, just to
  get `cancellation_waiting`. Other tries took 0.1 s.

### 2. The pipeline gives a lowest of 0 for a quote that NOTES.md says is always exact
**Input.** A quote with these 440 lines, in this order. Each has quantity 1, price 100 and cost 0,
and none is optional.

| Key | Group | Requires |
|-|-|-|
| t2 | T | |
| x1 | X | |
| t1 | T | x1 |
| m1 | M | t2 |
| m2, m3 | M | |
| b0 | B | m2 |
| b1 to b432 | B | |
| x2 | X | b1 |

**Right answer.** Lowest 400, highest 400 and `is_exact: true`, since finishing takes one line from
each of four groups. NOTES.md says that bounds are never given "if each group has one main item or
none, whether all of its alternatives need that item or only some". Each group here has one.

**What it did.** Lowest 0, highest 400 and `is_exact: false`, for the quote and the report's sums.
Without b432 it's right. The answer is marked as a bound, and few dealers would write this quote.

### For the owner to decide
I tried each of these. They follow NOTES.md or the ticket, but could hurt someone.
- **A salesperson can get around the floor.** A line at 5000 that costs 4500 waits for a manager.
  Revised to a cost of 0, it's ordered at once.
- **A manager can act as the customer.** With a new token for the customer, they can order and cancel,
  and `asked_by` names the customer. Rule 13 says that it shows who really asked.
- **A seller can undo an agreed price.** A salesperson cancelled a digger ordered at 3000 and revised
  it to 4000, with no manager, consent or recorded reason. Ordering it again cost 4000.
- **Units that can't be supplied go straight back on offer.** The customer ordered the cancelled
  digger again. Only a revision that drops the line, or closing the quote, prevents that.
- **A salesperson can't always cancel at once,** though the ticket says so. Cancelling 1 of 10 buckets
  bought at the price for 10 gets 403 `needs_manager`. This is NOTES.md's open question.
- **A new key escapes its group.** After small was ordered, a revision listed large as `large2` with no
  group, and that was ordered too.
- **A customer can estimate margins.** Accepting and withdrawing 62 times found the exact mix that
  reaches the floor. While one waits, the salesperson can't reject it, or revise or close the quote.
- **The pipeline can understate.** An expired quote is left out while its waiting acceptance of 5000 can
  still be approved. A tangled 500-line quote adds a lowest of 0 to the sums, marked as not exact.
- **A very long history can block a cancellation.** With one unit ordered on each of 2,200 revisions
  (500 lines, 20 breaks each), cancelling one got 503 after 30 s for the salesperson and for a manager.
  The customer's took 25 s. Nothing limits revisions.

### Tried, with no fault found
- 400 random histories of revisions, acceptances, decisions, closing, and cancellations by each role,
  against a separate model of single units. After each step, the pipeline was compared with a search of
  every set of lines.
- 13,000 calls from 24 clients on three quotes and two servers, one of them killed five times, with
  retries by idempotency key. Nothing was lost or doubled, and the totals added up.
- Strangers, a forged `asked_by`, and an idempotency key reused after a refusal, by another caller, with
  another body, or after a reply of over 1 MiB.
- Odd text, keys, numbers, floors and page cursors, repeated and misspelled fields, and dates from year
  0 to 10000.
- The lists and the pipeline with 20,000 quotes, each in about 10 ms or less.

I didn't try upgrading an older database.
