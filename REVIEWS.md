# Reviews

## 2027-01-06, at 0b595d8
Two bugs, both on large quotes. Neither loses data, or makes an order or a credit wrong.

### 1. Cancelling one unit of a quote with many orders sometimes takes 20 s, or fails with 503
**Input.** On Postgres 15, as `stet run` starts it, with everything sent through the API:
1. Add 20,000 small quotes. Each has six lines, one order for 2 of every line, and a seller's
   cancellation of 1 each of two lines. (The database also held the review's other 450 or so quotes,
   a few of them large. I didn't try a smaller one.)
2. Add a quote with ten lines, `k0` to `k9`, each of quantity 100,000, price 100 and cost 0.
   Accept 1 of every line, 2,000 times.
3. Start a new copy of the server. As a manager, send it `POST /quotes/:id/cancellations` with
   `{"lines": {"k0": 1}}` eight times, one after another on one connection.

**Right answer.** 201 each time, in well under a second. A manager may cancel any unit that stands,
and README.md gave about 2 s for a quote with ten times as many accepted lines.

**What it did.** Seven took about 0.15 s each. The sixth ran for 30 s and got 503 "it can't be done
now", on an otherwise idle server. It did so on both new copies where that was the sixth request.
With 1,000 orders, the sixth took 22 s and the others 0.1 s.

It isn't only after a start, and a retry isn't always quick. On a server that had been up a while:
- With 200 orders of 50 lines, ten such requests in a row took 3.4 to 4.7 s each. The salesperson's
  took 0.6 s.
- With 100 orders of 500 lines, nearly all cancelled, a manager waited 27 s, and later 24 s, just to
  get `cancellation_waiting`. Other tries took 0.1 s.

### 2. The pipeline gives a lowest of 0 for a quote that NOTES.md says is always exact
**Input.** A quote with these 440 lines, in this order. Each has quantity 1, price 100 and cost 0,
and none is optional.

| Key | Group | Requires |
|-|-|-|
| t2 | T | |
| x1 | X | |
| t1 | T | x1 |
| m1 | M | t2 |
| m2, m3 | M | |
| b0 | B | m2 |
| b1 to b432 | B | |
| x2 | X | b1 |

**Right answer.** Lowest 400, highest 400 and `is_exact: true`, since finishing takes one line from
each of four groups. NOTES.md says that bounds are never given "if each group has one main item or
none, whether all of its alternatives need that item or only some". Each group here has one.

**What it did.** Lowest 0, highest 400 and `is_exact: false`, for the quote and the report's sums.
Without b432 it's right. The answer is marked as a bound, and few dealers would write this quote.

### For the owner to decide
I tried each of these. They follow NOTES.md or the ticket, but could hurt someone.
- **A salesperson can get around the floor.** A line at 5000 that costs 4500 waits for a manager.
  Revised to a cost of 0, it's ordered at once.
- **A manager can act as the customer.** With a new token for the customer, they can order and cancel,
  and `asked_by` names the customer. Rule 13 says that it shows who really asked.
- **A seller can undo an agreed price.** A salesperson cancelled a digger ordered at 3000 and revised
  it to 4000, with no manager, consent or recorded reason. Ordering it again cost 4000.
- **Units that can't be supplied go straight back on offer.** The customer ordered the cancelled
  digger again. Only a revision that drops the line, or closing the quote, prevents that.
- **A salesperson can't always cancel at once,** though the ticket says so. Cancelling 1 of 10 buckets
  bought at the price for 10 gets 403 `needs_manager`. This is NOTES.md's open question.
- **A new key escapes its group.** After small was ordered, a revision listed large as `large2` with no
  group, and that was ordered too.
- **A customer can estimate margins.** Accepting and withdrawing 62 times found the exact mix that
  reaches the floor. While one waits, the salesperson can't reject it, or revise or close the quote.
- **The pipeline can understate.** An expired quote is left out while its waiting acceptance of 5000 can
  still be approved. A tangled 500-line quote adds a lowest of 0 to the sums, marked as not exact.
- **A very long history can block a cancellation.** With one unit ordered on each of 2,200 revisions
  (500 lines, 20 breaks each), cancelling one got 503 after 30 s for the salesperson and for a manager.
  The customer's took 25 s. Nothing limits revisions.

### Tried, with no fault found
- 400 random histories of revisions, acceptances, decisions, closing, and cancellations by each role,
  against a separate model of single units. After each step, the pipeline was compared with a search of
  every set of lines.
- 13,000 calls from 24 clients on three quotes and two servers, one of them killed five times, with
  retries by idempotency key. Nothing was lost or doubled, and the totals added up.
- Strangers, a forged `asked_by`, and an idempotency key reused after a refusal, by another caller, with
  another body, or after a reply of over 1 MiB.
- Odd text, keys, numbers, floors and page cursors, repeated and misspelled fields, and dates from year
  0 to 10000.
- The lists and the pipeline with 20,000 quotes, each in about 10 ms or less.

I didn't try upgrading an older database.

## 2027-01-07, at b4c9bbf
A second look at the same code, where the first didn't go. Two more bugs, numbered on from those above.

### 3. A manager whose token is replaced can use the old one to take the account back
**Input.** Manager M has the token OLD.
1. With OLD, send the headers of `POST /accounts/M/token`, with `content-length: 2`, and hold back
   the body.
2. As the admin, send `POST /accounts/M/token`, which returns NEW. A fresh request with OLD now gets 401.
3. Within 3 s of step 1, send the held body, `{}`.

**Right answer.** 401, and NEW goes on working. README.md says that a new token ends the last one, and
rule 10 that an account has at most one that works. It's the only way to shut out someone who has
left, or who has stolen a token.

**What it did.** 201 with a third token. That one set the margin floor, and NEW got 401. So the old
token's holder keeps a manager's access, though the admin was told that the replacement had worked.

They needn't know when it will come. A client that opened such a request every half second, and
finished one when OLD first got 401, kept the account in 10 tries of 10. Other held writes were saved
too, a second after their tokens had ended: a customer's order, a salesperson's cancellation and a
manager's approval. So was a new manager's account. A request that was held for over 3 s was refused.

### 4. After an upgrade, the pipeline still gives a lowest of 0 for an ordinary 44-line quote
**Input.** With the build of 3f5a770, add the quote below. Each line has quantity 1 and cost 0, and
none is optional. Stop that build, start today's on the same database, and send `GET /pipeline`.
(I ran the build of fc11bf2 in between.)

| Key | Price | Group | Requires |
|-|-|-|-|
| small, large | 30,000 and 50,000 | digger | |
| basic0 to basic13 | 100 | option0 to option13 | |
| better0 to better13 | 200 | the same | |
| best0 to best13 | 300 | the same | large |

List the diggers first, and then each option's three grades together.

**Right answer.** Lowest 31,400, highest 54,200 and `is_exact: true`. NOTES.md says that bounds are
never given if each group has one main item or none. This is the quote from 69ffee8, which 224071b
was meant to mend.

**What it did.** Lowest 0 and `is_exact: false`, and the report's sum was 31,400 short. The same lines
in a new quote were right, in the same report. Revising the old quote, with the same lines, put it
right. It only matters for a database that was in use before 224071b.

### More on bug 1
- It reaches customers too. Among 20,000 quotes, a customer's request to cancel one unit of that
  2,000-order quote took 1.6 s every time, and a seller's took under 0.3 s.
- It doesn't need many other quotes. With only six others, two of them large, a customer's request
  took 16 s on a quote with a 500-line order on each of 100 revisions. The next took 1.1 s.
- With the 2,000-order quote alone in its tables, each role's requests took about 0.2 s or less.

### For the owner to decide
I tried each of these, and none is in the list above.
- **Nobody can see who has access.** No route lists the managers or the salespeople, or removes one. A
  manager can add another manager's account and keep its token, which outlasts their own.
- **A manager can approve in another manager's name,** by replacing that one's token. `decided_by`
  then names the wrong person.
- **A key can be reused for the other alternative.** After the 2 t digger was ordered as `small`, a
  revision described `small` as the 5 t digger with a quantity of 2, and that was ordered too.
- **Groups that differ only in case are different groups.** Lines in `Digger` and `digger` were ordered
  together, with no warning when the quote was written.
- **A revision that leaves out `expires_at` never expires.** Sending only `replaces` and `lines` for a
  quote that had expired let the customer order from it again.
- **A required companion needn't be bought.** SPEC.md speaks of "required companion lines". A customer
  ordered a digger without its warranty, which wasn't optional, and closed the quote.
- **A raised floor misses a cancellation that's waiting.** After a manager raised it from 20 to 50, a
  salesperson approved one that left a margin of 25.
- **A late approval is listed among the older orders.** `GET /orders` goes by when the customer
  accepted. A client that carried on from its last `next` never saw an order that was approved since.

### Tried, with no fault found
- Upgrading 20,000 quotes from 3f5a770 while that build went on taking orders. It took 14 s, no request
  failed, and the pipeline's sums were unchanged. A retry from before the upgrade got its first reply.
- The ticket's case 6 on a database from the real fc11bf2, with both builds then serving.
- 3,000 orders and cancellations with retries, while their database connections were ended 2,200
  times. Nothing was lost or doubled, and no read meanwhile had totals that disagreed with its lines.
- A dump and restore, and direct SQL that deletes, truncates or edits the history.
- 32 replacements of one token at once, on two servers. Just one token worked afterward.
- 64 callers on a tangled quote, and 200 on a plain one. All got 201, and others waited 2 s at most.
- 600 withdrawn acceptances of 500 lines each. Cancelling then took under 1 s, and closing was quick.
- Decisions, revisions and lists on quotes with up to 2,000 orders, repeated for each role that may
  send them. Only asking to cancel was slow, as above.
- `NULL` as a key, a group and a description, an idempotency key reused on another quote or route,
  and free lines under a floor of 100.
