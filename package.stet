stet 55 sha384:26ddffcae810c9e652173bd82c143449b901fbec22662ef3d37be99e9c436ea6b13803723d2f2c6d0cbd96cded67af8a

// All that this program may access. If its code needs more, stet check says what to add.
limits src/main.stet
  may listen on ($HOST or 127.0.0.1):($PORT or 8080)
  may connect to $DATABASE_URL

  // One file says which rows a statement can reach. Plain SQL can reach any (stet doc POSTGRES).
  only src/access may use server/tables
  nobody may use db.unchecked

  // A route's caller is one of access.stet's, each of which holds its token until the commit.
  only src/access may use http.SignedIn.admit, http.Staff.admit, http.MaybeStaff.admit

  only src/main may use src/access.as_admin

  // A quote's revisions and ledger are only saved by store.stet, which locks the quote first.
  only src/store may use src/access.revisions, src/access.quote_lines, src/quote.Quote.restore
  only src/routes/acceptances may use src/quote.Quote.approve_acceptance
  only src/routes/cancellations may use src/quote.Quote.approve_cancellation
  only src/routes/cancellations may use src/quote.Quote.cancel_at_once
