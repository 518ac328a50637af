// Who is calling, and which rows they may reach. A statement takes each table from one of these
// functions, so a handler can't forget whose rows it may see.

import error
import json { Json }
import keys
import sql { Row }
import server/auth
import server/db { Tx }
import server/http { SignedIn }
import server/row_ids
import server/tables
import server/verbs

// ## Callers

// In order of rank, since the library knows a role by its number.
pub type Role = customer | salesperson | manager
pub Role is Json
pub Role is Row

// The first migration adds this account, which is a manager.
pub const admin_id = 1

data TokenOwner is Row { id: Int, role: Role }

// An account, and the hash of the token that signed in to it. The admin has none.
pub type Bearer { id: Int, token_hash: [u8; 32]? }

// Idempotency keys are saved under this.
fn name_of(bearer: Bearer) -> Text { "{bearer.id}" }

// The admin's token is a setting. Every other is stored, as its hash.
pub fn sign_in(request: http.SignInRequest, admin_token: keys.Key) -> auth.SignIn<Bearer> {
  proof = auth.verify_key("ADMIN_TOKEN", request.bearer(), admin_token) catch e {
    return auth.key_unavailable(e)
  }

  if proof is not none {
    admin = Bearer { id: admin_id, token_hash: none }
    return auth.by_proof_lookup_with_id(proof, _ => :found(admin, Int(Role.manager)), name_of)
  }

  auth.by_hash_with_id(request.bearer(), hash => {
    owner = Accounts.whole().find_by_token<TokenOwner>("token_hash", hash) else return :unknown
    :found(Bearer { id: owner.id, token_hash: hash }, Int(owner.role))
  }, name_of)
}

// Fails with 401 if the token has been replaced since `sign_in`, which ran before the request's
// body came. Otherwise it can't be replaced until this transaction ends.
//
// This doesn't lock the account's row, since new shared locks on a row go ahead of an update that's
// waiting. A busy client could then keep its token for ever.
fn hold_token(edit tx: Tx, bearer: Bearer) {
  hash = bearer.token_hash else return
  _ = tx.one<Text>("select pg_advisory_xact_lock_shared({token_lock(bearer.id)})::text")
  if tx.one<Int>("select id from {Accounts.rows()} where id = {bearer.id} and token_hash = {hash}")
      is none {
    fail error.new(401, "that token has been replaced")
  }
}

type TokenLock {}

fn token_lock(id: Int) -> sql.Fragment<TokenLock> {
  "hashtextextended(current_schema() || '.token', {id})"
}

// Waits for the transactions that hold the account's token. Fails with 404 if there's no account.
pub fn replace_token(edit tx: Tx, manager: Manager, id: Int, hash: [u8; 32]) {
  _ = tx.one<Text>("select pg_advisory_xact_lock({token_lock(id)})::text")
  tx.must_change("update {accounts(manager)} set token_hash = {hash} where id = {id}")
}

// Anyone who is signed in, with a token that lasts until their change is saved.
pub check User { pub readonly id: Int, pub readonly role: Role }

fn user_of(edit tx: Tx, by: SignedIn<Bearer>) -> User {
  hold_token(edit tx, by.id)
  User { id: by.id.id, role: Role.all[by.role] }
}

pub User is verbs.Caller<Bearer> {
  checks = []
  fn admit(take by: SignedIn<Bearer>, _given: (), edit tx: Tx) -> User { user_of(edit tx, by) }
}

// For what the server does as it starts, when there's no caller.
pub fn as_admin() -> User { User { id: admin_id, role: :manager } }

pub fn User.sees_costs(self) -> Bool { @role is :salesperson | :manager }

pub fn User.is_seller(self) -> Bool { @role is :salesperson | :manager }

pub fn User.is_manager(self) -> Bool { @role is :manager }

// Only a customer may accept or withdraw, so the dealer can't do either in their name.
pub check Customer { pub readonly user: User }

pub Customer is verbs.Caller<Bearer> {
  checks = ["customer"]
  fn admit(take by: SignedIn<Bearer>, _given: (), edit tx: Tx) -> Customer {
    user = user_of(edit tx, by)
    if user.role != :customer {
      fail error.forbidden("only the quote's customer may do that")
    }

    Customer { user }
  }
}

// A salesperson or a manager.
pub check Seller { pub readonly user: User }

pub Seller is verbs.Caller<Bearer> {
  checks = ["seller"]
  role = Int(Role.salesperson)
  fn admit(take by: SignedIn<Bearer>, _given: (), edit tx: Tx) -> Seller {
    Seller { user: user_of(edit tx, by) }
  }
}

pub check Manager { pub readonly user: User }

pub Manager is verbs.Caller<Bearer> {
  checks = ["manager"]
  role = Int(Role.manager)
  fn admit(take by: SignedIn<Bearer>, _given: (), edit tx: Tx) -> Manager {
    Manager { user: user_of(edit tx, by) }
  }
}

// ## Tables

pub type Accounts {}

Accounts is tables.Shared {
  name = "account"
  fixed = ["role"]
}

pub fn accounts(_: Manager) -> sql.Writable<Accounts, sql.Everyone> { Accounts.rows() }

pub fn customers(_: Seller) -> sql.Rows<Accounts> {
  Accounts.rows().where("role = 'customer'").read_only()
}

pub type Quotes {}

Quotes is tables.Shared {
  name = "quote"
  fixed = ["customer_id", "salesperson_id"]
}

pub Quotes is row_ids.Table {
  Key = Int
  fn column() -> row_ids.Column { Quotes.whole().ids_in("id") }
}

// A quote is seen by its customer, by the salesperson who wrote it, and by every manager. The
// tables below are seen along with their quote.
pub fn quotes(user: User) -> sql.Writable<Quotes, sql.Everyone> {
  match user.role {
    :customer => Quotes.rows().where("customer_id = {user.id}")
    :salesperson => Quotes.rows().where("salesperson_id = {user.id}")
    :manager => Quotes.rows()
  }
}

pub type Revisions {}

Revisions is tables.OfParent {
  Parent = Quotes
  name = "revision"
  parent_column = "quote_id"
}

pub fn revisions(user: User) -> sql.Writable<Revisions, sql.Children> {
  Revisions.under(quotes(user).as_parents()).writable()
}

pub type QuoteLines {}

QuoteLines is tables.OfParent {
  Parent = Quotes
  name = "quote_line"
  parent_column = "quote_id"
}

pub fn quote_lines(user: User) -> sql.Writable<QuoteLines, sql.Children> {
  QuoteLines.under(quotes(user).as_parents()).writable()
}

pub type Acceptances {}

Acceptances is tables.OfParent {
  Parent = Quotes
  name = "acceptance"
  mentions = ["revision"]
  parent_column = "quote_id"
}

pub Acceptances is row_ids.Table {
  Key = Int
  fn column() -> row_ids.Column { Acceptances.whole(Quotes.whole()).ids_in("id") }
}

pub fn acceptances(user: User) -> sql.Writable<Acceptances, sql.Children> {
  Acceptances.under(quotes(user).as_parents()).writable()
}

// Both kinds of line are reached by their quote's id, so a statement that names one quote joins
// them to just that row. Postgres may take any quote to have a few rows, and so join two tables of
// a long history by comparing every pair.
pub type AcceptanceLines {}

AcceptanceLines is tables.OfParent {
  Parent = Quotes
  name = "acceptance_line"
  mentions = ["acceptance_id"]
  parent_column = "quote_id"
}

pub fn acceptance_lines(user: User) -> sql.Writable<AcceptanceLines, sql.Children> {
  AcceptanceLines.under(quotes(user).as_parents()).writable()
}

pub type Cancellations {}

Cancellations is tables.OfParent {
  Parent = Quotes
  name = "cancellation"
  parent_column = "quote_id"
}

pub Cancellations is row_ids.Table {
  Key = Int
  fn column() -> row_ids.Column { Cancellations.whole(Quotes.whole()).ids_in("id") }
}

pub fn cancellations(user: User) -> sql.Writable<Cancellations, sql.Children> {
  Cancellations.under(quotes(user).as_parents()).writable()
}

pub type CancellationLines {}

CancellationLines is tables.OfParent {
  Parent = Quotes
  name = "cancellation_line"
  mentions = ["cancellation_id"]
  parent_column = "quote_id"
}

pub fn cancellation_lines(user: User) -> sql.Writable<CancellationLines, sql.Children> {
  CancellationLines.under(quotes(user).as_parents()).writable()
}

pub type MarginFloor {}
MarginFloor is tables.Shared { name = "margin_floor" }

// A customer's acceptance is held to this, but only sellers are shown it.
pub fn margin_floor() -> sql.Rows<MarginFloor> { MarginFloor.rows().read_only() }

pub fn margin_floor_to_set(_: Manager) -> sql.Writable<MarginFloor, sql.Everyone> {
  MarginFloor.rows()
}
