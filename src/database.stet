// The tables, and the rules that the database keeps whichever route or program writes to it.
// Each rule that's written out here is in force. Those that were dropped are in dropped_rules.stet.
import server/db
import server/db_rules
import server/idempotency_sql
import ./dropped_rules

pub type Migrations {}

// At startup the server runs any of these that it hasn't run before. To change a table, add a step
// at the end, and never edit one that has run.
pub Migrations is db.Schema {
  steps = [
    // Another app has another id, so neither starts on the other's database. Only change it if you
    // copy this project to begin a new app.
    db.app_id("36788e7c30c6e1a9"),
    idempotency_sql.create_table,
    db.step(
      "create_account",
      """
        create table account (
          id bigserial primary key,
          name text not null,
          role text not null check (role in ('customer', 'salesperson', 'manager')),
          token_hash bytea unique);
        insert into account (name, role) values ('admin', 'manager')
        """,
    ),
    db.step(
      "create_quote",
      """
        create table quote (
          id bigserial primary key,
          title text not null,
          customer_id bigint not null references account,
          salesperson_id bigint not null references account,
          revision bigint not null);
        create index quote_by_customer on quote (customer_id, id);
        create index quote_by_salesperson on quote (salesperson_id, id);

        create table revision (
          quote_id bigint not null references quote,
          number bigint not null,
          author_id bigint not null references account,
          created_at timestamptz not null default now(),
          offer jsonb not null,
          primary key (quote_id, number));

        -- The quote's ledger, which has a row for each line that any of its revisions has listed.
        create table quote_line (
          quote_id bigint not null references quote,
          key text not null,
          group_name text,
          ordered bigint not null check (ordered >= 0),
          primary key (quote_id, key));
        create unique index one_alternative_ordered on quote_line (quote_id, group_name)
          where ordered > 0
        """,
    ),
    db_rules.on_update("revision_is_final", "revision", "false"),
    db_rules.on_update(
      "line_keeps_its_group",
      "quote_line",
      "old.group_name is null or new.group_name is not distinct from old.group_name",
    ),
    db.step(
      "create_acceptance",
      """
        alter table quote
          add column ordered_price bigint not null default 0,
          add column ordered_cost bigint not null default 0;

        create table acceptance (
          id bigserial primary key,
          quote_id bigint not null references quote,
          revision bigint not null,
          accepted_at timestamptz not null default now(),
          total bigint not null,
          foreign key (quote_id, revision) references revision);
        create index acceptance_by_quote on acceptance (quote_id, id);

        -- These are copies of the quote's terms, so no revision can touch them.
        create table acceptance_line (
          acceptance_id bigint not null references acceptance,
          key text not null,
          description text not null,
          quantity bigint not null check (quantity > 0),
          unit_price bigint not null,
          unit_cost bigint not null,
          primary key (acceptance_id, key))
        """,
    ),
    db_rules.on_update("accepted_line_is_final", "acceptance_line", "false"),
    db_rules.on_delete("accepted_line_is_kept", "acceptance_line", "false"),
    dropped_rules.ordered_never_falls,
    db.step(
      "create_margin_floor",
      """
        create table margin_floor (
          is_only_row boolean primary key default true check (is_only_row),
          percent numeric(5, 2) not null check (percent between 0 and 100));
        insert into margin_floor (percent) values (20)
        """,
    ),
    db.step(
      "add_approvals",
      """
        alter table acceptance
          add column status text not null
            check (status in ('waiting', 'ordered', 'rejected', 'withdrawn')),
          add column floor_percent numeric(5, 2) not null,
          add column combined_price bigint not null,
          add column combined_cost bigint not null,
          add column decided_by bigint references account,
          add column decided_at timestamptz;
        create unique index one_acceptance_waits on acceptance (quote_id) where status = 'waiting';
        create index acceptance_by_status on acceptance (status, id)
        """,
    ),
    db_rules.on_insert(
      "thin_margin_waits",
      "acceptance",
      """
        new.status = 'waiting'
          or (new.combined_price::numeric - new.combined_cost) * 100 >= new.floor_percent * new.combined_price
        """,
    ),
    db_rules.on_update("decision_is_final", "acceptance", "old.status = 'waiting'"),
    db_rules.on_update(
      "only_managers_approve",
      "acceptance",
      """
        new.status <> 'ordered'
          or exists (select 1 from account where id = new.decided_by and role = 'manager')
        """,
    ),
    db.step("add_closing", "alter table quote add column is_closed boolean not null default false"),
    db.step(
      "add_outlook",
      """
        alter table quote
          add column expires_at timestamptz,
          add column is_obtainable boolean not null default false,
          add column lowest bigint not null default 0,
          add column highest bigint not null default 0,
          add column is_exact boolean not null default true,
          add constraint outlook_is_a_range check (0 <= lowest and lowest <= highest);
        create index quote_in_pipeline on quote (id) where is_obtainable
        """,
    ),

    // What a quote has recorded stays as it is. Of an acceptance, only the decision may change.
    db_rules.on_delete("revision_is_kept", "revision", "false"),
    db_rules.on_delete("line_is_kept", "quote_line", "false"),
    db_rules.on_update(
      "line_keeps_its_key",
      "quote_line",
      "(new.quote_id, new.key) = (old.quote_id, old.key)",
    ),
    db_rules.on_update(
      "acceptance_keeps_its_terms",
      "acceptance",
      """
        (new.quote_id, new.revision, new.accepted_at, new.total)
            = (old.quote_id, old.revision, old.accepted_at, old.total)
          and (new.floor_percent, new.combined_price, new.combined_cost)
            = (old.floor_percent, old.combined_price, old.combined_cost)
        """,
    ),

    // now() is when the transaction began, so only the one that added an acceptance can add its
    // lines. A total wouldn't show a line that's free.
    db_rules.on_insert(
      "line_comes_with_its_acceptance",
      "acceptance_line",
      "exists (select 1 from acceptance where id = new.acceptance_id and accepted_at = now())",
    ),

    // Each table in a rule below is tied to the quote's id, or the writers of all quotes would take
    // turns to commit. A trigger fills this in, so a build from before it can go on serving.
    db.step(
      "add_quote_to_acceptance_line",
      """
        alter table acceptance_line add column quote_id bigint;
        alter table acceptance_line disable trigger user;
        update acceptance_line set quote_id = (select quote_id from acceptance where id = acceptance_id);
        alter table acceptance_line enable trigger user;
        create index acceptance_line_by_quote on acceptance_line (quote_id, acceptance_id);

        create function copy_quote_id() returns trigger language plpgsql as $$
          begin
            new.quote_id := (select quote_id from acceptance where id = new.acceptance_id);
            return new;
          end $$;
        create trigger copy_quote_id before insert on acceptance_line
          for each row execute function copy_quote_id()
        """,
    ),

    db_rules.always(
      "acceptance_adds_up",
      "acceptance",
      """
        total = (
          select sum(quantity::numeric * unit_price) from acceptance_line
          where acceptance_id = acceptance.id)
        """,
    ),
    dropped_rules.totals_match_the_orders,
    dropped_rules.ledger_matches_the_orders,
    db_rules.on_insert(
      "ledger_has_the_offer",
      "revision",
      """
        not exists (
          select listed ->> 'key', listed ->> 'group'
          from jsonb_array_elements(new.offer -> 'lines') listed
          except
          select key, group_name from quote_line where quote_id = new.quote_id)
        """,
    ),

    // The quote's totals already include an acceptance that's ordered, but not one that waits.
    db_rules.on_insert(
      "margin_is_the_combined_one",
      "acceptance",
      """
        (new.combined_price, new.combined_cost) = (
          select q.ordered_price + waiting.price, q.ordered_cost + waiting.cost
          from quote q, (
            select coalesce(sum(quantity::numeric * unit_price), 0) as price,
              coalesce(sum(quantity::numeric * unit_cost), 0) as cost
            from acceptance_line
            where quote_id = new.quote_id and acceptance_id = new.id and new.status <> 'ordered') waiting
          where q.id = new.quote_id)
        """,
    ),

    // The admin signs in with ADMIN_TOKEN, so a stored token would be a second one.
    db.step(
      "admin_has_no_stored_token",
      """
        update account set token_hash = null where id = 1;
        alter table account
          add constraint admin_has_no_stored_token check (id <> 1 or token_hash is null)
        """,
    ).ignorable(),
    db.step(
      "create_cancellation",
      """
        create table cancellation (
          id bigserial primary key,
          quote_id bigint not null references quote,
          asked_at timestamptz not null default now(),
          credit bigint not null,
          status text not null default 'waiting'
            check (status in ('waiting', 'approved', 'rejected', 'withdrawn')),
          needs_manager boolean not null,
          floor_percent numeric(5, 2) not null,
          combined_price bigint not null,
          combined_cost bigint not null,
          decided_by bigint references account,
          decided_at timestamptz);
        create index cancellation_by_quote on cancellation (quote_id, id);
        create index cancellation_by_status on cancellation (status, id);
        create unique index one_cancellation_waits on cancellation (quote_id) where status = 'waiting';

        -- An order isn't edited, so what stands of it is its lines less those that are approved here.
        create table cancellation_line (
          cancellation_id bigint not null references cancellation,
          quote_id bigint,
          order_id bigint not null,
          key text not null,
          quantity bigint not null check (quantity > 0),
          unit_price bigint not null,
          unit_cost bigint not null,
          primary key (cancellation_id, order_id, key));
        create index cancellation_line_by_order on cancellation_line (order_id, key);
        create index cancellation_line_by_quote on cancellation_line (quote_id, cancellation_id);

        create function copy_cancellation_quote_id() returns trigger language plpgsql as $$
          begin
            new.quote_id := (select quote_id from cancellation where id = new.cancellation_id);
            return new;
          end $$;
        create trigger copy_quote_id before insert on cancellation_line
          for each row execute function copy_cancellation_quote_id()
        """,
    ),

    // These tie the totals and the ledger to the orders, less the approved cancellations. So
    // `one_alternative_ordered` and `thin_margin_waits` are about what really stands ordered, and
    // not just about copies of it.
    db_rules.always(
      "totals_match_the_orders_that_stand",
      "quote",
      """
        (ordered_price, ordered_cost) = (
          select coalesce(sum(both_sides.units::numeric * both_sides.unit_price), 0),
            coalesce(sum(both_sides.units::numeric * both_sides.unit_cost), 0)
          from (
            select l.quantity as units, l.unit_price, l.unit_cost from acceptance_line l
            where l.quote_id = quote.id and l.acceptance_id not in (
              select id from acceptance where quote_id = quote.id and status <> 'ordered')
            union all
            select -c.quantity, c.unit_price, c.unit_cost from cancellation_line c
            where c.quote_id = quote.id and c.cancellation_id not in (
              select id from cancellation where quote_id = quote.id and status <> 'approved')) both_sides)
        """,
    ),
    db_rules.always(
      "ledger_matches_the_orders_that_stand",
      "quote",
      """
        not exists (
          select 1 from (
            select key, ordered as units from quote_line where quote_id = quote.id and ordered > 0
            union all
            select l.key, -l.quantity from acceptance_line l
            where l.quote_id = quote.id and l.acceptance_id not in (
              select id from acceptance where quote_id = quote.id and status <> 'ordered')
            union all
            select c.key, c.quantity from cancellation_line c
            where c.quote_id = quote.id and c.cancellation_id not in (
              select id from cancellation where quote_id = quote.id and status <> 'approved')) all_sides
          group by all_sides.key having sum(all_sides.units) <> 0)
        """,
    ),
    db_rules.drop("totals_match_the_orders"),
    db_rules.drop("ledger_matches_the_orders"),
    db_rules.drop("ordered_never_falls"),

    // A cancellation is kept as an acceptance is, and only its decision changes, once.
    db_rules.on_update(
      "cancellation_keeps_its_terms",
      "cancellation",
      """
        old.status = 'waiting'
          and (new.quote_id, new.asked_at, new.credit, new.needs_manager)
            = (old.quote_id, old.asked_at, old.credit, old.needs_manager)
          and (new.floor_percent, new.combined_price, new.combined_cost)
            = (old.floor_percent, old.combined_price, old.combined_cost)
        """,
    ),
    db_rules.on_update("cancelled_line_is_final", "cancellation_line", "false"),
    db_rules.on_delete("cancelled_line_is_kept", "cancellation_line", "false"),
    db_rules.on_insert(
      "line_comes_with_its_cancellation",
      "cancellation_line",
      "exists (select 1 from cancellation where id = new.cancellation_id and asked_at = now())",
    ),

    // One thing waits at a time, so a cancellation is approved on the totals that it recorded.
    db_rules.on_insert(
      "cancellation_waits_alone",
      "cancellation",
      """
        new.status = 'waiting'
          and not exists (select 1 from acceptance where quote_id = new.quote_id and status = 'waiting')
        """,
    ),
    db_rules.on_insert(
      "cancellation_holds_the_quote",
      "acceptance",
      "not exists (select 1 from cancellation where quote_id = new.quote_id and status = 'waiting')",
    ),
    dropped_rules.cancellation_adds_up,
    db_rules.on_insert(
      "credit_is_the_price_paid",
      "cancellation",
      """
        not exists (
          select order_id, key, unit_price, unit_cost from cancellation_line
          where quote_id = new.quote_id and cancellation_id = new.id
          except
          select l.acceptance_id, l.key, l.unit_price, l.unit_cost from acceptance_line l
          where l.quote_id = new.quote_id and l.acceptance_id not in (
            select id from acceptance where quote_id = new.quote_id and status <> 'ordered'))
        """,
    ),
    db_rules.on_update(
      "no_unit_is_credited_twice",
      "cancellation",
      """
        new.status <> 'approved' or not exists (
          select 1 from (
            select acceptance_id as order_id, key, quantity as units from acceptance_line
            where quote_id = new.quote_id
            union all
            select c.order_id, c.key, -c.quantity from cancellation_line c
            where c.quote_id = new.quote_id and c.cancellation_id not in (
              select id from cancellation where quote_id = new.quote_id and status <> 'approved')) both_sides
          group by both_sides.order_id, both_sides.key having sum(both_sides.units) < 0)
        """,
    ),
    db_rules.on_insert(
      "thin_cancellation_needs_a_manager",
      "cancellation",
      """
        new.needs_manager
          or (new.combined_price::numeric - new.combined_cost) * 100 >= new.floor_percent * new.combined_price
        """,
    ),
    db_rules.on_update(
      "the_right_seller_approves",
      "cancellation",
      """
        new.status <> 'approved'
          or exists (select 1 from account where id = new.decided_by and role = 'manager')
          or not new.needs_manager
            and exists (select 1 from quote where id = new.quote_id and salesperson_id = new.decided_by)
        """,
    ),

    // A build from before this step lets only the quote's customer ask, and doesn't record that. A
    // trigger fills it in, so such a build can go on serving.
    db.step(
      "add_asked_by",
      """
        alter table cancellation add column asked_by bigint references account;
        alter table cancellation disable trigger user;
        update cancellation set asked_by = (select customer_id from quote where id = quote_id);
        alter table cancellation enable trigger user;
        alter table cancellation alter column asked_by set not null;

        create function copy_customer_id() returns trigger language plpgsql as $$
          begin
            new.asked_by := (select customer_id from quote where id = new.quote_id);
            return new;
          end $$;
        create trigger copy_customer_id before insert on cancellation
          for each row when (new.asked_by is null) execute function copy_customer_id()
        """,
    ),
    db_rules.on_update(
      "cancellation_keeps_its_asker",
      "cancellation",
      "new.asked_by = old.asked_by",
    ),

    // A seller's cancellation is approved before the commit, so the quote's totals already lack it.
    db_rules.on_insert(
      "cancellation_adds_up_at_commit",
      "cancellation",
      """
        (new.credit, new.combined_price, new.combined_cost) = (
          select taken.price,
            q.ordered_price - case when c.status = 'approved' then 0 else taken.price end,
            q.ordered_cost - case when c.status = 'approved' then 0 else taken.cost end
          from quote q, cancellation c, (
            select sum(quantity::numeric * unit_price) as price, sum(quantity::numeric * unit_cost) as cost
            from cancellation_line where quote_id = new.quote_id and cancellation_id = new.id) taken
          where q.id = new.quote_id and c.quote_id = new.quote_id and c.id = new.id)
        """,
    ),
    db_rules.drop("cancellation_adds_up"),

    // Anyone else has to approve their own, so `the_right_seller_approves` says who they may be.
    db_rules.on_insert(
      "only_the_customers_request_waits",
      "cancellation",
      """
        exists (
          select 1 from quote q, cancellation c
          where q.id = new.quote_id and c.quote_id = new.quote_id and c.id = new.id
            and case when new.asked_by = q.customer_id then c.status = 'waiting'
              else (c.status, c.decided_by) = ('approved', new.asked_by) end)
        """,
    ),

    // A line is now reached by its quote's id, so that has to be its acceptance's or
    // cancellation's.
    db.step(
      "index_acceptance_of_quote",
      "create unique index concurrently if not exists acceptance_of_quote on acceptance (quote_id, id)",
    ),
    db.step("drop_acceptance_by_quote", "drop index concurrently if exists acceptance_by_quote"),
    db.step(
      "tie_acceptance_line_to_quote",
      """
        alter table acceptance_line add constraint line_is_of_its_quote
          foreign key (quote_id, acceptance_id) references acceptance (quote_id, id) not valid
        """,
    ).ignorable(),
    db.step(
      "check_acceptance_line_quotes",
      "alter table acceptance_line validate constraint line_is_of_its_quote",
    ).ignorable(),
    db.step(
      "index_cancellation_of_quote",
      "create unique index concurrently if not exists cancellation_of_quote on cancellation (quote_id, id)",
    ),
    db.step(
      "drop_cancellation_by_quote",
      "drop index concurrently if exists cancellation_by_quote",
    ),
    db.step(
      "tie_cancellation_line_to_quote",
      """
        alter table cancellation_line add constraint line_is_of_its_quote
          foreign key (quote_id, cancellation_id) references cancellation (quote_id, id) not valid
        """,
    ).ignorable(),
    db.step(
      "check_cancellation_line_quotes",
      "alter table cancellation_line validate constraint line_is_of_its_quote",
    ).ignorable(),

    // A build from before this step doesn't count its saves. A trigger gives its values version 0,
    // so such a build can go on serving.
    db.step(
      "add_outlook_version",
      """
        alter table quote
          add column outlook_version bigint not null default 0,
          add column outlook_saves bigint not null default 0;
        create index quote_by_outlook_version on quote (outlook_version) where is_obtainable;

        create function clear_outlook_version() returns trigger language plpgsql as $$
          begin
            new.outlook_version := 0;
            return new;
          end $$;
        create trigger clear_outlook_version before update of lowest on quote
          for each row when (new.outlook_saves = old.outlook_saves) execute function clear_outlook_version()
        """,
    ),

    // Finding an order's credits names its quote too, and shouldn't read all of that quote's lines.
    db.step(
      "index_cancellation_line_of_order",
      "create index concurrently if not exists cancellation_line_of_order on cancellation_line (order_id, quote_id)",
    ),
    db.step(
      "drop_cancellation_line_by_order",
      "drop index concurrently if exists cancellation_line_by_order",
    ),
  ]
}
