// A token that's replaced while one of its requests is under way.
import json
import keys
import tasks
import server/scenarios { Reply, TestClient, set_peer, wait }
import server/test_db
import ../main { with_server }
import ./clients { add_account, admin, server_keys, with_token }
import ./deals { deal_between, site_lines, start_site_deal }

with scenarios, Keys, keys.KeyChecks = server_keys()

// Sends the request with a body that takes a second, and halfway through has the admin replace the
// token of account `id`. Returns the request's reply, and a client with the new token.
fn held_while_replaced(
  id: Int,
  sender: TestClient,
  method: Str,
  path: Str,
  body: Str,
) -> (Reply, TestClient) {
  replies = tasks.map_index(2, i => {
    if i == 0 { return sender.with_slow_body(1s).call(method, path, body) }
    wait(500ms)
    admin().post("/accounts/{id}/token", "")
  })

  (copy replies[0], with_token("renewed", replies[1].text_at("token")))
}

test "a manager whose token is replaced can't take the account back" {
  with_server(() => {
    (id, max) = add_account("max", :manager)
    (held, renewed) = held_while_replaced(id, max, "POST", "/accounts/{id}/token", `{}`)
    expect held.status() == 401
    expect renewed.get("/margin-floor").status() == 200 and max.get("/margin-floor").status() == 401
    expect renewed.post("/accounts/{id}/token", `{}`).status() == 201
  })
}

// A request that would be saved, and the account that sends it.
data Write { by: (Int, TestClient), method: Text = "POST", path: Text, body: Text = `{}` }

// Sets up a write for each route that saves. They can be sent in this order.
fn each_write() -> List<Write> {
  deal = start_site_deal([("service", 1)])
  sam = (deal.salesperson_id, copy deal.salesperson)
  ann = (deal.customer_id, copy deal.customer)
  max = add_account("max", :manager)
  (other_id, _) = add_account("bo", :customer)

  // Acceptances 2 to 4 wait on quotes 2 to 4, and cancellations 1 to 3 on quotes 5 to 7.
  for n in 2..=7 {
    other = deal_between(sam, ann, site_lines())
    expect other.accept(1, [(if n <= 4 { "large" } else { "small" }, 1)]).status() == 201
    if n > 4 { expect other.cancel([("small", 1)]).status() == 201 }
  }

  offer = json.object().put("lines", site_lines())
  quote = (copy offer).put("title", "More").put("customer_id", deal.customer_id).finish()
  revision = offer.put("replaces", 1).finish()
  [
    Write { by: max, path: "/accounts", body: `{"name":"mo","role":"manager"}` },
    Write { by: max, method: "PUT", path: "/margin-floor", body: `{"percent":0}` },
    Write { by: max, path: "/accounts/{other_id}/token" },
    Write { by: sam, path: "/quotes", body: quote },
    Write { by: ann, path: "/quotes/1/acceptances", body: `{"revision":1,"lines":{"small":1}}` },
    Write { by: sam, path: "/quotes/1/cancellations", body: `{"lines":{"service":1}}` },
    Write { by: sam, path: "/quotes/1/revisions", body: revision },
    Write { by: ann, path: "/quotes/1/close" },
    Write { by: max, path: "/acceptances/2/approve" },
    Write { by: max, path: "/acceptances/3/reject" },
    Write { by: ann, path: "/acceptances/4/withdraw" },
    Write { by: sam, path: "/cancellations/1/approve" },
    Write { by: sam, path: "/cancellations/2/reject" },
    Write { by: ann, path: "/cancellations/3/withdraw" },
  ]
}

// All that's saved, but for the token of account `id`.
fn saved_rows(id: Int) -> List<List<Text?>> {
  test_db.rows("""
    select (id, name, role, case when id <> {id} then token_hash end)::text from account
    union all select margin_floor::text from margin_floor
    union all select quote::text from quote
    union all select acceptance::text from acceptance
    union all select cancellation::text from cancellation
    order by 1
    """)
}

test "no write is saved if its token is replaced before its body arrives" {
  with_server(() => {
    var renewed = Map<Int, TestClient>()
    for write in each_write() {
      Write { by: (id, first_client), method, path, body } = write
      before = saved_rows(id)
      sender = copy (renewed.get(id) else first_client)
      (held, client) = held_while_replaced(id, sender, method, path, body)
      expect held.status() == 401 and saved_rows(id) == before

      // Only its token was at fault.
      expect client.call(method, path, body).status() is 200 | 201 and saved_rows(id) != before
      renewed[id] = client
    }
  })
}

// Each trip to the database takes 10 ms, so the replacement meets each write at each of its steps.
test "a write that overlaps its token's replacement is saved before that answers, or not at all" {
  set_time_limit(5m)
  head_start = 10ms * each(0..8) - 30ms
  with_server(() => {
    writes = each_write()
    set_peer("sql", :slow(10ms))
    var renewed = Map<Int, TestClient>()
    for write in writes {
      Write { by: (id, first_client), method, path, body } = write
      before = saved_rows(id)
      sender = copy (renewed.get(id) else first_client)
      ends = tasks.map_index(2, i => {
        wait(if i == 0 { 30ms } else { 30ms + head_start })
        if i == 0 {
          return (sender.call(method, path, body), List<List<Text?>>())
        }

        (admin().post("/accounts/{id}/token", ""), saved_rows(id))
      })

      (status, (replaced, when_answered)) = (ends[0].0.status(), copy ends[1])
      expect saved_rows(id) == when_answered
      expect if when_answered == before { status == 401 } else { status is 200 | 201 }
      renewed[id] = with_token("renewed", replaced.text_at("token"))
    }
  })
}

test "when managers replace each other's tokens or their own at once, only the first succeeds" {
  is_own = each(false, true)
  with_server(() => {
    (max, mo) = (add_account("max", :manager), add_account("mo", :manager))
    calls = if is_own { List.filled(4, (max.0, max.1)) } else { [(mo.0, max.1), (max.0, mo.1)] }
    set_peer("sql", :slow(10ms))
    replies = tasks.map(
      calls,
      ((id, sender)) => sender.with_slow_body(1s).post("/accounts/{id}/token", `{}`),
    )
    expect replies.map(reply => reply.status()).sorted() == [201] + List.filled(calls.size - 1, 401)
    for reply in replies.filter(reply => reply.status() == 201) {
      expect with_token("renewed", reply.text_at("token")).get("/margin-floor").status() == 200
    }
  })
}
