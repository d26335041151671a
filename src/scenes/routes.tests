// What holds across the routes: who may call each, that writes take turns, which bodies they take,
// and how lists are paged.
import json
import tasks
import server/access_test { Customer }
import server/scenarios { Reply, TestClient, anonymous }
import server/test_db
import ../access { Role }
import ../main { with_server }
import ./races { after, hold_the_turn }
import ./replies { batch_list, column, lines, restoring, standing_of }
import ./set_ups { crowd_out_the_hospital, send, send_sample }
import ./steps {
  add_account, coordinator, erase, give_up, issue, mark, publish, put_service, rank, register,
  replace_token, set_capacity, with_token,
}

with main

data Write { role: Role, method: Text, path: Text, body: Text }

fn Write.new(role: Role, method: Str, path: Str, body: Str = "") -> Write {
  Write { role, method, path, body }
}

fn Write.send(self, client: TestClient) -> Reply { client.call(@method, @path, @body) }

// A request to each route that writes, with the role that may make it. After `send_sample`, they
// succeed in this order.
const writes: List<Write> = [
  Write(:coordinator, "POST", "/accounts", `{"name":"lands","role":"ministry"}`),
  Write(:coordinator, "POST", "/accounts/lands/token"),
  Write(:ministry, "PUT", "/bundles/health/new", `{"bytes":1,"refers_to":[]}`),
  Write(:ministry, "DELETE", "/bundles/health/new"),
  Write(:ministry, "POST", "/bundles/health/deaths/editions", `{"bytes":1,"refers_to":[]}`),
  Write(:coordinator, "PUT", "/ranking", `{"services":["pensions","registry"]}`),
  Write(:coordinator, "PUT", "/services/new", `{"needs":["health/people"]}`),
  Write(:coordinator, "DELETE", "/services/new"),
  Write(:coordinator, "PUT", "/capacity", `{"bytes":99}`),
  Write(:coordinator, "POST", "/batches", `{"target_bytes":1}`),
  Write(:coordinator, "POST", "/batches/1/cancel"),
  Write(:custodian, "POST", "/batches/2/confirm"),
  Write(:custodian, "POST", "/batches/2/erase", `{"name":"health/deaths"}`),
  Write(:custodian, "POST", "/batches/2/remove"),
]

fn client_for(role: Role, ministry: TestClient, custodian: TestClient) -> TestClient {
  match role {
    :ministry => copy ministry
    :custodian => copy custodian
    :coordinator => coordinator()
  }
}

// ## Roles

test "each write is for one role, and every read needs a token" {
  with_server(() => {
    (health, embassy) = send_sample()
    for write in writes {
      expect write.send(anonymous()).status() == 401
      for role in Role.all {
        status = write.send(client_for(role, health, embassy)).status()
        expect if role == write.role { 200 <= status <= 204 } else { status == 403 }
      }
    }

    reads = "bundles bundles/health/people services plan batches batches/1 recovery recovery/registry stranded old-copies"
    for path in reads.words() {
      expect anonymous().get("/{path}").status() == 401
      expect [health, embassy, coordinator()].all(client => client.get("/{path}").status() == 200)
    }
  })
}

fn set_up_ministry(name: Str) -> Customer {
  ministry = add_account(name, "ministry")
  for each in ["one", "two"] { _ = register(ministry, "{name}/{each}", 1, []) }
  _ = register(add_account("{name}-other", "ministry"), "{name}-other/one", 1, [])
  _ = register(ministry, "{name}/spare", 1, ["{name}/one", "{name}/two"])
  _ = publish(ministry, "{name}/spare", 1, ["{name}/one", "{name}/two"])
  _ = ministry.delete("/bundles/{name}/spare")

  // The ministries share the services that stay, since a ranking has to name them all.
  for service in ["registry", "tax", name] {
    _ = put_service(service, ["{name}/one", "{name}-other/one"])
  }

  _ = coordinator().delete("/services/{name}")
  _ = rank(["tax", "registry"])
  _ = set_capacity(10)
  _ = issue(1)
  _ = ministry.get("/batches?after={ministry.get("/batches?limit=1").text_at("next")}")

  embassy = add_account("{name}-embassy", "custodian")
  batch = ministry.get("/bundles/{name}/one").int_at("batch_id")
  _ = mark(embassy, batch, "confirm")
  _ = publish(ministry, "{name}/one", 1, [])
  _ = erase(embassy, batch, "{name}/one")
  Customer {
    people: [copy ministry],
    staff: [coordinator(), embassy],
    staff_only: ["/accounts/*", "/services/:name", "/ranking", "/capacity", "POST /batches/*"],
    never_changes: [
      ([copy ministry], "select * from bundle where ministry <> {name}"),
      ([copy ministry], "select * from service"),
      ([copy ministry], "select * from batch"),
      ([copy ministry], "select * from erasure"),
      ([copy ministry], "select * from embassy"),
      ([copy ministry], "select name, role, token_hash::text, issued_by from account"),
    ],
    never_sees: [([copy ministry], "select issued_by from account")],
  }
}

// This finds each route by itself, including any that's added later.
test "no route lets a ministry change more than its own bundles" {
  set_time_limit(5m)

  access_test.run(with_server, set_up_ministry, [:shared("/*")], read_rows: test_db.rows)
}

// ## Turns

test "every write waits for its turn, whoever makes it" {
  with_server(() => {
    (health, embassy) = send_sample()
    for write in writes {
      client = client_for(write.role, health, embassy)
      began = Clock.monotonic()
      _ = tasks.all(
        () => hold_the_turn(2s),
        () => {
          _ = tasks.sleep(500ms)
          expect client.get("/plan").status() == 200 and Clock.monotonic() - began < 1s
          expect 200 <= write.send(client).status() <= 204
          expect Clock.monotonic() - began >= 2s
        },
      )
    }
  })
}

test "no write is saved once its token has been replaced, wherever it was waiting" {
  is_body_slow = each(false, true)
  with_server(() => {
    _ = send_sample()
    _ = add_account("deputy", "coordinator")
    for write in writes {
      name = match write.role {
        :ministry => "health"
        :custodian => "embassy"
        :coordinator => "deputy"
      }

      // It's queued behind the replacement, or is overtaken by that while its body arrives.
      var stale = with_token(name, replace_token(name).text_at("token")), sent_at = 200ms
      if is_body_slow and not write.body.is_empty() {
        (stale, sent_at) = (stale.with_slow_body(600ms), 50ms)
      }

      (_, replaced, late) = tasks.all(
        () => hold_the_turn(300ms),
        () => after(100ms, () => replace_token(name)),
        () => after(sent_at, () => write.send(stale)),
      )
      expect late.status() == 401

      renewed = with_token(name, replaced.text_at("token"))
      expect 200 <= write.send(renewed).status() <= 204
    }
  })
}

// ## Bodies

fn stored_rows() -> List<List<Text?>> {
  test_db.rows("""
    select account::text from account union all select bundle::text from bundle
    union all select service::text from service union all select embassy::text from embassy
    union all select batch::text from batch union all select cargo::text from cargo
    union all select old_copy::text from old_copy union all select erasure::text from erasure
    order by 1
    """)
}

// What a caller might send in place of this body: another route's, its own with a field too many,
// or something that isn't one JSON object.
fn slips_for(body: Str) -> List<Text> {
  own = if body.is_empty() { `{}` } else { body }
  others =
    writes.map(write => copy write.body).filter(other => not other.is_empty() and other != own)
  extra = `{"bundle":null` + if body.is_empty() { `}` } else { ",{body[1..]}" }
  malformed: List<Text> = ["[]", "null", "0", `"health/births"`, "name=health/births", " ", `{`]
  others + malformed + [extra, "[{own}]", "{own}{own}"]
}

test "no POST or PUT acts on a body that says more than it reads, or something else" {
  nothing = each("", `{}`, ` { } `)
  with_server(() => {
    (health, embassy) = send_sample()
    for write in writes {
      client = client_for(write.role, health, embassy)
      if write.method != "DELETE" {
        before = stored_rows()
        for slip in slips_for(write.body) {
          expect client.call(write.method, write.path, slip).status() == 400
          expect client.call(write.method, write.path, slip, :form).status() == 400
        }

        expect stored_rows() == before
      }

      fair = if write.body.is_empty() { nothing } else { write.body }
      expect 200 <= client.call(write.method, write.path, fair).status() <= 204
    }
  })
}

test "a request that names one bundle confirms, cancels and removes no batch, and ends no token" {
  with_server(() => {
    (_, tourism, embassy) = crowd_out_the_hospital()
    _ = give_up(embassy, 4, "tourism/photos")
    send([(6, "charts")])

    body = `{"name":"health/births"}`
    for path in ["2/remove", "6/confirm", "99/remove", "6/remove"] {
      expect embassy.post("/batches/{path}", body).status() == 400
    }

    for path in ["/batches/6/cancel", "/accounts/tourism/token", "/accounts/nobody/token"] {
      expect coordinator().post(path, body).status() == 400
    }

    expect anonymous().post("/batches/2/remove", body).status() == 401
    expect coordinator().post("/batches/2/remove", body).status() == 403

    expect batch_list("status") == "confirmed ".repeat(5) + "in_transit"
    expect lines(tourism.get("/recovery"), "services", "service is_recoverable")
      == ["registry true", "clinic true", "hospital false", "visitors false"]
  })
}

test "an empty object is as good as no body, and a repeat can't name a bundle either" {
  with_server(() => {
    (_, _, embassy) = crowd_out_the_hospital()
    _ = give_up(embassy, 4, "tourism/photos")
    send([(6, "charts")])

    keyed = embassy.with_header("idempotency-key", "k")
    expect keyed.post("/batches/6/confirm", `{}`).status() == 204
    expect restoring("hospital") == "true true: charts 1 6"
    expect mark(embassy, 6, "confirm") == 204
    for client in [embassy, keyed] {
      expect client.post("/batches/6/confirm", `{"name":"health/charts"}`).status() == 400
    }
  })
}

test "a DELETE ignores a body, and a write ignores a query string" {
  with_server(() => {
    (health, _, embassy) = crowd_out_the_hospital()
    _ = give_up(embassy, 4, "tourism/photos")
    send([(6, "charts")])

    expect coordinator().call("DELETE", "/services/visitors", `{"name":"clinic"}`).status() == 204
    expect column(health.get("/services"), "services", "name") == "registry clinic hospital"

    expect embassy.post("/batches/2/remove?name=health/births", "").status() == 204
    expect health.get("/batches/2").text_at("batch.status") == "removed"
    expect standing_of("health/births") == "1 10 at_home"
    expect standing_of("health/deaths") == "1 20 at_home"
  })
}

// ## Pages

// Follows `next` until there's none, and returns one field of each page's items.
fn pages_of(path: Str, field: Str) -> List<Text> {
  var reply = coordinator().get(path), pages = List<Text>()
  loop {
    pages.push(column(reply, "items", field).replace("health/", ""))
    next = json.parse(reply.body).at("next").opt_text() else return pages
    reply = coordinator().get("{path}&after={next}")
  }
}

test "a filtered list comes in pages of the size that's asked for" {
  with_server(() => {
    (_, _, embassy) = crowd_out_the_hospital()
    _ = give_up(embassy, 4, "tourism/photos")
    send([(6, "charts")])

    expect pages_of("/batches?status=confirmed&limit=2", "id") == ["1 2", "3 4", "5"]
    expect pages_of("/bundles?ministry=health&limit=3", "name")
      == ["births charts deaths", "patients people"]
  })
}
