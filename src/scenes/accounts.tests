// Adding and listing accounts, and replacing their tokens.
import tasks
import server/scenarios { anonymous }
import ../main { with_server }
import ./races { after, hold_the_turn }
import ./replies { column, lines }
import ./set_ups { send_sample }
import ./steps { add_account, coordinator, mark, replace_token, with_token }

with main

test "only a coordinator hands out tokens, and a new token ends the last one" {
  with_server(() => {
    (health, deputy) = (add_account("health", "ministry"), add_account("deputy", "coordinator"))
    expect anonymous().post("/accounts/health/token", "").status() == 401
    expect health.post("/accounts/health/token", "").status() == 403
    expect deputy.post("/accounts/nobody/token", "").status() == 404

    renewed = with_token("health", deputy.post("/accounts/health/token", "").text_at("token"))
    expect health.post("/accounts/health/token", "").status() == 401
    expect renewed.post("/accounts/health/token", "").status() == 403
  })
}

test "a stolen token can't take its account back by a request that was under way" {
  with_server(() => {
    thief = add_account("deputy", "coordinator")
    (_, replaced, retaken) = tasks.all(
      () => hold_the_turn(2s),
      () => after(500ms, () => replace_token("deputy")),
      () => after(1s, () => thief.post("/accounts/deputy/token", "")),
    )

    expect retaken.status() == 401
    expect with_token("deputy", replaced.text_at("token")).get("/plan").status() == 200
  })
}

test "a token goes on working after its issuer's is replaced, until it's replaced itself" {
  with_server(() => {
    _ = send_sample()
    deputy = add_account("deputy", "coordinator")
    added = deputy.post("/accounts", `{"name":"spare","role":"custodian"}`)
    spare = with_token("spare", added.text_at("token"))
    expect replace_token("deputy").status() == 201
    expect mark(spare, 1, "confirm") == 204
    expect lines(coordinator().get("/accounts"), "items", "name issued_by").has("spare deputy")

    _ = replace_token("spare")
    expect mark(spare, 1, "remove") == 401
    expect coordinator().get("/batches/1").text_at("batch.status") == "confirmed"
  })
}

test "an account needs a name of its own and a known role" {
  with_server(() => {
    _ = add_account("health", "ministry")
    expect coordinator().post("/accounts", `{"name":"health","role":"custodian"}`).status() == 409
    expect coordinator().post("/accounts", `{"name":"Lands","role":"ministry"}`).status() == 400
    expect coordinator().post("/accounts", `{"name":"lands","role":"king"}`).status() == 400
  })
}

test "a coordinator sees who issued each account's current token, and nothing more" {
  with_server(() => {
    (health, _) = (add_account("health", "ministry"), add_account("embassy", "custodian"))
    deputy = add_account("deputy", "coordinator")
    _ = deputy.post("/accounts", `{"name":"lands","role":"ministry"}`)
    embassy = with_token("embassy", deputy.post("/accounts/embassy/token", "").text_at("token"))
    expect deputy.post("/accounts", `{"name":"health","role":"ministry"}`).status() == 409

    items = [
      `{"name":"deputy","role":"coordinator","issued_by":"ADMIN_TOKEN"}`,
      `{"name":"embassy","role":"custodian","issued_by":"deputy"}`,
      `{"name":"health","role":"ministry","issued_by":"ADMIN_TOKEN"}`,
      `{"name":"lands","role":"ministry","issued_by":"deputy"}`,
    ]
    for reader in [coordinator(), deputy] {
      expect reader.get("/accounts").json_at("items") == "[{items.join(",")}]"
    }

    expect health.get("/accounts").status() == 403 and embassy.get("/accounts").status() == 403
    expect anonymous().get("/accounts").status() == 401
  })
}

test "accounts come in pages" {
  with_server(() => {
    for name in ["lands", "fish", "health"] { _ = add_account(name, "ministry") }
    first = coordinator().get("/accounts?limit=2")
    second = coordinator().get("/accounts?after={first.text_at("next")}")
    expect column(first, "items", "name") == "fish health"
    expect column(second, "items", "name") == "lands"
  })
}

test "listing accounts doesn't wait for a write" {
  with_server(() => {
    began = Clock.monotonic()
    _ = tasks.all(
      () => hold_the_turn(2s),
      () => {
        expect after(500ms, () => coordinator().get("/accounts")).status() == 200
        expect Clock.monotonic() - began < 1s
      },
    )
  })
}
