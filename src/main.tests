// These tests run the real server beside an empty database, on a simulated network and clock.
import keys { FakeKeys }
import server/db { Schema }
import server/scenarios { anonymous }
import server/test_db
import ./scene { add_account, admin_token, coordinator, with_token }

with scenarios

// The test database accepts any client, so its password is empty.
with Keys, KeyChecks =
  FakeKeys.with_keys([("DATABASE_URL", "".bytes), ("ADMIN_TOKEN", admin_token.bytes)])

fn with_server(steps: fn()) { test_db.run(main, database.Migrations.steps, steps) }

// ## Accounts

test "only a coordinator hands out tokens, and a new token ends the last one" {
  with_server(() => {
    (health, deputy) = (add_account("health", "ministry"), add_account("deputy", "coordinator"))
    expect anonymous().post("/accounts/health/token", "").status() == 401
    expect health.post("/accounts/health/token", "").status() == 403
    expect deputy.post("/accounts/nobody/token", "").status() == 404

    renewed = with_token("health", deputy.post("/accounts/health/token", "").text_at("token"))
    expect health.post("/accounts/health/token", "").status() == 401
    expect renewed.post("/accounts/health/token", "").status() == 403
  })
}

test "an account needs a name of its own and a known role" {
  with_server(() => {
    _ = add_account("health", "ministry")
    expect coordinator().post("/accounts", `{"name":"health","role":"custodian"}`).status() == 409
    expect coordinator().post("/accounts", `{"name":"Lands","role":"ministry"}`).status() == 400
    expect coordinator().post("/accounts", `{"name":"lands","role":"king"}`).status() == 400
  })
}
