// Which services are recoverable, and how many reports are worked out at once.
import tasks
import server/db { Db }
import server/test_db
import ../main { with_server }
import ./races { after }
import ./replies { column, recovery_list }
import ./set_ups { send_sample }
import ./steps { coordinator, mark, put_service }

with main

test "a service is recoverable only while all that it refers to is confirmed" {
  with_server(() => {
    (health, embassy) = send_sample()
    expect recovery_list("is_recoverable") == "false false"

    // Both services' own bundles arrive before the one that they refer to.
    _ = mark(embassy, 2, "confirm")
    _ = mark(embassy, 3, "confirm")
    expect recovery_list("is_recoverable") == "false false"
    expect recovery_list("confirmed") == "2 1" and recovery_list("lacking") == "1 1"
    expect column(health.get("/recovery/pensions"), "bundles", "place") == "confirmed in_transit"

    _ = mark(embassy, 1, "confirm")
    expect recovery_list("is_recoverable") == "true true"
    expect health.get("/recovery/pensions").text_at("is_recoverable") == "true"

    _ = put_service("pensions", ["payments", "treasury/accounts"])
    expect recovery_list("is_recoverable") == "true false"
    expect health.get("/recovery/pensions").text_at("bundles.2.place") == "unregistered"

    _ = mark(embassy, 1, "remove")
    expect recovery_list("is_recoverable") == "false false"
    expect health.get("/recovery/fishing").status() == 404
  })
}

// Holds up every report, by locking a table that they all read.
fn stall_reports(time: Duration) {
  with db.Pool = db.new_pool(), Db = test_db.of_scene() {
    db.transaction_no_retry(tx => {
      tx.execute("lock table service")
      for _ in 0..time.seconds() {
        _ = tx.one<Int>("select 1")  // An idle transaction would be ended.
        _ = tasks.sleep(1s)
      }
    })
  }
}

test "four reports run at once, two for one account, and the rest wait a while" {
  (stall, waiter_gets) = each((5s, 200), (25s, 429))
  waiter_asks = each("/recovery/registry", "/stranded", "/old-copies")
  with_server(() => {
    (health, embassy) = send_sample()
    callers = [health, health, health, embassy, embassy, coordinator()]
    paths = ["/plan", "/recovery", waiter_asks]
    (_, statuses) = tasks.all(
      () => stall_reports(stall),
      () => tasks.map_index(callers.size, at => {
        after(100ms * (at + 1), () => callers[at].get(paths[at % 3])).status()
      }),
    )

    expect statuses == [200, 200, waiter_gets, 200, 200, waiter_gets]
  })
}
