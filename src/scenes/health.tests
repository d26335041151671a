// The health check follows the database, and doesn't wait for writes.
import tasks
import server/scenarios { PeerResponse, anonymous, becomes_true, set_peer, wait }
import ../main { with_server }
import ./races { after, hold_the_turn }
import ./steps { add_account, coordinator, register, set_capacity }

with main

fn health_status() -> Int { anonymous().get("/healthz").status() }

test "the health check fails while the database is down, and passes once it's back" {
  with_server(() => {
    expect health_status() == 200
    set_peer("sql", :down)
    expect becomes_true(10s, () => health_status() == 503)
    expect coordinator().get("/plan").status() == 503

    set_peer("sql", :ok)
    expect becomes_true(10s, () => health_status() == 200)
    expect coordinator().get("/plan").status() == 200
  })
}

// A monitor asks every second. From 10 s on, each answer has to be this, and to come within 10 s.
fn expect_health_to_become(status: Int) {
  began = Clock.monotonic()
  while Clock.monotonic() - began < 15s {
    asked = Clock.monotonic()
    got = health_status()
    expect Clock.monotonic() - asked < 10s
    if Clock.monotonic() - began >= 10s { expect got == status }
    wait(1s)
  }
}

test "however the database is lost, the health check soon says what a request would get" {
  outage: PeerResponse = each(:down, :stall, :drop, :slow(1m))
  callers = each(1, 8)  // These leave connections in the pool.
  with_server(() => {
    for _ in 0..2 {
      expect tasks.map_index(callers, _ => set_capacity(1).status()).all(status => status == 204)
      set_peer("sql", outage)
      expect_health_to_become(503)
      expect set_capacity(1).status() == 503

      set_peer("sql", :ok)
      expect_health_to_become(200)
      expect coordinator().get("/plan").status() == 200
    }
  })
}

test "the health check passes while more writes wait than there are connections" {
  with_server(() => {
    health = add_account("health", "ministry")
    _ = tasks.all(
      () => hold_the_turn(2s),
      () => tasks.map_index(20, at => after(100ms, () => register(health, "{at}", 1, []))),
      () => for _ in 0..5 {
        asked = Clock.monotonic()
        expect after(300ms, () => anonymous().get("/healthz")).status() == 200
        expect Clock.monotonic() - asked < 400ms
      },
    )
  })
}
