// Issuing batches, and what becomes of them.
import tasks
import server/scenarios { kill, start, wait }
import ../main { with_server }
import ./races { race }
import ./replies { batch_list, column, manifest }
import ./set_ups { add_sample, send_sample }
import ./steps { coordinator, issue, mark, register, set_capacity }

with main

// ## Issuing

test "the plan is sent once, in order, with its circle whole" {
  with_server(() => {
    health = add_sample()
    expect issue(25).json_at("batches") == "[]"

    _ = set_capacity(70)
    expect issue(0).status() == 400
    expect issue(25).json_at("batches") == "[1,2]"
    expect manifest(1) == "people" and manifest(2) == "births deaths"
    expect issue(25).json_at("batches") == "[]"

    kill()
    start([])
    _ = set_capacity(85)
    expect issue(25).json_at("batches") == "[3]" and manifest(3) == "payments"
    expect batch_list("service") == "registry registry pensions"
      and batch_list("bytes") == "40 30 15"
    expect health.get("/bundles/health/deaths").text_at("place") == "in_transit"
    expect health.get("/batches/4").status() == 404
  })
}

test "the capacity can't fall below what has been sent" {
  with_server(() => {
    _ = add_sample()
    _ = set_capacity(100)
    _ = issue(100)
    expect set_capacity(84).status() == 409 and set_capacity(85).status() == 204
    expect set_capacity(84).body
      == `{"error":"More than that is in transit or abroad. Cancel or remove batches first."}`
  })
}

test "coordinators who send at once send each bundle once" {
  with_server(() => {
    _ = add_sample()
    _ = set_capacity(100)
    expect tasks.map_index(3, _ => issue(100).int_at("batches.size")).sorted() == [0, 0, 2]
    expect batch_list("bytes") == "70 15"
  })
}

test "sending while the capacity is lowered never overfills the embassy" {
  with_server(() => {
    _ = add_sample()
    _ = set_capacity(100)
    replies = race(() => issue(100).status(), () => set_capacity(70).status())
    expect replies == [200, 204] or replies == [200, 409]
    expect batch_list("bytes") == if replies[1] == 204 { "70" } else { "70 15" }
  })
}

test "after a crash or a lost reply, a retry names the batches, and none was issued twice" {
  set_time_limit(120s)
  with_server(() => {
    _ = add_sample()
    _ = set_capacity(100)
    (client, order) = (coordinator().with_header("idempotency-key", "k"), `{"target_bytes":100}`)
    _ = simulate(() => client.post("/batches", order))
    expect client.post("/batches", order).json_at("batches") == "[1,2]"
    expect batch_list("bytes") == "70 15" and manifest(1) == "births deaths people"
  })
}

// ## Confirming, canceling and removing

test "a batch is confirmed or canceled, and a confirmed one can be removed" {
  with_server(() => {
    (health, embassy) = send_sample()
    expect mark(embassy, 1, "remove") == 409 and mark(embassy, 9, "confirm") == 404
    expect mark(embassy, 1, "confirm") == 204 and mark(embassy, 1, "confirm") == 204
    expect mark(coordinator(), 1, "cancel") == 409
    expect health.get("/bundles/health/people").text_at("place") == "confirmed"

    expect mark(coordinator(), 2, "cancel") == 204 and mark(embassy, 2, "confirm") == 409
    expect mark(embassy, 1, "remove") == 204 and mark(embassy, 1, "confirm") == 409
    expect batch_list("status") == "removed canceled in_transit"
    expect column(health.get("/batches?status=in_transit"), "items", "id") == "3"

    // Their space is free, and they travel again in new batches.
    expect set_capacity(15).status() == 204 and set_capacity(85).status() == 204
    expect issue(100).json_at("batches") == "[4]" and manifest(4) == "births deaths people"
    expect mark(coordinator(), 2, "cancel") == 204 and manifest(2) == "births deaths"
    expect health.get("/bundles/health/births").int_at("batch_id") == 4
  })
}

test "a batch shows when its status changed, and a repeat leaves that alone" {
  with_server(() => {
    (_, embassy) = send_sample()
    expect embassy.get("/batches/1").text_at("batch.changed_at").starts_with("2027-03-01T09")
    for _ in 0..2 {
      wait(1h)
      expect mark(embassy, 1, "confirm") == 204
      expect embassy.get("/batches/1").text_at("batch.changed_at").starts_with("2027-03-01T10")
    }
  })
}

test "a batch that's confirmed and canceled at once is only one of those" {
  with_server(() => {
    (health, embassy) = send_sample()
    replies = race(() => mark(embassy, 1, "confirm"), () => mark(coordinator(), 1, "cancel"))
    expect replies.sorted() == [204, 409]
    place = health.get("/bundles/health/people").text_at("place")
    expect place == if replies[0] == 204 { "confirmed" } else { "at_home" }
  })
}

// ## What a batch holds fixed

test "a sent bundle can't be resized, deleted or lose a reference until its batch ends" {
  with_server(() => {
    (health, embassy) = send_sample()
    if each(false, true) { _ = mark(embassy, 3, "confirm") }
    expect register(health, "payments", 15, ["people", "people"]).status() == 204
    expect register(health, "payments", 16, ["people"]).status() == 409
    expect register(health, "payments", 15, []).status() == 409
    expect health.delete("/bundles/health/payments").status() == 409

    expect mark(embassy, 3, "remove") == 204 or mark(coordinator(), 3, "cancel") == 204
    expect register(health, "payments", 16, []).status() == 204
    expect health.delete("/bundles/health/payments").status() == 204
    expect manifest(3) == "payments"
  })
}

test "no circle can be closed between a bundle at home and one that has been sent" {
  with_server(() => {
    (health, _) = send_sample()
    _ = mark(coordinator(), 1, "cancel")
    expect register(health, "people", 40, ["payments"]).status() == 409
    expect health.delete("/bundles/health/people").status() == 409
    expect register(health, "people", 39, []).status() == 204
    expect issue(100).json_at("batches") == "[4]" and manifest(4) == "people"
  })
}

test "a bundle that's corrected while it's being sent travels as it's recorded" {
  with_server(() => {
    health = add_sample()
    _ = set_capacity(100)
    replies = race(() => issue(100).status(), () => register(health, "people", 41, []).status())
    expect replies == [200, 204] or replies == [200, 409]
    bytes = if replies[1] == 204 { 41 } else { 40 }
    expect health.get("/bundles/health/people").int_at("bytes") == bytes
    expect health.get("/batches/1").int_at("batch.bytes") == bytes + 30
  })
}

test "a circle that's closed while part of it is being sent is refused, or travels whole" {
  with_server(() => {
    health = add_sample()
    _ = set_capacity(70)
    replies =
      race(() => issue(100).status(), () => register(health, "people", 40, ["payments"]).status())

    expect replies == [200, 204] or replies == [200, 409]

    // With the circle, the registry no longer fits, and pensions get the space.
    expect batch_list("id") == "1"
    expect manifest(1) == if replies[1] == 204 { "payments people" } else { "births deaths people" }
  })
}
