// Reads replies and reports as short texts, for tests to compare.
import server/scenarios { Reply }
import ./steps { coordinator }

// ## Any reply

// One field of each item of a list in the reply, with spaces between them.
pub fn column(reply: Reply, list: Str, field: Str) -> Text {
  List.filled_by(reply.int_at("{list}.size"), at => reply.text_at("{list}.{at}.{field}")).join(" ")
}

// Each item of a list in the reply, as these fields with spaces between them.
pub fn lines(reply: Reply, list: Str, fields: Str) -> List<Text> {
  List.filled_by(reply.int_at("{list}.size"), at => {
    fields.words().map(field => reply.text_at("{list}.{at}.{field}")).join(" ")
  })
}

// A 409's code, and what its message names.
pub fn conflict(reply: Reply) -> Text {
  expect reply.status() == 409
  "{reply.text_at("code")}{reply.text_at("error").cut(':').1 else ""}"
}

// The new edition's number, and the others that were renewed.
pub fn published(reply: Reply) -> Text {
  expect reply.status() == 201
  "{reply.int_at("edition")} {reply.json_at("renewed")}"
}

// ## What the server shows now

// These three give one field of each item.
pub fn planned(field: Str) -> Text { column(coordinator().get("/plan"), "services", field) }

pub fn batch_list(field: Str) -> Text { column(coordinator().get("/batches"), "items", field) }

pub fn recovery_list(field: Str) -> Text {
  column(coordinator().get("/recovery"), "services", field)
}

// The names in a batch.
pub fn manifest(batch: Int) -> Text {
  column(coordinator().get("/batches/{batch}"), "bundles", "name").replace("health/", "")
}

// A bundle's edition, size and place.
pub fn standing_of(name: Str) -> Text {
  bundle = coordinator().get("/bundles/{name}")
  "{bundle.int_at("edition")} {bundle.int_at("bytes")} {bundle.text_at("place")}"
}

pub fn verdicts() -> List<Text> {
  lines(coordinator().get("/plan"), "services", "service outcome added_bytes free_bytes")
}

// The plan's `old_bytes` and `selected_bytes`.
pub fn space_taken() -> (Int, Int) {
  plan = coordinator().get("/plan")
  (plan.int_at("old_bytes"), plan.int_at("selected_bytes"))
}

// Whether a service is recoverable and current, and the name, edition and batch of what restores
// it.
pub fn restoring(service: Str) -> Text {
  reply = coordinator().get("/recovery/{service}")
  sources = lines(reply, "restore_from", "name edition batch_id").join(", ").replace("health/", "")
  "{reply.text_at("is_recoverable")} {reply.text_at("is_current")}: {sources}"
}

pub fn listed_old_copies(fields: Str) -> Text {
  lines(coordinator().get("/old-copies"), "copies", fields).join(", ").replace("health/", "")
}

// The stranded bundles and the missing ones, with a bar between them.
pub fn stranded_report() -> Text {
  reply = coordinator().get("/stranded")
  deposits = lines(reply, "stranded", "name bytes batch_id is_planned")
  missing = lines(reply, "missing", "name bytes is_planned")
  "{deposits.join(", ")} | {missing.join(", ")}".replace("health/", "")
}
