// The people in the server's tests, and the requests that they make.
import json
import server/scenarios { Reply, TestClient, as_user }

pub const admin_token: Str = "the admin's token for tests"

pub fn with_token(name: Str, token: Str) -> TestClient {
  as_user(name).with_header("authorization", "Bearer {token}")
}

pub fn coordinator() -> TestClient { with_token("admin", admin_token) }

pub fn add_account(name: Str, role: Str) -> TestClient {
  body = json.object().put("name", name).put("role", role).finish()
  with_token(name, coordinator().post("/accounts", body).text_at("token"))
}

pub fn replace_token(name: Str) -> Reply { coordinator().post("/accounts/{name}/token", "") }

// A name in these steps is one of the ministry of health's, unless it has a slash.
fn full_names(bundles: [Str]) -> List<Text> {
  bundles.map(name => if name.has('/') { copy name } else { "health/{name}" })
}

fn description(bytes: Int, refers_to: [Str]) -> Text {
  json.object().put("bytes", bytes).put("refers_to", full_names(refers_to)).finish()
}

pub fn register(ministry: TestClient, name: Str, bytes: Int, refers_to: [Str]) -> Reply {
  ministry.put("/bundles/{full_names([name])[0]}", description(bytes, refers_to))
}

pub fn publish(ministry: TestClient, name: Str, bytes: Int, refers_to: [Str]) -> Reply {
  ministry.post("/bundles/{full_names([name])[0]}/editions", description(bytes, refers_to))
}

pub fn put_service(name: Str, needs: [Str]) -> Reply {
  coordinator().put("/services/{name}", json.object().put("needs", full_names(needs)).finish())
}

pub fn rank(services: [Str]) -> Reply {
  coordinator().put("/ranking", json.object().put("services", services).finish())
}

pub fn set_capacity(bytes: Int) -> Reply {
  coordinator().put("/capacity", json.object().put("bytes", bytes).finish())
}

pub fn issue(target_bytes: Int) -> Reply {
  coordinator().post("/batches", json.object().put("target_bytes", target_bytes).finish())
}

// The action is confirm, cancel or remove.
pub fn mark(client: TestClient, batch: Int, action: Str) -> Int {
  client.post("/batches/{batch}/{action}", "").status()
}

pub fn erase(client: TestClient, batch: Int, name: Str) -> Reply {
  client.post("/batches/{batch}/erase", json.object().put("name", full_names([name])[0]).finish())
}

pub fn give_up(client: TestClient, batch: Int, name: Str) -> Reply {
  body = json.object().put("name", full_names([name])[0]).put("even_if_current", true).finish()
  client.post("/batches/{batch}/erase", body)
}
