// A coordinator adds and lists accounts, and hands out their tokens.
import error
import json { Json }
import server/auth
import server/db { Page, Tx }
import server/http
import server/owned
import server/verbs { Verbs }
import ./access { Bearer, Coordinator, ListedAccount, ReadingCoordinator, Role }
import ./bodies { NoBody }
import ./names { Name }

pub fn add_routes(edit router: http.Router<Bearer>) {
  router.read("GET /accounts", list_accounts)

  // A token is never stored, so a retry can't be sent the same one.
  router.change("POST /accounts", add_account, key: :ignored)
  router.change("POST /accounts/:name/token", replace_token, key: :ignored)
}

fn list_accounts(reader: ReadingCoordinator, paging: owned.Wanted<100>) -> Page<ListedAccount> {
  db.page<ListedAccount>(access.listed_accounts(reader), "name", paging.page())
}

data NewAccount is Json { name: Name, role: Role }

fn add_account(coordinator: Coordinator, edit tx: Tx, new: NewAccount) -> http.Response {
  token = auth.new_token()
  added = tx.execute_and_count("""
    insert into {access.accounts(coordinator)} (name, role, token_hash, issued_by)
    values ({new.name}, {new.role}, {token.hash}, {coordinator.name}) on conflict (name) do nothing
    """)
  if added == 0 {
    fail error.conflict("An account has that name.", code: "name_taken")
  }

  http.json_with_token(201, "token", token)
}

// The account's last token stops working.
fn replace_token(coordinator: Coordinator, edit tx: Tx, name: Name, _: NoBody) -> http.Response {
  token = auth.new_token()
  tx.must_change("""
    update {access.accounts(coordinator)}
    set token_hash = {token.hash}, issued_by = {coordinator.name} where name = {name}
    """)
  http.json_with_token(201, "token", token)
}
