// A coordinator says which bundles each public service needs, and ranks the services.
import error
import json { Json }
import sql { Row }
import server/db { Tx }
import server/http { SignedIn }
import server/verbs { Verbs }
import ./access { Bearer, Coordinator }
import ./names { Name, References }
import ./quotas

pub fn add_routes(edit router: http.Router<Bearer>) {
  router.read("GET /services", list_services)
  router.change("PUT /services/:name", put_service)
  router.change("DELETE /services/:name", delete_service)
  router.change("PUT /ranking", set_ranking)
}

data ServiceView is Json, Row { name: Text, rank: Int, needs: List<Text> }
data Listing is Json { services: List<ServiceView> }

fn list_services(_: SignedIn<Bearer>) -> Listing {
  Listing { services: db.all<ServiceView>("select * from {access.services()} order by rank") }
}

data Description is Json { needs: References }

// A new service is ranked last, and one that's changed keeps its rank.
fn put_service(coordinator: Coordinator, edit tx: Tx, name: Name, new: Description) {
  // One that needed nothing would be called recoverable with nothing abroad.
  error.check(not new.needs.is_empty(), "A service needs at least one bundle.")

  rank = ranking(edit tx).size + 1
  tx.execute("""
    insert into {access.editable_services(coordinator)} (name, rank, needs)
    values ({name}, {rank}, {names.as_set(new.needs)}::text[])
    on conflict (name) do update set needs = excluded.needs
    """)
  quotas.check(edit tx)
}

fn delete_service(coordinator: Coordinator, edit tx: Tx, name: Name) {
  services = access.editable_services(coordinator)
  rank =
    error.found(tx.execute_one<Int>("delete from {services} where name = {name} returning rank"))
  tx.execute("update {services} set rank = rank - 1 where rank > {rank}")
}

data Ranking is Json { services: List<Text> }

// It has to list every service, so one that a colleague has just added isn't ranked by accident.
fn set_ranking(coordinator: Coordinator, edit tx: Tx, new: Ranking) {
  if new.services.sorted() != ranking(edit tx).sorted() {
    fail error.conflict("A ranking has to name each service once.", code: "ranking_mismatch")
  }

  tx.execute("""
    update {access.editable_services(coordinator)}
    set rank = array_position({new.services}::text[], name)
    """)
}

fn ranking(edit tx: Tx) -> List<Text> {
  tx.all<Text>("select name from {access.services()} order by rank")
}
