// The data embassy's HTTP service. Any number of copies can share the database.
// NOTES.md lists the rules that must always hold.

import cores
import keys
import settings
import system
import tasks
import server/config
import server/db { Db, Tx }
import server/http
import server/slots { SlotTable, Slots }
import ./access { Bearer, Role }
import ./accounts
import ./database
import ./errors
import ./inventory
import ./recovery
import ./batches
import ./erasures
import ./plans
import ./services
import ./bundles
import ./stranded
import ./old_copies

// Every write follows the lock in its own transaction, on any route. To write by another method of
// Tx, give it a claim like these, and add it to the list below.
claim before Tx.execute(_, _) inside db.change { access.wait_for_turn returned _ }
claim before Tx.execute_and_count(_, _) inside db.change { access.wait_for_turn returned _ }
claim before Tx.execute_one(_, _) inside db.change { access.wait_for_turn returned _ }
claim before Tx.insert_all(_, _, _, _) inside db.change { access.wait_for_turn returned _ }
claim before Tx.must_change(_, _) inside db.change { access.wait_for_turn returned _ }

claim never uses Db.write except [
  Tx.execute,
  Tx.execute_and_count,
  Tx.execute_one,
  Tx.insert_all,
  Tx.must_change,
]

// An inventory can take 100 MB, so one is only loaded by a write, or in one of a few slots.
claim before inventory.load(_) inside db.change, slots.run_when_free { true }

fn add_routes(edit router: http.Router<Bearer>) {
  accounts.add_routes(edit router)
  bundles.add_routes(edit router)
  services.add_routes(edit router)
  plans.add_routes(edit router)
  batches.add_routes(edit router)
  erasures.add_routes(edit router)
  recovery.add_routes(edit router)
  stranded.add_routes(edit router)
  old_copies.add_routes(edit router)
  router.health("/healthz", is_database_up)
}

// This reads no table and is in no transaction, so it doesn't queue behind writes. The limit is for
// a database that has gone silent.
fn is_database_up() -> Bool {
  _ = tasks.limit_waits(2s, () => db.one<Int>("select 1")) catch _ { return false }
  true
}

// HOSTS lists the names that the server answers to, and DATABASE_URL names the database.
fn main() {
  system.private_file_modes()  // so that this machine's other users can't read what it saves
  host = settings.host("HOST") else "127.0.0.1"
  port = settings.port("PORT") else 8080
  admin_token = Keys.get("ADMIN_TOKEN") else fail config.invalid("ADMIN_TOKEN", "it isn't set")
  if not keys.has_min_size(admin_token, 16) {
    fail config.invalid("ADMIN_TOKEN", "it's under 16 bytes, so it could be guessed")
  }

  http_config = http.Config { max_body: 131_072, staff_role: Int(Role.coordinator) }

  // Check the settings first, since a migration can't be undone.
  http_config.validate(host)

  // Writes take turns by a lock in access.stet, across all copies of the server.
  var opened = db.open_from_settings(db.all_read_committed())

  // Issuing batches plans inside its transaction, which takes seconds at a full quota.
  opened.idle_transaction_timeout = 20s
  opened.migrate<database.Migrations>()

  // Up to four cores serve requests, and share the database's connections and the reports' slots.
  with Slots = SlotTable.new() {
    cores.each(config.core_count(port), _ => {
      with Db = opened {
        http.serve(
          host,
          port,
          http_config,
          request => access.sign_in(request, admin_token),
          errors.reply,
          add_routes,
        )
      }
    })
  }
}
