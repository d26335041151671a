// Ways to have requests overlap.
import tasks
import server/db { Db }
import server/scenarios { Reply }
import server/test_db

pub fn after(delay: Duration, call: fn() -> Reply) -> Reply {
  _ = tasks.sleep(delay)
  call()
}

// Keeps every write waiting. It's only a shared lock, so a write that took one like it, and shut
// nobody out, wouldn't wait.
pub fn hold_the_turn(time: Duration) {
  with db.Pool = db.new_pool(), Db = test_db.of_scene() {
    db.transaction_no_retry(tx => {
      _ = tx.one<Int>("select id from embassy for share")
      _ = tasks.sleep(time)
    })
  }
}
