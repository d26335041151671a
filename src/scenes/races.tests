// Ways to have requests overlap.
import tasks
import server/db { Db }
import server/scenarios { Reply }
import server/test_db

// Makes one call while `rivals` callers make another, and returns their statuses in that order. The
// test is run again for each order of tasks that's tried.
pub fn race(
  call: concurrent fn() -> Int,
  rival: concurrent fn() -> Int,
  rivals: Size = 1,
) -> List<Int> {
  simulate(only: [], () => tasks.map_index(1 + rivals, at => if at == 0 {
    call()
  } else {
    rival()
  }))
}

pub fn after(delay: Duration, call: fn() -> Reply) -> Reply {
  _ = tasks.sleep(delay)
  call()
}

// Keeps every write waiting. It's only a shared lock, so a write that took one like it, and shut
// nobody out, wouldn't wait.
pub fn hold_the_turn(time: Duration) {
  with db.Pool = db.new_pool(), Db = test_db.of_scene() {
    db.transaction_no_retry(tx => {
      _ = tx.one<Int>("select id from embassy for share")
      _ = tasks.sleep(time)
    })
  }
}
