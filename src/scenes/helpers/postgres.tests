// What a scene does to the database itself, without going through the server.
import sql
import tasks
import server/db { Db }
import server/scenarios { wait }
import server/test_db

// Commits one statement, and returns how many rows it changed.
pub fn execute_directly(statement: sql.Statement) -> Int {
  with db.Pool = db.new_pool(), Db = test_db.of_scene() {
    db.transaction(tx => tx.execute_and_count(statement))
  }
}

// Holds every tournament's lock for two seconds, and calls `send` soon after taking them.
pub fn while_busy<T>(send: concurrent fn() -> T) -> T {
  in_turn(() => hold_tournaments(2s), send).1
}

// Sends two requests while the tournaments are busy, so that the second queues behind the first.
pub fn queue<A, B>(first: concurrent fn() -> A, second: concurrent fn() -> B) -> (A, B) {
  while_busy(() => in_turn(first, second))
}

// A request that's sent this long after another is sure to be behind it in the queue.
pub const queue_gap: Duration = 200ms

// The second doesn't wait for the first to finish.
fn in_turn<A, B>(first: fn() -> A, second: concurrent fn() -> B) -> (A, B) {
  tasks.all(first, () => {
    wait(queue_gap)
    second()
  })
}

// Stands for other changes that are ahead in the queue.
fn hold_tournaments(time: Duration) {
  with db.Pool = db.new_pool(), Db = test_db.of_scene() {
    db.transaction_no_retry(tx => {
      _ = tx.all<Int>("select id from tournament for no key update")
      wait(time)
    })
  }
}
