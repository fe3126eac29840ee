// Lets a read of every file take minutes, without holding up other requests or a shutdown.
import error
import semaphore { Semaphore }
import tasks
import server/http

// For a route that calls `run`. One that's given up on is stopped, so that retries don't pile up.
pub const options = http.Options { slow: :finish, time_limit: 10m, cancel_on_disconnect: true }

// Long reads take turns, because the store refuses short ones while a core has eight long ones.
pub locked port Turns = Semaphore

pub fn new_turns() -> Semaphore { Semaphore.new(4) }

// Runs `f` when its turn comes. A shutdown would wait for a route that has its own time limit, and
// might then exit with an error, so this gives up with 503 as soon as one begins.
pub fn run<T: Owned>(f: fn() -> T fails error.Error) -> T {
  tasks.cancel_when(
    () => semaphore.with_permit(Turns, f),
    wait_for_shutdown,
  ) catch tasks.CancelReason(_) {
    fail error.stopped("the read was stopped before its turn")
  }
}

fn wait_for_shutdown() {
  while not http.is_draining() and tasks.sleep(100ms) is :woke {}
}
