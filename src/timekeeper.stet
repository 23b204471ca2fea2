// Rings each row whose deadline passes before all of the ringers have asked.
import shared_state
import tasks
import ./chamber { Shared }

// Runs until it's canceled.
pub fn run() {
  while chamber.player_acted.wait_until(forever, () => deadline() is not none) {
    // A deadline is never brought forward, so it's safe to sleep until this one.
    due = deadline() else continue
    if tasks.sleep(due - Clock.monotonic()) is not :woke { return }
    shared_state.change(Shared, (chamber, tx) => chamber.advance(edit tx, Clock.monotonic()))
  }
}

fn deadline() -> MonotonicTime? { shared_state.read(Shared, chamber => chamber.deadline()) }
