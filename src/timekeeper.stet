// Rings each row whose deadline passes before all of the ringers have asked, and calls each
// finish that was only waiting for silent ringers.
import shared_state
import tasks
import ./chamber { Shared }

// Runs until it's canceled.
pub fn run() {
  while chamber.player_acted.wait_until(forever, () => deadline() is not none) {
    // A player can bring the deadline forward, as by making a wish while a vote is waiting.
    due = deadline() else continue
    has_moved = chamber.player_acted.wait_until(due - Clock.monotonic(), () => deadline() != due)
    if tasks.is_canceled() { return }
    if has_moved { continue }
    shared_state.change(Shared, (chamber, tx) => chamber.advance(edit tx, Clock.monotonic()))
  }
}

fn deadline() -> MonotonicTime? { shared_state.read(Shared, chamber => chamber.deadline()) }
