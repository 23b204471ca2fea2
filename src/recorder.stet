// Saves each completed performance to the board, and only then says that it's there. Ringing goes
// on meanwhile, so a slow disk holds nobody up.
import shared_state
import tasks
import server/rules
import server/saved_state
import ./board { Board, database, Entry }
import ./chamber { Chamber, Shared }

const retry_delay = 5s

// Runs until it's canceled.
pub fn run() {
  while chamber.performance_completed.wait_until(forever, () => next_unsaved() is not none) {
    if not save_all() and tasks.sleep(retry_delay) is not :woke { return }
  }
}

// Saves entries oldest first, and returns false at the first that fails. That one stays at the head
// of the queue, which is what lets `Board.add` recognize a retry.
pub fn save_all() -> Bool {
  // **Rule 6.** We're only told of a performance once its save has succeeded, and under the number
  // that it got.
  claim before Chamber.mark_saved(_, _, told) {
    last saved_state.Database<Board>.change<Int>(_, _, _) returned saved and told == saved
  }

  while next_unsaved() is some(entry) {
    number = database.change(rules.no_caller(), (board, _) => board.add(entry)) catch e {
      Log.line("can't save a performance to the board: {e}")
      shared_state.change(Shared, (chamber, tx) => chamber.mark_save_failed(edit tx))
      return false
    }

    shared_state.change(Shared, (chamber, tx) => chamber.mark_saved(edit tx, number))
  }

  true
}

fn next_unsaved() -> Entry? { shared_state.read(Shared, chamber => chamber.next_unsaved()) }
