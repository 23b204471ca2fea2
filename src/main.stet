// tower --listen HOST:PORT [--data DIR]
//
// Never the Same Row: a bell tower that players reach with a plain line-by-line client.
import cli
import net
import system
import tasks
import server/listener
import server/saved_state
import ./board { database }
import ./chamber
import ./recorder
import ./talk
import ./timekeeper
import ./wording

// Only the recorder tells players that a performance is on the board, and it has saved it by then.
claim never uses chamber.Chamber.mark_saved except [recorder.save_all]
claim never uses wording.of_saved except [chamber.Chamber.mark_saved]

data Options is cli.Cli {
  listen: net.Address,  // where players connect
  data: cli.File?,      // the folder that holds the board (data by default)
}

fn run_tower(address: net.Address) {
  with chamber.Shared = chamber.new() {
    has_listened = listener.serve(
      address.host,
      address.port,
      talk.options,
      port => Console.line("listening on {address.line_with_port(port)}"),
      connection => talk.handle_connection(edit connection),
      talk.send_goodbye,
      background: () => { _ = tasks.all(timekeeper.run, recorder.run) },
    )

    // A shutdown cancels the recorder, which may have had performances left to save.
    if not has_listened or not recorder.save_all() { tasks.quit(1) }
  }
}

// The exit code is 2 for a bad option, 3 if the data is in use, 4 if it's damaged, and 1 for any
// other failure.
fn main() {
  system.private_file_modes()
  options = cli.read<Options>("tower")
  folder: Path = options.data?.path() else "data"
  with saved_state.Store = database.open_in(folder, saved_state.Options {}) {
    database.upkeep().run(() => run_tower(options.listen))
  }
}
