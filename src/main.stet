// tower --listen HOST:PORT
//
// Never the Same Row: a bell tower that players reach with a plain line-by-line client.
import cli
import net
import system
import tasks
import server/listener
import ./chamber
import ./talk
import ./timekeeper

data Options is cli.Cli {
  listen: net.Address,  // where players connect
}

// The exit code is 2 for a bad option, and 1 for any other failure.
fn main() {
  system.private_file_modes()
  Options { listen: address } = cli.read<Options>("tower")
  with chamber.Shared = chamber.new() {
    has_listened = listener.serve(
      address.host,
      address.port,
      talk.options,
      port => Console.line("listening on {address.line_with_port(port)}"),
      connection => talk.handle_connection(edit connection),
      talk.send_goodbye,
      background: timekeeper.run,
    )
    if not has_listened { tasks.quit(1) }
  }
}
