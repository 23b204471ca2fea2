// Handles one connection: it asks for a name, and then runs commands and sends the tower's news.
import net
import rate_limit
import shared_state
import tasks
import server/listener
import ./board { database }
import ./chamber { Shared }
import ./commands { Action }
import ./names { Name }
import ./wording

const max_line_size = 256
const idle_timeout_once_named = 1h  // This is long, since a player may only want to watch.

// Most commands are news to everyone, so one player's flood could overrun the others' outboxes.
const pace = rate_limit.BucketLimit { n: 50, per: 1s, burst: 100 }

pub const options: listener.Options = listener.Options {
  max_connections: 500,
  files_per_connection: 0,
  memory_per_connection: 8 * chamber.max_outbox_size,  // with an outbox full of short messages
  limits: tasks.Limits { cpu: :per_slice(10s), memory: 16 << 20 },
  idle_timeout: 2m,
  shutdown_timeout: 4s,
}

// However the connection ends, its Player is dropped, and that frees the name and the rope.
unique type Player { name: Name } cleanup leave(name)

fn leave(name: Name) {
  shared_state.change(Shared, (chamber, tx) => chamber.leave(edit tx, name, Clock.monotonic()))
}

pub fn handle_connection(edit connection: listener.Connection) {
  say(edit connection, wording.greeting)
  var allowance = rate_limit.Bucket.full(pace, Clock.monotonic())
  player = admit(edit connection, edit allowance) else return say(edit connection, wording.goodbye)
  say(edit connection, wording.welcome(player.name))
  look(player.name)
  connection.idle_timeout = idle_timeout_once_named
  loop {
    delivery = shared_state.change(Shared, (chamber, _) => chamber.take_outbox(player.name))
    connection.send(delivery.text)
    if delivery.is_last { return }

    connection.mark_idle()
    bytes = connection.read_line_or(
      max_line_size,
      chamber.output_signal(player.name),
      () => shared_state.read(Shared, chamber => chamber.has_output(player.name)),
    ) else continue

    keep_pace(edit connection, edit allowance)
    line = bytes.utf8_lossy()
    if line.is_blank() { continue }
    match commands.parse(line) {
      none => say(edit connection, wording.not_a_command)
      some(:act(action)) => act(player.name, action)
      some(:unclear_aim) => say(edit connection, wording.unclear_aim)
      some(:look) => look(player.name)
      some(:music) => list_music(player.name)
      some(:board(listing, page)) =>
        say(edit connection, wording.of_board(database.state(), listing, page))
      some(:show(number)) => say(edit connection, wording.of_entry(database.state(), number))
      some(:help) => say(edit connection, wording.help)
      some(:quit) => return say(edit connection, wording.goodbye)
    }
  }
}

fn say(edit connection: listener.Connection, message: Str) { connection.send("{message}\n") }

// Slows down a player who sends lines too fast. None of their lines is dropped.
fn keep_pace(edit connection: listener.Connection, edit allowance: rate_limit.Bucket) {
  while allowance.try_take(pace, Clock.monotonic()) is :wait(delay) {
    connection.flush()
    if tasks.sleep(delay) is not :woke { fail listener.EndReason.aborted }
  }
}

fn act(name: Name, action: Action) {
  shared_state.change(
    Shared,
    (chamber, tx) => chamber.act(edit tx, name, action, Clock.monotonic()),
  )
}

fn look(name: Name) {
  shared_state.change(Shared, (chamber, tx) => chamber.look(edit tx, name, Clock.monotonic()))
}

fn list_music(name: Name) {
  shared_state.change(Shared, (chamber, tx) => chamber.list_music(edit tx, name))
}

// Asks until it gets a name that's free. Returns none if the player quits.
fn admit(edit connection: listener.Connection, edit allowance: rate_limit.Bucket) -> Player? {
  loop {
    connection.mark_idle()
    line = connection.read_line(max_line_size).utf8_lossy()
    keep_pace(edit connection, edit allowance)
    problem: wording.NameProblem = match (commands.parse(line), Name.of(line.trim())) {
      (some(:quit), _) => return none
      _ if commands.is_command(line) => :is_command
      (_, none) => :malformed
      (_, some(name)) => {
        if shared_state.change(Shared, (chamber, _) => chamber.enter(name)) {
          return Player { name }
        }

        :in_use
      }
    }

    say(edit connection, wording.of_name_problem(problem))
  }
}

pub fn send_goodbye(socket: net.Conn, reason: listener.EndReason) {
  message = wording.of_disconnection(reason) else return
  _ = Net.write(socket, "{message}\n")
}
