// Handles one connection: it asks for a name, and then runs commands and sends the tower's news.
import net
import rate_limit
import shared_state
import tasks
import server/listener
import ./board { database }
import ./chamber { Shared }
import ./commands { Action }
import ./names { max_name_size, Name }
import ./wording

const max_line_size = 256
const idle_timeout_once_named = 1h  // This is long, since a player may only want to watch.

// Most commands are news to everyone, so one player's flood could overrun the others' outboxes.
const pace = rate_limit.BucketLimit { n: 50, per: 1s, burst: 100 }

pub const options: listener.Options = listener.Options {
  max_connections: 500,
  files_per_connection: 0,
  memory_per_connection: 8 * chamber.max_outbox_size,  // with an outbox full of short messages
  limits: tasks.Limits { cpu: :per_slice(10s), memory: 16 << 20 },
  idle_timeout: 2m,
  shutdown_timeout: 4s,
}

const greeting = """
  NEVER THE SAME ROW
  Six bells ring in one order after another. Each order is called a row.
  Start from 123456, go as far as you dare, and come home without repeating a row.
  What's your name?
  """

// However the connection ends, its Player is dropped, and that frees the name and the rope.
unique type Player { name: Name } cleanup leave(name)

fn leave(name: Name) {
  shared_state.change(Shared, (chamber, tx) => chamber.leave(edit tx, name, Clock.monotonic()))
}

pub fn handle_connection(edit connection: listener.Connection) {
  connection.send("{greeting}\n")
  var allowance = rate_limit.Bucket.full(pace, Clock.monotonic())
  player = admit(edit connection, edit allowance) else return connection.send("Goodbye.\n")
  connection.send("Welcome, {player.name}. Type take for a rope, or help for the commands.\n")
  look(player.name)
  connection.idle_timeout = idle_timeout_once_named
  loop {
    delivery = shared_state.change(Shared, (chamber, _) => chamber.take_outbox(player.name))
    connection.send(delivery.text)
    if delivery.is_last { return }

    connection.mark_idle()
    bytes = connection.read_line_or(
      max_line_size,
      chamber.output_signal(player.name),
      () => shared_state.read(Shared, chamber => chamber.has_output(player.name)),
    ) else continue

    keep_pace(edit connection, edit allowance)
    line = bytes.utf8_lossy()
    if line.is_blank() { continue }
    match commands.parse(line) {
      none => connection.send("That isn't a command. Type help for the list.\n")
      some(:act(action)) => act(player.name, action)
      some(:unclear_aim) => connection.send("Type aim and a name that music lists, or aim off.\n")
      some(:look) => look(player.name)
      some(:music) => list_music(player.name)
      some(:board(listing, page)) =>
        connection.send("{wording.of_board(database.state(), listing, page)}\n")
      some(:show(number)) => connection.send("{wording.of_entry(database.state(), number)}\n")
      some(:help) => connection.send("{commands.help}\n")
      some(:quit) => return connection.send("Goodbye.\n")
    }
  }
}

// Slows down a player who sends lines too fast. None of their lines is dropped.
fn keep_pace(edit connection: listener.Connection, edit allowance: rate_limit.Bucket) {
  while allowance.try_take(pace, Clock.monotonic()) is :wait(delay) {
    connection.flush()
    if tasks.sleep(delay) is not :woke { fail listener.EndReason.aborted }
  }
}

fn act(name: Name, action: Action) {
  shared_state.change(
    Shared,
    (chamber, tx) => chamber.act(edit tx, name, action, Clock.monotonic()),
  )
}

fn look(name: Name) {
  shared_state.change(Shared, (chamber, tx) => chamber.look(edit tx, name, Clock.monotonic()))
}

fn list_music(name: Name) {
  shared_state.change(Shared, (chamber, tx) => chamber.list_music(edit tx, name))
}

// Asks until it gets a name that's free. Returns none if the player quits.
fn admit(edit connection: listener.Connection, edit allowance: rate_limit.Bucket) -> Player? {
  loop {
    connection.mark_idle()
    line = connection.read_line(max_line_size).utf8_lossy()
    keep_pace(edit connection, edit allowance)
    problem: Text = match (commands.parse(line), Name.of(line.trim())) {
      (some(:quit), _) => return none
      _ if commands.is_command(line) => "Commands can wait until you're in."
      (_, none) => "A name is 1 to {max_name_size} letters, digits, - or _."
      (_, some(name)) => {
        if shared_state.change(Shared, (chamber, _) => chamber.enter(name)) {
          return Player { name }
        }

        "Someone here has that name."
      }
    }

    connection.send("{problem} What's your name?\n")
  }
}

pub fn send_goodbye(socket: net.Conn, reason: listener.EndReason) {
  message = match reason {
    :full => "The tower is full. Try again later.\n"
    :draining => "The tower is closing. Goodbye.\n"
    :idle => "You've been quiet for a long time. Goodbye.\n"
    :too_long => "That line is too long. Goodbye.\n"
    :stopped(_) | :closed | :aborted => return
  }

  _ = Net.write(socket, message)
}
