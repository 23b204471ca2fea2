// Plays the built server at its largest: in a full tower, six ringers set an aim and ring all 720
// rows, putting some off as often as they may, while three votes keep lapsing. The performance then
// has to be on the board after the server is killed.
//
// This runs in an empty folder, with the program's path in PROGRAM and a free port in PORT.
import exec
import net
import settings
import server/listener { Connection }

const watcher_count = 494  // With the ringers, that's as many players as the server admits.

// Returns every order of the bells, each one swap from the last. Ringers call these plain changes.
fn plain_changes(bells: Int) -> List<Text> {
  if bells == 1 { return ["1"] }
  var rows = List<Text>()
  for i, shorter in plain_changes(bells - 1) {
    for step in 0..bells {
      place = if i % 2 == 0 { bells - 1 - step } else { step }
      rows.push("{shorter[..place]}{bells}{shorter[place..]}")
    }
  }

  rows
}

fn start_server(port: net.Port) -> exec.Child {
  program = Env.get("PROGRAM") else panic("PROGRAM isn't set")
  command = exec.any_program(program, ["--listen", "127.0.0.1:{port}"])
  :started(server) = exec.start(command, exec.Start { output: :pipe, error: :inherit })
    else panic("the server didn't start")
  if Exec.stream(server, :output)?.next() is none { panic("the server didn't start") }
  server
}

// The connection only borrows its socket, so the two are kept together.
type Client { socket: net.Conn, connection: Connection }

fn Client.new(port: net.Port, name: Str) -> Client {
  socket = net.connect("127.0.0.1", port)
  connection = listener.wrap_outgoing(socket.id(), 30s)
  var client = Client { socket, connection }
  client.say(name)
  _ = client.read_until("Row")
  client
}

fn Client.say(edit self, line: Str) {
  @connection.send("{line}\n")
  @connection.flush()
}

// Returns the next line that starts with `start`.
fn Client.read_until(edit self, start: Str) -> Text {
  loop {
    line = @connection.read_line(1000).utf8_lossy()
    if line.starts_with(start) { return line }
  }
}

fn wish_for(bell: Str, from: Str, to: Str) -> Text {
  before = from.find_bytes(bell) else panic("a bell is missing")
  after = to.find_bytes(bell) else panic("a bell is missing")
  if after < before { "earlier" } else if after > before { "later" } else { "hold" }
}

fn check_that_it_is_full(port: net.Port) {
  socket = net.connect("127.0.0.1", port)
  var connection = listener.wrap_outgoing(socket.id(), 30s)
  if not connection.read_line(1000).starts_with("The tower is full.") {
    panic("a 501st player got in")
  }
}

// Once the first ringer has asked, each of the others asks for more time.
fn put_off_row(edit ringers: [Client]) {
  for i in 1..6 {
    _ = ringers[i].read_until("ringer1 (1) asks")
    ringers[i].say("wait")
    _ = ringers[0].read_until("ringer{i + 1} asks for more time.")
  }
}

// Half of the band votes, which isn't enough, once any earlier votes have lapsed.
fn vote_in_vain(edit ringers: [Client], has_voted: Bool) {
  for i in reverse 0..3 {
    if has_voted {
      _ = ringers[i].read_until("ringer{i + 1}'s vote to finish has lapsed.")
    }

    ringers[i].say("finish")
    _ = ringers[i].read_until("ringer{i + 1} wants to finish.")
  }

  ringers[5].say("look")
  _ = ringers[5].read_until("Votes to finish: ringer1, ringer2, ringer3. That's 3 of the 4 ")
  _ = ringers[5].read_until("Row")
}

// Nobody calls the finish, since by then home is the only place left to go.
fn ring(port: net.Port, rows: [Text]) {
  var ringers = List<Client>()
  for bell in 1..=6 {
    var ringer = Client(port, "ringer{bell}")
    ringer.say("take {bell}")
    _ = ringer.read_until("Row")
    ringers.push(ringer)
  }

  check_that_it_is_full(port)
  ringers[0].say("aim backrounds")
  for edit ringer in ringers { _ = ringer.read_until("Row") }
  for number in 1..rows.size {
    for i in 0..6 {
      ringers[i].say(wish_for("{i + 1}", rows[number - 1], rows[number]))
      if i == 0 and number % 60 == 0 { put_off_row(edit ringers) }
    }

    for edit ringer in ringers {
      line = ringer.read_until("Row")
      bells = line.bytes[8..].filter(byte => byte.is_digit())
      if bells[..6] != rows[number].bytes { panic("the wrong row was rung") }
    }

    if number % 10 == 1 { vote_in_vain(edit ringers, has_voted: number > 1) }
  }

  _ = ringers[0].read_until("On the board: 720 rows")
}

fn main() {
  port = settings.port("PORT") else panic("PORT isn't set")
  rows = plain_changes(6) + ["123456"]
  first_server = start_server(port)

  // These never read again, and mustn't hold up the ringers.
  var watchers = List<Client>()
  for i in 0..watcher_count { watchers.push(Client(port, "watcher{i}")) }
  ring(port, rows)
  _ = exec.stop(first_server, :kill, 10s)

  second_server = start_server(port)
  var reader = Client(port, "reader")
  reader.say("board music")
  _ = reader.read_until("   1      6   720       1  ")
  reader.say("show 1")
  _ = reader.read_until("Row  Order")
  for row in rows {
    if reader.read_until("").words().get(1) != row { panic("the diagram has the wrong row") }
  }

  if exec.stop(second_server, :term, 10s) is not :exited(0) {
    panic("the server didn't stop cleanly")
  }
}
