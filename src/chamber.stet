// The ringing chamber is the state that all connections share: the tower, who is here, and what
// each of them has yet to be told.
import shared_state { Queue, SharedState, Table, Tx, Visitor }
import tasks
import time
import uuid
import ./band { Band }
import ./board { Entry }
import ./commands { Action }
import ./music
import ./names { Name }
import ./performance { Completed }
import ./row { Bell }
import ./tower { News, Refusal, Tower }
import ./wording

// A player who falls further behind than this many bytes is disconnected.
pub const max_outbox_size = 64 << 10

// This many performances can wait in memory while the disk is failing.
const max_unsaved = 1_000

const output_added = tasks.Notify.new()
pub const player_acted = tasks.Notify.new()
pub const performance_completed = tasks.Notify.new()

pub shared port Shared = SharedState<Chamber>

// What a player has yet to be sent, and its size in bytes. A change copies each outbox that it adds
// to, at the cost of the player who acted, so the messages are in a Queue, whose copies share them.
type Outbox { messages: Queue<Text> = Queue(), size: Int = 0, is_last: Bool = false }

fn Outbox.visit_tables(edit self, edit visitor: Visitor) { @messages.visit(edit visitor) }

// All that was in an outbox. If `is_last` is set, the player's connection ends after it's sent.
pub data Delivery { text: Text, is_last: Bool }

pub type Chamber {
  tower: Tower = Tower(),
  outboxes: Table<Name, Outbox> = Table(),
  unsaved: Queue<Entry> = Queue(),
  is_saving_delayed: Bool = false,
}
  // Looking, telling and saving leave the tower alone.
  claim every method except [act, advance, leave] { @tower == old @tower }

fn Chamber.visit_tables(edit self, edit visitor: Visitor) {
  @outboxes.visit_with_rows(edit visitor, Outbox.visit_tables)
  @unsaved.visit(edit visitor)
}

pub fn new() -> SharedState<Chamber> { shared_state.new(Chamber {}, Chamber.visit_tables) }

// ## Coming and going

// Returns false if someone here has that name, in capitals or not.
pub fn Chamber.enter(edit self, name: Name) -> Bool {
  if @outboxes.any((other, _) => other.equals_no_case_ascii(name)) { return false }
  @outboxes.put(name, Outbox {})
  true
}

pub fn Chamber.leave(edit self, edit tx: Tx, name: Name, now: MonotonicTime) {
  if @tower.ringer_named(name) is not none { @act(edit tx, name, :drop_rope, now) }
  @outboxes.remove(name)
}

// ## Playing

// This is also what a player is shown as they come in.
pub fn Chamber.look(edit self, edit tx: Tx, name: Name, now: MonotonicTime) {
  if @is_saving_delayed { @tell(edit tx, name, wording.saving_is_delayed) }
  @tell(edit tx, name, wording.of_ropes(@tower))
  if @tower.performance.aim is some(aim) { @tell(edit tx, name, wording.of_aim(aim)) }
  if @tower.poll(now) is some(poll) { @tell(edit tx, name, wording.of_poll(poll)) }
  @show_row(edit tx, name)
}

pub fn Chamber.list_music(edit self, edit tx: Tx, name: Name) {
  @tell(edit tx, name, wording.of_music(music.reach_of_each(@tower.performance)))
}

fn Chamber.show_row(edit self, edit tx: Tx, name: Name) {
  @tell(edit tx, name, wording.of_outlook(@tower.outlook, @bell_of(name)))
}

fn Chamber.bell_of(self, name: Name) -> Bell? { @tower.ringer_named(name)?.bell }

// Everyone is told what happens, but only the player is told of a refusal.
pub fn Chamber.act(edit self, edit tx: Tx, name: Name, action: Action, now: MonotonicTime) {
  news = apply(edit @tower, name, action, now) catch refusal {
    return @tell(edit tx, name, wording.of_refusal(refusal))
  }

  @announce(edit tx, news)
  if action is :take_rope(_) {
    @tell(edit tx, name, wording.how_to_ring)
    @show_row(edit tx, name)
  }

  @advance(edit tx, now)
  tx.wake_all(player_acted)
}

pub fn Chamber.deadline(self) -> MonotonicTime? { @tower.deadline() }

pub fn Chamber.advance(edit self, edit tx: Tx, now: MonotonicTime) {
  // Whatever the tower does is announced.
  claim Tower.advance.calls.size == 1 and Chamber.announce.calls.size == 1
  claim before Tower.advance(_, time) { time == now }
  claim before Chamber.announce(_, _, told) { last Tower.advance returned news and told == news }

  @announce(edit tx, @tower.advance(now))
}

fn apply(edit tower: Tower, name: Name, action: Action, now: MonotonicTime) -> List<News> {
  // **Rule 5.** No command touches another player's rope, wish or vote, except to take over a rope
  // after two minutes of silence.
  claim tower.performance.rows == old tower.performance.rows
  claim tower.performance.is_finish_called == old tower.performance.is_finish_called
  claim action is :aim(_) or tower.performance == old tower.performance
  claim every ringer in tower.ringers { ringer.name == name or (old tower.ringers).has(ringer) }
  claim every ringer in old tower.ringers {
    ringer.name == name
      or tower.ringers.has(ringer)
      or (action is :take_rope(_) and ringer.has_been_silent_for(2m, now))
  }

  // The wish that's recorded is the one that was made, and only `finish` casts a vote.
  claim every ringer in tower.ringers {
    if succeeds and ringer.name == name {
      match action {
        :take_rope(bell) => (bell is none or bell == ringer.bell) and ringer.vote is none
        :drop_rope => false
        :ask(move) => ringer.request?.move == move
          and any before in old tower.ringers { before.name == name and before.vote == ringer.vote }
        :wait => tower.ringers == old tower.ringers
        :finish => ringer.vote?.since == now
        :aim(aim) => tower.performance.aim == aim and tower.ringers == old tower.ringers
      }
    }
  }

  // A player who is turned down is given a reason that's true.
  claim if fails Refusal(refusal) { refusal.is_true_of(old tower, name, now) }

  match action {
    :take_rope(wanted) => {
      // A ringer is refused for having a rope already, and not for the lack of a spare one.
      bell = wanted else tower.ringer_named(name)?.bell else tower.spare_bell(now)
      tower.take_rope(name, bell, now)
    }
    :drop_rope => tower.drop_rope(name)
    :ask(move) => tower.ask(name, move, now)
    :wait => tower.ask_for_time(name, now)
    :finish => tower.vote_to_finish(name, now)
    :aim(aim) => tower.set_aim(name, aim)
  }
}

fn Chamber.announce(edit self, edit tx: Tx, news: [News]) {
  // **Rule 6.** Each performance that comes home is offered to the board, once.
  claim Chamber.queue_for_board.calls.size == news.count(item => item is :came_home(_, _))
  claim before Chamber.queue_for_board(_, _, completed, band) {
    news.has(:came_home(completed, band))
  }

  for item in news {
    for name in @outboxes.keys() { @tell(edit tx, name, wording.of_news(item, @bell_of(name))) }
    if item is :came_home(completed, band) { @queue_for_board(edit tx, completed, band) }
  }
}

// ## Performances on their way to the board

fn Chamber.queue_for_board(edit self, edit tx: Tx, completed: Completed, band: Band) {
  if @unsaved.size() >= max_unsaved { return @tell_everyone(edit tx, wording.will_not_be_saved) }

  id = uuid.v4(Random.bytes(16))
  @unsaved.push_back(Entry { id: "{id}", completed, band, date: time.date(Clock.now()) })
  tx.wake_all(performance_completed)
}

pub fn Chamber.next_unsaved(self) -> Entry? { @unsaved.first() }

pub fn Chamber.mark_saved(edit self, edit tx: Tx, number: Int) {
  entry = @unsaved.pop_front() else panic("only the recorder takes entries from the queue")
  @is_saving_delayed = false
  @tell_everyone(edit tx, wording.of_saved(entry, number))
}

pub fn Chamber.mark_save_failed(edit self, edit tx: Tx) {
  if @is_saving_delayed { return }
  @is_saving_delayed = true
  @tell_everyone(edit tx, wording.saving_is_delayed)
}

// ## Outboxes

// This is woken whenever the player's outbox gets more text.
pub fn output_signal(name: Name) -> tasks.Notify { output_added.derive_from_text(name) }

pub fn Chamber.has_output(self, name: Name) -> Bool { @outboxes.at(name).size > 0 }

pub fn Chamber.take_outbox(edit self, name: Name) -> Delivery {
  outbox = replace(edit @outboxes.at_to_edit(name), Outbox {})
  var text = ""
  outbox.messages.each(message => text.add(message))
  Delivery { text, is_last: outbox.is_last }
}

fn Chamber.tell_everyone(edit self, edit tx: Tx, message: Str) {
  for name in @outboxes.keys() { @tell(edit tx, name, message) }
}

// `message` is one or more lines, without the last line's ending.
fn Chamber.tell(edit self, edit tx: Tx, name: Name, message: Str) {
  edit outbox = @outboxes.at_to_edit(name)
  if outbox.is_last { return }
  outbox.is_last = outbox.size + message.size >= max_outbox_size
  text: Text = if outbox.is_last { "{wording.too_far_behind}\n" } else { "{message}\n" }
  outbox.size += text.size
  outbox.messages.push_back(text)
  tx.wake_all(output_signal(name))
}

test "a player who stops reading is cut off, and their outbox stops growing" {
  var chamber = Chamber {}, tx = Tx.for_test()
  expect chamber.enter("ann")
  for _ in 0..200 { chamber.tell(edit tx, "ann", "x".repeat(1000)) }

  outbox = chamber.take_outbox("ann")
  expect outbox.is_last
  expect outbox.text == ("x".repeat(1000) + "\n").repeat(65) + "You fell too far behind. Goodbye.\n"
}
