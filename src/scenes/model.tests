// Plays generated games through the whole server, and compares what a watcher sees with a plain
// model.
import server/scenarios { checkpoint, close, wait }
import ../plain
import ../row { Bell, Move, rounds, Row }
import ./helpers { enter, row_in, send, wait_until, who_counts, with_server }

with scenarios

// Three players, each of whom only ever takes the rope with their number.
type Player = Bell where it <= 3

type Step =
  | grab(Player)
  | hang_up(Player)
  | wish(Player, Move)
  | wait(Player)
  | vote(Player)
  | pause

type Steps = List<Step> where it.size <= 16

// Each step takes a whole number of beats, and the watcher looks at the end of it. Eight, twenty
// and thirty seconds end at different ticks in the middle of a beat, and so do thirty that follow
// eight or twenty, so no timer races with anything.
const tick = 40ms
const beat = 920ms

fn Step.duration(self) -> Duration {
  if self is :pause { beat * 9 } else { beat }
}

data Rope {
  wish: Move? = none,
  wish_age: Duration = 0s,  // since it was first made
  rows_missed: Int = 0,
  silent_for: Duration = 0s,  // since it was taken, or last had a wish standing
  vote_age: Duration? = none,
  rows_since_vote: Int = 0,
}

// The game as README.md and NOTES.md have it. It leaves out aims and takeovers, which no step
// makes. It also leaves out the dead ends, which take more steps to reach, and the sixth wait for a
// row, which takes more players.
type Model {
  ropes: Map<Bell, Rope> = Map(),
  rows: List<Row> = [rounds],
  is_called: Bool = false,
  call_count: Int = 0,
  lapsed: List<Bell> = [],
  wait_ages: Map<Player, Duration> = Map(),
  lengths_saved: List<Int> = [],
}

fn Model.current(self) -> Row { @rows[@rows.size - 1] }

fn Model.take_step(edit self, step: Step) {
  match step {
    :grab(bell) => { _ = @ropes.get_or_insert(bell, Rope {}) }
    :hang_up(bell) => { @ropes.swap_remove(bell) }
    :wish(bell, move) => {
      edit rope = @ropes.get(bell) else return
      bells = @rows[@rows.size - 1].bells
      if (move is :earlier and bells[0] == bell) or (move is :later and bells[5] == bell) { return }
      rope = Rope { ..rope, wish: move, rows_missed: 0, silent_for: 0s }
    }
    :vote(bell) => if @rows.size > 1 and edit @ropes.get(bell) is some(rope) {
      rope.vote_age = rope.vote_age else 0s
    }
    :wait(bell) => if @grants_time_to(bell) { @wait_ages[bell] = 0s }
    :pause => {}
  }
}

fn Model.pass_time(edit self, time: Duration) {
  for _, edit age in @wait_ages { age += time }
  for _, edit rope in @ropes {
    if rope.wish is none { rope.silent_for += time }
    rope.wish_age = if rope.wish is none { 0s } else { rope.wish_age + time }
    rope.vote_age = rope.vote_age.map(age => age + time)
  }
}

fn Model.grants_time_to(self, player: Player) -> Bool {
  own = @ropes.get(player) else return false
  own.wish is none and @ropes.any((_, rope) => rope.wish is not none) and not @wait_ages.has(player)
}

fn Model.leaves_out(self, rope: Rope) -> Bool {
  has_old_vote = @ropes.any((_, voter) => voter.vote_age is some(age) and age >= 30s)
  has_old_vote and rope.vote_age is none and rope.silent_for >= 30s
}

fn Model.voters(self) -> List<Bell> {
  rounds.bells.filter(bell => @ropes.get(bell)?.vote_age is not none)
}

fn Model.ringers_counted(self) -> Int { @ropes.count((_, rope) => not @leaves_out(rope)) }

fn Model.count_votes(edit self) {
  if not @is_called and 2 * @voters().size > @ringers_counted() {
    @is_called = true
    @call_count += 1
  }
}

// Returns what look should have between the ropes and the row.
fn Model.line_about_finish(self) -> Text {
  if @is_called {
    return "The finish is called, and the bells head for 123456.\n"
  }

  names = @voters().map(bell => "p{bell}")
  if names.is_empty() { return "" }
  count = "That's {names.size} of the {@ringers_counted() / 2 + 1} ringers needed"
  "Votes to finish: {names.join(", ")}. {count}: type finish to agree. {who_counts}\n"
}

fn Model.is_row_due(self) -> Bool {
  if @ropes.is_empty() { return false }
  @ropes.all((_, rope) => rope.wish is not none)
    or (@ropes.any((_, rope) => rope.wish_age >= 8s) and @wait_ages.all((_, age) => age >= 20s))
}

fn Model.wishes_granted(self, to: Row) -> Int {
  @ropes.count((bell, rope) => rope.wish == plain.move_of(@current(), to, bell))
}

// The server may pick any of the best rows, so the model judges its pick and then follows it.
fn Model.ring(edit self, next: Row) {
  if @is_called and plain.near(@current()).has(rounds) {
    expect next == rounds
    @lengths_saved.push(@rows.size)
    @rows = [rounds]
    @is_called = false
    for _, edit rope in @ropes { rope.vote_age = none }
  } else {
    fresh = plain.fresh_near(Set.of(@rows), @current())
    expect fresh.has(next) and fresh.all(other => @wishes_granted(other) <= @wishes_granted(next))
    @rows.push(next)
  }

  for _, edit rope in @ropes {
    if rope.wish.take() is none { rope.rows_missed += 1 }
    rope.rows_since_vote = if rope.vote_age is none { 0 } else { rope.rows_since_vote + 1 }
  }

  @wait_ages.clear()
  @ropes.retain((_, rope) => rope.rows_missed < 3)
  for bell in rounds.bells {
    if not @is_called and edit @ropes.get(bell) is some(rope) and rope.rows_since_vote == 10 {
      rope = Rope { ..rope, vote_age: none, rows_since_vote: 0 }
      @lapsed.push(bell)
    }
  }

  @count_votes()
}

fn act_out(step: Step) {
  match step {
    :grab(bell) => { _ = send("p{bell}", "take {bell}") }
    :hang_up(bell) => {
      close("p{bell}")
      wait(10ms)
      enter("p{bell}")
    }
    :wish(bell, move) => { _ = send("p{bell}", move.name) }
    :vote(bell) => { _ = send("p{bell}", "finish") }
    :wait(bell) => { _ = send("p{bell}", "wait") }
    :pause => {}
  }
}

fn check_against_model(steps: [Step]) -> Model {
  var model = Model {}
  with_server(() => {
    for name in ["p1", "p2", "p3", "watcher"] { enter(name) }
    started = checkpoint().at
    var elapsed = 0s
    for step in steps {
      wait_until(started, elapsed)
      act_out(step)
      elapsed += step.duration()
      wait_until(started, elapsed - 200ms)
      heard = send("watcher", "look")

      before = copy model
      var rung = row_in(heard, model.rows.size)
      model.take_step(step)
      for _ in 0..step.duration().ms() / tick.ms() {
        model.count_votes()
        if model.is_row_due() { model.ring(rung.take() else panic("a row was due")) }
        model.pass_time(tick)
      }

      expect rung is none
      expect heard.count("The row waits")
        == Int(step is :wait(bell) and before.grants_time_to(bell))
      expect heard.count("That's all!") == model.call_count - before.call_count
      expect heard.lines().filter(line => line.contains("lapsed")).join("")
        == model.lapsed[before.lapsed.size..]
          .map(bell => "p{bell}'s vote to finish has lapsed.")
          .join("")
      expect heard.count("On the board") == model.lengths_saved.size - before.lengths_saved.size

      // The reply to look comes last.
      ropes = rounds.bells.map(bell => if model.ropes.has(bell) {
        "{bell} p{bell}"
      } else {
        "{bell} (free)"
      })

      (_, after_ropes) = heard.cut_text("Ropes: {ropes.join(", ")}\n")
      expect (after_ropes else "").cut_text("Row ").0 == model.line_about_finish()
      expect row_in(after_ropes else "", model.rows.size - 1) == model.current()
    }

    for i, length in model.lengths_saved {
      expect send("watcher", "show {i + 1}").starts_with("Number {i + 1}: {length} rows")
    }
  })

  model
}

test "whatever players type, a watcher sees the game that the rules describe" (steps: Steps) {
  // Generated steps seldom get a game going by themselves.
  _ = check_against_model([Step.grab(1), :wish(1, :later), :grab(2), :pause] + steps)
}

test "whatever is typed as time passes, a vote is carried just when the rules say" (
  interruptions: [Step?; 8],
) {
  vote = [Step.grab(1), :wish(1, :later), :grab(2), :grab(3), :pause, :vote(1)]
  waiting = interruptions.flat_map(step => [step else :pause, :pause])
  model = check_against_model(vote + waiting + List.filled(4, Step.pause))

  // By now everyone has long been silent, so no vote can still be waiting.
  expect model.is_called or model.ropes.all((_, rope) => rope.vote_age is none)
}

test "whatever is typed during extra time, the row and any vote come just when the rules say" (
  voter: Player?,
  interruptions: [Step?; 6],
) {
  band = [Step.grab(1), :wish(1, :later), :grab(2), :grab(3)]
  put_off = [voter.map(player => Step.vote(player)) else :pause, :wish(1, :hold), :wait(2)]
  waiting = interruptions.flat_map(step => [:pause, step else Step.wait(3)])
  _ = check_against_model(band[..] + put_off + waiting)
}

test "whatever is typed as a band rings on, a vote lapses or is carried just when the rules say" (
  voter: Player,
  interruptions: [Step?; 4],
) {
  vote = [Step.grab(1), :wish(1, :later), :grab(2), :grab(3), :vote(voter)]
  rows =
    List.filled(3, [Step.wish(1, :hold), :wish(2, :hold), :wish(3, :hold)]).flat_map(row => row)
  ringing_on = interruptions.flat_map(step => rows + [step else :pause, :pause])
  _ = check_against_model(vote + ringing_on + List.filled(4, Step.pause))
}

test "a call is carried when a ringer loses their rope, and doesn't outlast its performance" {
  alone = [Step.wish(1, :hold), :pause]
  model = check_against_model(
    [Step.grab(1), :grab(2)]
      + alone
      + [:vote(1)]
      + alone
      + alone
      + List.filled(8, Step.wish(1, :hold))
  )
  expect model.lengths_saved.size == 1 and model.rows.size > 2 and not model.is_called
}
