// The rules of play: who holds each rope, what they've asked for, and when the next row is rung.
// Nothing here waits or reads the clock.
part tower/ropes, tower/wishes, tower/waits
part tower/terms

import ./band { Band }
import ./conductor { Wish }
import ./music
import ./names { Name }
import ./outlook { Outlook }
import ./performance { Completed, Performance }
import ./row { Bell, is_within_reach, Move, NamedRow, rounds, Row }
import ./ways { has_way_home, Ways }

// A ringer has this long to answer a vote, and as long again from each row that they've asked for,
// before they're left out of the count.
pub const time_to_answer = 30s

// A vote lapses if the finish hasn't been called once this many more rows have been rung.
const max_rows_for_a_vote = 10

// `row_number` is that of the row that was current when the vote was cast.
pub data Vote { since: MonotonicTime, row_number: Int }

pub data Ringer {
  name: Name,
  bell: Bell,
  last_heard: MonotonicTime,  // which includes when a wish ends
  request: Request? = none,   // for the next row
  rows_missed: Int = 0,       // since they last asked
  vote: Vote? = none,         // to finish this performance
  times_refused: Int = 0,     // since a wish was last granted
}

pub type Tower {
  pub readonly ringers: List<Ringer> = [],
  pub readonly performance: Performance = Performance(),
  pub readonly outlook: Outlook = Outlook(Performance()),  // kept, so that its safe moves stand
  band: Band = Band(),
  waits: List<Wait> = [],  // for the next row, even if their ringers have left
}
  // **Rule 5.** No rope has two ringers, and no ringer has two ropes.
  claim every i in 0..@ringers.size {
    every j in 0..i {
      @ringers[j].bell != @ringers[i].bell and @ringers[j].name != @ringers[i].name
    }
  }
  // No call and no vote lasts into the next performance, since there's neither before its first
  // change.
  claim if @performance.rows.size == 1 {
    not @performance.is_finish_called and every ringer in @ringers { ringer.vote is none }
  }
  // A ringer who has asked has missed no rows.
  claim every ringer in @ringers {
    if ringer.request is not none { ringer.rows_missed == 0 }
  }
  // **Rule 5.** However players come and go, they can't put a row off forever.
  claim @waits.size <= 5
  // What players are shown is true of the current row, and an aim only stands while it's in reach.
  claim @outlook.is_true_of(@performance)
  claim if @performance.aim is some(aim) { music.is_in_reach(@performance.rows, aim) }
  // Nothing that a player does rings a row or calls the finish by itself.
  claim every pub method except [advance, set_aim] {
    @performance == old @performance and @outlook == old @outlook
  }
  // **Rule 11.** Extra time is only given by `ask_for_time`, and no command takes it away.
  claim every pub method except [advance, ask_for_time] { @waits == old @waits }
  // **Rule 3.** The finish is only ever called by counting the votes.
  claim every method except [advance, count_votes] {
    if @performance.is_finish_called { old @performance.is_finish_called }
  }
  // **Rule 5.** A ringer's vote only comes from `vote_to_finish`.
  claim every method except [vote_to_finish] {
    every ringer in @ringers {
      if ringer.vote is not none {
        any before in old @ringers { before.name == ringer.name and before.vote == ringer.vote }
      }
    }
  }

pub fn Tower.new() -> Tower { Tower {} }

// Something that everyone in the tower is told.
pub type News =
  | took_rope(Name, Bell)
  | dropped_rope(Name, Bell)
  | lost_rope(Name, Bell)
  | asked(Name, Bell, Move)
  | asked_for_time(Name)
  | refused(Name, Move)
  | reached(Outlook)
  | rang_named(named: NamedRow, count: Int)
  | aimed(Name, NamedRow?)
  | lost_aim(NamedRow)
  | wants_finish(name: Name, votes: Int, needed: Int)
  | vote_lapsed(Name)
  | finish_called
  | gave_up
  | came_home(Completed, Band)
  | repeated(number: Int, row: Row, first_number: Int)

pub type Refusal =
  | has_no_rope
  | has_rope(Bell)
  | rope_is_held(Name)
  | all_ropes_held
  | already_first
  | already_last
  | no_hurry
  | already_asked
  | already_waited
  | cannot_wait
  | not_started
  | already_voted(votes: Int, needed: Int)
  | already_called
  | too_late_to_aim
  | no_aim
  | already_rung(NamedRow)
  | out_of_reach(NamedRow)

pub fn Tower.ringer_named(self, name: Name) -> read Ringer? {
  @ringers.first_where(ringer => ringer.name == name)
}

pub fn Tower.ringer_of(self, bell: Bell) -> read Ringer? {
  @ringers.first_where(ringer => ringer.bell == bell)
}

fn Tower.in_rope_order(self) -> List<Ringer> { @ringers.sorted_by(ringer => ringer.bell) }

// ## Aiming

// Replaces any earlier aim, or calls it off if `aim` is none.
pub fn Tower.set_aim(edit self, name: Name, aim: NamedRow?) -> List<News> {
  // An aim is neither a wish nor a vote. It rings nothing, and doesn't break its ringer's silence.
  claim @ringers == old @ringers and @performance.rows == old @performance.rows
  claim @performance.is_finish_called == old @performance.is_finish_called

  // **Rule 7.** The safe moves stand, and no directions are shown beside them.
  claim @outlook.safe_row == old @outlook.safe_row
  claim if succeeds and @outlook.safe_row is not none { @outlook.directions is none }

  // Until the call, any ringer can aim for a row that's in reach, or call off an aim.
  claim succeeds
    == ((any ringer in @ringers { ringer.name == name })
      and not @performance.is_finish_called
      and if aim is some(named) {
        music.is_in_reach(@performance.rows, named)
      } else {
        old @performance.aim is not none
      })

  claim @performance.aim == if succeeds { aim } else { old @performance.aim }
  claim if fails Refusal(refusal) {
    every now: MonotonicTime { refusal.is_true_of(old self, name, now) }
  }

  if @ringer_named(name) is none { fail Refusal.has_no_rope }
  if @performance.is_finish_called { fail Refusal.too_late_to_aim }
  if aim is some(named) {
    match music.reach_of(@performance, named) {
      :rung_at(_) => fail Refusal.already_rung(named)
      :out_of_reach => fail Refusal.out_of_reach(named)
      :in_reach(_) => {}
    }
  } else if @performance.aim is none {
    fail Refusal.no_aim
  }

  @performance.set_aim(aim)
  @outlook = @outlook.after_steering(@performance)
  [:aimed(name, aim), :reached(@outlook)]
}

// ## Finishing

pub fn Tower.vote_to_finish(edit self, name: Name, now: MonotonicTime) -> List<News> {
  // **Rule 5.** A vote is the voter's own, and the other ringers stay as they were.
  claim @ringers.size == old @ringers.size
  claim every i, ringer in old @ringers {
    @ringers[i]
      == if succeeds and ringer.name == name {
        Ringer {
          ..ringer,
          vote: Vote { since: now, row_number: @performance.rows.size - 1 },
          last_heard: now,
        }
      } else {
        ringer
      }
  }

  // Each ringer can vote once, from the first change until the finish is called.
  claim succeeds
    == (old @performance.rows.size > 1
      and not old @performance.is_finish_called
      and any ringer in old @ringers { ringer.name == name and ringer.vote is none })
  claim if fails Refusal(refusal) { refusal.is_true_of(old self, name, now) }

  // Unless the vote carries, everyone hears of it, and of how the count stands.
  claim if succeeds and not has_majority(@ringers, now) {
    result is [:wants_finish(voter, votes, needed)]
      and voter == name
      and is_true_count(@ringers, now, votes, needed)
  }

  index = @ringers.find_where(ringer => ringer.name == name) else fail Refusal.has_no_rope
  if @performance.length() == 0 { fail Refusal.not_started }
  if @performance.is_finish_called { fail Refusal.already_called }
  if @ringers[index].vote is not none { fail Refusal.already_voted(@votes(), @votes_needed(now)) }

  @ringers[index].vote = Vote { since: now, row_number: @performance.length() }
  @ringers[index].last_heard = now
  needed = @votes_needed(now)
  if @votes() >= needed { [] } else { [:wants_finish(name, @votes(), needed)] }
}

// How far the ringers have got with calling the finish. The voters are in rope order.
pub type Poll = waiting(voters: List<Name>, needed: Int) | called

// Returns none if there's no vote and no call.
pub fn Tower.poll(self, now: MonotonicTime) -> Poll? {
  // **Rule 14.** It tells of the call, or else of every standing vote and how the count stands.
  claim (result is some(:called)) == @performance.is_finish_called
  claim if result is none {
    every ringer in @ringers { ringer.vote is none }
  }

  claim if result is some(:waiting(voters, needed)) {
    voters.size > 0 and is_true_count(@ringers, now, voters.size, needed) and every name: Name {
      voters.has(name) == any ringer in @ringers { ringer.name == name and ringer.vote is not none }
    }
  }

  if @performance.is_finish_called { return :called }
  voters = @in_rope_order().filter(ringer => ringer.vote is not none).map(ringer => ringer.name)
  if voters.is_empty() { none } else { :waiting(voters, @votes_needed(now)) }
}

fn Tower.votes(self) -> Int { @ringers.count(ringer => ringer.vote is not none) }

fn Tower.votes_needed(self, now: MonotonicTime) -> Int {
  claim 2 * (result - 1) <= ringers_counted(@ringers, now) < 2 * result

  left_out = @ringers.count(ringer => @left_out_from(ringer) is some(time) and now >= time)
  (@ringers.size - left_out) / 2 + 1
}

// Returns when this ringer stops being counted if they stay silent.
fn Tower.left_out_from(self, ringer: Ringer) -> MonotonicTime? {
  claim every now: MonotonicTime {
    (result is some(time) and now >= time) == ringer.is_left_out(@ringers, now)
  }

  if ringer.vote is not none or ringer.request is not none { return none }
  first_vote = try @ringers.filter_map(voter => voter.vote?.since).min()
  max(first_vote, ringer.last_heard) + time_to_answer
}

// Returns when silence alone will carry the vote, or none if no vote is waiting.
fn Tower.vote_deadline(self) -> MonotonicTime? {
  claim if result is some(time) {
    not @performance.is_finish_called and has_majority(@ringers, time)
  }

  claim every now: MonotonicTime {
    if not @performance.is_finish_called
        and has_majority(@ringers, now)
        and ringers_counted(@ringers, now) < @ringers.size {
      result is some(time) and time <= now
    }
  }

  if @performance.is_finish_called { return none }
  times = @ringers.filter_map(ringer => @left_out_from(ringer))
  proof the_count_only_falls_at(times, self)
  times.filter(time => @votes() >= @votes_needed(time)).min()
}

// A vote can also be carried by the departure or the silence of a ringer who hadn't joined it.
fn Tower.count_votes(edit self, now: MonotonicTime) -> List<News> {
  claim @performance.is_finish_called
    == (old @performance.is_finish_called or has_majority(@ringers, now))
  claim @ringers == old @ringers and @performance.rows == old @performance.rows
  claim every item in result { not item.is_ending() and item.is_true_of(@performance.rows) }
  claim result.has(:finish_called)
    == (@performance.is_finish_called != old @performance.is_finish_called)
  claim (old @outlook).safe_moves_stand_in(@outlook, @performance)

  if @performance.is_finish_called or @votes() < @votes_needed(now) { return [] }
  @performance.call_finish()
  @outlook = @outlook.after_steering(@performance)
  [:finish_called, :reached(@outlook)]
}

fn Ringer.has_stale_vote(self, row_number: Int) -> Bool {
  @vote is some(vote) and vote.row_number <= row_number - max_rows_for_a_vote
}

fn Tower.lapse_votes(edit self) -> List<News> {
  // **Rule 13.** Just the votes that have had their ten rows lapse, and everyone is told of those.
  spec is_called = old @performance.is_finish_called
  spec latest = old @performance.rows.size - 1
  claim @ringers == (old @ringers).map(ringer => ringer.at_row(latest, is_called))
  claim every item in result { item is :vote_lapsed(_) }
  claim every name: Name {
    result.has(:vote_lapsed(name)) == any ringer in old @ringers {
      ringer.name == name and ringer.loses_vote_at(latest, is_called)
    }
  }

  if @performance.is_finish_called { return [] }
  number = @performance.length()
  lapsed = @in_rope_order().filter(ringer => ringer.has_stale_vote(number))
  for edit ringer in @ringers {
    if ringer.has_stale_vote(number) { ringer.vote = none }
  }

  lapsed.map(ringer => News.vote_lapsed(ringer.name))
}

// A band that wants to finish, but has no way home, needn't ring on until it's boxed in.
fn Tower.give_up_if_cut_off(edit self, now: MonotonicTime) -> List<News> {
  claim if result.has(:gave_up) {
    old @performance.is_finish_called
      and @ringers == (old @ringers).map(ringer => ringer.starting_over(now))
  } else {
    result == [] and @ringers == old @ringers and @performance == old @performance
  }

  claim if result.has(:gave_up) { @waits == [] } else { @waits == old @waits }
  claim tells_of(result, old @performance.rows, @performance)
  claim result.has(:gave_up)
    == (old @performance.is_finish_called and is_cut_off(old @performance.rows))
  claim every item in result { item is :gave_up | :reached(_) }
  claim result.count(item => item.is_ending()) <= Int(old @performance.is_finish_called)

  if not @performance.is_finish_called { return [] }
  if Ways(@performance, rounds).distance_from(@performance.current()) is not none { return [] }
  @end_performance(:gave_up, now)
}

// ## Ringing

// Returns when something will next become due, if no player acts before then.
pub fn Tower.deadline(self) -> MonotonicTime? {
  [@row_deadline(), @vote_deadline()].filter_map(time => time).min()
}

// Does whatever has become due. Call it after each action, and at the deadline.
pub fn Tower.advance(edit self, now: MonotonicTime) -> List<News> {
  // **Rule 5.** No wish is left waiting after eight seconds, except within twenty of a wait.
  claim every ringer in @ringers {
    if ringer.request is some(request) { now < request.since + 8s or is_in_extra_time(@waits, now) }
  }

  // A row is announced just when one is due. Otherwise none is added.
  spec rows = old @performance.rows
  spec is_due = is_time_to_ring(old @ringers, old @waits, now)
  claim is_due == any item in result { item.row_numbered(rows.size) is not none }
  claim if not is_due { tells_of(result, rows, @performance) }

  // **Rule 11.** For twenty seconds from a wait, no row goes by without a ringer. The extra time
  // lasts until its row is rung or the performance ends, and no longer.
  claim every wait in old @waits {
    if now < wait.since + 20s and any ringer in old @ringers { ringer.request is none } {
      every item in result { item.row_numbered(rows.size) is none }
    }
  }

  spec has_ended = any item in result { item.is_ending() }
  claim if is_due or has_ended { @waits == [] } else { @waits == old @waits }

  // **Rules 2 to 4, and 8.** The row that's announced is the right one for the wishes and the votes
  // that the ringers had made, and it's the only row that's added.
  spec is_called = old @performance.is_finish_called or has_majority(old @ringers, now)
  claim every item in result {
    if item.row_numbered(rows.size) is some(next) {
      is_right_row(rows, is_called, old @ringers, next)
        and tells_of(result, rows + [next], @performance)
    }
  }

  // **Rule 6.** A performance ends once, so it's sent to the board once.
  claim result.count(item => item.is_ending()) <= 1

  // **Rule 5.** Everyone keeps their rope, unless this is the third row running that they've
  // missed. They keep their vote too, until it lapses or the performance ends.
  // **Rule 9.** Those who had asked are only silent from now.
  spec staying = (old @ringers)
    .filter(ringer => not (is_due and ringer.is_about_to_lose_rope()))
    .map(ringer => ringer.without_wish(now))
    .map(ringer => ringer.at_row(rows.size, is_called))
  claim if is_due or has_ended { are_carried_over(staying, @ringers, has_ended) }
  claim every ringer in @ringers {
    any before in old @ringers {
      before.name == ringer.name
        and ringer.rows_missed == before.rows_missed + Int(is_due and before.request is none)
    }
  }

  // A wish stands until its row is rung, and is used just once.
  claim if not is_due and not has_ended { @ringers == old @ringers }
  claim if is_due {
    every ringer in @ringers { ringer.request is none }
  }

  // **Rules 3 and 13.** The finish is called just when most of the ringers who count have a vote
  // that hasn't lapsed, and then it stands. Nobody is told of a call that wasn't made.
  spec is_carried_after_row = is_due and has_majority(staying, now)
  claim @performance.is_finish_called == (not has_ended and (is_called or is_carried_after_row))
  claim if result.has(:finish_called) { has_majority(old @ringers, now) or is_carried_after_row }

  claim if @performance.is_finish_called or result.has(:gave_up) {
    old @performance.is_finish_called or result.has(:finish_called)
  }

  // **Rule 7.** A call leaves the safe moves as they were.
  claim if not is_due and not has_ended {
    (old @outlook).safe_moves_stand_in(@outlook, @performance)
  }

  // A performance is never given up while it has a way home.
  claim if result.has(:gave_up) and not is_due { is_cut_off(rows) }
  claim every item in result {
    if result.has(:gave_up) and item.row_numbered(rows.size) is some(next) {
      is_cut_off(rows + [next])
    }
  }

  // Votes are counted before the row, so that it obeys a call, and again once ropes have been
  // freed and old votes have lapsed.
  before_row = @count_votes(now)
  prove before_row.count(item => item.is_ending()) == 0
  if not @is_row_due(now) { return before_row + @give_up_if_cut_off(now) }

  rung = @ring_row(now)
  spec row_ended_it = any item in rung { item.is_ending() }
  proof the_same_ringers_stay(old @ringers, @ringers, row_ended_it, now)
  after_row = @free_neglected_ropes() + @lapse_votes() + @count_votes(now)
  prove after_row.count(item => item.is_ending()) == 0
  prove every item in before_row + after_row { not item.is_ending() }

  // A performance that has just ended can't be given up as well.
  prove if row_ended_it { not @performance.is_finish_called }
  prove if @performance.is_finish_called { rung.count(item => item.is_ending()) == 0 }
  spec stayers = (old @ringers)
    .filter(ringer => not ringer.is_about_to_lose_rope())
    .map(ringer => ringer.without_wish(now))
    .map(ringer => ringer.at_row(rows.size, is_called))
  prove stayers == staying
  prove are_carried_over(stayers, @ringers, row_ended_it)
  proof the_same_votes_count(stayers, @ringers, now)
  before_row + rung + after_row + @give_up_if_cut_off(now)
}

fn Tower.choose_row(self) -> Row {
  claim @performance.allows(result)
  claim is_right_row(@performance.rows, @performance.is_finish_called, @ringers, result)

  conductor.choose_row(@performance, wishes_of(@ringers))
}

fn Tower.ring_row(edit self, now: MonotonicTime) -> List<News> {
  claim every ringer in @ringers { ringer.request is none }
  claim @waits == []
  spec has_ended = any item in result { item.is_ending() }
  claim are_carried_over(
    (old @ringers).map(ringer => ringer.without_wish(now)),
    @ringers,
    has_ended,
  )
  claim every i, before in old @ringers {
    @ringers[i].rows_missed == before.rows_missed + Int(before.request is none)
  }

  claim @performance.is_finish_called == (old @performance.is_finish_called and not has_ended)
  claim every item in result { item is not :finish_called | :gave_up }

  spec rows = old @performance.rows
  claim any item in result { item.row_numbered(rows.size) is not none }
  claim every item in result {
    if item.row_numbered(rows.size) is some(next) {
      is_right_row(rows, old @performance.is_finish_called, old @ringers, next)
        and tells_of(result, rows + [next], @performance)
    }
  }

  claim result.count(item => item.is_ending()) <= 1

  from = @performance.current()
  to = @choose_row()
  for ringer in @ringers {
    if ringer.request is not none { @band.add(ringer.name) }
  }

  @waits.clear()
  news = @settle_wishes(from, to, now)
  match @performance.ring(to) {
    :going_on => {
      news_of_aim = settle_aim(edit @performance)
      @outlook = Outlook(@performance)
      news + [:reached(@outlook)] + news_of_music(@performance) + news_of_aim
    }
    :came_home(completed) => news + @end_performance(:came_home(completed, @band), now)
    :repeated => {
      first_number = @performance.rows.find(to) else panic("a repeated row has been rung")
      news + @end_performance(:repeated(@performance.length() + 1, to, first_number), now)
    }
  }
}

// Ends the aim if the latest row has rung it, or put it out of reach.
fn settle_aim(edit performance: Performance) -> List<News> {
  claim performance.rows == old performance.rows
  claim performance.is_finish_called == old performance.is_finish_called

  // **Rule 10.** An aim stands just while it's in reach, and we're told if it ends without being
  // rung.
  spec is_kept =
    old performance.aim is some(named) and music.is_in_reach(old performance.rows, named)
  claim performance.aim == if is_kept { old performance.aim } else { none }
  claim if old performance.aim is some(named)
      and not is_kept
      and not performance.rows.has(named.row) {
    result == [:lost_aim(named)]
  } else {
    result == []
  }

  aim = performance.aim else return []
  reach = music.reach_of(performance, aim)
  if reach is not :in_reach(_) { performance.set_aim(none) }
  if reach is :out_of_reach { [:lost_aim(aim)] } else { [] }
}

fn news_of_music(performance: Performance) -> List<News> {
  named = performance.current().named() else return []
  [:rang_named(named, row.count_named(performance.rows))]
}

// The ringers keep their ropes for the next performance.
fn Tower.end_performance(edit self, ending: News, now: MonotonicTime) -> List<News> {
  claim @performance.rows == [rounds] and @waits == []
  claim @ringers == (old @ringers).map(ringer => ringer.starting_over(now))
  claim result is [first, :reached(outlook)]
    and first == ending
    and outlook.number == 0
    and outlook.row == rounds

  @performance = Performance()
  @outlook = Outlook(@performance)
  @band = Band()
  @waits.clear()
  for edit ringer in @ringers {
    ringer.end_wish(now)
    ringer.vote = none
  }

  [ending, :reached(@outlook)]
}
