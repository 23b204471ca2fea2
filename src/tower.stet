// The rules of play: who holds each rope, what they've asked for, and when the next row is rung.
// This file has the state, and `advance`, which puts the rules in order. Each subject has a part in
// tower/. Nothing here waits or reads the clock.
part tower/ropes, tower/wishes, tower/waits, tower/aims, tower/votes, tower/ringing
part tower/terms

import ./band { Band }
import ./conductor { Wish }
import ./music
import ./names { Name }
import ./outlook { Outlook }
import ./performance { Completed, Performance }
import ./row { Bell, is_within_reach, Move, NamedRow, rounds, Row }
import ./ways { has_way_home, Ways }

pub data Ringer {
  name: Name,
  bell: Bell,
  last_heard: MonotonicTime,  // when they took their rope, voted, or had a wish end
  request: Request? = none,   // for the next row
  rows_missed: Int = 0,       // since they last asked
  vote: Vote? = none,         // to finish this performance
  times_refused: Int = 0,     // since a wish was last granted
}

// **Rule 9.** Returns none while the ringer's wish stands, since waiting for a row isn't silence.
fn Ringer.silent_since(self) -> MonotonicTime? {
  if @request is none { @last_heard } else { none }
}

pub type Tower {
  pub readonly ringers: List<Ringer> = [],
  pub readonly performance: Performance = Performance(),
  pub readonly outlook: Outlook = Outlook(Performance()),  // kept, so that its safe moves stand
  band: Band = Band(),
  waits: List<Wait> = [],  // for the next row, even if their ringers have left
}
  // **Rule 5.** No rope has two ringers, and no ringer has two ropes.
  claim every i in 0..@ringers.size {
    every j in 0..i {
      @ringers[j].bell != @ringers[i].bell and @ringers[j].name != @ringers[i].name
    }
  }
  // No call and no vote lasts into the next performance, since there's neither before its first
  // change.
  claim if @performance.rows.size == 1 {
    not @performance.is_finish_called and every ringer in @ringers { ringer.vote is none }
  }
  // A ringer who has asked has missed no rows.
  claim every ringer in @ringers {
    if ringer.request is not none { ringer.rows_missed == 0 }
  }
  // **Rule 5.** However players come and go, they can't put a row off forever.
  claim @waits.size <= 5
  // What players are shown is true of the current row, and an aim only stands while it's in reach.
  claim @outlook.is_true_of(@performance)
  claim if @performance.aim is some(aim) { music.is_in_reach(@performance.rows, aim) }
  // Nothing that a player does rings a row or calls the finish by itself.
  claim every pub method except [advance, set_aim] {
    @performance == old @performance and @outlook == old @outlook
  }
  // **Rule 11.** Extra time is only given by `ask_for_time`, and no command takes it away.
  claim every pub method except [advance, ask_for_time] { @waits == old @waits }
  // **Rule 3.** The finish is only ever called by counting the votes.
  claim every method except [advance, count_votes] {
    if @performance.is_finish_called { old @performance.is_finish_called }
  }
  // **Rule 5.** A ringer's vote only comes from `vote_to_finish`.
  claim every method except [vote_to_finish] {
    every ringer in @ringers {
      if ringer.vote is not none {
        any before in old @ringers { before.name == ringer.name and before.vote == ringer.vote }
      }
    }
  }

pub fn Tower.new() -> Tower { Tower {} }

// Something that everyone in the tower is told.
pub type News =
  | took_rope(Name, Bell)
  | dropped_rope(Name, Bell)
  | lost_rope(Name, Bell)
  | asked(Name, Bell, Move)
  | asked_for_time(Name)
  | refused(Name, Move)
  | reached(Outlook)
  | rang_named(named: NamedRow, count: Int)
  | aimed(Name, NamedRow?)
  | lost_aim(NamedRow)
  | wants_finish(Name, Count)
  | vote_lapsed(Name)
  | finish_called
  | gave_up
  | came_home(Completed, Band)
  | repeated(number: Int, row: Row, first_number: Int)

pub type Refusal =
  | has_no_rope
  | has_rope(Bell)
  | rope_is_held(Name)
  | all_ropes_held
  | already_first
  | already_last
  | no_hurry
  | already_asked
  | already_waited
  | cannot_wait
  | not_started
  | already_voted(Count)
  | already_called
  | too_late_to_aim
  | no_aim
  | already_rung(NamedRow)
  | out_of_reach(NamedRow)

pub fn Tower.ringer_named(self, name: Name) -> read Ringer? {
  @ringers.first_where(ringer => ringer.name == name)
}

pub fn Tower.ringer_of(self, bell: Bell) -> read Ringer? {
  @ringers.first_where(ringer => ringer.bell == bell)
}

fn Tower.in_rope_order(self) -> List<Ringer> { @ringers.sorted_by(ringer => ringer.bell) }

// Returns when something will next become due, if no player acts before then.
pub fn Tower.deadline(self) -> MonotonicTime? {
  [@row_deadline(), @vote_deadline()].filter_map(time => time).min()
}

// Does whatever has become due. Call it after each action, and at the deadline.
pub fn Tower.advance(edit self, now: MonotonicTime) -> List<News> {
  // **Rule 5.** No wish is left waiting after eight seconds, except within twenty of a wait.
  claim every ringer in @ringers {
    if ringer.request is some(request) { now < request.since + 8s or is_in_extra_time(@waits, now) }
  }

  // A row is announced just when one is due. Otherwise none is added.
  spec rows = old @performance.rows
  spec is_due = is_time_to_ring(old @ringers, old @waits, now)
  claim is_due == any item in result { item.row_numbered(rows.size) is not none }
  claim if not is_due { tells_of(result, rows, @performance) }

  // **Rule 11.** For twenty seconds from a wait, no row goes by without a ringer. The extra time
  // lasts until its row is rung or the performance ends, and no longer.
  claim every wait in old @waits {
    if now < wait.since + 20s and any ringer in old @ringers { ringer.request is none } {
      every item in result { item.row_numbered(rows.size) is none }
    }
  }

  spec has_ended = any item in result { item.is_ending() }
  claim if is_due or has_ended { @waits == [] } else { @waits == old @waits }

  // **Rules 2 to 4, and 8.** The row that's announced is the right one for the wishes and the votes
  // that the ringers had made, and it's the only row that's added.
  spec is_called = old @performance.is_finish_called or has_majority(old @ringers, now)
  claim every item in result {
    if item.row_numbered(rows.size) is some(next) {
      is_right_row(rows, is_called, old @ringers, next)
        and tells_of(result, rows + [next], @performance)
    }
  }

  // **Rule 6.** A performance ends once, so it's sent to the board once.
  claim result.count(item => item.is_ending()) <= 1

  // **Rule 5.** Everyone keeps their rope, unless this is the third row running that they've
  // missed. They keep their vote too, until it lapses or the performance ends.
  // **Rule 9.** Those who had asked are only silent from now.
  spec staying = (old @ringers)
    .filter(ringer => not (is_due and ringer.is_about_to_lose_rope()))
    .map(ringer => ringer.without_wish(now))
    .map(ringer => ringer.without_lapsed_vote(rows.size, is_called))
  claim if is_due or has_ended { are_carried_over(staying, @ringers, has_ended) }
  claim every ringer in @ringers {
    any before in old @ringers {
      before.name == ringer.name
        and ringer.rows_missed == before.rows_missed + Int(is_due and before.request is none)
    }
  }

  // A wish stands until its row is rung, and is used just once.
  claim if not is_due and not has_ended { @ringers == old @ringers }
  claim if is_due {
    every ringer in @ringers { ringer.request is none }
  }

  // **Rules 3 and 13.** The finish is called just when most of the ringers who count have a vote
  // that hasn't lapsed, and then it stands. Nobody is told of a call that wasn't made.
  spec is_carried_after_row = is_due and has_majority(staying, now)
  claim @performance.is_finish_called == (not has_ended and (is_called or is_carried_after_row))
  claim if result.has(:finish_called) { has_majority(old @ringers, now) or is_carried_after_row }

  claim if @performance.is_finish_called or result.has(:gave_up) {
    old @performance.is_finish_called or result.has(:finish_called)
  }

  // **Rule 7.** A call leaves the safe moves as they were.
  claim if not is_due and not has_ended {
    (old @outlook).safe_moves_stand_in(@outlook, @performance)
  }

  // A performance is never given up while it has a way home.
  claim if result.has(:gave_up) and not is_due { is_cut_off(rows) }
  claim every item in result {
    if result.has(:gave_up) and item.row_numbered(rows.size) is some(next) {
      is_cut_off(rows + [next])
    }
  }

  // Votes are counted before the row, so that it obeys a call, and again once ropes have been
  // freed and old votes have lapsed.
  before_row = @count_votes(now)
  prove before_row.count(item => item.is_ending()) == 0
  if not @is_row_due(now) { return before_row + @give_up_if_cut_off(now) }

  rung = @ring_row(now)
  spec row_ended_it = any item in rung { item.is_ending() }
  proof the_same_ringers_stay(old @ringers, @ringers, row_ended_it, now)
  after_row = @free_neglected_ropes() + @lapse_votes() + @count_votes(now)
  prove after_row.count(item => item.is_ending()) == 0
  prove every item in before_row + after_row { not item.is_ending() }

  // A performance that has just ended can't be given up as well.
  prove if row_ended_it { not @performance.is_finish_called }
  prove if @performance.is_finish_called { rung.count(item => item.is_ending()) == 0 }
  spec stayers = (old @ringers)
    .filter(ringer => not ringer.is_about_to_lose_rope())
    .map(ringer => ringer.without_wish(now))
    .map(ringer => ringer.without_lapsed_vote(rows.size, is_called))
  prove stayers == staying
  prove are_carried_over(stayers, @ringers, row_ended_it)
  proof the_same_votes_count(stayers, @ringers, now)
  before_row + rung + after_row + @give_up_if_cut_off(now)
}
