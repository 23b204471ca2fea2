// The rules of play: who holds each rope, what they've asked for, and when the next row is rung.
// This file has the state, and `advance`, which puts the rules in order. Each subject has a part in
// tower/. Nothing here waits or reads the clock.
part tower/ropes, tower/wishes, tower/waits, tower/aims, tower/votes, tower/ringing
part tower/terms, tower/advance_terms, tower/lemmas

import ./band { Band }
import ./conductor { Wish }
import ./music
import ./names { Name }
import ./outlook { Outlook }
import ./performance { Completed, Performance }
import ./row { Bell, is_within_reach, Move, NamedRow, rounds, Row }
import ./ways { has_way_home, Ways }

pub data Ringer {
  name: Name,
  bell: Bell,
  last_heard: MonotonicTime,  // when they took their rope, voted, or had a wish end
  request: Request? = none,   // for the next row
  rows_missed: Int = 0,       // since they last asked
  vote: Vote? = none,         // to finish this performance
  times_refused: Int = 0,     // since a wish was last granted
}

// **Rule 9.** Returns none while the ringer's wish stands, since waiting for a row isn't silence.
fn Ringer.silent_since(self) -> MonotonicTime? {
  if @request is none { @last_heard } else { none }
}

pub type Tower {
  pub readonly ringers: List<Ringer> = [],
  pub readonly performance: Performance = Performance(),
  pub readonly outlook: Outlook = Outlook(Performance()),  // kept, so that its safe moves stand
  band: Band = Band(),
  waits: List<Wait> = [],  // for the next row, even if their ringers have left
}
  // **Rule 5.** No rope has two ringers, and no ringer has two ropes.
  claim every i in 0..@ringers.size {
    every j in 0..i {
      @ringers[j].bell != @ringers[i].bell and @ringers[j].name != @ringers[i].name
    }
  }
  // No call and no vote lasts into the next performance, since there's neither before its first
  // change.
  claim if @performance.rows.size == 1 {
    not @performance.is_finish_called and every ringer in @ringers { ringer.vote is none }
  }
  // A ringer who has asked has missed no rows.
  claim every ringer in @ringers {
    if ringer.request is not none { ringer.rows_missed == 0 }
  }
  // **Rule 5.** However players come and go, they can't put a row off forever.
  claim @waits.size <= 5
  // What players are shown is true of the current row, and an aim only stands while it's in reach.
  claim @outlook.is_true_of(@performance)
  claim if @performance.aim is some(aim) { music.is_in_reach(@performance.rows, aim) }
  // Nothing that a player does rings a row or calls the finish by itself.
  claim every pub method except [advance, set_aim] {
    @performance == old @performance and @outlook == old @outlook
  }
  // **Rule 11.** Extra time is only given by `ask_for_time`, and no command takes it away.
  claim every pub method except [advance, ask_for_time] { @waits == old @waits }
  // **Rule 3.** The finish is only ever called by counting the votes.
  claim every method except [advance, count_votes] {
    if @performance.is_finish_called { old @performance.is_finish_called }
  }
  // **Rule 5.** A ringer's vote only comes from `vote_to_finish`.
  claim every method except [vote_to_finish] {
    every ringer in @ringers {
      if ringer.vote is not none {
        any before in old @ringers { before.name == ringer.name and before.vote == ringer.vote }
      }
    }
  }

pub fn Tower.new() -> Tower { Tower {} }

// Something that everyone in the tower is told.
pub type News =
  | took_rope(Name, Bell)
  | dropped_rope(Name, Bell)
  | lost_rope(Name, Bell)
  | asked(Name, Bell, Move)
  | asked_for_time(Name)
  | refused(Name, Move)
  | reached(Outlook)
  | rang_named(named: NamedRow, count: Int)
  | aimed(Name, NamedRow?)
  | lost_aim(NamedRow)
  | wants_finish(Name, Count)
  | vote_lapsed(Name)
  | finish_called
  | gave_up
  | came_home(Completed, Band)
  | repeated(number: Int, row: Row, first_number: Int)

pub type Refusal =
  | has_no_rope
  | has_rope(Bell)
  | rope_is_held(Name)
  | all_ropes_held
  | already_first
  | already_last
  | no_hurry
  | already_asked
  | already_waited
  | cannot_wait
  | not_started
  | already_voted(Count)
  | already_called
  | too_late_to_aim
  | no_aim
  | already_rung(NamedRow)
  | out_of_reach(NamedRow)

pub fn Tower.ringer_named(self, name: Name) -> read Ringer? {
  @ringers.first_where(ringer => ringer.name == name)
}

pub fn Tower.ringer_of(self, bell: Bell) -> read Ringer? {
  @ringers.first_where(ringer => ringer.bell == bell)
}

fn Tower.in_rope_order(self) -> List<Ringer> { @ringers.sorted_by(ringer => ringer.bell) }

// Returns when something will next become due, if no player acts before then.
pub fn Tower.deadline(self) -> MonotonicTime? {
  [@row_deadline(), @vote_deadline()].filter_map(time => time).min()
}

// Does whatever has become due. Call it after each action, and at the deadline.
pub fn Tower.advance(edit self, now: MonotonicTime) -> List<News> {
  // tower/advance_terms.stet spells these out.
  claim rings_just_when_due(old self, self, result, now)
  claim rings_the_right_row(old self, self, result, now)
  claim honors_extra_time(old self, self, result, now)
  claim carries_the_ringers_over(old self, self, result, now)
  claim calls_by_majority(old self, self, result, now)
  claim keeps_wishes_and_safe_moves_for_their_row(old self, self, result, now)
  claim only_gives_up_when_cut_off(old self, result, now)

  // **Rule 6.** A performance ends once, so it's sent to the board once.
  claim result.count(item => item.is_ending()) <= 1

  // Votes are counted before the row, so that it obeys a call, and again once ropes have been
  // freed and old votes have lapsed.
  before_row = @count_votes(now)
  if not @is_row_due(now) { return before_row + @give_up_if_cut_off(now) }

  rung = @ring_row(now)
  proof the_same_ringers_stay(old @ringers, @ringers, has_ending(rung), now)
  after_row = @free_neglected_ropes() + @lapse_votes() + @count_votes(now)
  proof only_the_row_can_end_it(before_row, rung, after_row)
  proof the_same_votes_count(ringers_staying(old self, now), @ringers, has_ending(rung), now)
  before_row + rung + after_row + @give_up_if_cut_off(now)
}
