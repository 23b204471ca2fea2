// What the rules of the count add up to, and the lemmas that the tower's proofs use.
part of tower

// **Rule 9.** `advance` calls the finish just when there's a majority, and this is what that means.
pub proof fn silence_cannot_block_the_finish(ringers: [Ringer], now: MonotonicTime) {
  spec votes = ringers.count(ringer => ringer.vote is not none)
  spec ringing_on =
    ringers.count(ringer => ringer.vote is none and not ringer.has_been_silent_for(30s, now))
  spec has_waited = any voter in ringers { voter.vote is some(vote) and now >= vote.since + 30s }
  claim has_majority(ringers, now)
    == (votes > if has_waited { ringing_on } else { ringers.size - votes })

  each_ringer_is_one_of_three(ringers, now)
}

proof fn each_ringer_is_one_of_three(ringers: [Ringer], now: MonotonicTime) {
  claim ringers.size
    == ringers.count(ringer => ringer.vote is not none)
      + ringers.count(ringer => ringer.vote is none and not ringer.has_been_silent_for(30s, now))
      + ringers.count(ringer => ringer.vote is none and ringer.has_been_silent_for(30s, now))
}

proof fn the_count_only_falls_at(times: [MonotonicTime], tower: Tower) {
  require every ringer in tower.ringers {
    if tower.left_out_from(ringer) is some(time) { times.has(time) }
  }

  spec ringers = tower.ringers
  claim every now: MonotonicTime {
    if ringers_counted(ringers, now) < ringers.size {
      any time in times {
        time <= now and ringers_counted(ringers, time) == ringers_counted(ringers, now)
      }
    }
  } by {
    spec latest = times.filter(time => time <= now).max() else now
    prove every ringer in ringers {
      ringer.is_left_out(ringers, latest) == ringer.is_left_out(ringers, now)
    }
  }
}

// ## For `Tower.advance`

proof fn the_same_ringers_stay(
  before: [Ringer],
  after: [Ringer],
  has_ended: Bool,
  now: MonotonicTime,
) {
  require are_carried_over(before.map(ringer => ringer.without_wish(now)), after, has_ended)
  require every i, ringer in before {
    (after[i].rows_missed >= 3) == ringer.is_about_to_lose_rope()
  }

  claim are_carried_over(
    before
      .filter(ringer => not ringer.is_about_to_lose_rope())
      .map(ringer => ringer.without_wish(now)),
    after.filter(ringer => ringer.rows_missed < 3),
    has_ended,
  )

  if before.size > 0 {
    the_same_ringers_stay(before[..before.size - 1], after[..after.size - 1], has_ended, now)
  }
}

proof fn the_same_votes_count(
  before: [Ringer],
  after: [Ringer],
  has_ended: Bool,
  now: MonotonicTime,
) {
  require are_carried_over(before, after, has_ended)

  claim has_majority(after, now) == (not has_ended and has_majority(before, now))
}

proof fn only_the_row_can_end_it(before_row: [News], rung: [News], after_row: [News]) {
  require not has_ending(before_row), not has_ending(after_row)

  claim has_ending(before_row + rung + after_row) == has_ending(rung)
  claim (before_row + rung + after_row).count(item => item.is_ending())
    == if has_ending(rung) { rung.count(item => item.is_ending()) } else { 0 }
}
