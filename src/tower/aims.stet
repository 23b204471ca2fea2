// Aiming for a named row, and when that ends.
part of tower

// Replaces any earlier aim, or calls it off if `aim` is none.
pub fn Tower.set_aim(edit self, name: Name, aim: NamedRow?) -> List<News> {
  // An aim is neither a wish nor a vote. It rings nothing, and doesn't break its ringer's silence.
  claim @ringers == old @ringers and @performance.rows == old @performance.rows
  claim @performance.is_finish_called == old @performance.is_finish_called

  // **Rule 7.** The safe moves stand, and no directions are shown beside them.
  claim @outlook.safe_row == old @outlook.safe_row
  claim if succeeds and @outlook.safe_row is not none { @outlook.directions is none }

  // Until the call, any ringer can aim for a row that's in reach, or call off an aim.
  claim succeeds
    == ((any ringer in @ringers { ringer.name == name })
      and not @performance.is_finish_called
      and if aim is some(named) {
        music.is_in_reach(@performance.rows, named)
      } else {
        old @performance.aim is not none
      })

  claim @performance.aim == if succeeds { aim } else { old @performance.aim }
  claim if fails Refusal(refusal) {
    every now: MonotonicTime { refusal.is_true_of(old self, name, now) }
  }

  if @ringer_named(name) is none { fail Refusal.has_no_rope }
  if @performance.is_finish_called { fail Refusal.too_late_to_aim }
  if aim is some(named) {
    match music.reach_of(@performance, named) {
      :rung_at(_) => fail Refusal.already_rung(named)
      :out_of_reach => fail Refusal.out_of_reach(named)
      :in_reach(_) => {}
    }
  } else if @performance.aim is none {
    fail Refusal.no_aim
  }

  @performance.set_aim(aim)
  @outlook = @outlook.after_steering(@performance)
  [:aimed(name, aim), :reached(@outlook)]
}

// Ends the aim if the latest row has rung it, or put it out of reach.
fn settle_aim(edit performance: Performance) -> List<News> {
  claim performance.rows == old performance.rows
  claim performance.is_finish_called == old performance.is_finish_called

  // **Rule 10.** An aim stands just while it's in reach, and we're told if it ends without being
  // rung.
  spec is_kept =
    old performance.aim is some(named) and music.is_in_reach(old performance.rows, named)
  claim performance.aim == if is_kept { old performance.aim } else { none }
  claim if old performance.aim is some(named)
      and not is_kept
      and not performance.rows.has(named.row) {
    result == [:lost_aim(named)]
  } else {
    result == []
  }

  aim = performance.aim else return []
  reach = music.reach_of(performance, aim)
  if reach is not :in_reach(_) { performance.set_aim(none) }
  if reach is :out_of_reach { [:lost_aim(aim)] } else { [] }
}
