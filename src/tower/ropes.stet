// Taking a rope, and letting it go or losing it.
part of tower

// A ringer who lets this many rows go by without a wish loses their rope.
const max_rows_missed = 3

// A newcomer may take over the rope of a ringer who has been silent for this long.
const silence_before_takeover = 2m

fn Ringer.can_be_replaced(self, now: MonotonicTime) -> Bool {
  @silent_since() is some(since) and now >= since + silence_before_takeover
}

// Returns the lowest bell whose rope is free, or else one that may be taken over.
pub fn Tower.spare_bell(self, now: MonotonicTime) -> Bell {
  claim fails
    == ((every bell in rounds.bells {
      any ringer in @ringers { ringer.bell == bell }
    }) and every ringer in @ringers { not ringer.has_been_silent_for(2m, now) })

  claim if fails { fails Refusal.all_ropes_held }
  claim if succeeds {
    every ringer in @ringers { ringer.bell != result or ringer.has_been_silent_for(2m, now) }
  }

  free = rounds.bells.first_where(bell => @ringer_of(bell) is none)
  free
    else @ringers.first_where(ringer => ringer.can_be_replaced(now))?.bell
    else fail Refusal.all_ropes_held
}

pub fn Tower.take_rope(edit self, name: Name, bell: Bell, now: MonotonicTime) -> List<News> {
  // **Rule 5.** Nobody is pushed off a rope unless they've been silent for two minutes.
  claim fails == any ringer in old @ringers {
    ringer.name == name or (ringer.bell == bell and not ringer.has_been_silent_for(2m, now))
  }

  claim if fails Refusal(refusal) { refusal.is_true_of(old self, name, now) }
  claim if fails :rope_is_held(holder) {
    any ringer in old @ringers { ringer.name == holder and ringer.bell == bell }
  }

  // The other ropes are left as they were, and the newcomer brings no wish or vote.
  claim if fails { @ringers == old @ringers }
  claim if succeeds {
    @ringers
      == (old @ringers).filter(ringer => ringer.bell != bell)
        + [Ringer { name, bell, last_heard: now, request: none, rows_missed: 0, vote: none }]
  }

  if @ringer_named(name) is some(ringer) { fail Refusal.has_rope(ringer.bell) }
  var news = List<News>()
  if @ringer_of(bell) is some(holder) {
    if not holder.can_be_replaced(now) { fail Refusal.rope_is_held(holder.name) }
    news.push(:lost_rope(holder.name, bell))
  }

  @ringers.retain(ringer => ringer.bell != bell)
  @ringers.push(Ringer { name, bell, last_heard: now })
  news + [:took_rope(name, bell)]
}

pub fn Tower.drop_rope(edit self, name: Name) -> List<News> {
  // **Rule 5.** A player lets go of their own rope, and the other ringers stay as they were.
  claim fails == every ringer in old @ringers { ringer.name != name }
  claim if fails { fails Refusal.has_no_rope }
  claim @ringers == (old @ringers).filter(ringer => ringer.name != name)

  bell = @ringer_named(name)?.bell else fail Refusal.has_no_rope
  @ringers.retain(ringer => ringer.name != name)
  [:dropped_rope(name, bell)]
}

fn Tower.free_neglected_ropes(edit self) -> List<News> {
  // **Rule 5.** It takes three missed rows to lose a rope, and the other ringers stay as they were.
  claim @ringers == (old @ringers).filter(ringer => ringer.rows_missed < 3)
  claim every item in result { item is :lost_rope(_, _) }

  absent = @ringers.filter(ringer => ringer.rows_missed >= max_rows_missed)
  @ringers.retain(ringer => ringer.rows_missed < max_rows_missed)
  absent.map(ringer => News.lost_rope(ringer.name, ringer.bell))
}
