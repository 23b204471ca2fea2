// Why ringers who heed the warnings never lose their way home.
part of outlook

// **Rule 7.** If there's a way home now, the next row is home or has one too. The warning of a last
// chance is gone once the finish is called.
pub proof fn heeding_the_warnings_keeps_a_way_home(performance: Performance, wishes: List<Wish>) {
  require has_way_home(performance.rows, performance.current())

  spec outlook = Outlook(performance)
  spec next = conductor.choose_row(performance, wishes)
  spec is_heeded = not outlook.warnings.has(:last_chance) and every wish in wishes {
    if outlook.safe_row is some(safe) { wish.move == outlook.row.move_to(safe, wish.bell) }
  }

  claim if is_heeded and next != rounds {
    not performance.rows.has(next) and has_way_home(performance.rows + [next], next)
  }

  if not is_heeded or next == rounds { return }
  spec from = performance.current()
  ways.a_way_home_has_a_first_step(performance.rows, from)
  if from == rounds { ways.beside_home_has_a_way(performance.rows, next) }
  prove not Warning.last_chance.is_warranted(performance)
  prove not performance.is_boxed_in_beside_home()
  prove count_fresh_around(performance.rows, from) > 0
  prove can_ring_on_and_return(performance)
  prove performance.is_fresh_and_near(next)
  if outlook.safe_row is some(safe) {
    prove conductor.wishes_granted(wishes, from, safe) == wishes.size
  } else {
    spec warning = Warning.dead_ends(
      count_dead_ends_around(performance.rows, from),
      count_fresh_around(performance.rows, from),
    )
    prove not warning.is_warranted(performance)
    no_dead_end_is_unannounced(performance, next)
  }

  prove has_way_home(performance.rows, next)
  ways.ringing_a_row_keeps_its_way(performance.rows, next)
}

proof fn no_dead_end_is_unannounced(performance: Performance, next: Row) {
  require can_ring_on_and_return(performance), performance.is_fresh_and_near(next)

  spec rung = performance.rows
  spec from = performance.current()
  claim has_way_home(rung, next)
    or 0 < count_dead_ends_around(rung, from) < count_fresh_around(rung, from)

  spec fresh = from.neighbors().filter(row => not rung.has(row))
  prove fresh.size == count_fresh_around(rung, from)
}
