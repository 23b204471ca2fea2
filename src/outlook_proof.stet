// Why ringers who heed the warnings never lose their way home.
part of outlook

// **Rule 7.** If there's a way home now, the next row is home or has one too. That holds
// whatever the aim is, and for any safe row, such as one from before an aim or a call. The warning
// of a last chance is gone once the finish is called.
pub proof fn heeding_the_warnings_keeps_a_way_home(
  performance: Performance,
  outlook: Outlook,
  wishes: List<Wish>,
) {
  require has_way_home(performance.rows, performance.current()), outlook.is_true_of(performance)

  spec next = conductor.choose_row(performance, wishes)
  spec is_heeded = not outlook.warnings.has(:last_chance) and every wish in wishes {
    if outlook.safe_row is some(safe) { wish.move == outlook.row.move_to(safe, wish.bell) }
  }

  claim if is_heeded and next != rounds {
    not performance.rows.has(next) and has_way_home(performance.rows + [next], next)
  }

  if not is_heeded or next == rounds { return }
  spec from = performance.current()
  ways.a_way_home_has_a_first_step(performance.rows, from)
  if from == rounds { ways.beside_home_has_a_way(performance.rows, next) }
  prove not Warning.last_chance.is_warranted(performance)
  prove not performance.is_boxed_in_beside_home()
  prove count_fresh_around(performance.rows, from) > 0
  prove can_ring_on_and_return(performance)
  prove performance.is_fresh_and_near(next)
  if outlook.safe_row is some(safe) {
    prove conductor.wishes_granted(wishes, from, safe) == wishes.size
  } else {
    spec warning = Warning.dead_ends(
      count_dead_ends_around(performance.rows, from),
      count_fresh_around(performance.rows, from),
    )
    prove not warning.is_warranted(performance)
    no_dead_end_is_unannounced(performance, next)
  }

  prove has_way_home(performance.rows, next)
  ways.ringing_a_row_keeps_its_way(performance.rows, next)
}

// **Rule 10.** If everyone who asks follows the directions, the next row is fresh, has a way home,
// and is exactly one change nearer to the aim. So it's the aim just when they said "in 1".
pub proof fn following_the_directions_counts_down(
  performance: Performance,
  outlook: Outlook,
  wishes: List<Wish>,
) {
  require outlook.is_true_of(performance)

  spec next = conductor.choose_row(performance, wishes)
  spec rung = performance.rows
  claim if performance.aim is some(aim)
      and is_in_reach(rung, aim)
      and outlook.directions is some(way)
      and conductor.grants_all(wishes, outlook.row, way.next) {
    not rung.has(next)
      and has_way_home(rung + [next], next)
      and is_distance(rung + [next], next, aim.row, way.distance - 1)
      and (next == aim.row) == (way.distance == 1)
  }

  aim = performance.aim else return
  way = outlook.directions else return
  if not is_in_reach(rung, aim) or not conductor.grants_all(wishes, outlook.row, way.next) {
    return
  }

  ways.a_step_leaves_one_fewer(rung, outlook.row, aim.row, way.distance, next)
  ways.ringing_a_row_keeps_its_way(rung, next)
}

proof fn the_tower_steps_toward_the_aim(performance: Performance, distance: Int, next: Row) {
  require next == conductor.choose_row(performance, [])

  spec rung = performance.rows
  spec from = performance.current()
  claim if performance.aim is some(aim)
      and is_in_reach(rung, aim)
      and is_distance(rung, from, aim.row, distance) {
    is_step_toward(rung, from, aim.row, distance, next)
  }

  aim = performance.aim else return
  if not is_in_reach(rung, aim) or not is_distance(rung, from, aim.row, distance) { return }
  ways.a_goal_in_reach_has_a_first_step(rung, from, aim.row)

  // Some row is a step toward the aim.
  prove any other: Row { is_step_toward(rung, from, aim.row, distance, other) }

  // With no wishes to grant, the conductor does as well as any such step.
  prove every other: Row {
    if is_step_toward(rung, from, aim.row, distance, other) {
      is_step_toward(rung, from, aim.row, distance, next)
    }
  } by {
    // Every row grants all of no wishes.
    prove conductor.grants_all([], from, other)
  }
}

proof fn no_dead_end_is_unannounced(performance: Performance, next: Row) {
  require can_ring_on_and_return(performance), performance.is_fresh_and_near(next)

  spec rung = performance.rows
  spec from = performance.current()
  claim has_way_home(rung, next)
    or 0 < count_dead_ends_around(rung, from) < count_fresh_around(rung, from)

  spec fresh = from.neighbors().filter(row => not rung.has(row))
  prove fresh.size == count_fresh_around(rung, from)
  prove any row in fresh { has_way_home(rung, row) }
}

proof fn steering_leaves_the_warnings(before: Performance, after: Performance) {
  require before.rows == after.rows and not before.is_finish_called

  spec from = after.current()
  claim every warning: Warning {
    if not is_finishing(after) and (warning is not :cut_off(_) or can_ring_on_and_return(before)) {
      warning.is_warranted(after) == warning.is_warranted(before)
    }
  }

  prove every next: Row {
    if before.is_fresh_and_near(next) and has_way_home(before.rows, next) {
      has_way_home(before.rows, from)
    }
  } by {
    ways.a_neighbor_shares_its_way(before.rows, from, next, rounds)
  }
}
