// The conductor picks each row. It reconciles the ringers' wishes, and steers the other bells.
import ./performance { Performance }
import ./row { Bell, Move, Row }
import ./ways { Course, has_way_home, is_step_toward }

// `times_refused` is how many of this ringer's wishes have been refused since one was granted.
pub data Wish { bell: Bell, move: Move, times_refused: Int = 0 }

pub fn Wish.is_granted(self, from: Row, to: Row) -> Bool { from.move_to(to, @bell) == @move }

pub spec fn wishes_granted(wishes: [Wish], from: Row, to: Row) -> Int {
  wishes.count(wish => from.move_to(to, wish.bell) == wish.move)
}

pub spec fn grants_all(wishes: [Wish], from: Row, to: Row) -> Bool {
  every wish in wishes { from.move_to(to, wish.bell) == wish.move }
}

pub fn choose_row(performance: Performance, wishes: [Wish]) -> Row {
  claim performance.allows(result)

  // Beside home, it finishes if that's been called or there's no fresh row.
  spec is_beside_home =
    performance.rows.size > 1 and row.is_within_reach(performance.current(), row.rounds)
  claim if (is_beside_home and performance.is_finish_called)
      or performance.is_boxed_in_beside_home() {
    result == row.rounds
  }

  // **Rule 4.** No fresh row would grant more wishes, unless this is the finish that was called.
  spec is_called_finish = performance.is_finish_called and result == row.rounds
  claim every other: Row {
    if performance.is_fresh_and_near(other) and not is_called_finish {
      wishes_granted(wishes, performance.current(), other)
        <= wishes_granted(wishes, performance.current(), result)
    }
  }

  // **Rule 8.** It has a way home if any fresh row that grants as many wishes has one.
  claim every other: Row {
    if performance.is_fresh_and_near(other)
        and has_way_home(performance.rows, other)
        and wishes_granted(wishes, performance.current(), other)
          >= wishes_granted(wishes, performance.current(), result) {
      has_way_home(performance.rows, result)
    }
  }

  // **Rule 10.** It gets as near to the aim as any row that has a way home and grants every wish.
  claim every other: Row {
    every distance: Int {
      if performance.aim is some(aim)
          and grants_all(wishes, performance.current(), other)
          and is_step_toward(performance.rows, performance.current(), aim.row, distance, other) {
        is_step_toward(performance.rows, performance.current(), aim.row, distance, result)
      }
    }
  }

  break_tie(
    performance,
    wishes,
    most_wished_for(performance.choices(), wishes, performance.current()),
  )
}

// Returns the rows that tie for granting the most wishes.
fn most_wished_for(choices: [Row], wishes: [Wish], from: Row) -> List<Row> {
  claim result.is_empty() == choices.is_empty()
  claim every best in result {
    choices.has(best) and every other in choices {
      wishes_granted(wishes, from, other) <= wishes_granted(wishes, from, best)
    }
  }

  claim every choice in choices {
    if grants_all(wishes, from, choice) {
      result.has(choice) and every best in result { grants_all(wishes, from, best) }
    }
  }

  most = choices.map(to => count_granted(wishes, from, to)).max() else return []
  choices.filter(to => count_granted(wishes, from, to) == most)
}

fn count_granted(wishes: [Wish], from: Row, to: Row) -> Int {
  claim result == wishes_granted(wishes, from, to)

  wishes.count(wish => wish.is_granted(from, to))
}

// A way home comes before taking turns, and then steering. Among equal rows, the first has the most
// bells moving.
fn break_tie(performance: Performance, wishes: [Wish], tied: [Row]) -> Row {
  proved require tied.size > 0
  claim tied.has(result)
  claim every other in tied {
    if has_way_home(performance.rows, other) and not performance.rows.has(result) {
      has_way_home(performance.rows, result)
    }
  }

  claim every other in tied {
    every distance: Int {
      if performance.aim is some(aim)
          and performance.is_fresh_and_near(result)
          and grants_all(wishes, performance.current(), result)
          and grants_all(wishes, performance.current(), other)
          and is_step_toward(performance.rows, performance.current(), aim.row, distance, other) {
        is_step_toward(performance.rows, performance.current(), aim.row, distance, result)
      }
    }
  }

  from = performance.current()
  course = Course(performance)
  tied.min_by(to => {
    is_dead_end = course.home.distance_from(to) is none and not performance.rows.has(to)
    (is_dead_end, -amends(wishes, from, to), steering_cost(performance, course, to))
  }) else panic("there's always a choice")
}

// How much a row makes up for earlier refusals. Ringers who keep clashing take turns to win.
fn amends(wishes: [Wish], from: Row, to: Row) -> Int {
  claim if grants_all(wishes, from, to) { result == wishes.sum(wish => wish.times_refused) }

  wishes.sum(wish => if wish.is_granted(from, to) { wish.times_refused } else { 0 })
}

// Lower is better, and the fields are compared in this order.
data SteeringCost {
  // There's no way from this row to the goal. With no aim and no call that's still home, which
  // matters when the choice is among repeats.
  is_cut_off: Bool,
  distance: Int,     // to the goal, if there's an aim or a call
  used_nearby: Int,  // The fewer of the rows around it have been rung, the more open the ground.
}

SteeringCost is Ordered

fn steering_cost(performance: Performance, course: Course, to: Row) -> SteeringCost {
  distance = course.to_goal().distance_from(to)
  SteeringCost {
    is_cut_off: distance is none,
    distance: if performance.has_goal() and distance is some(changes) { changes } else { 0 },
    used_nearby: to.neighbors().count(next => performance.rows.has(next)),
  }
}
