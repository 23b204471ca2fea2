// Why the search finds every way to its goal, and the shortest.
part of ways

// Each row that has been found is fresh, and is next to one that's a change nearer to the goal.
spec fn each_leads_to(goal: Row, distances: Map<Row, Int>, rung: [Row]) -> Bool {
  distances.get(goal) == 0 and every row, distance in distances {
    row == goal
      or (distance > 0 and not rung.has(row) and any nearer: Row {
        is_within_reach(nearer, row) and distances.get(nearer) == distance - 1
      })
  }
}

// Every fresh row next to this one has been found, and is at most a change further from the goal.
spec fn is_explored(distances: Map<Row, Int>, rung: [Row], row: Row, distance: Int) -> Bool {
  every next: Row {
    if is_within_reach(row, next) and not rung.has(next) {
      distances.get(next) is some(steps) and steps <= distance + 1
    }
  }
}

// The frontier has rows that have been found, nearest first.
spec fn is_in_order(frontier: [(Row, Int)], distances: Map<Row, Int>) -> Bool {
  every i, waiting in frontier {
    distances.get(waiting.0) == waiting.1 and every j in 0..i { frontier[j].1 <= waiting.1 }
  }
}

// The search has found each later row of a way, and no further away than that way has it.
proof fn the_way_was_found(
  distances: Map<Row, Int>,
  rung: [Row],
  from: Row,
  goal: Row,
  way: [Row],
  at: Int,
) {
  require distances.get(goal) == 0
  require every row, distance in distances { is_explored(distances, rung, row, distance) }
  require is_way(rung, from, goal, way), 1 <= at < way.size
  decreases way.size - at
  claim distances.get(way[at]) is some(steps) and steps <= way.size - 1 - at

  if at < way.size - 1 {
    the_way_was_found(distances, rung, from, goal, way, at + 1)
    prove is_within_reach(way[at + 1], way[at])
  }
}

// Goes to a row that's a change nearer to the goal each time.
spec fn way_down(distances: Map<Row, Int>, from: Row, distance: Int) -> [Row] {
  decreases distance

  if distance <= 0 { return [from] }
  nearer = distances.keys()
      .first_where(row => is_within_reach(row, from) and distances.get(row) == distance - 1)
    else return [from]
  [from] + way_down(distances, nearer, distance - 1)
}

proof fn the_way_down_leads_to(
  goal: Row,
  distances: Map<Row, Int>,
  rung: [Row],
  from: Row,
  distance: Int,
) {
  require each_leads_to(goal, distances, rung), distance >= 1
  require any nearer: Row {
    is_within_reach(nearer, from) and distances.get(nearer) == distance - 1
  }

  decreases distance

  spec way = way_down(distances, from, distance)
  claim way.size == distance + 1 and way[0] == from and way[distance] == goal
  claim every i in 1..way.size {
    is_within_reach(way[i - 1], way[i]) and distances.get(way[i]) == distance - i
  }

  if distance > 1
      and distances.keys()
          .first_where(row => is_within_reach(row, from) and distances.get(row) == distance - 1)
        is some(nearer) {
    the_way_down_leads_to(goal, distances, rung, nearer, distance - 1)
  }
}

// This names the way that an `any` says exists.
proof fn it_is_a_way(rung: [Row], from: Row, goal: Row, way: Way) {
  require is_way(rung, from, goal, way.rows)
  claim any other: Way {
    is_way(rung, from, goal, other.rows) and other.rows.size == way.rows.size
  }
}

// Every change can be undone, so a way can be rung backward.
pub proof fn ways_go_both_ways(rung: [Row], from: Row, goal: Row) {
  claim every way: Way {
    if is_way(rung, from, goal, way.rows) {
      any back: Way {
        is_way(rung, goal, from, back.rows) and back.rows.size == way.rows.size
      }
    }
  } by {
    it_is_a_way(rung, goal, from, Way { rows: way.rows.reversed() })
  }
}

// ## From one row to the next

pub proof fn beside_home_has_a_way(rung: [Row], from: Row) {
  require from != rounds and is_within_reach(from, rounds)
  claim has_way_home(rung, from)

  it_is_a_way(rung, from, rounds, Way { rows: [from, rounds] })
}

pub proof fn a_way_home_has_a_first_step(rung: [Row], from: Row) {
  require has_way_home(rung, from)
  claim is_within_reach(from, rounds) or any next: Row {
    is_within_reach(from, next) and not rung.has(next) and has_way_home(rung, next)
  }

  prove every way: Way {
    if is_way(rung, from, rounds, way.rows) and way.rows.size > 2 {
      has_way_home(rung, way.rows[1])
    }
  } by {
    it_is_a_way(rung, way.rows[1], rounds, Way { rows: way.rows[1..] })
  }
}

pub proof fn ringing_a_row_keeps_its_way(rung: [Row], next: Row) {
  require has_way_home(rung, next)
  claim has_way_home(rung + [next], next)
}

pub proof fn a_neighbor_shares_its_way(rung: [Row], from: Row, next: Row, goal: Row) {
  require is_within_reach(from, next), not rung.has(next)
  claim every way: Way {
    if is_way(rung, next, goal, way.rows) {
      any other: Way {
        is_way(rung, from, goal, other.rows) and other.rows.size <= way.rows.size + 1
      }
    }
  } by {
    if way.rows.find(from) is some(at) {
      it_is_a_way(rung, from, goal, Way { rows: way.rows[at..] })
    } else {
      it_is_a_way(rung, from, goal, Way { rows: [from] + way.rows })
    }
  }
}

// ## Toward a fresh goal

// Each row on the way can get home through the goal.
proof fn a_way_shares_its_way_home(rung: [Row], from: Row, goal: Row, way: [Row], at: Int) {
  require is_way(rung, from, goal, way), 1 <= at < way.size
  require not rung.has(goal), has_way_home(rung, goal)
  decreases way.size - at
  claim has_way_home(rung, way[at])

  if at < way.size - 1 {
    a_way_shares_its_way_home(rung, from, goal, way, at + 1)
    a_neighbor_shares_its_way(rung, way[at], way[at + 1], rounds)
  }
}

pub proof fn a_goal_in_reach_has_a_first_step(rung: [Row], from: Row, goal: Row) {
  require rung.has(from)
  claim every way: Way {
    if not rung.has(goal) and has_way_home(rung, goal) and is_way(rung, from, goal, way.rows) {
      any next: Row { is_step_toward(rung, from, goal, way.rows.size - 1, next) }
    }
  } by {
    a_way_shares_its_way_home(rung, from, goal, way.rows, 1)
    it_is_a_way(rung, way.rows[1], goal, Way { rows: way.rows[1..] })
  }
}

pub proof fn a_step_leaves_one_fewer(rung: [Row], from: Row, goal: Row, distance: Int, next: Row) {
  require is_distance(rung, from, goal, distance), is_step_toward(rung, from, goal, distance, next)
  claim is_distance(rung + [next], next, goal, distance - 1)
  claim (next == goal) == (distance == 1)

  a_neighbor_shares_its_way(rung, from, next, goal)
}
