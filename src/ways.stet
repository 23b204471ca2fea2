// Works out how a performance could still get to a goal, such as the opening order, by fresh rows.
part ways_proof

import ./performance { Performance }
import ./row { is_within_reach, rounds, Row }

pub spec data Way { rows: List<Row> }

// `way` leads from `from` to `goal`, a change at a time. It doesn't repeat itself, and none of the
// rows in between has been rung.
pub spec fn is_way(rung: [Row], from: Row, goal: Row, way: [Row]) -> Bool {
  way.size >= 1
    and way[0] == from
    and way[way.size - 1] == goal
    and (every i in 1..way.size { is_within_reach(way[i - 1], way[i]) })
    and (every i in 1..way.size - 1 { not rung.has(way[i]) })
    and every i in 0..way.size {
      every j in 0..i { way[j] != way[i] }
    }
}

pub spec fn has_way(rung: [Row], from: Row, goal: Row) -> Bool {
  any way: Way { is_way(rung, from, goal, way.rows) }
}

pub spec fn has_way_home(rung: [Row], from: Row) -> Bool { has_way(rung, from, rounds) }

// There's a way of this many changes, and none of fewer.
pub spec fn is_distance(rung: [Row], from: Row, goal: Row, distance: Int) -> Bool {
  (any way: Way {
    is_way(rung, from, goal, way.rows) and way.rows.size - 1 == distance
  })
    and every way: Way {
      if is_way(rung, from, goal, way.rows) { way.rows.size - 1 >= distance }
    }
}

// `next` is a fresh row that isn't a dead end, and the goal is at most `distance` changes from
// `from` by way of it.
pub spec fn is_step_toward(rung: [Row], from: Row, goal: Row, distance: Int, next: Row) -> Bool {
  is_within_reach(from, next) and not rung.has(next) and has_way_home(rung, next) and any way: Way {
    is_way(rung, next, goal, way.rows) and way.rows.size <= distance
  }
}

// It has the fewest changes to the goal from the goal itself, and from each fresh row that has a
// way.
pub type Ways {
  pub readonly goal: Row,
  distances: Map<Row, Int>,
  pub readonly rung: ProofOnly<List<Row>>,
}
  claim each_leads_to(@goal, @distances, @rung)
  claim every row, distance in @distances { is_explored(@distances, @rung, row, distance) }

// Searches outward from the goal, which works because every change can be undone.
pub fn Ways.new(performance: Performance, goal: Row) -> Ways {
  claim result.goal == goal and result.rung == performance.rows

  spec rung = performance.rows
  used = Set.of(performance.rows)
  var distances = Map.of_pairs([(goal, 0)]), frontier = Deque<(Row, Int)>()
  frontier.push_back((goal, 0))
  while frontier.pop_front() is some((row, distance)) {
    invariant each_leads_to(goal, distances, rung)
    invariant is_in_order(frontier.items(), distances)
    invariant every _, steps in distances {
      if frontier.items().size > 0 { steps <= frontier.items()[0].1 + 1 }
    }

    invariant every found, steps in distances {
      frontier.items().has((found, steps)) or is_explored(distances, rung, found, steps)
    }

    neighbors = row.neighbors()
    for at, next in neighbors {
      invariant each_leads_to(goal, distances, rung) and distances.get(row) == distance
      invariant is_in_order(frontier.items(), distances)
      invariant every waiting in frontier.items() { waiting.1 >= distance }
      invariant every _, steps in distances { steps <= distance + 1 }
      invariant every found, steps in distances {
        found == row
          or frontier.items().has((found, steps))
          or is_explored(distances, rung, found, steps)
      }

      invariant every i in 0..at { rung.has(neighbors[i]) or distances.has(neighbors[i]) }

      if used.has(next) or distances.has(next) { continue }
      distances[next] = distance + 1
      frontier.push_back((next, distance + 1))
    }

    prove is_explored(distances, rung, row, distance)
  }

  Ways { goal, distances, rung: proof_only(performance.rows) }
}

// Returns the fewest changes from this row to the goal, or none if it's cut off. It may be a row
// that has been rung, such as the current one.
pub fn Ways.distance_from(self, row: Row) -> Int? {
  claim (result is not none) == has_way(@rung, row, @goal)
  claim if result is some(distance) { is_distance(@rung, row, @goal, distance) }
  claim (result == 1) == (row != @goal and is_within_reach(row, @goal))

  if row == @goal {
    proof it_is_a_way(@rung, row, @goal, Way { rows: [@goal] })
    return 0
  }

  prove every way: Way {
    if is_way(@rung, row, @goal, way.rows) {
      row.neighbors().has(way.rows[1])
        and @distances.get(way.rows[1]) is some(steps)
        and steps <= way.rows.size - 2
    }
  } by {
    the_way_was_found(@distances, @rung, row, @goal, way.rows, 1)
  }

  nearest = try row.neighbors().filter_map(next => @distances.get(next)).min()
  prove every next: Row {
    if is_within_reach(next, row) and next != row and @distances.get(next) is some(steps) {
      nearest <= steps
    }
  }

  prove if @distances.get(row) is some(steps) { steps > nearest }
  proof the_way_down_leads_to(@goal, @distances, @rung, row, nearest + 1)
  proof it_is_a_way(@rung, row, @goal, Way { rows: way_down(@distances, row, nearest + 1) })
  nearest + 1
}

// The searches that the steering and the directions both go by.
pub data Course { home: Ways, to_aim: Ways? }

pub fn Course.new(performance: Performance) -> Course {
  claim result.is_true_of(performance)

  Course {
    home: Ways(performance, rounds),
    to_aim: performance.aim.map(aim => Ways(performance, aim.row)),
  }
}

// The goal is the aim if there is one, and otherwise home.
pub fn Course.to_goal(self) -> read Ways { @to_aim else @home }

pub spec fn Course.is_true_of(self, performance: Performance) -> Bool {
  @home.goal == rounds
    and @home.rung == performance.rows
    and @to_goal().goal == (performance.aim?.row else rounds)
    and @to_goal().rung == performance.rows
}
