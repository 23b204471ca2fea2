// Works out how a performance could still get back to the opening order by fresh rows.
import ./performance { Performance }
import ./row { rounds, Row }

// It has the fewest changes to home from rounds itself, and from each fresh row that has a way.
pub type WaysHome { distances: Map<Row, Int> }

// Searches outward from rounds, which works because every change can be undone.
pub fn WaysHome.new(performance: Performance) -> WaysHome {
  used = Set.of(performance.rows)
  var distances = Map.of_pairs([(rounds, 0)]), frontier = Deque<(Row, Int)>()
  frontier.push_back((rounds, 0))
  while frontier.pop_front() is some((row, distance)) {
    for next in row.neighbors() {
      if used.has(next) or distances.has(next) { continue }
      distances[next] = distance + 1
      frontier.push_back((next, distance + 1))
    }
  }

  WaysHome { distances }
}

// Returns the fewest changes from this row to home, or none if it's cut off. It may be a row that
// has been rung, such as the current one.
pub fn WaysHome.distance_from(self, row: Row) -> Int? {
  if row == rounds { return 0 }
  nearest = try row.neighbors().filter_map(next => @distances.get(next)).min()
  nearest + 1
}
