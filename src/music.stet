// Works out which of the named rows a performance could still ring, and how soon.
import ./performance { Performance }
import ./row { NamedRow, rounds, Row }
import ./ways { has_way, has_way_home, is_distance, Ways }

// A named row is in reach if it's fresh, isn't a dead end, and a path of fresh rows leads to it.
pub spec fn is_in_reach(rung: [Row], named: NamedRow) -> Bool {
  not rung.has(named.row)
    and has_way_home(rung, named.row)
    and rung.last() is some(current)
    and has_way(rung, current, named.row)
}

pub type Reach = rung_at(number: Int) | in_reach(distance: Int) | out_of_reach

spec fn Reach.is_true_of(self, rung: [Row], named: NamedRow) -> Bool {
  match self {
    :rung_at(number) => rung.get(number) == named.row
    :in_reach(distance) => is_in_reach(rung, named)
      and rung.last() is some(current)
      and is_distance(rung, current, named.row, distance)
    :out_of_reach => not rung.has(named.row) and not is_in_reach(rung, named)
  }
}

pub fn reach_of(performance: Performance, named: NamedRow) -> Reach {
  claim result.is_true_of(performance.rows, named)

  ways_here = Ways(performance, performance.current())
  judge(performance, Ways(performance, rounds), ways_here, named)
}

// The same two searches serve for all of the named rows.
pub fn reach_of_each(performance: Performance) -> List<(NamedRow, Reach)> {
  claim result.size == NamedRow.all.size
  claim every i, named in NamedRow.all {
    result[i].0 == named and result[i].1.is_true_of(performance.rows, named)
  }

  ways_home = Ways(performance, rounds)
  ways_here = Ways(performance, performance.current())
  NamedRow.all.map(named => (named, judge(performance, ways_home, ways_here, named)))
}

fn judge(performance: Performance, ways_home: Ways, ways_here: Ways, named: NamedRow) -> Reach {
  proved require ways_home.goal == rounds and ways_home.rung == performance.rows
  proved require ways_here.goal == performance.current() and ways_here.rung == performance.rows
  claim result.is_true_of(performance.rows, named)

  proof ways.ways_go_both_ways(performance.rows, named.row, performance.current())
  proof ways.ways_go_both_ways(performance.rows, performance.current(), named.row)
  if performance.rows.find(named.row) is some(number) { return :rung_at(number) }
  if ways_home.distance_from(named.row) is none { return :out_of_reach }
  :in_reach(ways_here.distance_from(named.row) else return :out_of_reach)
}
