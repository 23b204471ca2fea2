// Works out which of the named rows a performance could still ring, and how soon.
import ./performance { Performance }
import ./row { NamedRow, rounds, Row }
import ./ways { has_way, has_way_home, Ways }

// A named row is in reach if it's fresh, isn't a dead end, and a path of fresh rows leads to it.
pub spec fn is_in_reach(rung: [Row], named: NamedRow) -> Bool {
  not rung.has(named.row)
    and has_way_home(rung, named.row)
    and rung.last() is some(current)
    and has_way(rung, current, named.row)
}

pub type Reach = rung_at(number: Int) | in_reach(distance: Int) | out_of_reach

pub fn reach_of(performance: Performance, named: NamedRow) -> Reach {
  ways_here = Ways(performance, performance.current())
  judge(performance, Ways(performance, rounds), ways_here, named)
}

// The same two searches serve for all of the named rows.
pub fn reach_of_each(performance: Performance) -> List<(NamedRow, Reach)> {
  ways_home = Ways(performance, rounds)
  ways_here = Ways(performance, performance.current())
  NamedRow.all.map(named => (named, judge(performance, ways_home, ways_here, named)))
}

fn judge(performance: Performance, ways_home: Ways, ways_here: Ways, named: NamedRow) -> Reach {
  if performance.rows.find(named.row) is some(number) { return :rung_at(number) }
  if ways_home.distance_from(named.row) is none { return :out_of_reach }
  :in_reach(ways_here.distance_from(named.row) else return :out_of_reach)
}
