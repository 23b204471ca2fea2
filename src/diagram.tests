import ./conductor
import ./plain { long_walk, Style }
import ./samples { completed_of, performance_along }

test "each bell's path has a lane of its own" {
  expect draw(completed_of("214365 241635 214635 124365")).lines() == [
    `Row  Order   Bell 1  Bell 2  Bell 3  Bell 4  Bell 5  Bell 6`,
    `  0  123456  1.....  .2....  ..3...  ...4..  ....5.  .....6`,
    `  1  214365  .\....  /.....  ...\..  ../...  .....\  ..../.`,
    `  2  241635  ..\...  |.....  ....\.  ./....  .....|  .../..`,
    `  3  214635  ./....  |.....  ....|.  ..\...  .....|  ...|..`,
    `  4  124365  /.....  .\....  .../..  ..|...  .....|  ....\.`,
    `  5  123456  |.....  .|....  ../...  ...\..  ..../.  .....\`,
  ]
}

test "a named row's line ends with its name" {
  expect draw(completed_of("132546 135246 132564 123546")).lines()[3]
    == `  2  135246  |.....  ...\..  .|....  ....|.  ../...  .....|  queens`
}

// Rings as much of a walk as leaves a way home, up to `max_length` rows, and then comes home.
fn brought_home(walk: [Row], max_length: Int) -> Completed {
  var length = min(max_length, walk.size - 1)
  while plain.distance_home(Set.of(walk[..=length]), walk[length]) is none { length -= 1 }

  var performance = performance_along(walk[..=length])
  performance.call_finish()
  loop {
    match performance.ring(conductor.choose_row(performance, [])) {
      :going_on => {}
      :came_home(completed) => return completed
      :repeated => panic("it had a way home")
    }
  }
}

// Follows each lane as a reader would, from the bell's number and by the slant of each mark.
fn check_lanes(completed: Completed) {
  lines = draw(completed).lines().map(line => copy line)
  expect lines.size == completed.rows.size + 1
  for bell in rounds.bells {
    column = lines[0].find_bytes("Bell {bell}") else panic("the lane has no heading")
    var place = Int(bell) - 1
    for number, line in lines[1..] {
      drawn = line[column..column + 6]
      found = drawn.trim_chars(".")
      expect if number == 0 { found == "{bell}" } else { ["/", "|", "\\"].has(found) }
      if found == "/" { place -= 1 }
      if found == "\\" { place += 1 }
      expect drawn.find_bytes(found) == place and completed.rows[number].bells[place] == bell
    }
  }

  for number, line in lines[1..] {
    expect line[..59].words().list() is [label, order, _, _, _, _, _, _]
      and label == "{number}"
      and order == "{completed.rows[number]}"
    expect line[59..] == (plain.name_of(completed.rows[number]).map(name => "  {name}") else "")
  }
}

test "each lane follows its bell through any performance" (style: Style, seed: u16, length: u16) {
  check_lanes(brought_home(long_walk(style, seed), 1 + length % 719))
}

test "the lanes stay under their headings through hundreds of rows" {
  completed = brought_home(long_walk(:wandering, 2), 719)
  expect completed.length() > 300
  check_lanes(completed)
}
