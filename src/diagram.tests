import ./samples { completed_of }

test "each bell's path has a lane of its own" {
  expect draw(completed_of("214365 241635 214635 124365")).lines() == [
    `Row  Order   Bell 1  Bell 2  Bell 3  Bell 4  Bell 5  Bell 6`,
    `  0  123456  1.....  .2....  ..3...  ...4..  ....5.  .....6`,
    `  1  214365  .\....  /.....  ...\..  ../...  .....\  ..../.`,
    `  2  241635  ..\...  |.....  ....\.  ./....  .....|  .../..`,
    `  3  214635  ./....  |.....  ....|.  ..\...  .....|  ...|..`,
    `  4  124365  /.....  .\....  .../..  ..|...  .....|  ....\.`,
    `  5  123456  |.....  .|....  ../...  ...\..  ..../.  .....\`,
  ]
}
