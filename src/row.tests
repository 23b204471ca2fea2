import ./samples { all_rows, row_of }

expect "{rounds}" == "123456"

test "changes reach all 720 orders, and each has every bell once" {
  rows = all_rows()
  expect rows.size == 720
  for row in rows { expect row.bells.sorted() == [1, 2, 3, 4, 5, 6] }
}

test "a row's neighbors are just the other rows in which no bell has jumped" {
  rows = all_rows()
  from = row_of(each("123456", "654321", "362514"))
  near = rows.filter(to => {
    to != from and from.bells.all(bell => (to.place_of(bell) - from.place_of(bell)).abs() <= 1)
  })

  expect near.size == 12
  expect Set.of(from.neighbors()) == Set.of(near)
}

test "a move is named from the bell's side" {
  next = row_of("213456")
  expect rounds.move_to(next, 1) == :later
  expect rounds.move_to(next, 2) == :earlier
  expect rounds.move_to(next, 3) == :hold
}
