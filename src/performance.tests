import ./samples { boxed_in_away_from_home, boxed_in_beside_home, performance_of, row_of, rows_of }

test "a row that's been rung isn't on offer, and nor is the opening order" {
  choices = performance_of("214365 213465").choices()
  expect choices.size == 10
  expect not choices.has(each(rounds, row_of("214365"), row_of("213465")))
}

test "once the finish is called, the opening order is rung as soon as it's near" {
  var performance = performance_of("214365 241635")
  performance.call_finish()
  expect performance.choices() == performance.fresh_rows()
  expect performance.ring(row_of("214635")) is :going_on
  expect performance.ring(row_of("124365")) is :going_on
  expect performance.choices() == [rounds]

  :came_home(completed) = performance.ring(rounds) else panic("it didn't come home")
  expect completed.rows == rows_of("123456 214365 241635 214635 124365 123456")
  expect completed.length() == 5
}

test "with no fresh row left, a performance beside home comes home without a call" {
  expect performance_of(boxed_in_beside_home).choices() == [rounds]
}

test "with no fresh row left, a performance away from home has to repeat one" {
  var performance = performance_of(boxed_in_away_from_home)
  choices = performance.choices()
  expect choices.size == 12
  expect performance.ring(choices[0]) is :repeated
}
