// Returns a tower in which the named players hold ropes 1, 2 and so on.
fn tower_with(names: [Name]) -> Tower {
  var tower = Tower()
  for name in names { _ = tower.take_rope(name, tower.spare_bell(now()), now()) }
  tower
}

fn now() -> MonotonicTime { Clock.monotonic() }

// ## Ropes

test "a rope has one ringer, and a ringer has one rope" {
  var tower = tower_with(["ann"])
  expect tower.take_rope("bob", 1, now()) fails :rope_is_held("ann")
  expect tower.take_rope("ann", 2, now()) fails :has_rope(1)
  expect tower.drop_rope("bob") fails :has_no_rope

  expect tower.drop_rope("ann") == [:dropped_rope("ann", 1)]
  expect tower.take_rope("bob", 1, now()) == [:took_rope("bob", 1)]
}

test "six silent players can't keep a newcomer out" {
  var tower = tower_with(["a", "b", "c", "d", "e", "f"])
  expect tower.spare_bell(now() + 119s) fails :all_ropes_held
  expect tower.spare_bell(now() + 2m) == 1
  expect tower.take_rope("gil", 1, now() + 2m) == [:lost_rope("a", 1), :took_rope("gil", 1)]
}
