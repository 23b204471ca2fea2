import server/store
import ./names { Name }

// One performance could pass through thousands of hands, and the board has to stay a sensible size.
const max_names = 50

// The players who made a wish during a performance, in the order that they first did.
pub type Band { names: List<Name> = [], has_others: Bool = false }

pub Band is store.Row

pub fn Band.new() -> Band { Band {} }

pub fn Band.add(edit self, name: Name) {
  if @names.any(other => other.equals_no_case_ascii(name)) { return }
  if @names.size < max_names { @names.push(name) } else { @has_others = true }
}

pub Band is Shown {
  fn text(self) -> Text {
    @names.join(", ") + if @has_others { " and others" } else { "" }
  }
}

test "a band lists each name once, and only the first fifty" {
  var band = Band()
  for i in 0..100 { band.add("p{i / 2}") }
  expect "{band}".starts_with("p0, p1, ") and "{band}".ends_with(", p49")

  band.add("late")
  expect "{band}".ends_with(", p49 and others")
}
