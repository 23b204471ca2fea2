// Rows, and the changes that lead from one to another.
import server/store

pub const bell_count = 6

pub type Bell = u8 where 1 <= it <= bell_count

// A position in a row. The bell in place 0 sounds first.
pub type Place = Int where 0 <= it < bell_count

// One order of the bells.
pub type Row { pub readonly bells: [Bell; bell_count] }
  // **Rule 1.** Every row has each bell exactly once.
  claim every bell in 1..=6 { @bells.count(each => each == bell) == 1 }

pub Row is store.Row

// "Rounds" is the ringers' name for the opening order.
pub const rounds = Row { bells: [1, 2, 3, 4, 5, 6] }

// The rows that ringers find musical, in the order that they're listed.
pub table NamedRow | row: Row {
  queens           | Row { bells: [1, 3, 5, 2, 4, 6] }
  kings            | Row { bells: [5, 3, 1, 2, 4, 6] }
  tittums          | Row { bells: [1, 4, 2, 5, 3, 6] }
  hagdyke          | Row { bells: [3, 4, 1, 2, 5, 6] }
  seesaw           | Row { bells: [3, 2, 1, 6, 5, 4] }
  backrounds       | Row { bells: [6, 5, 4, 3, 2, 1] }
}

pub fn Row.named(self) -> NamedRow? { NamedRow.all.first_where(named => named.row == self) }

pub fn count_named(rows: [Row]) -> Int { NamedRow.all.count(named => rows.has(named.row)) }

pub Row is Shown {
  fn text(self) -> Text { @bells.map(bell => "{bell}").join("") }
}

pub fn Row.place_of(self, bell: Bell) -> Place {
  claim @bells[result] == bell

  @bells.find(bell) else panic("every bell is in every row")
}

// No bell is more than one place from where it was.
pub spec fn is_within_reach(before: Row, after: Row) -> Bool {
  every from in 0..6 {
    every to in 0..6 {
      if before.bells[from] == after.bells[to] { -1 <= to - from <= 1 }
    }
  }
}

// The bell in `place` stays there, or swaps with the one before it or after it.
spec fn stays_or_swaps(before: Row, after: Row, place: Int) -> Bool {
  after.bells[place] == before.bells[place]
    or (place > 0 and after.bells[place - 1] == before.bells[place])
    or (place < 5 and after.bells[place + 1] == before.bells[place])
}

proof fn only_pairs_swap(before: Row, after: Row) {
  claim if is_within_reach(before, after) {
    every place in 0..6 { stays_or_swaps(before, after, place) }
  }

  claim every i in 0..6 {
    every j in 0..i { before.bells[i] != before.bells[j] }
  }

  prove every place in 0..6 { after.bells.has(before.bells[place]) }
}

// Returns the twelve other rows that can follow this one.
pub fn Row.neighbors(self) -> [Row; 12] {
  claim every next in result { is_within_reach(self, next) and next != self }
  claim every i in 0..12 {
    every j in 0..i { result[j] != result[i] }
  }

  // None is left out.
  claim every next: Row {
    if is_within_reach(self, next) and next != self { result.has(next) }
  } by {
    only_pairs_swap(self, next)
  }

  [a, b, c, d, e, f] = @bells
  [
    // Three pairs swap.
    Row { bells: [b, a, d, c, f, e] },
    // Two pairs swap.
    Row { bells: [a, c, b, e, d, f] },
    Row { bells: [a, b, d, c, f, e] },
    Row { bells: [b, a, c, d, f, e] },
    Row { bells: [b, a, d, c, e, f] },
    Row { bells: [a, c, b, d, f, e] },
    Row { bells: [b, a, c, e, d, f] },
    // One pair swaps.
    Row { bells: [b, a, c, d, e, f] },
    Row { bells: [a, c, b, d, e, f] },
    Row { bells: [a, b, d, c, e, f] },
    Row { bells: [a, b, c, e, d, f] },
    Row { bells: [a, b, c, d, f, e] },
  ]
}

// What a bell does between two rows. A ringer's wish is one of these.
pub type Move = earlier | hold | later

pub fn Row.move_to(self, next: Row, bell: Bell) -> Move {
  claim every from in 0..6 {
    every to in 0..6 {
      if @bells[from] == bell and next.bells[to] == bell {
        (result is :earlier) == (to < from) and (result is :later) == (to > from)
      }
    }
  }

  from = @place_of(bell)
  to = next.place_of(bell)
  if to < from { :earlier } else if to > from { :later } else { :hold }
}
