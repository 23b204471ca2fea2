// The board of completed performances. It's the only thing that the server saves.
import time
import server/saved_state
import server/store
import ./band { Band }
import ./performance { Completed }

const max_entries = 10_000
const page_size = 20

// `id` is random, and tells one entry from another before it has a number.
pub data Entry { id: Text, completed: Completed, band: Band, date: time.Date }

// The board can be listed longest first. Or it can list just the entries that have a named row,
// with the most of those first, and then the shortest. Either way, a tie goes to the earlier.
pub type Listing = by_length | by_music

data EntryIndexes { rank: store.Index<(Int, Int)>, music: store.Index<(Int, Int, Int)> }

EntryIndexes is store.Indexes<Int, Entry> {
  fn add_keys(edit self, number: Int, entry: Entry) {
    @rank.add((-entry.completed.length(), number))
    named_count = entry.completed.named_count()
    if named_count > 0 { @music.add((-named_count, entry.completed.length(), number)) }
  }
}

pub type Board {
  entries: store.Table<Int, Entry, store.InMemory, EntryIndexes> =
    store.Table(max_rows: max_entries),
  last_number: Int = 0,
}

pub Board is store.Tables

pub Board is saved_state.Stored {
  fn rules(before: Board, after: Board, edit tx: saved_state.Tx) {
    numbers_are_fixed = after.last_number >= before.last_number
      and after.entries.all_changes(
        before.entries,
        (number, _, entry) => entry is none or before.last_number < number <= after.last_number,
      )
    kept_numbers_are_fixed =
      tx.keeps_rule("an entry is never edited, and its number is never reused", numbers_are_fixed)
    proved require kept_numbers_are_fixed

    entries_stay = after.entries.size() >= before.entries.size()
      and (before.entries.size() >= max_entries
        or after.entries.all_changes(before.entries, (_, _, entry) => entry is not none))
    kept_entries_stay =
      tx.keeps_rule("an entry only leaves to make room on a full board", entries_stay)
    proved require kept_entries_stay
  }
}

pub const database = saved_state.Database<Board>.new()

// Returns the entry's number. Adding the latest entry again changes nothing, so it's safe to retry
// a save whose outcome is unknown. A full board makes room by dropping its lowest entry that
// isn't on the first page of the music.
pub fn Board.add(edit self, entry: Entry, capacity: Int = max_entries) -> Int {
  // **Rule 6.** The entry is there under the number that we're told, and a retry adds no other.
  claim @entries.row(result)?.id == entry.id and result == @last_number
  spec is_retry = (old @entries).row(old @last_number)?.id == entry.id
  claim if is_retry {
    result == old @last_number and @entries.contents() == (old @entries).contents()
  }

  claim if not is_retry {
    result == old @last_number + 1 and @entries.row(result) == entry
  }

  // No other entry is added or changed, and none is dropped while there's room.
  claim every number: Int {
    number == result
      or @entries.row(number) == (old @entries).row(number)
      or (@entries.row(number) is none and (old @entries).size() >= capacity)
  }

  claim @entries.size() >= (old @entries).size()

  if @entries.get(@last_number)?.id == entry.id { return @last_number }
  if @entries.size() >= capacity {
    spared = @first_numbers(:by_music, page_size)
    lowest = @entries.all_by(it => it.rank).reversed().limit(spared.size + 1).keys()
    if lowest.first_where(number => not spared.has(number)) is some(number) {
      @entries.remove(number)
    }
  }

  @last_number += 1
  @entries.insert(@last_number, entry)
  @last_number
}

pub fn Board.entry(self, number: Int) -> Entry? { @entries.get(number) }

pub data Ranked { rank: Int, number: Int, entry: Entry }

pub fn Board.page_count(self, listing: Listing) -> Int {
  size = match listing {
    :by_length => @entries.size()
    :by_music => @entries.all_by(it => it.music).count()
  }

  size.ceil_div(page_size)
}

fn Board.first_numbers(self, listing: Listing, count: Int) -> List<Int> {
  match listing {
    :by_length => @entries.all_by(it => it.rank).limit(count).keys()
    :by_music => @entries.all_by(it => it.music).limit(count).keys()
  }
}

// The first page is 1. Returns none if there's no such page.
pub fn Board.page(self, listing: Listing, page: Int) -> List<Ranked>? {
  if not (1 <= page <= @page_count(listing)) { return none }
  skipped = (page - 1) * page_size
  numbers = @first_numbers(listing, skipped + page_size)
  List.filled_by(numbers.size - skipped, i => {
    number = numbers[skipped + i]
    entry = @entry(number) else panic("the index only has entries that exist")
    Ranked { rank: skipped + i + 1, number, entry }
  })
}
