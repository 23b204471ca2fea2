// All that players are told, apart from the diagrams. Each text is one or more lines, without the
// last line's ending.
import server/listener
import ./board { Board, Entry, Listing }
import ./diagram
import ./music { Reach }
import ./names { max_name_size, Name }
import ./outlook { Outlook, Warning }
import ./row { Bell, Move, NamedRow, Row }
import ./tower { Count, News, Poll, Refusal, Tower }

// ## Coming and going

pub const greeting = """
  NEVER THE SAME ROW
  Six bells ring in one order after another. Each order is called a row.
  Start from 123456, go as far as you dare, and come home without repeating a row.
  What's your name?
  """

pub type NameProblem = is_command | malformed | in_use

pub fn of_name_problem(problem: NameProblem) -> Text {
  reason: Text = match problem {
    :is_command => "Commands can wait until you're in."
    :malformed => "A name is 1 to {max_name_size} letters, digits, - or _."
    :in_use => "Someone here has that name."
  }

  "{reason} What's your name?"
}

pub fn welcome(name: Name) -> Text {
  "Welcome, {name}. Type take for a rope, or help for the commands."
}

pub const goodbye = "Goodbye."

pub const too_far_behind = "You fell too far behind. Goodbye."

// Returns none if the player has gone, or may be partway through a reply.
pub fn of_disconnection(reason: listener.EndReason) -> Text? {
  match reason {
    :full => "The tower is full. Try again later."
    :draining => "The tower is closing. Goodbye."
    :idle => "You've been quiet for a long time. Goodbye."
    :too_long => "That line is too long. Goodbye."
    :stopped(_) | :closed | :aborted => none
  }
}

// ## Commands

pub const help = """
  Commands:
    take [1-6]     take a rope
    earlier, e     ask for your bell to sound one place earlier in the next row
    later, l       ask for it to sound one place later
    hold, h        ask for it to stay where it is
    wait           ask for more time, if you haven't yet asked for this row
    finish         vote to head home, which takes more than half of the ringers
    drop           let go of your rope, and watch
    look           see the ropes and the current row
    music          list the named rows, and how far off each one is
    aim NAME       have the tower steer for one of them, or type aim off
    board [PAGE]   list the completed performances, longest first
    board music    list those with the most named rows first, also by PAGE
    show NUMBER    draw every bell's path through one of them
    help           show this list
    quit           leave the tower
  Beside each row, you see how many fresh rows each of your moves could lead to.
  The tower steers the other bells, and refuses a wish sooner than repeat a row.
  The longer you stay out, the higher you'll rank, and the fewer fresh rows remain.
  At the last chance to get home, call finish, and ask for no move until it's called.
  To rank on board music, collect the named rows in as few rows as you can.
  """

pub const not_a_command = "That isn't a command. Type help for the list."

pub const unclear_aim = "Type aim and a name that music lists, or aim off."

// ## The tower

pub const how_to_ring: Text = """
  For each row, type earlier, hold or later (or e, h or l). Type finish to head home.
  A row is rung once every ringer has asked, or {tower.time_to_ask} after the first of them did.
  Type wait if you need more time.
  """

const who_counts: Text = "Ringers who stay silent for {tower.time_to_answer} aren't counted."

const finish_is_called: Text = "The finish is called, and the bells head for {row.rounds}."

// `own_bell` is the reader's, if they hold a rope.
pub fn of_news(news: News, own_bell: Bell?) -> Text {
  match news {
    :took_rope(name, bell) => "{name} takes rope {bell}."
    :dropped_rope(name, bell) => "{name} lets go of rope {bell}."
    :lost_rope(name, bell) => "{name} has gone quiet, and loses rope {bell}."
    :asked(name, bell, move) => "{name} ({bell}) asks to {of_move(move)}."
    :asked_for_time(name) => "{name} asks for more time. The row waits up to {tower.extra_time}."
    :refused(name, move) => "{name} couldn't {of_move(move)} this time."
    :reached(outlook) => of_outlook(outlook, own_bell)
    :rang_named(named, count) =>
      "That's {named.name}: {count} of the {NamedRow.all.size} named rows."
    :aimed(name, some(aim)) => "{name} aims for {aim.name}."
    :aimed(name, none) => "{name} calls off the aim."
    :lost_aim(aim) => "{aim.name} is out of reach now."
    :wants_finish(name, count) => "{name} wants to finish. {of_count(count, invites_votes: true)}"
    :vote_lapsed(name) => "{name}'s vote to finish has lapsed."
    :finish_called => "\"That's all!\" {finish_is_called}"
    :gave_up => "There's no way home, so the bells stand and the performance is lost.\n"
    :came_home(completed, _) => {
      length = completed.length()
      "{of_row(length, row.rounds, own_bell)}\nHome! That's {length} rows, and never the same one twice.\n"
    }
    :repeated(number, row, first_number) => {
      "{of_row(number, row, own_bell)}\nBoxed in! That was row {first_number} again, so the performance is lost.\n"
    }
  }
}

fn of_count(count: Count, invites_votes: Bool) -> Text {
  invitation = if invites_votes { ": type finish to agree" } else { "" }
  "That's {count.votes} of the {count.needed} ringers needed{invitation}. {who_counts}"
}

table of_move(move: Move) -> Str {
  :earlier => "move earlier"
  :hold    => "hold their place"
  :later   => "move later"
}

fn of_row(number: Int, row: Row, own_bell: Bell?) -> Text {
  bells = row.bells.map(bell => if bell == own_bell { "[{bell}]" } else { " {bell} " })
  "Row {column(number, 3)}  {bells.join("")}".trim_end()
}

// A ringer also sees how many fresh rows each of their moves leads to, or else the directions.
pub fn of_outlook(outlook: Outlook, own_bell: Bell?) -> Text {
  var text = of_row(outlook.number, outlook.row, own_bell)
  if own_bell is some(bell) { text = text.pad_end(30) + advice(outlook, bell) }
  for warning in outlook.warnings {
    text.add("\nWarning: {of_warning(warning)}")
    if warning is :dead_ends(_, _) and own_bell is some(bell) and outlook.safe_row is some(safe) {
      text.add(" To be safe, ask for {outlook.row.move_to(safe, bell).name}.")
    }
  }

  text
}

fn of_warning(warning: Warning) -> Text {
  match warning {
    :few_fresh_rows(count) => "only {count.with_noun("fresh row", "fresh rows")} within reach."
    :boxed_in => "no fresh row is within reach. The next will be a repeat."
    :boxed_in_beside_home => "no fresh row is within reach, but home is. The next row will finish."
    :few_ways_in(count) => "only {count.with_noun("fresh row", "fresh rows")} left next to home."
    :last_chance =>
      "this is the last chance to get home. Call finish now, and ask for no move until it's called."
    :cut_off(false) => "there's no way home by fresh rows. Call finish to start again."
    :cut_off(true) => "there's no way home by fresh rows."
    :dead_ends(1, fresh_count) => "1 of the {fresh_count} fresh rows is a dead end."
    :dead_ends(count, fresh_count) => "{count} of the {fresh_count} fresh rows are dead ends."
  }
}

fn advice(outlook: Outlook, bell: Bell) -> Text {
  if outlook.directions is some(way) {
    goal = way.aim?.name else "home"
    return "{goal} in {way.distance}: ask for {outlook.row.move_to(way.next, bell).name}"
  }

  counts = Move.all.map(move => "{move.name} {outlook.fresh_rows_with(bell, move)}")
  "fresh rows: {counts.join(", ")}"
}

pub fn of_refusal(refusal: Refusal) -> Text {
  match refusal {
    :has_no_rope => "You have no rope. Type take to get one."
    :has_rope(bell) => "You already have rope {bell}. Type drop to let it go."
    :rope_is_held(name) => "{name} has that rope."
    :all_ropes_held => "All six ropes are taken. You can watch until one is free."
    :already_first => "Your bell is already first. It can hold or move later."
    :already_last => "Your bell is already last. It can hold or move earlier."
    :no_hurry => "Nobody has asked yet, so there's no hurry."
    :already_asked => "You've asked already."
    :already_waited => "You've had more time for this row already."
    :cannot_wait => "The row can't wait any longer."
    :not_started => "There's nothing to finish yet. Ring a row first."
    :already_voted(count) =>
      "You've already voted to finish. {of_count(count, invites_votes: false)}"
    :already_called => "That's been called already. Keep ringing."
    :too_late_to_aim => "The finish is called. Keep ringing."
    :no_aim => "There's no aim."
    :already_rung(named) => "{named.name} has been rung already."
    :out_of_reach(named) => "{named.name} is out of reach."
  }
}

pub fn of_ropes(tower: Tower) -> Text {
  ropes = row.rounds.bells.map(bell => "{bell} {tower.ringer_of(bell)?.name else "(free)"}")
  "Ropes: {ropes.join(", ")}"
}

pub fn of_aim(aim: NamedRow) -> Text { "Aim: {aim.name}" }

pub fn of_poll(poll: Poll) -> Text {
  match poll {
    :waiting(voters, count) =>
      "Votes to finish: {voters.join(", ")}. {of_count(count, invites_votes: true)}"
    :called => finish_is_called
  }
}

pub fn of_music(reaches: [(NamedRow, Reach)]) -> Text {
  reaches
    .map(((named, reach)) => "{named.name.pad_end(10)}  {named.row}  {of_reach(reach)}")
    .join("\n")
}

fn of_reach(reach: Reach) -> Text {
  match reach {
    :rung_at(number) => "rung at row {number}"
    :in_reach(distance) => "in {distance}"
    :out_of_reach => "out of reach"
  }
}

// ## The board

pub fn of_board(board: Board, listing: Listing, page: Int) -> Text {
  page_count = board.page_count(listing)
  if page_count == 0 { return of_empty(listing) }

  ranked =
    board.page(listing, page) else return "The board has {page_count.with_noun("page", "pages")}."
  has_music = listing is :by_music
  var text = "Rank  {if has_music { "Music  " } else { "" }}Rows  Number  Date        Ringers\n"
  for line in ranked {
    text.add("{column(line.rank, 4)}  ")
    if has_music {
      text.add("{column(line.entry.completed.named_count(), 5)}  ")
    }

    text.add("{column(line.entry.completed.length(), 4)}  ")
    text.add("{column(line.number, 6)}  {line.entry.date}  {line.entry.band}\n")
  }

  text + "Page {page} of {page_count}. Type show and a number for its diagram."
}

table of_empty(listing: Listing) -> Str {
  :by_length => "The board is empty. Bring a performance home to be the first."
  :by_music  => "No performance on the board has a named row."
}

fn column(number: Int, width: Size) -> Text { "{number}".pad_start(width) }

pub fn of_entry(board: Board, number: Int) -> Text {
  entry = board.entry(number) else return "Number {number} isn't on the board."
  "Number {number}: {summary(entry)}, on {entry.date}\n{diagram.draw(entry.completed)}"
}

pub const saving_is_delayed: Text =
  "The board can't be written just now. The tower will keep trying."

pub const will_not_be_saved = "The board can't be written, so that performance won't be on it."

pub fn of_saved(entry: Entry, number: Int) -> Text {
  "On the board: {summary(entry)}. Type show {number} for the diagram."
}

fn summary(entry: Entry) -> Text { "{entry.completed.length()} rows by {entry.band}" }
