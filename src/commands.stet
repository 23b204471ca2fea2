// What a player can type.
import ./board { Listing }
import ./row { Bell, Move, NamedRow }

pub type Command =
  | act(Action)
  | unclear_aim
  | look
  | music
  | board(listing: Listing, page: Int)
  | show(number: Int)
  | help
  | quit

// A command that changes the tower.
pub type Action = take_rope(Bell?) | drop_rope | ask(Move) | wait | finish | aim(NamedRow?)

pub fn parse(line: Str) -> Command? {
  lower = line.lower_ascii()
  match lower.words().list() {
    ["take"] => :act(:take_rope(none))
    ["take", bell] => :act(:take_rope(try Bell.of(try bell.parse_digits(10))))
    ["drop"] => :act(:drop_rope)
    ["earlier"] | ["e"] => :act(:ask(:earlier))
    ["later"] | ["l"] => :act(:ask(:later))
    ["hold"] | ["h"] => :act(:ask(:hold))
    ["wait"] => :act(:wait)
    ["finish"] => :act(:finish)
    ["aim", "off"] => :act(:aim(none))
    ["aim", name] if NamedRow.from_name(name) is some(named) => :act(:aim(named))
    ["aim", ..] => :unclear_aim
    ["look"] => :look
    ["music"] => :music
    ["board", "music"] => :board(:by_music, 1)
    ["board", "music", page] => :board(:by_music, try page.to_int())
    ["board"] => :board(:by_length, 1)
    ["board", page] => :board(:by_length, try page.to_int())
    ["show", number] => :show(try number.to_int())
    ["help"] | ["?"] => :help
    ["quit"] => :quit
    else => none
  }
}

// This includes a command that only lacks its number, such as show.
pub fn is_command(line: Str) -> Bool { parse(line) is not none or parse("{line} 1") is not none }

expect parse("  HELP ") == :help
expect parse("take 6") == :act(:take_rope(6))
expect parse("Aim OFF") == :act(:aim(none))
expect parse(each("aim", "aim rounds", "aim queens kings", "aim off now")) == :unclear_aim
expect parse(each("", "dance", "quit now", "take 0", "take 7", "take 257", "take -1")) is none
