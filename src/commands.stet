// What a player can type.

pub type Command = help | quit

pub const help = """
  Commands:
    help           show this list
    quit           leave the tower
  """

pub fn parse(line: Str) -> Command? {
  lower = line.lower_ascii()
  match lower.words().list() {
    ["help"] | ["?"] => :help
    ["quit"] => :quit
    else => none
  }
}

expect parse("  HELP ") == :help
expect parse(each("", "dance", "quit now")) is none
