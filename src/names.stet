pub const max_name_size = 16

// Everyone sees a name, so it can't hold anything that could pass for the server's own words, or
// control a terminal.
pub type Name = Text
  where 1 <= it.size <= max_name_size
    and it.bytes.all(byte => byte.is_letter() or byte.is_digit() or byte is '-' | '_')

expect Name.of("Mary-Jane_2") is not none
expect Name.of(each("", "two words", "a\rb", "seventeen-letters")) is none
