// The quotes around a key or a string, which may be escaped if that's inside another string.

// `depth` is how many strings a quote is inside.
pub data Quote { mark: u8, depth: Int }

pub fn is_mark(byte: u8) -> Bool { byte is '"' | '\'' }

// Each level of escaping doubles the backslashes and adds one. The quote that closes "C:\\" has
// two, and isn't escaped.
pub fn Quote.new(mark: u8, backslashes: Int) -> Quote {
  Quote { mark, depth: (backslashes + 1).trailing_zeros() }
}

// This is for code that runs before the line has any words, so it has to pass over the apostrophe
// of 1'902 itself.
pub fn quote_at(text: [u8], at: Size) -> Quote? {
  require at < text.size
  claim never panics
  claim terminates

  if not is_mark(text[at]) { return none }
  if text.slice(at - 1, at + 2) is some(['0'..='9', '\'', '0'..='9']) { return none }
  Quote(text[at], at - text[..at].trim_end_chars("\\").size)
}
