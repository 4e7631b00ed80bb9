// Knows a key and its sign, as in workers=6 and "threads": 6.
import ./quotes { quote_at }
import ./words { Word, gap_before, is_one_of }

// A colon after a bare word is prose, as in "error: 4417 failed".
pub fn is_sign(byte: u8, follows_quote: Bool) -> Bool {
  byte == '=' or (follows_quote and byte == ':')
}

// Any text in quotes can be a key, except what only lies between two strings, as the first colon of
// "msg":": 7 failed" does.
pub fn can_be_quoted_key(text: [u8]) -> Bool { text.trim() is not [':' | ','] }

// True if a quoted key and its sign come right before this offset. `Syntax.key_before` looks for
// the same among a line's tokens, but this decides where words end, so it has only bytes to go by.
pub fn follows_quoted_key(text: [u8], value: Size) -> Bool {
  require value < text.size
  claim if result { follows_quote_and_sign(text, value) }

  sign = text[..value].find_last_where(byte => not byte.is_space()) else return false
  if not is_sign(text[sign], follows_quote: true) { return false }
  close = text[..sign].find_last_where(byte => not byte.is_space()) else return false
  quote = quote_at(text, close) else return false
  for open in reverse 0..close {
    if quote_at(text, open) == quote {
      return can_be_quoted_key(text[open + 1..close].trim_end_chars("\\"))
    }
  }

  false
}

pub spec fn follows_quote_and_sign(text: [u8], open: Int) -> Bool {
  open < text.size and any sign in 0..open, quote in 0..sign {
    text[quote] is '"' | '\''
      and text[sign] is ':' | '='
      and every at in quote + 1..open { at == sign or text[at].is_space() }
  }
}

const closers = ascii_set("\"'\\")

// If the gap after a word makes it a key, this is the rest of the gap, from where its value starts.
// Unlike a field, this needs no opening quote and takes == too, since the word is about what
// follows it either way.
pub fn after_sign(gap: [u8]) -> [u8]? {
  quote_end = gap.skip(0, closers)
  rest = gap[quote_end..].trim_start()
  is_key = is_sign(try rest.first(), follows_quote: quote_end > 0)
  if is_key { rest[1..].trim_start() } else { none }
}

// A quoted key may have several words, as "request id" does.
pub type Extent = whole_key | end_of_key

// How much of a key this word would be if = came next. SQL's IN stands where that sign would, so
// there's none to look for.
pub fn extent_without_sign(text: [u8], line: [Word], last: Int) -> Extent? {
  closer = gap_before(text, line, last + 1).trim()
  if closer.is_empty() or line[last].is_alone_in_quotes(text) { return :whole_key }
  if quotes.is_mark(closer[closer.size - 1]) { :end_of_key } else { none }
}

// True for the keys under which an object or a path gives its own IDs.
pub fn is_own_id(key: [u8]) -> Bool { is_one_of(key, ["id", "ids"]) }

// These keys say only that their numbers are some IDs.
pub fn is_any_id(key: [u8]) -> Bool { is_own_id(key) or is_one_of(key, ["ref"]) }
