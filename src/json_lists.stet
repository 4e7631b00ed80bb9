// Finds the commas that part the items of a list such as "job_ids":[4417,4418]. They decide where
// words end, so this works on the line's bytes, before there are any words or fields.

// `depth` is how many strings a quote is inside.
type Quote { mark: u8, depth: Int }

// Each level of escaping doubles the backslashes and adds one. The quote that closes "C:\\" has
// two, and isn't escaped.
pub fn quote_depth(backslashes: Int) -> Int { (backslashes + 1).trailing_zeros() }

fn quote_at(text: [u8], at: Size) -> Quote? {
  require at < text.size
  claim never panics
  claim terminates

  mark = text[at]
  if mark is not '"' | '\'' { return none }
  if text.slice(at - 1, at + 2) is some(['0'..='9', '\'', '0'..='9']) { return none }  // 1'902
  Quote { mark, depth: quote_depth(at - text[..at].trim_end_chars("\\").size) }
}

// True if there's a comma at this offset, outside any string, in a flat list after a quoted key.
pub spec fn parts_items(text: [u8], at: Int) -> Bool {
  opaque
  any open in 0..at, close in at + 1..text.size {
    text[at] == ','
      and string_at(text, open, at) is none
      and follows_quote_and_sign(text, open)
      and is_flat_list(text, open, close)
  }
}

spec fn follows_quote_and_sign(text: [u8], open: Int) -> Bool {
  open < text.size and any sign in 0..open, quote in 0..sign {
    text[quote] is '"' | '\''
      and text[sign] is ':' | '='
      and every at in quote + 1..open { at == sign or text[at].is_space() }
  }
}

spec fn is_flat_list(text: [u8], open: Int, close: Int) -> Bool {
  0 <= open < close < text.size
    and text[open] == '['
    and text[close] == ']'
    and string_at(text, open, close) is none
    and every at in open + 1..close {
      string_at(text, open, at) is not none or text[at] is not '[' | ']' | '{' | '('
    }
}

// The quote of the string that's still open just before `at`, in the list that starts at `open`.
spec fn string_at(text: [u8], open: Int, at: Int) -> Quote? {
  decreases max(at, 0)

  if not 0 <= open < at - 1 < text.size or text.size > 1 << 48 { return none }
  before = string_at(text, open, at - 1)
  quote = quote_at(text, at - 1)
  if before is none { quote } else if quote == before { none } else { before }
}

pub fn commas(text: [u8]) -> Set<Int> {
  claim every at in result { parts_items(text, at) }

  var found = Set<Int>()
  if not text.has('[') { return found }
  for open, byte in text {
    if byte == '[' and follows_quoted_key(text, open) { found.extend(commas_of_list(text, open)) }
  }

  found
}

fn follows_quoted_key(text: [u8], open: Size) -> Bool {
  require open < text.size
  claim if result { follows_quote_and_sign(text, open) }

  sign = text[..open].find_last_where(byte => not byte.is_space()) else return false
  if text[sign] is not ':' | '=' { return false }
  key_end = text[..sign].find_last_where(byte => not byte.is_space()) else return false
  quote = quote_at(text, key_end) else return false
  for at in reverse 0..key_end {
    // In "msg":":[6,12]", this is only what lies between two strings.
    if quote_at(text, at) == quote {
      return text[at + 1..key_end].trim_end_chars("\\").trim() is not [':' | ',']
    }
  }

  false
}

// A list that isn't flat, or is never closed, has none.
fn commas_of_list(text: [u8], open: Size) -> List<Int> {
  proved require open < text.size and text[open] == '[' and follows_quote_and_sign(text, open)
  claim every comma in result { parts_items(text, comma) }

  var found = List<Int>(), string: Quote? = none
  for at in open + 1..text.size {
    invariant string == string_at(text, open, at)
    invariant every comma in found {
      open < comma < at and text[comma] == ',' and string_at(text, open, comma) is none
    }

    invariant every done in open + 1..at {
      string_at(text, open, done) is not none or text[done] is not '[' | ']' | '{' | '('
    }

    if string is not none {
      if quote_at(text, at) == string { string = none }
      continue
    }

    match text[at] {
      ']' => return found
      '[' | '{' | '(' => break
      ',' => found.push(at)
      else => string = quote_at(text, at)
    }
  }

  []
}
