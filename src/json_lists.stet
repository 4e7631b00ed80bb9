// Finds the commas that part the items of a list such as "job_ids":[4417,4418]. They decide where
// words end, so this works on the line's bytes, before there are any words or fields.
import ./keys { follows_quote_and_sign }
import ./quotes { Quote, quote_at }

// True if there's a comma at this offset, outside any string, in a flat list after a quoted key.
pub spec fn parts_items(text: [u8], at: Int) -> Bool {
  opaque
  any open in 0..at, close in at + 1..text.size {
    text[at] == ','
      and string_at(text, open, at) is none
      and follows_quote_and_sign(text, open)
      and is_flat_list(text, open, close)
  }
}

spec fn is_flat_list(text: [u8], open: Int, close: Int) -> Bool {
  0 <= open < close < text.size
    and text[open] == '['
    and text[close] == ']'
    and string_at(text, open, close) is none
    and every at in open + 1..close {
      string_at(text, open, at) is not none or text[at] is not '[' | ']' | '{' | '('
    }
}

// The quote of the string that's still open just before `at`, in the list that starts at `open`.
spec fn string_at(text: [u8], open: Int, at: Int) -> Quote? {
  decreases max(at, 0)

  if not 0 <= open < at - 1 < text.size or text.size > 1 << 48 { return none }
  before = string_at(text, open, at - 1)
  quote = quote_at(text, at - 1)
  if before is none { quote } else if quote == before { none } else { before }
}

pub fn commas(text: [u8]) -> Set<Int> {
  claim every at in result { parts_items(text, at) }

  var found = Set<Int>()
  if not text.has('[') { return found }
  for open, byte in text {
    if byte == '[' and keys.follows_quoted_key(text, open) {
      found.extend(commas_of_list(text, open))
    }
  }

  found
}

// A list that isn't flat, or is never closed, has none.
fn commas_of_list(text: [u8], open: Size) -> List<Int> {
  proved require open < text.size and text[open] == '[' and follows_quote_and_sign(text, open)
  claim every comma in result { parts_items(text, comma) }

  var found = List<Int>(), string: Quote? = none
  for at in open + 1..text.size {
    invariant string == string_at(text, open, at)
    invariant every comma in found {
      open < comma < at and text[comma] == ',' and string_at(text, open, comma) is none
    }

    invariant every done in open + 1..at {
      string_at(text, open, done) is not none or text[done] is not '[' | ']' | '{' | '('
    }

    if string is not none {
      if quote_at(text, at) == string { string = none }
      continue
    }

    match text[at] {
      ']' => return found
      '[' | '{' | '(' => break
      ',' => found.push(at)
      else => string = quote_at(text, at)
    }
  }

  []
}
