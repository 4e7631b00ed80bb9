// Cuts plain text into words. Only a whole word is ever looked up, so this is what keeps the digits
// of 3.14, 2027-01-06 or job-4417 from being taken for an ID.
import ./json_lists

pub data Word { start: Size, end: Size }

pub fn Word.in_text(self, text: [u8]) -> [u8] { text[@start..@end] }

// A stretch of a line's text that needn't be a word.
pub data Span { start: Size, end: Size }

const quote_bytes = ascii_set("\"'`\\")

// Takes in the quotes around a stretch that's alone in them, and any backslashes that escape them.
pub fn Span.with_quotes(self, text: [u8]) -> Span {
  start = text[..@start].trim_end_chars(quote_bytes).size
  quote = text[start..@start]
  if text[@end..].starts_with(quote) { Span { start, end: @end + quote.size } } else { self }
}

pub fn Word.with_quotes(self, text: [u8]) -> Span {
  Span { start: @start, end: @end }.with_quotes(text)
}

pub fn Word.is_alone_in_quotes(self, text: [u8]) -> Bool { @with_quotes(text).start < @start }

// What lies between a word and the one before it. `index` may be one past the last word.
pub fn gap_before(text: [u8], line: [Word], index: Int) -> [u8] {
  from text

  start = if index > 0 { line[index - 1].end } else { 0 }
  end = if index < line.size { line[index].start } else { text.size }
  text[start..end]
}

// Capitals make no difference.
pub fn is_one_of(word: [u8], choices: [Str]) -> Bool {
  choices.any(choice => word.equals_no_case_ascii(choice))
}

fn is_digit_at(text: [u8], at: Int) -> Bool { text.get(at) is some('0'..='9') }

fn is_word_byte_at(text: [u8], at: Int) -> Bool {
  text.get(at) is some('0'..='9' | 'a'..='z' | 'A'..='Z' | '_' | 128..=255)
}

// Punctuation is part of a word where it holds one together.
fn is_in_word(text: [u8], list_commas: Set<Int>, at: Size) -> Bool {
  is_inner = is_word_byte_at(text, at - 1) and is_word_byte_at(text, at + 1)
  match text[at] {
    '.' | '-' | '+' => is_inner or is_digit_at(text, at + 1)  // v1.2, 1e+5, .5 and -3
    '@' | '~' => is_inner
    ':' => is_inner and is_digit_at(text, at - 1)  // 12:30, but not job:4417
    ',' => is_digit_at(text, at - 1) and is_digit_at(text, at + 1) and not list_commas.has(at)
    '/' | '\'' => is_digit_at(text, at - 1) and is_digit_at(text, at + 1)
    else => is_word_byte_at(text, at)
  }
}

spec fn has_digit(text: [u8], at: Int) -> Bool { 0 <= at < text.size and '0' <= text[at] <= '9' }

pub spec fn has_name_byte(text: [u8], at: Int) -> Bool {
  0 <= at < text.size
    and (has_digit(text, at)
      or 'a' <= text[at] <= 'z'
      or 'A' <= text[at] <= 'Z'
      or text[at] == '_'
      or text[at] >= 128)
}

// True if the digit at `edge` is joined to more on one side, which `step` gives as 1 or -1.
spec fn runs_on(text: [u8], edge: Int, step: Int) -> Bool {
  next = edge + step
  if not has_digit(text, edge) or not 0 <= next < text.size { return false }
  has_name_byte(text, next)
    or (text[next] is '.' | '-' and has_name_byte(text, next + step))
    or (text[next] is '/' | ':' and has_digit(text, next + step))
    or (text[next] == ','
      and has_digit(text, next + step)
      and not json_lists.parts_items(text, next))
}

// The word doesn't end in punctuation, or begin or end with digits that it has cut from something
// longer.
pub spec fn is_whole(text: [u8], word: Word) -> Bool {
  word.start < word.end <= text.size
    and has_name_byte(text, word.end - 1)
    and not runs_on(text, word.start, -1)
    and not runs_on(text, word.end - 1, 1)
}

pub spec fn are_within(text: [u8], line: [Word]) -> Bool {
  every word in line { word.start < word.end <= text.size }
}

pub spec fn are_in_order(line: [Word]) -> Bool {
  every at in 0..line.size, later in at + 1..line.size { line[at].end < line[later].start }
}

pub fn split(text: [u8]) -> List<Word> {
  claim every word in result { is_whole(text, word) }
  claim are_in_order(result)

  list_commas = json_lists.commas(text)
  var found = List<Word>(), start = 0
  for at in 0..text.size {
    invariant start == 0 or not is_in_word(text, list_commas, start - 1)
    invariant every inside in start..at { is_in_word(text, list_commas, inside) }
    invariant start <= at and are_in_order(found) and every word in found { word.end < start }

    if is_in_word(text, list_commas, at) { continue }
    if start < at { found.push(Word { start, end: at }) }
    start = at + 1
  }

  if start < text.size { found.push(Word { start, end: text.size }) }
  found
}
