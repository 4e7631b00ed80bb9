// Finds SQL's quoted names before = or IN, as in "users"."id" = 902 and [dbo].[jobs].[id] IN (7).
import ./escapes
import ./numbers { is_number }
import ./sql_lists
import ./words { Span, Word, gap_before }

// The sets have positions among the line's words. A word that's `joined` would be one with the word
// before it if the quotes weren't there.
pub data Names { quotes: List<Span> = [], joined: Set<Int> = Set(), last_words: Set<Int> = Set() }

// What stands between two of a name's dots. Only a part in quotes may have several words.
type Part { first: Int, last: Int, opener: [u8], closer: [u8] }

const closer_bytes = ascii_set("\"`]\\")

pub fn find(text: [u8], line: [Word]) -> Names {
  var found = Names {}
  if text.find_in(closer_bytes) is none { return found }
  for last in 0..line.size {
    gap = gap_before(text, line, last + 1)
    closer = gap[..gap.skip(0, closer_bytes)]

    // Most words have neither a quote after them nor a dot before.
    start = line[last].start
    if closer.is_empty() and not text[max(start - 1, 0)..start + 1].has('.') { continue }
    rest = gap[closer.size..].trim_start()
    is_before_in = rest.is_empty() and sql_lists.operator_end(text, line, last + 1) is not none
    if not rest.starts_with("=") and not is_before_in { continue }
    parts = parts_ending_at(text, line, last, closer)
    if not is_quoted_name(parts) { continue }
    found.last_words.add(last)
    for index, part in parts {
      (from, to) = (line[part.first].start, line[part.last].end)
      found.quotes.push(Span { start: from - part.opener.size, end: from })
      found.quotes.push(Span { start: to, end: to + part.closer.size })
      if index + 1 < parts.size { found.joined.add(part.first) }
    }
  }

  found
}

// With no dot, one word in double quotes is already a field's key, and several may be any text.
fn is_quoted_name(parts: [Part]) -> Bool {
  if parts is [only] {
    return only.first == only.last and only.closer is ['`' | ']']
  }

  parts.size > 1
}

// The parts come last first.
fn parts_ending_at(text: [u8], line: [Word], last: Int, closer: [u8]) -> List<Part> {
  from text, closer

  var parts = List<Part>(), next = part_ending_at(text, line, last, closer)
  while next is some(part) {
    parts.push(part)
    if part.first == 0 { break }

    // A dot before a digit is part of the word, as in "db".2027_logs.
    start = line[part.first].start - part.opener.size
    dot = if text[start] == '.' { start } else { start - 1 }
    if text[dot] != '.' { break }
    next = part_ending_at(text, line, part.first - 1, text[line[part.first - 1].end..dot])
  }

  parts
}

fn part_ending_at(text: [u8], line: [Word], last: Int, closer: [u8]) -> Part? {
  from closer

  opener = try opener_of(closer)
  var first = last
  while not opener.is_empty() and first > 0 and gap_before(text, line, first) == " ".bytes {
    first -= 1
  }

  before = try text[..line[first].start].strip_suffix(opener)
  if opener is ['['] and takes_subscript(before) { return none }
  if [first, last].any(index => is_number(line[index].in_text(text))) { return none }
  Part { first, last, opener, closer }
}

fn opener_of(closer: [u8]) -> [u8]? {
  if closer is [']'] { return "[".bytes }
  if closer is [] | ['`'] or closer.trim_start_chars("\\") is ['"'] { closer } else { none }
}

// True if a square bracket after this text is like those of job[id] and rows[0][id].
fn takes_subscript(before: [u8]) -> Bool {
  before is [.., ']' | ')' | '0'..='9' | 'a'..='z' | 'A'..='Z' | '_' | 128..=255]
    and not escapes.is_letter_at(before, before.size - 1)
}
