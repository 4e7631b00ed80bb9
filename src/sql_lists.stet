// Finds the lists of SQL's IN and NOT IN, as in owner_id IN (902, '31').
import ./words { Word, gap_before }

// These are positions among the line's words. `subject` is the word before IN or NOT IN. There's
// at least one item, and no other word comes between two.
pub data SqlList { subject: Int, items: List<Int> }

// If "IN (" or "NOT IN (" starts at this word, this is the position of its IN.
pub fn operator_end(text: [u8], line: [Word], first: Int) -> Int? {
  is_negated = first < line.size and line[first].in_text(text).equals_no_case_ascii("not")
  last = if is_negated { first + 1 } else { first }
  is_operator = last < line.size
    and line[last].in_text(text).equals_no_case_ascii("in")
    and gap_before(text, line, last + 1).trim_start().starts_with("(")
  if is_operator { last } else { none }
}

const name_closers = ascii_set(" \t\"'`]\\")

pub fn find(text: [u8], line: [Word]) -> List<SqlList> {
  var found = List<SqlList>(), latest_end: Int? = none
  if not text.has('(') { return found }
  for first in 0..line.size {
    last = operator_end(text, line, first) else continue
    if last == latest_end { continue }  // This IN was read with its NOT.

    // A subject decides what its items are, so only spaces may part NOT from IN here. A quoted name
    // before the operator only loses its quotes, and sql_names doesn't ask for as much.
    if last > first and not gap_before(text, line, last).trim().is_empty() { continue }
    latest_end = last
    if first == 0 or not gap_before(text, line, first).all(byte => name_closers.has(byte)) {
      continue
    }

    items = items_after(text, line, last) else continue
    found.push(SqlList { subject: first - 1, items })
  }

  found
}

// Returns none unless round brackets follow, and hold only single words with commas between them.
fn items_after(text: [u8], line: [Word], keyword: Int) -> List<Int>? {
  var items = List<Int>(), done = line[keyword].end
  for index in keyword + 1..line.size {
    item = line[index].with_quotes(text)
    lead = try text.slice(done, item.start)
    if lead.trim() != (if items.is_empty() { "(" } else { "," }).bytes { return none }
    items.push(index)
    done = item.end
    if text[done..].trim_start().starts_with(")") { return items }
  }

  none
}
