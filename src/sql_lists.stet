// Finds the lists of SQL's IN and NOT IN, as in owner_id IN (902, '31').
import ./words { Word, gap_before, is_one_of }

// These are positions among the line's words. `subject` is the word before IN or NOT IN.
pub data SqlList { subject: Int, items: List<Int> }

pub fn find(text: [u8], line: [Word]) -> List<SqlList> {
  var found = List<SqlList>()
  for index in 1..line.size {
    if not is_one_of(line[index].in_text(text), ["in"]) { continue }
    subject = subject_before(text, line, index) else continue
    items = items_after(text, line, index) else continue
    found.push(SqlList { subject, items })
  }

  found
}

const name_closers = ascii_set(" \t\"'`]\\")

fn subject_before(text: [u8], line: [Word], keyword: Int) -> Int? {
  is_negated = is_one_of(line[keyword - 1].in_text(text), ["not"])
    and gap_before(text, line, keyword).trim().is_empty()
  operator = if is_negated { keyword - 1 } else { keyword }
  is_joined = operator > 0 and gap_before(text, line, operator).all(byte => name_closers.has(byte))
  if is_joined { operator - 1 } else { none }
}

// Returns none unless round brackets follow, and hold only single words with commas between them.
fn items_after(text: [u8], line: [Word], keyword: Int) -> List<Int>? {
  var items = List<Int>(), done = line[keyword].end
  for index in keyword + 1..line.size {
    item = line[index].with_quotes(text)
    lead = try text.slice(done, item.start)
    if lead.trim() != (if items.is_empty() { "(" } else { "," }).bytes { return none }
    items.push(index)
    done = item.end
    if text[done..].trim_start().starts_with(")") { return items }
  }

  none
}
