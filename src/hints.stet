// Finds the labels that are only near a number, which settle it if nothing else does.
import ./glue { is_glued_to_previous }
import ./keys { after_sign }
import ./labelling { Labelling }
import ./labels { Label }
import ./lines { Line }
import ./numbers { is_number }
import ./roles { Role }
import ./tables { Tables }

// A label that's near the word, and has no ID of its own, as in "the account that failed was 902".
// Its nearness goes from 1, at the greatest distance, up to `reach`.
pub data Hint { table_index: Size, nearness: Size }

const reach = 4

pub fn around(index: Int, labelling: Labelling, roles: [Role], tables: Tables) -> List<Hint> {
  line = labelling.line
  var found = List<Hint>()
  for at in max(index - reach, 0)..min(index + reach + 1, line.words.size) {
    if at == index or is_key_of_other_value(line, at, index) { continue }
    label = labelling.known_label_at(at, tables) else continue
    :id_in(table_index) = label.meaning else continue
    if is_spoken_for(at, label, labelling, roles, tables) { continue }
    found.push(Hint { table_index, nearness: reach + 1 - (at - index).abs() })
  }

  found
}

// A key only speaks for the words in the object or list that it opens, as in "user": {"ref": 7}.
fn is_key_of_other_value(line: Line, key: Int, index: Int) -> Bool {
  value = after_sign(line.gap_before(key + 1)) else return false
  if index < key or value is not ['{' | '[', ..] { return true }
  var depth = 0
  for byte in line.text[line.words[key].end..line.words[index].start] {
    if byte is '{' | '[' { depth += 1 }
    if byte is '}' | ']' {
      depth -= 1
      if depth == 0 { return true }
    }
  }

  false
}

// True if the label that ends at this word is about something else: a path, its own list, a count
// before it, its own ID, or a longer label that it's the start of.
fn is_spoken_for(
  last: Int,
  label: Label,
  labelling: Labelling,
  roles: [Role],
  tables: Tables,
) -> Bool {
  line = labelling.line
  if line.is_in_path(last) { return true }
  if labelling.in_list_from(last) is some(list)
      and list.subject == last
      and list.items.any(item => line.may_be_id(item, tables)) {
    return true
  }

  // The 6 of "workers=6 users" belongs to its key, so it counts no users.
  follows_number = last > 0
    and is_number(line.spelling(last - 1))
    and roles[last - 1].meaning() is not some(:not_an_id)
  if label.is_plural and follows_number { return true }
  next = last + 1
  if next == line.words.size or not is_glued_to_previous(line, next) { return false }
  line.may_be_id(next, tables)
    or (labelling.known_label_at(next, tables) is some(longer)
      and longer.part_count > line.name_parts(next).size)
}
