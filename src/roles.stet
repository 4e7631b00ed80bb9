// What a field's key, or the word before IN, says of its numbers.
import ./dates { Verdict }
import ./fields { Field }
import ./keys { is_any_id }
import ./labelling { InList, Labelling }
import ./labels { Meaning }
import ./lines { Line }
import ./lists { OpenList }
import ./numbers { is_integer }
import ./tables { Tables }

pub type Role =
  | prose           // It's no field's number.
  | any_id          // Its key is id, ids or ref.
  | value(Meaning)  // Its key says what it is. That's no ID unless the key is a table's label.
  | count           // It's the one number after a plural, as in users=17.

// Returns none if the role leaves that open.
pub fn Role.meaning(self) -> Meaning? {
  match self {
    :prose | :any_id => none
    :value(meaning) => meaning
    :count => :not_an_id
  }
}

pub fn find(labelling: Labelling, verdicts: [Verdict], tables: Tables) -> List<Role> {
  claim result.size == labelling.line.words.size

  line = labelling.line

  // No list goes on to a date, or to the next field's key, as in "users=17, 404=3".
  var ends_list = verdicts.map(verdict => verdict is :date)
  for field in labelling.fields {
    for index in field.key_words { ends_list[index] = true }
  }

  var found = List.filled(line.words.size, Role.prose)
  for list in labelling.in_lists {
    if not rules_out_items(line, list) { continue }
    for item in list.items {
      if is_integer(line.spelling(item)) { found[item] = :value(:not_an_id) }
    }
  }

  // Where one field is inside another's list, the inner one decides.
  for field in labelling.fields {
    if field.numbers.is_empty() { continue }
    role = role_of_numbers(labelling, field, ends_list, tables)
    for index in field.numbers { found[index] = role }
  }

  found
}

// The word before IN rules out its list's numbers just as it would rule out one after =.
fn rules_out_items(line: Line, list: InList) -> Bool {
  if list.label is some(label) { return label.meaning is :not_an_id }
  extent = keys.extent_without_sign(line.text, line.words, list.subject) else return false
  extent is :end_of_key or not is_any_id(line.spelling(list.subject))
}

fn role_of_numbers(labelling: Labelling, field: Field, ends_list: [Bool], tables: Tables) -> Role {
  if labelling.label_of_key_in_context(field, tables) is some(label) {
    list = OpenList { label, last_item: field.numbers[0] }
    is_count = label.is_plural
      and not label.has_id_word
      and not field.is_list
      and not list.goes_on(labelling.line, ends_list, tables)
    if is_count { return :count }
    if label.meaning is :id_in(_) { return :value(label.meaning) }
  }

  if is_any_id(field.key) { :any_id } else { :value(:not_an_id) }
}
