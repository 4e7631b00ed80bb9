// Finds the labels in a line, and the words that they apply to.
//
// A known label is a table's, or a word such as "port" that labels.stet lists. A foreign one is a
// name such as order_id, which rules out its number though nobody has listed it. A label is said to
// be at its last word.
import ./addresses { is_first_ipv6_group }
import ./fields { Field }
import ./glue { is_glue_after, is_glued_to_previous }
import ./labels { Label }
import ./lines { Line }
import ./sql_lists { SqlList }
import ./tables { Tables }
import ./words { Word }

// `id_labels` has the label that an object's id stands for, by that word's position. In
// "user":{"a":1,"id":7}, it's user id.
pub type Labelling {
  pub readonly line: Line,
  pub readonly fields: List<Field>,
  field_ends: List<FieldEnd>,
  id_labels: Map<Int, Label> = Map(),
  pub readonly in_lists: List<InList> = [],
}
  claim @field_ends.size == @line.words.size

// `key_of` is the position of the field whose key the word ends. Most words of a structured log end
// a key or a value, so a map of them would be slower than this list.
type FieldEnd { key_of: Size? = none, ends_value: Bool = false }

// `label` is the one that ends at the subject, if any does.
pub data InList { subject: Int, label: Label?, items: List<Int> } where items.size > 0

pub fn Labelling.new(tables: Tables, text: [u8], all_words: [Word]) -> Labelling {
  from text, all_words
  claim result.line.text == text and result.line.words == all_words

  var labelling = Labelling {
    line: Line(tables.labels, text, all_words),
    fields: fields.find(text, all_words),
    field_ends: List.filled(all_words.size, FieldEnd {}),
  }

  for position in 0..labelling.fields.size { labelling.add_field(position, tables) }
  for list in take sql_lists.find(text, all_words) { labelling.add_in_list(list, tables) }

  labelling
}

fn Labelling.add_field(edit self, position: Size, tables: Tables) {
  field = @fields[position]
  if field.key_words.last() is some(index) { @field_ends[index].key_of = position }
  if field.last_value_word is some(index) { @field_ends[index].ends_value = true }
  if field.id_keys.is_empty() { return }
  label = @table_label_of_key_alone(field, tables) else return
  for index in field.id_keys {
    @id_labels[index] = label.with_id_word(labels.lower_case(@line.spelling(index)))
  }
}

fn Labelling.add_in_list(edit self, take list: SqlList, tables: Tables) {
  label = @known_or_foreign_label_at(list.subject, tables)
  if label?.meaning is some(:id_in(_)) and @line.is_in_path(list.subject) { return }
  @in_lists.push(InList { subject: list.subject, label, items: list.items })
}

// The first IN list that doesn't end before this word. Lists are in order, and never overlap.
pub fn Labelling.in_list_from(self, index: Int) -> read InList? {
  @in_lists.get(@in_lists.partition_point(list => list.items[list.items.size - 1] < index))
}

// The label that applies to this word itself, because it's right before the word or before the IN
// of its list. Carrying a label from one item to the next is left to lists.stet.
pub fn Labelling.own_label(self, index: Int, tables: Tables) -> Label? {
  if @in_list_from(index) is some(list)
      and list.items[0] <= index
      and list.label?.meaning is some(:id_in(_)) {
    return list.label
  }

  if not is_glued_to_previous(@line, index) or is_first_ipv6_group(@line, index) { return none }
  @known_or_foreign_label_at(index - 1, tables)
}

fn Labelling.known_or_foreign_label_at(self, last: Int, tables: Tables) -> Label? {
  @known_label_at(last, tables) else labels.foreign(@line.name_parts(last))
}

// This is the longest label that's spelled here, unless the line's fields say otherwise.
pub fn Labelling.known_label_at(self, last: Int, tables: Tables) -> Label? {
  if @id_labels.get(last) is some(label) { return label }
  longest = try longest_spelled_label(@line, 0, last, tables)

  // In app=service account_id=902, the service is the app's.
  for first in reverse max(last + 2 - longest.part_count, 1)..last + 1 {
    if @field_ends[first - 1].ends_value
        and longest.part_count > @line.name_parts(last).size
        and @has_table_key_within(first, last, tables) {
      return longest_spelled_label(@line, first, last, tables)
    }
  }

  longest
}

// True if these words hold a whole key that's a table's label by itself.
fn Labelling.has_table_key_within(self, first: Int, last: Int, tables: Tables) -> Bool {
  @field_ends[first..last + 1].any(end => {
    field = @fields[end.key_of else return false]
    field.key_words[0] >= first and @table_label_of_key_alone(field, tables) is not none
  })
}

// This may take in words before the key, as the label of "service account=902" does.
pub fn Labelling.label_of_key_in_context(self, field: Field, tables: Tables) -> Label? {
  @known_label_at(try glued_key_end(@line, field), tables)
}

// The table's label that a key is by itself, whatever comes before it.
fn Labelling.table_label_of_key_alone(self, field: Field, tables: Tables) -> Label? {
  last = try glued_key_end(@line, field)
  label = try longest_spelled_label(@line, field.key_words[0], last, tables)
  if label.meaning is :id_in(_) { label } else { none }
}

// The key's last word, unless more than glue parts it from the value, as in "user%": 7.
fn glued_key_end(line: Line, field: Field) -> Size? {
  last = try field.key_words.last()
  gap = line.text[line.words[last].end..field.value_start]
  if is_glue_after(line, last, gap) { last } else { none }
}

// Goes by the words alone. The label ends at `last`, and takes in no word before `earliest`.
fn longest_spelled_label(line: Line, earliest: Int, last: Int, tables: Tables) -> Label? {
  var parts = line.name_parts(last), first = last
  while first > earliest
      and parts.size < tables.labels.reach()
      and is_glued_to_previous(line, first) {
    first -= 1
    parts = line.name_parts(first) + parts
  }

  tables.labels.ending(parts)
}
