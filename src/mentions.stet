// Picks out the words of a line that may be IDs, and reads the labels around them.
import ./addresses { is_first_ipv6_group, is_part_of_address }
import ./dates { Verdict }
import ./fields { Field }
import ./glue { is_glue_after, is_glued_to_previous }
import ./keys { after_sign, is_any_id }
import ./labels { Label, Meaning }
import ./lines { Line }
import ./lists { OpenList }
import ./numbers { has_digit, is_all_digits, is_decimal, is_decimal_or_time, is_integer, is_number }
import ./quantities { has_unit_sign, is_quantity }
import ./sql_lists { SqlList }
import ./sql_names
import ./tables { Tables }
import ./tidy { Tidy }
import ./words { Word }

// `table_index` is the table that the word's label, or the key of its list, names.
pub data Mention { word: Word, id: [u8], table_index: Size?, hints: List<Hint> = [] }

// A label that's near the word, and has no ID of its own, as in "the account that failed was 902".
// Its nearness goes from 1, at the greatest distance, up to `hint_reach`.
pub data Hint { table_index: Size, nearness: Size }

const hint_reach = 4

// The keys of the maps and the sets are positions among the line's words.
type Labelling {
  line: Line,
  fields: List<Field>,
  key_ends: Map<Int, Size> = Map(),      // A key's last word, and the position of its field.
  value_ends: Set<Int> = Set(),          // The last word of each field's value.
  id_labels: Map<Int, Label> = Map(),    // The id of "user":{"a":1,"id":7} stands for user id.
  in_lists: Map<Int, InList> = Map(),    // The word before IN or NOT IN, and its list.
  item_labels: Map<Int, Label> = Map(),  // Each item of a list such as job IN (7, 8).
}

// `label` is the one that ends before the IN, if any does.
data InList { label: Label?, items: List<Int> }

fn Labelling.new(tables: Tables, text: [u8], all_words: [Word]) -> Labelling {
  from text, all_words
  claim result.line.text == text and result.line.words == all_words

  line = Line(tables.labels, text, all_words)
  var labelling = Labelling { line, fields: fields.find(text, all_words) }
  for position in 0..labelling.fields.size { labelling.add_field(position, tables) }
  for list in sql_lists.find(text, all_words) { labelling.add_in_list(list, tables) }

  labelling
}

fn Labelling.add_field(edit self, position: Size, tables: Tables) {
  field = @fields[position]
  if field.key_words.last() is some(index) { @key_ends[index] = position }
  if field.last_value_word is some(index) { @value_ends.add(index) }
  if field.id_keys.is_empty() { return }
  label = @own_table_label(field, tables) else return
  for index in field.id_keys {
    @id_labels[index] = label.with_id_word(labels.lower_case(@line.spelling(index)))
  }
}

fn Labelling.add_in_list(edit self, list: SqlList, tables: Tables) {
  label = @any_label_ending_at(list.subject, tables)
  if label is some(its) and its.meaning is :id_in(_) {
    if @line.is_in_path(list.subject) { return }
    for item in list.items { @item_labels[item] = its }
  }

  @in_lists[list.subject] = InList { label, items: list.items }
}

// What's known of each word before any is picked.
type Survey { labelling: Labelling, verdicts: List<Verdict>, roles: List<Role> }

fn Survey.new(tables: Tables, text: [u8], all_words: [Word]) -> Survey {
  from text, all_words

  labelling = Labelling(tables, text, all_words)
  verdicts = dates.verdicts(text, all_words)
  Survey { labelling, verdicts, roles: labelling.roles(verdicts, tables) }
}

// Some(902) is read as 902 where it's right after a label, or is a field's value.
fn tidied(tables: Tables, text: [u8]) -> Tidy {
  spec all = words.split(text)
  claim result.keeps_words(text, all, sql_names.find(text, all).joined)

  all_words = words.split(text)
  names = sql_names.find(text, all_words)
  var wrappers = tidy.find_wrappers(text, all_words)
  if not wrappers.is_empty() {
    labelling = Labelling(tables, text, all_words)
    value_starts = Set.of(labelling.fields.map(field => field.value_start))
    wrappers.retain(wrapper => {
      value_starts.has(wrapper.whole.with_quotes(text).start)
        or names.last_words.has(wrapper.first - 1)
        or labelling.label_before(wrapper.first, tables) is not none
    })
  }

  Tidy(text, all_words, wrappers, names)
}

pub fn find(tables: Tables, text: [u8]) -> List<Mention> {
  spec all = words.split(text)
  spec view = tidied(tables, text)
  spec known = Survey(tables, view.text, view.words)

  claim every mention in result { words.is_whole(text, mention.word) and all.has(mention.word) }
  claim every mention in result { mention.id == text[mention.word.start..mention.word.end] }
  claim are_in_order(result)
  claim every index, word in view.sources {
    every mention in result {
      if mention.word == word {
        known.allows(mention, index, known.labelling.label_before(index, tables))
      }
    }
  }

  // Every mention is one of those words.
  claim every mention in result { view.sources.has(mention.word) }

  // A number with a table's label is only left out as a date, a count or an amount.
  claim every index, word in view.sources {
    if known.is_plainly_id(index, known.labelling.label_before(index, tables)) {
      any mention in result { mention.word == word }
    }
  }

  seen = tidied(tables, text)
  survey = Survey(tables, seen.text, seen.words)
  labelling = survey.labelling
  var found = List<Mention>(), list: OpenList? = none
  for index, word in seen.sources {
    invariant every mention in found {
      any at in 0..index {
        mention.word == seen.sources[at]
          and mention.id == text[mention.word.start..mention.word.end]
          and survey.allows(mention, at, labelling.label_before(at, tables))
      }
    }

    invariant every at in 0..index {
      if survey.is_plainly_id(at, labelling.label_before(at, tables)) {
        any mention in found { mention.word == seen.sources[at] }
      }
    }

    Mention { id, table_index, hints, .. } =
      survey.mention_at(index, edit list, tables) else continue

    // A name such as "t1"."id" is read as one word, but the line has no such word to give a note
    // to.
    if id != word.in_text(text) { continue }
    found.push(Mention { word, id: word.in_text(text), table_index, hints })
  }

  found
}

fn Survey.mention_at(self, index: Size, edit list: OpenList?, tables: Tables) -> Mention? {
  from self
  proved require index < @labelling.line.words.size
    and @labelling.line.words.size == @verdicts.size == @roles.size
  proved require words.are_in_order(@labelling.line.words)
  proved require words.are_within(@labelling.line.text, @labelling.line.words)
  claim if result is some(mention) {
    mention.word == @labelling.line.words[index]
      and mention.id == @labelling.line.text[mention.word.start..mention.word.end]
      and @allows(mention, index, @labelling.label_before(index, tables))
  }

  claim if @is_plainly_id(index, @labelling.label_before(index, tables)) { result is not none }

  word = @labelling.line.words[index]
  id = word.in_text(@labelling.line.text)
  if not @labelling.line.may_be_id(index, tables) { return none }
  if @verdicts[index] is :date or is_decimal_or_time(id) { return none }
  if @roles[index] is :count { return none }

  list = if @labelling.label_before(index, tables) is some(own) {
    lists.start_at(@labelling.line, index, own)
  } else {
    list?.extended_to(@labelling.line, index, tables)
  }

  label = list?.label
  if label?.meaning is some(:id_in(table_index)) {
    return if has_unit_sign(@labelling.line, index) {
      none
    } else {
      Mention { word, id, table_index }
    }
  }

  if not has_digit(id) or @verdicts[index] is not :not_date { return none }
  if is_number(id)
      and (label is not none
        or is_quantity(@labelling.line, index, tables)
        or is_part_of_address(@labelling.line, index, @roles[index] is not :prose)) {
    return none
  }

  match @roles[index].meaning() {
    some(:not_an_id) => none
    some(:id_in(table_index)) => Mention { word, id, table_index }
    none => Mention { word, id, table_index: none, hints: @labelling.hints(index, @roles, tables) }
  }
}

pub spec fn are_in_order(line: [Mention]) -> Bool {
  every at in 0..line.size, later in at + 1..line.size {
    line[at].word.end < line[later].word.start
  }
}

// The rules that a mention has to meet, given what was found out about its word.
spec fn Survey.allows(self, mention: Mention, index: Int, label: Label?) -> Bool {
  opaque
  verdict = @verdicts.get(index) else return false
  role = @roles.get(index) else return false
  is_labelled = mention.table_index is not none
  respects_date = match verdict {
    :date => false
    :date_unless_labelled => is_labelled
    :not_date => true
  }

  // Another field's number needs a label of its own, as in a=[job 7] or a=[jobs 7, 8].
  respects_field = match role {
    :count => false
    :value(:not_an_id) =>
      is_labelled and (label is not none or lists.may_be_in_list(@labelling.line, index))
    :value(:id_in(_)) => is_labelled
    :prose | :any_id => true
  }

  respects_label = match label?.meaning {
    some(:id_in(table_index)) => mention.table_index == table_index
    some(:not_an_id) => not is_all_digits(mention.id)
    none => true
  }

  respects_date and respects_field and respects_label and not is_decimal(mention.id)
}

spec fn Survey.is_plainly_id(self, index: Int, label: Label?) -> Bool {
  opaque
  word = @labelling.line.words.get(index) else return false
  text = @labelling.line.text
  word.start < word.end <= text.size
    and is_all_digits(text[word.start..word.end])
    and label?.meaning is some(:id_in(_))
    and @verdicts.get(index) is not some(:date)
    and @roles.get(index) is not some(:count)
    and text.get(word.start - 1) is not some('$' | '%')
    and text.get(word.end) is not some('$' | '%')
}

fn Labelling.is_key(self, index: Int) -> Bool {
  after_sign(@line.gap_before(index + 1)) is not none
}

fn Labelling.label_before(self, index: Int, tables: Tables) -> Label? {
  if @item_labels.get(index) is some(label) { return label }
  if not is_glued_to_previous(@line, index) or is_first_ipv6_group(@line, index) { return none }
  @any_label_ending_at(index - 1, tables)
}

// This counts a word such as order_id, which rules out its number though nobody has listed it.
fn Labelling.any_label_ending_at(self, last: Int, tables: Tables) -> Label? {
  @label_ending_at(last, tables) else labels.foreign(@line.name_parts(last))
}

fn Labelling.label_ending_at(self, last: Int, tables: Tables) -> Label? {
  if @id_labels.get(last) is some(label) { return label }
  longest = try @label_within(0, last, tables)

  // In app=service account_id=902, the service is the app's.
  for first in reverse max(last + 2 - longest.part_count, 1)..last + 1 {
    if @value_ends.has(first - 1)
        and longest.part_count > @line.name_parts(last).size
        and @has_label_key(first, last, tables) {
      return @label_within(first, last, tables)
    }
  }

  longest
}

// The longest label that ends at the word `last`, and takes in none before `earliest`.
fn Labelling.label_within(self, earliest: Int, last: Int, tables: Tables) -> Label? {
  var parts = @line.name_parts(last), first = last
  while first > earliest
      and parts.size < tables.labels.reach()
      and is_glued_to_previous(@line, first) {
    first -= 1
    parts = @line.name_parts(first) + parts
  }

  tables.labels.ending(parts)
}

// True if these words hold a whole key that's a table's label by itself.
fn Labelling.has_label_key(self, first: Int, last: Int, tables: Tables) -> Bool {
  for index in first..=last {
    field = @fields[@key_ends.get(index) else continue]
    if field.key_words[0] >= first and @own_table_label(field, tables) is not none { return true }
  }

  false
}

type Role =
  | prose           // It's no field's number.
  | any_id          // Its key is id, ids or ref.
  | value(Meaning)  // Its key says what it is. That's no ID unless the key is a table's label.
  | count           // It's the one number after a plural, as in users=17.

// Returns none if the role leaves that open.
fn Role.meaning(self) -> Meaning? {
  match self {
    :prose | :any_id => none
    :value(meaning) => meaning
    :count => :not_an_id
  }
}

fn Labelling.roles(self, verdicts: [Verdict], tables: Tables) -> List<Role> {
  claim result.size == @line.words.size

  // No list goes on to a date, or to the next field's key, as in "users=17, 404=3".
  var ends_list = verdicts.map(verdict => verdict is :date)
  for field in @fields {
    for index in field.key_words { ends_list[index] = true }
  }

  var roles = List.filled(@line.words.size, Role.prose)
  for subject, list in @in_lists {
    if not @rules_out_items(subject, list) { continue }
    for item in list.items {
      if is_integer(@line.spelling(item)) { roles[item] = :value(:not_an_id) }
    }
  }

  // Where one field is inside another's list, the inner one decides.
  for field in @fields {
    if field.numbers.is_empty() { continue }
    role = @role_of_numbers(field, ends_list, tables)
    for index in field.numbers { roles[index] = role }
  }

  roles
}

// The word before IN rules out its list's numbers just as it would rule out one after =.
fn Labelling.rules_out_items(self, subject: Int, list: InList) -> Bool {
  if list.label is some(label) { return label.meaning is :not_an_id }
  extent = keys.extent_without_sign(@line.text, @line.words, subject) else return false
  extent is :end_of_key or not is_any_id(@line.spelling(subject))
}

fn Labelling.role_of_numbers(self, field: Field, ends_list: [Bool], tables: Tables) -> Role {
  if @key_label(field, tables) is some(label) {
    is_count = label.is_plural
      and not label.has_id_word
      and not field.is_list
      and not OpenList { label, last_item: field.numbers[0] }.goes_on(@line, ends_list, tables)
    if is_count { return :count }
    if label.meaning is :id_in(_) { return :value(label.meaning) }
  }

  if is_any_id(field.key) { :any_id } else { :value(:not_an_id) }
}

fn Labelling.key_label(self, field: Field, tables: Tables) -> Label? {
  @label_ending_at(try @glued_key_end(field), tables)
}

// The table's label that a key is by itself, whatever comes before it.
fn Labelling.own_table_label(self, field: Field, tables: Tables) -> Label? {
  last = try @glued_key_end(field)
  label = try @label_within(field.key_words[0], last, tables)
  if label.meaning is :id_in(_) { label } else { none }
}

// The key's last word, unless more than glue parts it from the value, as in "user%": 7.
fn Labelling.glued_key_end(self, field: Field) -> Size? {
  last = try field.key_words.last()
  if is_glue_after(@line, last, @line.text[@line.words[last].end..field.value_start]) {
    last
  } else {
    none
  }
}

fn Labelling.hints(self, index: Int, roles: [Role], tables: Tables) -> List<Hint> {
  var found = List<Hint>()
  for at in max(index - hint_reach, 0)..min(index + hint_reach + 1, @line.words.size) {
    if at == index or (@is_key(at) and not @is_inside_value(index, at)) { continue }
    label = @label_ending_at(at, tables) else continue
    if label.meaning is :id_in(table_index) and not @is_spoken_for(at, label, roles, tables) {
      found.push(Hint { table_index, nearness: hint_reach + 1 - (at - index).abs() })
    }
  }

  found
}

// True if the word is in the object or list that a key opens, as in "user": {"ref": 7}.
fn Labelling.is_inside_value(self, index: Int, key: Int) -> Bool {
  if index < key or after_sign(@line.gap_before(key + 1)) is not some(['{' | '[', ..]) {
    return false
  }

  var depth = 0
  for byte in @line.text[@line.words[key].end..@line.words[index].start] {
    if byte is '{' | '[' { depth += 1 }
    if byte is '}' | ']' {
      depth -= 1
      if depth == 0 { return false }
    }
  }

  true
}

// True if the label that ends at this word is about something else: its own ID, a count before it,
// a path, or a longer label that it's the start of.
fn Labelling.is_spoken_for(self, last: Int, label: Label, roles: [Role], tables: Tables) -> Bool {
  if @line.is_in_path(last) { return true }
  if @in_lists.get(last) is some(list) and list.items.any(item => @line.may_be_id(item, tables)) {
    return true
  }

  // The 6 of "workers=6 users" belongs to its key, so it counts no users.
  follows_number = last > 0
    and is_number(@line.spelling(last - 1))
    and roles[last - 1].meaning() is not some(:not_an_id)
  if label.is_plural and follows_number { return true }
  next = last + 1
  if next == @line.words.size or not is_glued_to_previous(@line, next) { return false }
  @line.may_be_id(next, tables)
    or (@label_ending_at(next, tables) is some(longer)
      and longer.part_count > @line.name_parts(next).size)
}
