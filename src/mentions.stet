// Picks out the words of a line that may be IDs, and reads the labels around them.
import ./dates { Verdict }
import ./escapes
import ./fields { Field }
import ./keys { after_sign, is_any_id }
import ./labels { Label }
import ./numbers { has_digit, is_all_digits, is_decimal, is_decimal_or_time, is_integer, is_number }
import ./sql_lists { SqlList }
import ./sql_names
import ./tables { Tables }
import ./tidy { Tidy }
import ./words { Word, is_one_of }

// `table_index` is the table that the word's label, or the key of its list, names.
pub data Mention { word: Word, id: [u8], table_index: Size?, hints: List<Hint> = [] }

// A label that's near the word, and has no ID of its own, as in "the account that failed was 902".
// Its nearness goes from 1, at the greatest distance, up to `hint_reach`.
pub data Hint { table_index: Size, nearness: Size }

const hint_reach = 4

type Line { text: [u8], words: [Word], fields: List<Field>, contexts: List<Context> }
  claim @contexts.size == @words.size

// What can't be told from a word and its neighbors alone.
type Context {
  is_escaped: Bool = false,       // It's an escape's letter and then a label, as in \nuser.
  key_of: Size? = none,           // It ends the key of the field at this position.
  ends_value: Bool = false,       // It ends a field's value.
  is_field_number: Bool = false,  // It's a field's value, or is in its list.
  id_label: Label? = none,        // It's the key id of an object whose own key is a table's label.
  item_label: Label? = none,      // It's an item of a list such as job IN (7, 8).
  has_listed_id: Bool = false,    // It ends the label of such a list, and an item may be an ID.
  is_other_item: Bool = false,    // It's a number in a list such as status IN (7, 8).
}

fn Line.new(tables: Tables, text: [u8], all_words: [Word]) -> Line {
  from text, all_words
  claim result.text == text and result.words == all_words

  var line = Line {
    text,
    words: all_words,
    fields: fields.find(text, all_words),
    contexts: List.filled(all_words.size, Context {}),
  }

  for index in escapes.before_labels(tables.labels, text, all_words) {
    line.contexts[index].is_escaped = true
  }

  for position in 0..line.fields.size { line.mark_field(position, tables) }
  for list in sql_lists.find(text, all_words) { line.mark_sql_list(list, tables) }

  line
}

fn Line.mark_field(edit self, position: Size, tables: Tables) {
  field = @fields[position]
  if field.key_words.last() is some(index) { @contexts[index].key_of = position }
  if field.last_value_word is some(index) { @contexts[index].ends_value = true }
  for index in field.numbers { @contexts[index].is_field_number = true }
  if field.id_keys.is_empty() { return }
  label = @own_table_label(field, tables) else return
  for index in field.id_keys {
    @contexts[index].id_label = label.with_id_word(labels.lower_case(@spelling(index)))
  }
}

fn Line.mark_sql_list(edit self, list: SqlList, tables: Tables) {
  label = @any_label_ending_at(list.subject, tables)
  if label?.meaning is some(:id_in(_)) {
    if @is_in_path(list.subject) { return }
    for item in list.items {
      @contexts[item].item_label = label
      if may_be_id(@spelling(item), tables) { @contexts[list.subject].has_listed_id = true }
    }
  } else if label is not none or @ends_other_key(list.subject) {
    for item in list.items { @contexts[item].is_other_item = is_integer(@spelling(item)) }
  }
}

// True if this word, which is no label, would end a key that rules out its numbers if = followed.
fn Line.ends_other_key(self, last: Int) -> Bool {
  extent = keys.extent_without_sign(@text, @words, last) else return false
  extent is :end_of_key or not is_any_id(@spelling(last))
}

// What's known of each word before any is picked.
type Survey { line: Line, verdicts: List<Verdict>, roles: List<Role> }

fn Survey.new(tables: Tables, text: [u8], all_words: [Word]) -> Survey {
  from text, all_words

  line = Line(tables, text, all_words)
  verdicts = dates.verdicts(text, all_words)
  Survey { line, verdicts, roles: line.roles(verdicts, tables) }
}

// Some(902) is read as 902 where it's right after a label, or is a field's value.
fn tidied(tables: Tables, text: [u8]) -> Tidy {
  spec all = words.split(text)
  claim result.keeps_words(text, all, sql_names.find(text, all).joined)

  all_words = words.split(text)
  names = sql_names.find(text, all_words)
  var wrappers = tidy.find_wrappers(text, all_words)
  if not wrappers.is_empty() {
    line = Line(tables, text, all_words)
    value_starts = Set.of(line.fields.map(field => field.value_start))
    wrappers.retain(wrapper => {
      value_starts.has(wrapper.whole.with_quotes(text).start)
        or names.last_words.has(wrapper.first - 1)
        or line.label_before(wrapper.first, tables) is not none
    })
  }

  Tidy(text, all_words, wrappers, names)
}

pub fn find(tables: Tables, text: [u8]) -> List<Mention> {
  spec all = words.split(text)
  spec view = tidied(tables, text)
  spec known = Survey(tables, view.text, view.words)

  claim every mention in result { words.is_whole(text, mention.word) and all.has(mention.word) }
  claim every mention in result { mention.id == text[mention.word.start..mention.word.end] }
  claim are_in_order(result)
  claim every index, word in view.sources {
    every mention in result {
      if mention.word == word {
        known.allows(mention, index, known.line.label_before(index, tables))
      }
    }
  }

  // Every mention is one of those words.
  claim every mention in result { view.sources.has(mention.word) }

  // A number with a table's label is only left out as a date, a count or an amount.
  claim every index, word in view.sources {
    if known.is_plainly_id(index, known.line.label_before(index, tables)) {
      any mention in result { mention.word == word }
    }
  }

  seen = tidied(tables, text)
  survey = Survey(tables, seen.text, seen.words)
  line = survey.line
  var found = List<Mention>(), list: OpenList? = none
  for index, word in seen.sources {
    invariant every mention in found {
      any at in 0..index {
        mention.word == seen.sources[at]
          and mention.id == text[mention.word.start..mention.word.end]
          and survey.allows(mention, at, line.label_before(at, tables))
      }
    }

    invariant every at in 0..index {
      if survey.is_plainly_id(at, line.label_before(at, tables)) {
        any mention in found { mention.word == seen.sources[at] }
      }
    }

    Mention { id, table_index, hints, .. } =
      survey.mention_at(index, edit list, tables) else continue

    // A name such as "t1"."id" is read as one word, but the line has no such word to give a note
    // to.
    if id != word.in_text(text) { continue }
    found.push(Mention { word, id: word.in_text(text), table_index, hints })
  }

  found
}

fn Survey.mention_at(self, index: Size, edit list: OpenList?, tables: Tables) -> Mention? {
  from self
  proved require index < @line.words.size and @line.words.size == @verdicts.size == @roles.size
  proved require words.are_in_order(@line.words)
  proved require words.are_within(@line.text, @line.words)
  claim if result is some(mention) {
    mention.word == @line.words[index]
      and mention.id == @line.text[mention.word.start..mention.word.end]
      and @allows(mention, index, @line.label_before(index, tables))
  }

  claim if @is_plainly_id(index, @line.label_before(index, tables)) { result is not none }

  word = @line.words[index]
  id = word.in_text(@line.text)
  if not may_be_id(id, tables) { return none }
  if @verdicts[index] is :date or is_decimal_or_time(id) { return none }
  if @roles[index] is :count { return none }

  own_label = @line.label_before(index, tables)
  label = own_label else @line.list_label(index, list, tables)
  is_bracketed = if own_label is none {
    list?.is_bracketed else false
  } else {
    @line.gap_before(index).has('[')
  }

  list = label.map(its => OpenList { label: its, last_item: index, is_bracketed })
  if label?.meaning is some(:id_in(table_index)) {
    return if @line.has_unit_sign(index) { none } else { Mention { word, id, table_index } }
  }

  if not has_digit(id) or @verdicts[index] is not :not_date { return none }
  if is_number(id) and (label is not none or @line.is_other_number(index, tables)) { return none }
  match @roles[index] {
    :other_value | :count => none
    :id_in(table_index) => Mention { word, id, table_index }
    :candidate => Mention { word, id, table_index: none, hints: @line.hints(index, @roles, tables) }
  }
}

pub spec fn are_in_order(line: [Mention]) -> Bool {
  every at in 0..line.size, later in at + 1..line.size {
    line[at].word.end < line[later].word.start
  }
}

// The rules that a mention has to meet, given what was found out about its word.
spec fn Survey.allows(self, mention: Mention, index: Int, label: Label?) -> Bool {
  opaque
  verdict = @verdicts.get(index) else return false
  role = @roles.get(index) else return false
  is_labelled = mention.table_index is not none
  respects_date = match verdict {
    :date => false
    :date_unless_labelled => is_labelled
    :not_date => true
  }

  // Another field's number needs a label of its own, as in a=[job 7] or a=[jobs 7, 8].
  respects_field = match role {
    :count => false
    :other_value => is_labelled and (label is not none or @line.may_be_in_list(index))
    :id_in(_) => is_labelled
    :candidate => true
  }

  respects_label = match label?.meaning {
    some(:id_in(table_index)) => mention.table_index == table_index
    some(:not_an_id) => not is_all_digits(mention.id)
    none => true
  }

  respects_date and respects_field and respects_label and not is_decimal(mention.id)
}

spec fn Line.may_be_in_list(self, index: Int) -> Bool {
  0 <= index < @words.size
    and every at in (@words.get(index - 1)?.end else 0)..@words[index].start {
      @text.get(at) is some(' ' | ',' | '&' | '#' | '"' | '\'' | '\\')
    }
}

spec fn Survey.is_plainly_id(self, index: Int, label: Label?) -> Bool {
  opaque
  word = @line.words.get(index) else return false
  text = @line.text
  word.start < word.end <= text.size
    and is_all_digits(text[word.start..word.end])
    and label?.meaning is some(:id_in(_))
    and @verdicts.get(index) is not some(:date)
    and @roles.get(index) is not some(:count)
    and text.get(word.start - 1) is not some('$' | '%')
    and text.get(word.end) is not some('$' | '%')
}

fn may_be_id(word: [u8], tables: Tables) -> Bool {
  has_digit(word) or not tables.find_all(word).is_empty()
}

fn Line.spelling(self, index: Int) -> [u8] { @words[index].in_text(@text) }

fn Line.gap_before(self, index: Int) -> [u8] { words.gap_before(@text, @words, index) }

fn Line.is_alone_in_quotes(self, index: Int) -> Bool { @words[index].is_alone_in_quotes(@text) }

// What may stand between a label and its ID, as in job #7, "job": {"id": 7} or /jobs/7.
const label_glue = ascii_set(" \t=:#/\\\"'`([\{<>")

fn Line.is_glued_to_previous(self, index: Int) -> Bool {
  index > 0 and @is_glue_after(index - 1, @gap_before(index))
}

fn Line.is_glue_after(self, index: Int, gap: [u8]) -> Bool {
  if gap.starts_with(".") {
    return gap.trim() == ".".bytes and is_one_of(@spelling(index), ["no", "nr"])
  }

  // In "GET /jobs 200", the path has ended. In "GET /jobs?id=7", it says what the ID is.
  if @is_in_path(index) {
    if gap.has(' ') { return false }
    if gap is ['?'] | ['/', '?'] { return keys.is_own_id(@spelling(index + 1)) }
  }

  // In user="" id=7, the key has had its value.
  if after_sign(gap) is some(value) and empty_values.any(empty => value.starts_with(empty)) {
    return false
  }

  // The rest of the sign may come after all of that, as in job[id]=7 and job != 7.
  glue_end = gap.skip(0, label_glue)
  sign = gap[glue_end..]
  sign.is_empty()
    or (sign is [']' | '!', '=', ..] and gap.skip(glue_end + 1, label_glue) == gap.size)
}

const empty_values: List<Text> = [`"" `, `'' `, `\"\" `, `\'\' `, `\\\"\\\" `]

fn Line.is_key(self, index: Int) -> Bool { after_sign(@gap_before(index + 1)) is not none }

fn Line.is_in_path(self, index: Int) -> Bool {
  @gap_before(index).last() is some('/' | '\\') and not @contexts[index].is_escaped
}

fn Line.name_parts(self, index: Int) -> List<Text> {
  labels.name_parts(@spelling(index)[if @contexts[index].is_escaped { 1 } else { 0 }..])
}

fn Line.label_before(self, index: Int, tables: Tables) -> Label? {
  if @contexts[index].item_label is some(label) { return label }
  if not @is_glued_to_previous(index) or @is_first_ipv6_group(index) { return none }
  @any_label_ending_at(index - 1, tables)
}

// This counts a word such as order_id, which rules out its number though nobody has listed it.
fn Line.any_label_ending_at(self, last: Int, tables: Tables) -> Label? {
  @label_ending_at(last, tables) else labels.foreign(@name_parts(last))
}

fn Line.label_ending_at(self, last: Int, tables: Tables) -> Label? {
  if @contexts[last].id_label is some(label) { return label }
  longest = try @label_within(0, last, tables)

  // In app=service account_id=902, the service is the app's.
  for first in reverse max(last + 2 - longest.part_count, 1)..last + 1 {
    if @contexts[first - 1].ends_value
        and longest.part_count > @name_parts(last).size
        and @has_label_key(first, last, tables) {
      return @label_within(first, last, tables)
    }
  }

  longest
}

// The longest label that ends at the word `last`, and takes in none before `earliest`.
fn Line.label_within(self, earliest: Int, last: Int, tables: Tables) -> Label? {
  var parts = @name_parts(last), first = last
  while first > earliest and parts.size < tables.labels.reach() and @is_glued_to_previous(first) {
    first -= 1
    parts = @name_parts(first) + parts
  }

  tables.labels.ending(parts)
}

// True if these words hold a whole key that's a table's label by itself.
fn Line.has_label_key(self, first: Int, last: Int, tables: Tables) -> Bool {
  @contexts[first..last + 1].any(context => {
    field = @fields[context.key_of else return false]
    field.key_words[0] >= first and @own_table_label(field, tables) is not none
  })
}

// What a word's field says of it. The numbers of a key that no table answers to are other values.
type Role = candidate | id_in(Size) | other_value | count

fn Line.roles(self, verdicts: [Verdict], tables: Tables) -> List<Role> {
  claim result.size == @words.size

  // No list goes on to a date, or to the next field's key, as in "users=17, 404=3".
  var ends_list = verdicts.map(verdict => verdict is :date)
  for field in @fields {
    for index in field.key_words { ends_list[index] = true }
  }

  // Where one field is inside another's list, the inner one decides.
  var roles =
    @contexts.map(context => if context.is_other_item { Role.other_value } else { Role.candidate })
  for field in @fields {
    if field.numbers.is_empty() { continue }
    role = @role_of_numbers(field, ends_list, tables)
    for index in field.numbers { roles[index] = role }
  }

  roles
}

fn Line.role_of_numbers(self, field: Field, ends_list: [Bool], tables: Tables) -> Role {
  if @key_label(field, tables) is some(label) {
    is_count = label.is_plural
      and not label.has_id_word
      and not field.is_list
      and not @list_goes_on(OpenList { label, last_item: field.numbers[0] }, ends_list, tables)
    if is_count { return :count }
    if label.meaning is :id_in(table_index) { return :id_in(table_index) }
  }

  if is_any_id(field.key) { :candidate } else { :other_value }
}

// True if the list's next item is a number or one of its table's IDs, unlike in "users=17, 12ms".
// Any table's will do in a list such as ports=17, j-7f3.
fn Line.list_goes_on(self, list: OpenList, ends_list: [Bool], tables: Tables) -> Bool {
  meaning = list.label.meaning
  for next in list.last_item + 1..min(list.last_item + 3, @words.size) {
    if ends_list[next] or @list_label(next, list, tables) is none { continue }
    spelling = @spelling(next)
    if is_number(spelling) { return true }
    rows = tables.find_all(spelling)
    if rows.any(row => meaning is :not_an_id or meaning == :id_in(row.table_index)) { return true }
  }

  false
}

fn Line.key_label(self, field: Field, tables: Tables) -> Label? {
  @label_ending_at(try @glued_key_end(field), tables)
}

// The table's label that a key is by itself, whatever comes before it.
fn Line.own_table_label(self, field: Field, tables: Tables) -> Label? {
  last = try @glued_key_end(field)
  label = try @label_within(field.key_words[0], last, tables)
  if label.meaning is :id_in(_) { label } else { none }
}

// The key's last word, unless more than glue parts it from the value, as in "user%": 7.
fn Line.glued_key_end(self, field: Field) -> Size? {
  last = try field.key_words.last()
  if @is_glue_after(last, @text[@words[last].end..field.value_start]) { last } else { none }
}

fn Line.hints(self, index: Int, roles: [Role], tables: Tables) -> List<Hint> {
  var found = List<Hint>()
  for at in max(index - hint_reach, 0)..min(index + hint_reach + 1, @words.size) {
    if at == index or (@is_key(at) and not @is_inside_value(index, at)) { continue }
    label = @label_ending_at(at, tables) else continue
    if label.meaning is :id_in(table_index) and not @is_spoken_for(at, label, roles, tables) {
      found.push(Hint { table_index, nearness: hint_reach + 1 - (at - index).abs() })
    }
  }

  found
}

// True if the word is in the object or list that a key opens, as in "user": {"ref": 7}.
fn Line.is_inside_value(self, index: Int, key: Int) -> Bool {
  if index < key or after_sign(@gap_before(key + 1)) is not some(['{' | '[', ..]) { return false }
  var depth = 0
  for byte in @text[@words[key].end..@words[index].start] {
    if byte is '{' | '[' { depth += 1 }
    if byte is '}' | ']' {
      depth -= 1
      if depth == 0 { return false }
    }
  }

  true
}

// True if the label that ends at this word is about something else: its own ID, a count before it,
// a path, or a longer label that it's the start of.
fn Line.is_spoken_for(self, last: Int, label: Label, roles: [Role], tables: Tables) -> Bool {
  if @is_in_path(last) or @contexts[last].has_listed_id { return true }

  // The 6 of "workers=6 users" belongs to its key, so it counts no users.
  follows_number =
    last > 0 and is_number(@spelling(last - 1)) and roles[last - 1] is :candidate | :id_in(_)
  if label.is_plural and follows_number { return true }
  next = last + 1
  if next == @words.size or not @is_glued_to_previous(next) { return false }
  may_be_id(@spelling(next), tables)
    or (@label_ending_at(next, tables) is some(longer)
      and longer.part_count > @name_parts(next).size)
}

// The latest labelled word, which a list such as "jobs 1, 2 and 3" may go on from. One that's in
// square brackets needs no commas.
type OpenList { label: Label, last_item: Int, is_bracketed: Bool = false }

const list_glue = ascii_set(" ,&#\"'\\")

fn Line.list_label(self, index: Int, list: OpenList?, tables: Tables) -> Label? {
  claim if result is not none and 0 <= index < @words.size { @may_be_in_list(index) }

  open = try list
  if not open.label.is_plural or @is_quantity(index, tables) or @is_first_ipv6_group(index) {
    return none
  }

  goes_on = @has_list_glue_before(index) and match index - open.last_item {
    1 => open.is_bracketed or @gap_before(index).has(',') or @gap_before(index).has('&')
    2 => @has_list_glue_before(index - 1) and is_one_of(@spelling(index - 1), ["and", "or"])
    else => false
  }

  if goes_on { open.label } else { none }
}

fn Line.has_list_glue_before(self, index: Int) -> Bool {
  @gap_before(index).all(byte => list_glue.has(byte))
}

// True if a number with no label of ours is plainly not one of our IDs.
fn Line.is_other_number(self, index: Int, tables: Tables) -> Bool {
  @is_quantity(index, tables) or @is_part_of_address(index)
}

fn Line.has_unit_sign(self, index: Int) -> Bool {
  @gap_before(index).last() is some('$' | '%') or @gap_before(index + 1).first() is some('$' | '%')
}

const units: Set<Text> = Set.of([
  "ns", "us", "µs", "ms", "s", "sec", "secs", "seconds", "min", "mins", "minutes", "h", "hours",
  "days", "weeks", "months", "years", "am", "pm", "b", "kb", "mb", "gb", "tb", "kib", "mib", "gib",
  "bytes", "times", "retries", "attempts", "errors", "warnings", "rows", "records", "items",
  "files", "lines", "requests", "percent", "usd", "eur", "gbp", "年", "月", "日",
])

// True for $5, 5%, "5 ms", "5 jobs" and both numbers of "3 of 5".
fn Line.is_quantity(self, index: Int, tables: Tables) -> Bool {
  if @has_unit_sign(index)
      or @is_of_between_numbers(index - 1)
      or @is_of_between_numbers(index + 1) {
    return true
  }

  if index + 1 == @words.size or @gap_before(index + 1) != " ".bytes { return false }

  // In "902 rows=5", the next word starts a field of its own. In "17 ms": 4, it only ends a key.
  if @gap_before(index + 2).trim_start().starts_with("=") { return false }
  next = labels.lower_case(@spelling(index + 1))
  units.has(next) or tables.labels.has_plural(next)
}

fn Line.is_of_between_numbers(self, index: Int) -> Bool {
  0 < index < @words.size - 1
    and @spelling(index).equals_no_case_ascii("of")
    and is_number(@spelling(index - 1))
    and is_number(@spelling(index + 1))
}

// True for /var/902/x, main.py:902, [::1]:902, fe80::902, 2001::a and sshd[902].
fn Line.is_part_of_address(self, index: Int) -> Bool {
  before = @gap_before(index)
  is_attached =
    (index > 0 and before is [':'] | ['[']) or before.ends_with("::") or before.ends_with("]:")
  if is_attached or @is_in_path(index) { return true }

  // The backslash after the 902 of \"id\":\"902\" only escapes its quote.
  if @contexts[index].is_field_number and @is_alone_in_quotes(index) { return false }
  @gap_before(index + 1) is ['/' | '\\', ..] | [':', ':', ..]
}

const ipv6_bytes = ascii_set("0123456789abcdefABCDEF:./")

// True for ::1 and 2001::a, which no label makes an ID, but not for the 7 of job::7::log.
fn Line.is_first_ipv6_group(self, index: Int) -> Bool {
  before = @gap_before(index)
  if before.ends_with("::") { return before.size > 2 }
  after = @gap_before(index + 1)
  after.starts_with("::")
    and (after.size > 2
      or index + 1 == @words.size
      or @spelling(index + 1).all(byte => ipv6_bytes.has(byte)))
}
