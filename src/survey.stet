// Decides what each word of a line means. Where two of these rules disagree, the earlier one wins:
//
// 1. A date, a decimal or a count is no ID, whatever its label.
// 2. The word's own label, or that of its list, says what it is.
// 3. A word that's likely to be something else is no ID without such a label.
// 4. Its field's key says what it is.
import ./addresses { is_part_of_address }
import ./dates { Verdict }
import ./labelling { Labelling }
import ./labels { Label, Meaning }
import ./lists { OpenList }
import ./numbers { has_digit, is_all_digits, is_decimal, is_decimal_or_time, is_number }
import ./quantities { has_unit_sign, is_quantity }
import ./roles { Role }
import ./tables { Tables }
import ./words { Word }

// What's known of each word before any is picked.
pub type Survey {
  pub readonly labelling: Labelling,
  pub readonly verdicts: List<Verdict>,
  pub readonly roles: List<Role>,
}

pub fn Survey.new(tables: Tables, text: [u8], all_words: [Word]) -> Survey {
  from text, all_words

  labelling = Labelling(tables, text, all_words)
  verdicts = dates.verdicts(text, all_words)
  Survey { labelling, verdicts, roles: roles.find(labelling, verdicts, tables) }
}

// A word's meaning is none if it may be an ID of any table.
pub fn Survey.meanings(self, tables: Tables) -> List<Meaning?> {
  proved require @labelling.line.words.size == @verdicts.size == @roles.size
  proved require words.are_in_order(@labelling.line.words)
  proved require words.are_within(@labelling.line.text, @labelling.line.words)
  claim result.size == @labelling.line.words.size
  claim every index, meaning in result {
    @is_sound(meaning, index, @labelling.own_label(index, tables))
  }

  line = @labelling.line
  var found = List<Meaning?>(), list: OpenList? = none
  found.reserve(line.words.size)
  for index in 0..line.words.size { found.push(@next_meaning(index, edit list, tables)) }

  found
}

// `list` is the one that the words before this have left open.
fn Survey.next_meaning(self, index: Size, edit list: OpenList?, tables: Tables) -> Meaning? {
  proved require index < @labelling.line.words.size
    and @labelling.line.words.size == @verdicts.size == @roles.size
  proved require words.are_in_order(@labelling.line.words)
  proved require words.are_within(@labelling.line.text, @labelling.line.words)
  claim @is_sound(result, index, @labelling.own_label(index, tables))

  // Such a word leaves the list open, as the "and" of "jobs 7 and 8" has to.
  if @is_never_id(index, tables) { return :not_an_id }

  line = @labelling.line
  list = if @labelling.own_label(index, tables) is some(label) {
    lists.start_at(line, index, label)
  } else {
    list?.extended_to(line, index, tables)
  }

  match list?.label.meaning {
    // A unit doesn't outweigh a table's label, since "job 7 times out" is about a job. A sign does.
    some(:id_in(table_index)) => if has_unit_sign(line, index) {
      :not_an_id
    } else {
      :id_in(table_index)
    }

    // A word such as "status" only rules out a number, and j-7f3 is no status.
    some(:not_an_id) if is_number(line.spelling(index)) => :not_an_id

    // A key counts for less than a label, since its list may hold other things, as jobs=[7, 10 ms]
    // does.
    else => if @needs_label(index, tables) { :not_an_id } else { @roles[index].meaning() }
  }
}

// Digits in a date or a decimal are never annotated, even if a table lists them. A count's key is a
// label, as in users=17, so it would always be named if it didn't outweigh one.
fn Survey.is_never_id(self, index: Size, tables: Tables) -> Bool {
  not @labelling.line.may_be_id(index, tables)
    or @verdicts[index] is :date
    or is_decimal_or_time(@labelling.line.spelling(index))
    or @roles[index] is :count
}

// True for a word with no digit, a doubtful date, and a number that's a quantity or is in an
// address. A table may list any of these by chance.
fn Survey.needs_label(self, index: Size, tables: Tables) -> Bool {
  line = @labelling.line
  spelling = line.spelling(index)
  is_field_number = @roles[index] is not :prose
  not has_digit(spelling)
    or @verdicts[index] is :date_unless_labelled
    or (is_number(spelling)
      and (is_quantity(line, index, tables) or is_part_of_address(line, index, is_field_number)))
}

// A word is only left out if it isn't plainly an ID, and is only kept if the rules allow that.
spec fn Survey.is_sound(self, meaning: Meaning?, index: Int, label: Label?) -> Bool {
  word = @labelling.line.words.get(index) else return false
  id = @labelling.line.text.slice(word.start, word.end) else return false
  match meaning {
    some(:not_an_id) => not @is_plainly_id(index, label)
    some(:id_in(table_index)) => @allows(id, table_index, index, label)
    none => @allows(id, none, index, label)
  }
}

// The rules that a word has to meet to be read as an ID, given what was found out about it.
pub spec fn Survey.allows(self, id: [u8], table_index: Size?, index: Int, label: Label?) -> Bool {
  opaque
  verdict = @verdicts.get(index) else return false
  role = @roles.get(index) else return false
  is_labelled = table_index is not none
  respects_date = match verdict {
    :date => false
    :date_unless_labelled => is_labelled
    :not_date => true
  }

  // Another field's number needs a label of its own, as in a=[job 7] or a=[jobs 7, 8].
  respects_field = match role {
    :count => false
    :value(:not_an_id) =>
      is_labelled and (label is not none or lists.may_be_in_list(@labelling.line, index))
    :value(:id_in(_)) => is_labelled
    :prose | :any_id => true
  }

  respects_label = match label?.meaning {
    some(:id_in(labelled)) => table_index == labelled
    some(:not_an_id) => not is_all_digits(id)
    none => true
  }

  respects_date and respects_field and respects_label and not is_decimal(id)
}

pub spec fn Survey.is_plainly_id(self, index: Int, label: Label?) -> Bool {
  opaque
  word = @labelling.line.words.get(index) else return false
  text = @labelling.line.text
  word.start < word.end <= text.size
    and is_all_digits(text[word.start..word.end])
    and label?.meaning is some(:id_in(_))
    and @verdicts.get(index) is not some(:date)
    and @roles.get(index) is not some(:count)
    and text.get(word.start - 1) is not some('$' | '%')
    and text.get(word.end) is not some('$' | '%')
}
