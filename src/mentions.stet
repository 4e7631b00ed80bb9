// Picks out the words of a line that may be IDs.
import ./addresses { is_part_of_address }
import ./dates { Verdict }
import ./hints { Hint }
import ./labelling { Labelling }
import ./labels { Label }
import ./lists { OpenList }
import ./normal_form { NormalForm }
import ./numbers { has_digit, is_all_digits, is_decimal, is_decimal_or_time, is_number }
import ./quantities { has_unit_sign, is_quantity }
import ./roles { Role }
import ./tables { Tables }
import ./words { Word }

// `table_index` is the table that the word's label, or the key of its list, names.
pub data Mention { word: Word, id: [u8], table_index: Size?, hints: List<Hint> = [] }

// What's known of each word before any is picked.
type Survey { labelling: Labelling, verdicts: List<Verdict>, roles: List<Role> }

fn Survey.new(tables: Tables, text: [u8], all_words: [Word]) -> Survey {
  from text, all_words

  labelling = Labelling(tables, text, all_words)
  verdicts = dates.verdicts(text, all_words)
  Survey { labelling, verdicts, roles: roles.find(labelling, verdicts, tables) }
}

pub fn find(tables: Tables, text: [u8]) -> List<Mention> {
  spec all = words.split(text)
  spec view = NormalForm(tables, text)
  spec known = Survey(tables, view.text, view.words)

  claim every mention in result { words.is_whole(text, mention.word) and all.has(mention.word) }
  claim every mention in result { mention.id == text[mention.word.start..mention.word.end] }
  claim are_in_order(result)
  claim every index, word in view.sources {
    every mention in result {
      if mention.word == word {
        known.allows(mention, index, known.labelling.own_label(index, tables))
      }
    }
  }

  // Every mention is one of those words.
  claim every mention in result { view.sources.has(mention.word) }

  // A number with a table's label is only left out as a date, a count or an amount.
  claim every index, word in view.sources {
    if known.is_plainly_id(index, known.labelling.own_label(index, tables)) {
      any mention in result { mention.word == word }
    }
  }

  seen = NormalForm(tables, text)
  survey = Survey(tables, seen.text, seen.words)
  labelling = survey.labelling
  var found = List<Mention>(), list: OpenList? = none
  for index, word in seen.sources {
    invariant every mention in found {
      any at in 0..index {
        mention.word == seen.sources[at]
          and mention.id == text[mention.word.start..mention.word.end]
          and survey.allows(mention, at, labelling.own_label(at, tables))
      }
    }

    invariant every at in 0..index {
      if survey.is_plainly_id(at, labelling.own_label(at, tables)) {
        any mention in found { mention.word == seen.sources[at] }
      }
    }

    Mention { id, table_index, hints, .. } =
      survey.mention_at(index, edit list, tables) else continue

    // A name such as "t1"."id" is read as one word, but the line has no such word to give a note
    // to.
    if id != word.in_text(text) { continue }
    found.push(Mention { word, id: word.in_text(text), table_index, hints })
  }

  found
}

fn Survey.mention_at(self, index: Size, edit list: OpenList?, tables: Tables) -> Mention? {
  from self
  proved require index < @labelling.line.words.size
    and @labelling.line.words.size == @verdicts.size == @roles.size
  proved require words.are_in_order(@labelling.line.words)
  proved require words.are_within(@labelling.line.text, @labelling.line.words)
  claim if result is some(mention) {
    mention.word == @labelling.line.words[index]
      and mention.id == @labelling.line.text[mention.word.start..mention.word.end]
      and @allows(mention, index, @labelling.own_label(index, tables))
  }

  claim if @is_plainly_id(index, @labelling.own_label(index, tables)) { result is not none }

  word = @labelling.line.words[index]
  id = word.in_text(@labelling.line.text)
  if not @labelling.line.may_be_id(index, tables) { return none }
  if @verdicts[index] is :date or is_decimal_or_time(id) { return none }
  if @roles[index] is :count { return none }

  list = if @labelling.own_label(index, tables) is some(own) {
    lists.start_at(@labelling.line, index, own)
  } else {
    list?.extended_to(@labelling.line, index, tables)
  }

  label = list?.label
  if label?.meaning is some(:id_in(table_index)) {
    return if has_unit_sign(@labelling.line, index) {
      none
    } else {
      Mention { word, id, table_index }
    }
  }

  if not has_digit(id) or @verdicts[index] is not :not_date { return none }
  if is_number(id)
      and (label is not none
        or is_quantity(@labelling.line, index, tables)
        or is_part_of_address(@labelling.line, index, @roles[index] is not :prose)) {
    return none
  }

  match @roles[index].meaning() {
    some(:not_an_id) => none
    some(:id_in(table_index)) => Mention { word, id, table_index }
    none => Mention {
      word,
      id,
      table_index: none,
      hints: hints.around(index, @labelling, @roles, tables),
    }
  }
}

pub spec fn are_in_order(line: [Mention]) -> Bool {
  every at in 0..line.size, later in at + 1..line.size {
    line[at].word.end < line[later].word.start
  }
}

// The rules that a mention has to meet, given what was found out about its word.
spec fn Survey.allows(self, mention: Mention, index: Int, label: Label?) -> Bool {
  opaque
  verdict = @verdicts.get(index) else return false
  role = @roles.get(index) else return false
  is_labelled = mention.table_index is not none
  respects_date = match verdict {
    :date => false
    :date_unless_labelled => is_labelled
    :not_date => true
  }

  // Another field's number needs a label of its own, as in a=[job 7] or a=[jobs 7, 8].
  respects_field = match role {
    :count => false
    :value(:not_an_id) =>
      is_labelled and (label is not none or lists.may_be_in_list(@labelling.line, index))
    :value(:id_in(_)) => is_labelled
    :prose | :any_id => true
  }

  respects_label = match label?.meaning {
    some(:id_in(table_index)) => mention.table_index == table_index
    some(:not_an_id) => not is_all_digits(mention.id)
    none => true
  }

  respects_date and respects_field and respects_label and not is_decimal(mention.id)
}

spec fn Survey.is_plainly_id(self, index: Int, label: Label?) -> Bool {
  opaque
  word = @labelling.line.words.get(index) else return false
  text = @labelling.line.text
  word.start < word.end <= text.size
    and is_all_digits(text[word.start..word.end])
    and label?.meaning is some(:id_in(_))
    and @verdicts.get(index) is not some(:date)
    and @roles.get(index) is not some(:count)
    and text.get(word.start - 1) is not some('$' | '%')
    and text.get(word.end) is not some('$' | '%')
}
