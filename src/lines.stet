// A line's words, and what's on either side of each. A word is known by its position among them.
import ./escapes
import ./labels { Labels }
import ./numbers { has_digit }
import ./tables { Tables }
import ./words { Word }

// `escaped` has the words that are an escape's letter and then a label, as in \nuser.
pub type Line { pub readonly text: [u8], pub readonly words: [Word], escaped: Set<Int> }

pub fn Line.new(known: Labels, text: [u8], all_words: [Word]) -> Line {
  from text, all_words
  claim result.text == text and result.words == all_words

  Line { text, words: all_words, escaped: escapes.before_labels(known, text, all_words) }
}

pub fn Line.spelling(self, index: Int) -> [u8] { @words[index].in_text(@text) }

// `index` may be one past the last word.
pub fn Line.gap_before(self, index: Int) -> [u8] { words.gap_before(@text, @words, index) }

// Most lines have no escapes, and even an empty set takes time to search.
fn Line.is_escaped(self, index: Int) -> Bool { not @escaped.is_empty() and @escaped.has(index) }

pub fn Line.is_in_path(self, index: Int) -> Bool {
  @gap_before(index).last() is some('/' | '\\') and not @is_escaped(index)
}

// The word's parts as a label would have them, and so without an escape's letter.
pub fn Line.name_parts(self, index: Int) -> List<Text> {
  labels.name_parts(@spelling(index)[if @is_escaped(index) { 1 } else { 0 }..])
}

// A word with a digit looks like an ID even if no table has it.
pub fn Line.may_be_id(self, index: Int, tables: Tables) -> Bool {
  spelling = @spelling(index)
  has_digit(spelling) or not tables.find_all(spelling).is_empty()
}
