// Tells the written newline of failed\nuser from the backslash of a path such as C:\teams\6.
import ./labels { Labels }
import ./words { Word, gap_before }

// True if the byte at this offset is the letter of a written \n, \r or \t.
pub fn is_letter_at(text: [u8], at: Int) -> Bool {
  text.slice(at - 1, at + 1) is some(['\\', 'n' | 'r' | 't'])
}

// The positions of the words that are the letter of \n, \r or \t, and then the start of a table's
// label.
pub fn before_labels(known: Labels, text: [u8], line: [Word]) -> Set<Int> {
  var found = Set<Int>()
  if not text.has('\\') { return found }

  // While a path that starts with a drive goes on, this is what parts its folders.
  var separator: [u8]? = none
  for index in 0..line.size {
    gap = gap_before(text, line, index)
    if separator != gap {
      follows_letter = index > 0 and line[index - 1].in_text(text) is ['a'..='z' | 'A'..='Z']
      separator = if follows_letter and gap.starts_with(`:\`) { gap[1..] } else { none }
    }

    if not starts_like_escape(text, line, index) or has_subfolder(text, line, index) { continue }
    fit = label_fit(known, text, line[index..]) else continue
    ends_path = gap_before(text, line, index + 1) is not ['/' | '\\', ..]
    if separator is none or (fit is :whole_word and ends_path) { found.add(index) }
  }

  found
}

fn starts_like_escape(text: [u8], line: [Word], index: Int) -> Bool {
  index < line.size and is_letter_at(text, line[index].start)
}

fn has_subfolder(text: [u8], line: [Word], index: Int) -> Bool {
  after = gap_before(text, line, index + 1)
  after.size > 0
    and after.all(byte => byte == '\\')
    and not starts_like_escape(text, line, index + 1)
}

// A label may be only the end of its first word, as in parent_job_id.
type Fit = whole_word | end_of_word

// Returns none unless a table's label starts in the first word, once that has lost a letter.
fn label_fit(known: Labels, text: [u8], rest: [Word]) -> Fit? {
  var parts = labels.name_parts(rest[0].in_text(text)[1..])
  own_count = parts.size
  for index, word in rest.first_items(known.reach()) {
    if index > 0 { parts.append(labels.name_parts(word.in_text(text))) }
    label = known.ending(parts) else continue
    left_over = parts.size - label.part_count
    if label.meaning is :id_in(_) and left_over < own_count {
      return if left_over == 0 { :whole_word } else { :end_of_word }
    }
  }

  none
}
