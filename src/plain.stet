// A line as a reader sees it, so that the rest of the program only has to know ASCII punctuation.
import unicode

const escape: u8 = 27
const bell: u8 = 7

// `text` has no color codes or invisible characters, and its punctuation is ASCII. Any byte above
// 127 that's left is part of a word. `ends[i]` is where the source of `text[i]` ends in the line.
pub type Plain { pub readonly text: List<u8>, ends: List<Size> }

pub fn Plain.new(line: [u8]) -> Plain {
  var text = List<u8>(), ends = List<Size>(), at = 0
  while at < line.size {
    (seen, size) = read_one(line, at)
    at += size
    if seen is some(byte) {
      text.push(byte)
      ends.push(at)
    }
  }

  Plain { text, ends }
}

// The offset in the line that's just after `text[..end]`.
pub fn Plain.offset_in_line(self, end: Size) -> Size { @ends[end - 1] }

// Returns what a reader sees at an offset, if anything, and how many bytes that takes.
fn read_one(line: [u8], at: Size) -> (u8?, Int) {
  byte = line[at]
  if byte == escape { return (none, escape_size(line[at..])) }
  if byte < 128 { return (byte, 1) }

  // This is the rest of a letter, or most likely a letter in an older encoding.
  (char, size) = line.decode_char(at) else return (byte, 1)
  if unicode.is_default_ignorable(char) { return (none, size) }
  is_between_digits = is_digit_at(line, at - 1) and is_digit_at(line, at + size)
  if ascii_lookalike(char, is_between_digits) is some(ascii) { (ascii, size) } else { (byte, 1) }
}

fn is_digit_at(line: [u8], at: Int) -> Bool { line.get(at) is some('0'..='9') }

// Returns none for a character that's part of a word.
fn ascii_lookalike(char: Char, is_between_digits: Bool) -> u8? {
  category = unicode.category(char)
  is_space = category is :space_separator
  if category is :connector_punctuation { return none }
  if not is_space and not unicode.is_punctuation_or_symbol(char) { return none }

  // This covers every script's decimal points and ways of grouping thousands.
  if is_between_digits { return '.' }
  if is_space { return ' ' }
  match char {
    '‐' | '‑' | '‒' | '–' | '−' | '－' => '-'
    '．' | '·' | '٫' => '.'
    '：' => ':'
    '°' | '‰' | '％' => '%'
    '№' => '#'
    else => match category {
      :initial_punctuation | :final_punctuation => '"'
      :currency_symbol => '$'
      else => ';'
    }
  }
}

const csi_parameters = ascii_set_where(c => c is ' '..='?')
const intermediates = ascii_set_where(c => c is ' '..='/')

// The size of the terminal escape sequence that `rest` starts with.
fn escape_size(rest: [u8]) -> Int {
  final = match rest.get(1) {
    some('[') => rest.skip(2, csi_parameters)
    // A title or a hyperlink runs to a bell, or to an escape that's a sequence of its own.
    some(']') => return 1 + (rest[1..].find_where(b => b == bell or b == escape) else rest.size - 1)
    else => rest.skip(1, intermediates)
  }

  if rest.get(final) is some('0'..='~') { final + 1 } else { final }
}
