// A line as a reader sees it, so that the rest of the program only has to know ASCII punctuation.
import unicode

const escape: u8 = 27
const bell: u8 = 7

// `text` has no color codes or invisible characters, and its punctuation is ASCII. Any byte above
// 127 that's left is part of a word. `ends[i]` is where the source of `text[i]` ends in the line.
pub type Plain { pub readonly text: List<u8>, pub readonly ends: List<Size> }
  claim @ends.size == @text.size
  claim every at in 0..@ends.size, later in at + 1..@ends.size { @ends[at] < @ends[later] }

pub fn Plain.new(line: [u8]) -> Plain {
  claim result.shows(line)

  // A line of ASCII with no escapes is seen as it is.
  claim if is_bare(line) {
    result.text == line and every at, end in result.ends { end == at + 1 }
  }

  var text = List<u8>(), ends = List<Size>(), at = skip_hidden(line, 0)
  text.reserve(line.size)
  ends.reserve(line.size)
  while at < line.size {
    invariant ends.size == text.size and at == source_start(line, ends, ends.size)

    // A bare line is copied byte for byte.
    invariant if is_bare(line) {
      text == line[..at] and every index, end in ends { end == index + 1 }
    }

    (byte, end) = read_one(line, at, follows_digit: text.last() is some('0'..='9'))
    text.push(byte)
    ends.push(end)
    at = skip_hidden(line, end)
  }

  Plain { text, ends }
}

// The offset in the line that's just after `text[..end]`.
pub fn Plain.offset_in_line(self, end: Size) -> Size { @ends[end - 1] }

pub spec fn is_bare(line: [u8]) -> Bool {
  every byte in line { byte < 128 and byte != 27 }
}

// True if the text has all that isn't hidden in the line, in order, and nothing else.
pub spec fn Plain.shows(self, line: [u8]) -> Bool {
  source_start(line, @ends, @ends.size) == line.size and every index, byte in @text {
    stands_for(line, source_start(line, @ends, index), @ends[index], byte)
  }
}

// Where the source of `text[index]` starts in the line.
spec fn source_start(line: [u8], ends: [Size], index: Int) -> Int {
  past_hidden(line, if 0 < index <= ends.size { ends[index - 1] } else { 0 })
}

// A byte stands for itself, or is ASCII punctuation that stands for one whole character.
spec fn stands_for(line: [u8], start: Int, end: Int, byte: u8) -> Bool {
  if not 0 <= start < end <= line.size { return false }
  (end == start + 1 and line[start] == byte)
    or (line[start] >= 128 and end == start + utf8_width(line[start]) and is_stand_in(byte))
}

spec fn is_stand_in(byte: u8) -> Bool {
  byte is ' ' | '.' | '-' | ':' | ';' | '%' | '#' | '"' | '$'
}

spec fn past_hidden(line: [u8], at: Int) -> Int {
  claim result >= at
  decreases max(line.size - at, 0)

  if not 0 <= at < line.size or line.size > 1 << 48 { return at }
  size = hidden_size(line[at..])
  if size > 0 { past_hidden(line, at + size) } else { at }
}

fn skip_hidden(line: [u8], from: Size) -> Size {
  require from <= line.size
  claim result == past_hidden(line, from) and result <= line.size

  var at = from
  while at < line.size {
    size = hidden_size(line[at..])
    if size == 0 { break }
    at += size
  }

  at
}

// The size of the escape sequence or invisible character that `rest` starts with, or else 0.
fn hidden_size(rest: [u8]) -> Size {
  require rest.size > 0
  claim result <= rest.size
  claim if rest[0] < 128 { (result > 0) == (rest[0] == 27) }

  // A color code is hidden, and nothing after it is.
  claim every size in 3..=rest.size {
    if is_color(rest[..size]) { result == size }
  }

  claim never panics
  claim terminates

  if rest[0] == escape { return escape_size(rest) }
  if rest[0] < 128 { return 0 }
  (char, size) = rest.decode_char(0) else return 0
  if unicode.is_default_ignorable(char) { size } else { 0 }
}

spec fn is_color(code: [u8]) -> Bool {
  code.size >= 3
    and code[0] == 27
    and code[1] == '['
    and code[code.size - 1] == 'm'
    and every at in 2..code.size - 1 { code[at] is '0'..='9' | ';' }
}

// Returns what a reader sees at an offset, and where that ends.
fn read_one(line: [u8], at: Size, follows_digit: Bool) -> (u8, Size) {
  claim stands_for(line, at, result.1, result.0)

  byte = line[at]
  if byte < 128 { return (byte, at + 1) }

  // This is the rest of a letter, or most likely a letter in an older encoding.
  (char, size) = line.decode_char(at) else return (byte, at + 1)
  is_between_digits = follows_digit and line.get(skip_hidden(line, at + size)) is some('0'..='9')
  ascii = ascii_lookalike(char, is_between_digits) else return (byte, at + 1)
  (ascii, at + size)
}

// Returns none for a character that's part of a word.
fn ascii_lookalike(char: Char, is_between_digits: Bool) -> u8? {
  category = unicode.category(char)
  is_space = category is :space_separator
  if category is :connector_punctuation { return none }
  if not is_space and not unicode.is_punctuation_or_symbol(char) { return none }

  // This covers every script's decimal points and ways of grouping thousands.
  if is_between_digits { return '.' }
  if is_space { return ' ' }
  match char {
    '‐' | '‑' | '‒' | '–' | '−' | '－' => '-'
    '．' | '·' | '٫' => '.'
    '：' => ':'
    '°' | '‰' | '％' => '%'
    '№' => '#'
    else => match category {
      :initial_punctuation | :final_punctuation => '"'
      :currency_symbol => '$'
      else => ';'
    }
  }
}

const csi_parameters = ascii_set_where(c => c is ' '..='?')
const intermediates = ascii_set_where(c => c is ' '..='/')

// The size of the terminal escape sequence that `rest` starts with.
fn escape_size(rest: [u8]) -> Int {
  final = match rest.get(1) {
    some('[') => rest.skip(2, csi_parameters)
    // A string, such as a title, a hyperlink or a picture, ends with a bell, or before an escape
    // that's a sequence of its own.
    some(']' | 'P' | 'X' | '^' | '_') => {
      stop = 1 + (rest[1..].find_where(b => b == bell or b == escape) else return rest.size)
      return if rest[stop] == bell { stop + 1 } else { stop }
    }
    else => rest.skip(1, intermediates)
  }

  if rest.get(final) is some('0'..='~') { final + 1 } else { final }
}
