// A line as a reader sees it, so that the rest of the program only has to know ASCII punctuation.
import unicode

const escape: u8 = 27
const bell: u8 = 7

// `text` has no color codes or invisible characters, and its punctuation is ASCII. Any byte above
// 127 that's left is part of a word. `ends[i]` is where the source of `text[i]` ends in the line.
pub type Plain { pub readonly text: List<u8>, ends: List<Size> }

pub fn Plain.new(line: [u8]) -> Plain {
  var text = List<u8>(), ends = List<Size>(), at = skip_hidden(line, 0)
  while at < line.size {
    (byte, end) = read_one(line, at, follows_digit: text.last() is some('0'..='9'))
    text.push(byte)
    ends.push(end)
    at = skip_hidden(line, end)
  }

  Plain { text, ends }
}

// The offset in the line that's just after `text[..end]`.
pub fn Plain.offset_in_line(self, end: Size) -> Size { @ends[end - 1] }

// The first offset from `from` on where there's something to see, or else the line's end.
fn skip_hidden(line: [u8], from: Size) -> Size {
  var at = from
  while at < line.size {
    if line[at] == escape {
      at += escape_size(line[at..])
    } else if line[at] >= 128
        and line.decode_char(at) is some((char, size))
        and unicode.is_default_ignorable(char) {
      at += size
    } else {
      break
    }
  }

  at
}

// Returns what a reader sees at an offset, and where that ends.
fn read_one(line: [u8], at: Size, follows_digit: Bool) -> (u8, Size) {
  byte = line[at]
  if byte < 128 { return (byte, at + 1) }

  // This is the rest of a letter, or most likely a letter in an older encoding.
  (char, size) = line.decode_char(at) else return (byte, at + 1)
  is_between_digits = follows_digit and line.get(skip_hidden(line, at + size)) is some('0'..='9')
  ascii = ascii_lookalike(char, is_between_digits) else return (byte, at + 1)
  (ascii, at + size)
}

// Returns none for a character that's part of a word.
fn ascii_lookalike(char: Char, is_between_digits: Bool) -> u8? {
  category = unicode.category(char)
  is_space = category is :space_separator
  if category is :connector_punctuation { return none }
  if not is_space and not unicode.is_punctuation_or_symbol(char) { return none }

  // This covers every script's decimal points and ways of grouping thousands.
  if is_between_digits { return '.' }
  if is_space { return ' ' }
  match char {
    '‐' | '‑' | '‒' | '–' | '−' | '－' => '-'
    '．' | '·' | '٫' => '.'
    '：' => ':'
    '°' | '‰' | '％' => '%'
    '№' => '#'
    else => match category {
      :initial_punctuation | :final_punctuation => '"'
      :currency_symbol => '$'
      else => ';'
    }
  }
}

const csi_parameters = ascii_set_where(c => c is ' '..='?')
const intermediates = ascii_set_where(c => c is ' '..='/')

// The size of the terminal escape sequence that `rest` starts with.
fn escape_size(rest: [u8]) -> Int {
  final = match rest.get(1) {
    some('[') => rest.skip(2, csi_parameters)
    // A title or a hyperlink ends with a bell, or before an escape that's a sequence of its own.
    some(']') => {
      stop = 1 + (rest[1..].find_where(b => b == bell or b == escape) else return rest.size)
      return if rest[stop] == bell { stop + 1 } else { stop }
    }
    else => rest.skip(1, intermediates)
  }

  if rest.get(final) is some('0'..='~') { final + 1 } else { final }
}
