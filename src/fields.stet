// Finds the fields of a line, such as workers=6, "threads": "6" and "sizes":[6, 12].
part objects

import ./escapes
import ./keys
import ./numbers { is_integer }
import ./quotes { Quote }
import ./words { Word }

// `key` has no quotes. `value_start` is an offset in the line's text, and the other numbers are
// positions among its words. A list or an object has no `last_value_word`. If the key is quoted,
// `id_keys` has the keys id and ids of its object, or of each object in its list.
pub data Field {
  key: [u8],
  key_words: List<Size>,
  value_start: Size,
  last_value_word: Size?,
  is_list: Bool,
  numbers: List<Size>,
  id_keys: List<Size> = [],
}

type Symbol = word(Size) | quote(Quote) | punctuation(u8)
type Token { symbol: Symbol, start: Size, end: Size }

type Syntax { text: [u8], tokens: [Token] }

// Every field has one of these, and most prose has none.
const field_marks = ascii_set("=\"'")

// A field that's inside another's list comes after it.
pub fn find(text: [u8], line: [Word]) -> List<Field> {
  var found = List<Field>()
  if text.find_in(field_marks) is none { return found }
  tokens = tokenize(text, line)
  syntax = Syntax { text, tokens }
  var nesting = Nesting {}
  for at in 1..tokens.size - 1 {
    nesting.add_token(syntax, at)
    field = syntax.field_at(at) else continue
    if nesting.add_field(syntax, at, found.size) is some(owner) and keys.is_own_id(field.key) {
      found[owner].id_keys.extend(field.key_words)
    }

    found.push(field)
  }

  found
}

fn tokenize(text: [u8], line: [Word]) -> List<Token> {
  var tokens = List<Token>(), done = 0
  tokens.reserve(line.size * 4)
  for index, word in line {
    add_punctuation(edit tokens, text, done, word.start)
    tokens.push(Token { symbol: :word(index), start: word.start, end: word.end })
    done = word.end
  }

  add_punctuation(edit tokens, text, done, text.size)
  tokens
}

// Spaces are dropped, and backslashes belong to the byte that they escape.
fn add_punctuation(edit tokens: List<Token>, text: [u8], from: Size, to: Size) {
  var start = from
  for at in from..to {
    byte = text[at]
    if byte == '\\' { continue }
    if not byte.is_space() {
      symbol: Symbol = if quotes.is_mark(byte) {
        :quote(Quote(byte, at - start))
      } else {
        :punctuation(byte)
      }

      tokens.push(Token { symbol, start, end: at + 1 })
    }

    start = at + 1
  }
}

fn Syntax.symbol(self, at: Int) -> Symbol? { @tokens.get(at)?.symbol }

fn Syntax.field_at(self, sign: Int) -> Field? {
  (key, key_tokens) = try @key_before(sign)
  value = sign + 1
  if @symbol(value) is some(:punctuation('=')) { return none }
  is_list = @symbol(value) is some(:punctuation('['))
  Field {
    key,
    key_words: key_tokens.filter_map(word_of),
    value_start: @tokens[value].start,
    last_value_word: @last_value_word(value),
    is_list,
    numbers: if is_list {
      @flat_list_numbers(value + 1) else []
    } else if @number_at(value) is some(number) {
      [number]
    } else {
      []
    },
  }
}

fn word_of(token: Token) -> Size? {
  if token.symbol is :word(index) { index } else { none }
}

// The key's text and its tokens, or none if there's no field's sign here.
fn Syntax.key_before(self, sign: Int) -> ([u8], [Token])? {
  :punctuation(byte) = @tokens[sign].symbol else return none
  last = @tokens[sign - 1]
  if not keys.is_sign(byte, follows_quote: last.symbol is :quote(_)) { return none }
  match last.symbol {
    :word(_) => (@text[last.start..last.end], @tokens[sign - 1..sign])
    :quote(_) => {
      open = try @tokens[..sign - 1].find_last_where(token => token.symbol == last.symbol)
      key = @text[@tokens[open].end..last.start]
      if keys.can_be_quoted_key(key) { (key, @tokens[open + 1..sign - 1]) } else { none }
    }
    :punctuation(_) => none
  }
}

// A value that isn't in quotes goes on to a space, a quote or the next field's key.
fn Syntax.last_value_word(self, first: Int) -> Size? {
  opener = @tokens[first].symbol
  if opener is :punctuation('[' | '{') { return none }
  var last = word_of(@tokens[first])
  for at in first + 1..@tokens.size {
    token = @tokens[at]
    is_quote = token.symbol is :quote(_) and not @is_inside_word(at)
    is_past_end = if opener is :quote(_) {
      is_quote and token.symbol == opener
    } else {
      is_quote
        or @text[@tokens[at - 1].end..token.start].any(byte => byte.is_space())
        or token.symbol is :punctuation('=')
        or @symbol(at + 1) is some(:punctuation('='))
    }

    if is_past_end { break }
    last = word_of(token) else last
  }

  last
}

// The number that starts at this token, if it's bare or alone in quotes.
fn Syntax.number_at(self, at: Int) -> Size? {
  is_quoted = @symbol(at) is some(:quote(_)) and @symbol(at + 2) == @symbol(at)
  token = @tokens[if is_quoted { at + 1 } else { at }]
  if is_integer(@text[token.start..token.end]) { word_of(token) } else { none }
}

// Returns none if the list that has this first token isn't flat, or is never closed.
fn Syntax.flat_list_numbers(self, first: Int) -> List<Size>? {
  var numbers = List<Size>(), at = first
  loop {
    symbol = try @symbol(at)
    if @number_at(at) is some(number) { numbers.push(number) }
    match symbol {
      :punctuation(']') => return numbers
      :punctuation('[' | '{' | '(') => return none
      :quote(_) => at += 2 + try @tokens[at + 1..].find_where(token => token.symbol == symbol)
      else => at += 1
    }
  }
}
