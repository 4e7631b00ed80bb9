// Tells what kind of number a word is.

pub const digits = ascii_set_where(c => c is '0'..='9')

pub fn has_digit(word: [u8]) -> Bool { word.find_in(digits) is not none }

pub fn is_number(word: [u8]) -> Bool { word.all(byte => byte.is_digit()) }

// The -1 of offset=-1 is its field's number. In prose, a word with a sign is read like any longer
// identifier, so `is_number` takes no sign.
pub fn is_integer(word: [u8]) -> Bool {
  is_number(if word is ['-' | '+', ..] { word[1..] } else { word })
}

const decimal_bytes = ascii_set("0123456789.,:'+-eE")

// An IP address has too many dots to be either.
pub fn is_decimal_or_time(word: [u8]) -> Bool {
  claim if is_decimal(word) { result }
  claim if is_all_digits(word) { not result }

  word.skip(0, decimal_bytes) == word.size
    and (word.has(',') or word.has(':') or word.count(byte => byte == '.') == 1)
}

pub spec fn is_all_digits(word: [u8]) -> Bool {
  every byte in word { '0' <= byte <= '9' }
}

pub spec fn is_decimal(word: [u8]) -> Bool {
  any point in 0..word.size {
    word[point] is '.' | ',' and is_all_digits(word[..point]) and is_all_digits(word[point + 1..])
  }
}
