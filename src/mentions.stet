// Picks out the words of a line that may be IDs.
import ./dates { digits }
import ./words { Word }

pub data Mention { word: Word }

pub fn find(text: [u8]) -> List<Mention> {
  claim every mention in result { words.is_whole(text, mention.word) }

  line = words.split(text)
  verdicts = dates.verdicts(text, line)
  var found = List<Mention>()
  for index, word in line {
    spelling = word.in_text(text)
    if spelling.find_in(digits) is none or is_decimal_or_time(spelling) { continue }
    if verdicts[index] is :not_date { found.push(Mention { word }) }
  }

  found
}

const number_bytes = ascii_set("0123456789.,:'+-eE")

// These are left alone even if a table has one as an ID. An IP address has too many dots to be one.
fn is_decimal_or_time(word: [u8]) -> Bool {
  word.skip(0, number_bytes) == word.size
    and (word.has(',') or word.has(':') or word.count(byte => byte == '.') == 1)
}
