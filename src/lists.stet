// Carries a plural label along a list such as "jobs 1, 2 and 3" or "ports [80 443]".
import ./addresses { is_first_ipv6_group }
import ./labels { Label }
import ./lines { Line }
import ./numbers { is_number }
import ./quantities { is_quantity }
import ./tables { Tables }
import ./words { is_one_of }

// The latest labelled word, which a list may go on from. One that's in square brackets needs no
// commas.
pub data OpenList { label: Label, last_item: Int, is_bracketed: Bool = false }

// Any word that has a label of its own may be a list's first item.
pub fn start_at(line: Line, index: Int, label: Label) -> OpenList {
  OpenList { label, last_item: index, is_bracketed: line.gap_before(index).has('[') }
}

// Returns none unless this word is the list's next item.
pub fn OpenList.extended_to(self, line: Line, index: Int, tables: Tables) -> OpenList? {
  claim if result is not none and 0 <= index < line.words.size { may_be_in_list(line, index) }

  if not @label.is_plural or is_quantity(line, index, tables) or is_first_ipv6_group(line, index) {
    return none
  }

  goes_on = has_list_glue_before(line, index) and match index - @last_item {
    1 => @is_bracketed or line.gap_before(index).has(',') or line.gap_before(index).has('&')
    2 => has_list_glue_before(line, index - 1)
      and is_one_of(line.spelling(index - 1), ["and", "or"])
    else => false
  }

  if goes_on { OpenList { ..self, last_item: index } } else { none }
}

const list_glue = ascii_set(" ,&#\"'\\")

fn has_list_glue_before(line: Line, index: Int) -> Bool {
  line.gap_before(index).all(byte => list_glue.has(byte))
}

pub spec fn may_be_in_list(line: Line, index: Int) -> Bool {
  0 <= index < line.words.size
    and every at in (line.words.get(index - 1)?.end else 0)..line.words[index].start {
      line.text.get(at) is some(' ' | ',' | '&' | '#' | '"' | '\'' | '\\')
    }
}

// True if the list's next item is a number or one of its table's IDs, unlike in "users=17, 12ms".
// Any table's will do in a list such as ports=17, j-7f3. `ends_list` marks the words that can't be
// items.
pub fn OpenList.goes_on(self, line: Line, ends_list: [Bool], tables: Tables) -> Bool {
  meaning = @label.meaning
  for next in @last_item + 1..min(@last_item + 3, line.words.size) {
    if ends_list[next] or @extended_to(line, next, tables) is none { continue }
    spelling = line.spelling(next)
    if is_number(spelling) { return true }
    rows = tables.find_all(spelling)
    if rows.any(row => meaning is :not_an_id or meaning == :id_in(row.table_index)) { return true }
  }

  false
}
