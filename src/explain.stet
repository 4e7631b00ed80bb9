// Annotates one line.
import ./chains { Depth }
import ./mentions
import ./notes { Note, NoteText }
import ./plain { Plain }
import ./tables { RowKey, Tables }

pub data Style { depth: Depth }

pub fn annotate(tables: Tables, style: Style, line: [u8]) -> List<u8> {
  claim notes.stripped(result) == line

  notes.weave(line, notes_for(tables, style, line))
}

fn notes_for(tables: Tables, style: Style, line: [u8]) -> List<Note> {
  seen = Plain(line)
  var found = List<Note>()
  for mention in mentions.find(tables, seen.text) {
    rows = tables.find_all(mention.word.in_text(seen.text))
      .filter(row => mention.table_index is none or mention.table_index == row.table_index)
    if rows.is_empty() { continue }
    readings =
      rows.map(row => "{tables.kind(row)} {chains.describe(tables, row, style.depth, Set())}")
    text = if mention.table_index is not none {
      chains.describe(tables, rows[0], style.depth, Set())
    } else if readings is [only] {
      "maybe {only}"
    } else {
      readings.join(" | ")
    }

    found.push(Note { at: seen.offset_in_line(mention.word.end), text: safe_for_note(text) })
  }

  found
}

// A name mustn't close its note, break the line or send codes to the terminal.
fn safe_for_note(text: Str) -> NoteText {
  var safe = ""
  for char in text.chars {
    safe.push_char(match char {
      '[' => '('
      ']' => ')'
      else => if char.is_space() or char.is_unsafe_to_print() { ' ' } else { char }
    })
  }

  safe
}
