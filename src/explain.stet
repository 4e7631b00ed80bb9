// Annotates one line.
import ./chains { Depth }
import ./evidence { Finding }
import ./mentions
import ./notes { Note, NoteText }
import ./plain { Plain }
import ./tables { RowKey, Tables }

pub data Style { depth: Depth, shows_guesses: Bool = true }

pub fn annotate(tables: Tables, style: Style, line: [u8]) -> List<u8> {
  claim notes.stripped(result) == line

  notes.weave(line, notes_for(tables, style, line))
}

fn notes_for(tables: Tables, style: Style, line: [u8]) -> List<Note> {
  seen = Plain(line)
  findings = evidence.weigh(tables, mentions.find(tables, seen.text))
    .filter(finding => not finding.readings.is_empty())
    .filter(finding => style.shows_guesses or not finding.is_guess())

  var explained = Set<RowKey>()
  for finding in findings {
    if finding.readings is [only] and not finding.is_guess() { explained.add(only.row) }
  }

  findings.map(finding => Note {
    at: seen.offset_in_line(finding.mention.word.end),
    text: safe_for_note(wording(tables, style, finding, explained)),
  })
}

fn wording(tables: Tables, style: Style, finding: Finding, explained: Set<RowKey>) -> Text {
  readings = finding.readings.map(reading => {
    chain = chains.describe(tables, reading.row, style.depth, explained)
    if finding.mention.table_index is none { "{tables.kind(reading.row)} {chain}" } else { chain }
  })

  if finding.is_guess() and readings is [only] { "maybe {only}" } else { readings.join(" | ") }
}

// A name mustn't close its note, break the line or send codes to the terminal.
fn safe_for_note(text: Str) -> NoteText {
  var safe = ""
  for char in text.chars {
    safe.push_char(match char {
      '[' => '('
      ']' => ')'
      else => if char.is_space() or char.is_unsafe_to_print() { ' ' } else { char }
    })
  }

  safe
}
