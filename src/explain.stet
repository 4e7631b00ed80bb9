// Annotates one line.
import ./chains { Depth }
import ./evidence { Finding }
import ./mentions
import ./notes { Note, NoteText }
import ./plain { Plain }
import ./tables { RowKey, Tables }
import ./words { Word }

// `only` has the positions of the tables whose IDs get notes, or is none if they all do.
pub data Style { depth: Depth, shows_guesses: Bool = true, only: Set<Size>? = none }

pub fn annotate(tables: Tables, style: Style, line: [u8]) -> List<u8> {
  claim result == notes.woven(line, 0, notes_for(tables, style, line))
  claim notes.stripped(result) == line
  claim notes.keeps_lines(line, result)
  claim terminates

  notes.weave(line, notes_for(tables, style, line))
}

// --only never gives a note to a word that has none without it.
pub proof fn only_adds_no_note(tables: Tables, style: Style, line: [u8]) {
  claim if notes_for(tables, Style { ..style, only: none }, line) returns usual {
    if notes_for(tables, style, line) returns chosen {
      every note in chosen {
        any other in usual { other.at == note.at }
      }
    }
  }

  only_changes_no_reading(tables, style, Plain(line).text)
}

// Nor does it change what a word is read as, or hide a reading of a tie.
pub proof fn only_changes_no_reading(tables: Tables, style: Style, text: [u8]) {
  claim every finding in findings_to_show(tables, style, text) {
    findings_to_show(tables, Style { ..style, only: none }, text).has(finding)
  }
}

// Choosing every table gives the same output as leaving --only out.
pub proof fn choosing_all_changes_nothing(tables: Tables, style: Style, line: [u8]) {
  require chooses_all(tables, style)
  claim annotate(tables, style, line) == annotate(tables, Style { ..style, only: none }, line)

  choosing_all_hides_nothing(tables, style, Plain(line).text)
}

spec fn chooses_all(tables: Tables, style: Style) -> Bool {
  style.only is some(chosen) and every row: RowKey {
    if tables.has_row(row) { chosen.has(row.table_index) }
  }
}

proof fn choosing_all_hides_nothing(tables: Tables, style: Style, text: [u8]) {
  require chooses_all(tables, style)

  spec usual = Style { ..style, only: none }
  claim findings_to_show(tables, style, text) == findings_to_show(tables, usual, text)

  choosing_all_wants_all(tables, style, evidence.weigh(tables, mentions.find(tables, text)))
}

proof fn choosing_all_wants_all(tables: Tables, style: Style, all: [Finding]) {
  require chooses_all(tables, style)
  require every finding in all {
    every reading in finding.readings { tables.has_row(reading.row) }
  }

  spec usual = Style { ..style, only: none }
  claim all.filter(finding => is_wanted(style, finding))
    == all.filter(finding => is_wanted(usual, finding))

  prove every finding in all { is_wanted(style, finding) == is_wanted(usual, finding) }
}

fn notes_for(tables: Tables, style: Style, line: [u8]) -> List<Note> {
  spec view = Plain(line)
  spec shown = findings_to_show(tables, style, view.text)

  claim result == notes_on(tables, style.depth, view, shown)

  // Each finding has one note, right after its word's last byte in the real line.
  claim result.size == shown.size and notes.fit(line, result)
  claim every index, note in result { follows_word(line, view, shown[index].mention.word, note.at) }

  // It lists every reading, and nothing else.
  claim every index, note in result {
    any text: Text {
      lists_readings(tables, shown[index], text) and is_made_safe(text, note.text)
    }
  }

  // Where there was nothing to clean, that's a whole word of the line itself.
  claim if plain.is_bare(line) {
    every note in result {
      any word: Word { word.end == note.at and words.is_whole(line, word) }
    }
  }

  seen = Plain(line)
  notes_on(tables, style.depth, seen, findings_to_show(tables, style, seen.text))
}

// A note for each of the findings. Those that aren't shown don't stop a chain.
fn notes_on(tables: Tables, depth: Depth, seen: Plain, findings: [Finding]) -> List<Note> {
  explained = settled_rows(findings)
  findings.map(finding => Note {
    at: seen.offset_in_line(finding.mention.word.end),
    text: safe_for_note(wording(tables, depth, finding, explained)),
  })
}

spec fn follows_word(line: [u8], seen: Plain, word: Word, at: Int) -> Bool {
  words.is_whole(seen.text, word)
    and at == seen.ends[word.end - 1]
    and 0 < at <= line.size
    and line[at - 1] == seen.text[word.end - 1]
}

fn findings_to_show(tables: Tables, style: Style, text: [u8]) -> List<Finding> {
  from text, tables
  spec all = evidence.weigh(tables, mentions.find(tables, text))

  // A finding is only left out if no chosen table has a reading of it, or if it's a guess that
  // isn't wanted.
  claim result == all.filter(finding => is_wanted(style, finding))
  claim every finding in result { words.is_whole(text, finding.mention.word) }
  claim every index in 1..result.size {
    result[index - 1].mention.word.end < result[index].mention.word.start
  }

  evidence.weigh(tables, mentions.find(tables, text)).filter(finding => style.wants(finding))
}

// A tie is wanted whole if any of its rows is in a chosen table.
spec fn is_wanted(style: Style, finding: Finding) -> Bool {
  (style.shows_guesses or not finding.is_guess()) and match style.only {
    some(chosen) => any reading in finding.readings { chosen.has(reading.row.table_index) }
    none => finding.readings.size > 0
  }
}

fn Style.wants(self, finding: Finding) -> Bool {
  claim result == is_wanted(self, finding)

  if finding.readings.is_empty() or (not @shows_guesses and finding.is_guess()) { return false }
  chosen = @only else return true
  finding.readings.any(reading => chosen.has(reading.row.table_index))
}

// The rows that have a note of their own, with no doubt about it.
fn settled_rows(findings: [Finding]) -> Set<RowKey> {
  var settled = Set<RowKey>()
  for finding in findings {
    if finding.readings is [only] and not finding.is_guess() { settled.add(only.row) }
  }

  settled
}

fn wording(tables: Tables, depth: Depth, finding: Finding, explained: Set<RowKey>) -> Text {
  claim lists_readings(tables, finding, result)

  readings = finding.readings.map(reading => {
    chain = chains.describe(tables, reading.row, depth, explained)
    if finding.mention.table_index is none { "{tables.kind(reading.row)} {chain}" } else { chain }
  })

  if finding.is_guess() and readings is [only] { "maybe {only}" } else { readings.join(" | ") }
}

// True if the text has one part for each reading, with " | " between them. Only a lone reading may
// have "maybe" before it.
spec fn lists_readings(tables: Tables, finding: Finding, text: Text) -> Bool {
  any parts: List<Text> {
    parts.size == finding.readings.size
      and (text == parts.join(" | ")
        or (parts.size == 1 and text.bytes == "maybe ".bytes + parts[0].bytes))
      and every index, reading in finding.readings {
        shows_row(tables, reading.row, finding.mention.table_index is none, parts[index].bytes)
      }
  }
}

spec fn shows_row(tables: Tables, row: RowKey, shows_kind: Bool, part: [u8]) -> Bool {
  lead = if shows_kind { tables.kind_of(row) + " ".bytes } else { [] }
  lead.is_prefix_of(part) and chains.describes(tables, row, part[lead.size..])
}

// A name mustn't close its note, break the line or send codes to the terminal.
fn safe_for_note(text: Str) -> NoteText {
  claim is_made_safe(text, result)

  var safe = ""
  for char in text.chars {
    invariant utf8_chars(safe.bytes).size + utf8_chars(_rest.bytes).size
      == utf8_chars(text.bytes).size
    invariant utf8_chars(_rest.bytes) == utf8_chars(text.bytes)[utf8_chars(safe.bytes).size..]
    invariant every at, made in utf8_chars(safe.bytes) {
      may_replace(utf8_chars(text.bytes)[at], made)
    }

    safe.push_char(safe_char(char))
  }

  safe
}

fn safe_char(char: Char) -> Char {
  claim may_replace(Int(char), Int(result))

  match char {
    '[' => '('
    ']' => ')'
    else => if char.is_space() or char.is_unsafe_to_print() { ' ' } else { char }
  }
}

spec fn is_made_safe(text: Str, safe: Str) -> Bool {
  before = utf8_chars(text.bytes)
  after = utf8_chars(safe.bytes)
  before.size == after.size and every at in 0..before.size { may_replace(before[at], after[at]) }
}

// Square brackets become round, and controls and line breaks become spaces. Other ASCII stays, and
// any other character stays or becomes a space.
spec fn may_replace(before: Int, after: Int) -> Bool {
  match before {
    91 => after == 40
    93 => after == 41
    0..=31 | 127..=159 | 0x2028 | 0x2029 => after == 32
    32..=126 => after == before
    else => after == before or after == 32
  }
}
