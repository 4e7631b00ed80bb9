// How notes are written into a line, and how they are taken out again.
//
// A note looks like " [= nightly-export]". Where the line itself has " [=", the "=" is doubled, so
// that it can't be mistaken for a note.

// The text can't close its own bracket or start a new line.
pub type NoteText = Text where not it.has(']') and not it.has('\n')

// A note goes before the byte at the offset `at`.
pub data Note { at: Size, text: NoteText }

spec fn has_marker(text: [u8]) -> Bool {
  text.size >= 3 and text[0] == ' ' and text[1] == '[' and text[2] == '='
}

spec fn escaped(text: [u8]) -> [u8] {
  if text.size == 0 { return [] }
  if has_marker(text) { return [' ', '[', '=', '='] + escaped(text[3..]) }
  [text[0]] + escaped(text[1..])
}

spec fn bracketed(note: Note) -> [u8] { [' ', '[', '=', ' '] + note.text.bytes + [']'] }

// The line from the offset `from` on, with the notes in it.
pub spec fn woven(line: [u8], from: Int, notes: [Note]) -> [u8] {
  if not 0 <= from <= line.size { return [] }
  if notes.size == 0 or not from <= notes[0].at <= line.size { return escaped(line[from..]) }
  escaped(line[from..notes[0].at]) + (bracketed(notes[0]) + woven(line, notes[0].at, notes[1..]))
}

// What's left of a line once its notes are removed.
pub spec fn stripped(line: [u8]) -> [u8] {
  if line.size == 0 { return [] }
  if has_marker(line) and line.size > 3 {
    if line[3] == '=' { return [' ', '[', '='] + stripped(line[4..]) }
    if line[3] == ' ' {
      close = line.find(']') else return line
      return stripped(line[close + 1..])
    }
  }

  [line[0]] + stripped(line[1..])
}

fn starts_with_marker(text: [u8]) -> Bool {
  text.size >= 3 and text[0] == ' ' and text[1] == '[' and text[2] == '='
}

fn add_escaped(edit out: List<u8>, text: [u8]) {
  claim out == old out + escaped(text)
  claim out.count_of('\n') == (old out).count_of('\n') + text.count_of('\n')
  claim if text.last() == '\n' { out.last() == '\n' }

  var at = 0
  while at < text.size {
    invariant 0 <= at <= text.size and out + escaped(text[at..]) == old out + escaped(text)
    invariant out.count_of('\n') == (old out).count_of('\n') + text[..at].count_of('\n')

    if starts_with_marker(text[at..]) {
      out.extend(" [==")
      at += 3
    } else {
      out.push(text[at])
      at += 1
    }
  }
}

// True if the notes are in order, and each comes after one of the line's bytes that isn't a
// newline.
pub spec fn fit(line: [u8], notes: [Note]) -> Bool {
  (every note in notes { 0 < note.at <= line.size and line[note.at - 1] != '\n' })
    and every index in 1..notes.size { notes[index - 1].at <= notes[index].at }
}

// True if the output has as many newlines as the line, and ends with one if the line does.
pub spec fn keeps_lines(line: [u8], output: [u8]) -> Bool {
  output.count_of('\n') == line.count_of('\n') and (line.last() != '\n' or output.last() == '\n')
}

pub fn weave(line: [u8], notes: [Note]) -> List<u8> {
  proved require fit(line, notes)
  claim result == woven(line, 0, notes)
  claim stripped(result) == line
  claim keeps_lines(line, result)

  var out = List<u8>(), done = 0
  for index, note in notes {
    invariant out + woven(line, done, notes[index..]) == woven(line, 0, notes)
    invariant done == if index > 0 { notes[index - 1].at } else { 0 }
    invariant out.count_of('\n') == line[..done].count_of('\n')

    add_escaped(edit out, line[done..note.at])
    out.extend(" [= ")
    out.extend(note.text)
    out.push(']')
    done = note.at
  }

  add_escaped(edit out, line[done..])
  proof weaving_is_undone(line, 0, notes)
  out
}

// Removes the notes from a line. One that was cut off before its closing bracket is left as it is.
pub fn strip(line: [u8]) -> List<u8> {
  claim result == stripped(line)

  var out = List<u8>(), at = 0
  while at < line.size {
    invariant 0 <= at <= line.size and out + stripped(line[at..]) == stripped(line)

    rest = line[at..]
    has_marker_here = starts_with_marker(rest) and rest.size > 3
    if has_marker_here and rest[3] == '=' {
      out.extend(" [=")
      at += 4
    } else if has_marker_here and rest[3] == ' ' {
      close = rest.find(']') else return out + rest
      at += close + 1
    } else {
      out.push(rest[0])
      at += 1
    }
  }

  out
}

// Escaping can be undone as long as what follows can't complete a marker, which a note never does.
proof fn escaping_is_undone(text: [u8], rest: [u8]) {
  require rest.size == 0 or rest[0] == ' '
  claim stripped(escaped(text) + rest) == text + stripped(rest)

  if text.size == 0 { return }
  if has_marker(text) {
    escaping_is_undone(text[3..], rest)
  } else {
    escaping_is_undone(text[1..], rest)
  }
}

proof fn note_is_removed(note: Note, rest: [u8]) {
  claim stripped(bracketed(note) + rest) == stripped(rest)

  whole = bracketed(note) + rest
  prove whole[note.text.size + 4] == ']'
}

proof fn weaving_is_undone(line: [u8], from: Int, notes: [Note]) {
  require 0 <= from <= line.size
  claim stripped(woven(line, from, notes)) == line[from..]

  if notes.size == 0 or not from <= notes[0].at <= line.size {
    escaping_is_undone(line[from..], [])
  } else {
    note = notes[0]
    rest = woven(line, note.at, notes[1..])
    weaving_is_undone(line, note.at, notes[1..])
    note_is_removed(note, rest)
    escaping_is_undone(line[from..note.at], bracketed(note) + rest)
  }
}
