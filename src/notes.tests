fn woven_text(line: Str, notes: [Note]) -> Text { weave(line, notes).utf8_lossy() }

fn stripped_text(line: Str) -> Text { strip(line).utf8_lossy() }

expect woven_text("job 7 failed", [Note { at: 5, text: "sync" }]) == "job 7 [= sync] failed"
expect woven_text("[INFO] a[0] = [1]", []) == "[INFO] a[0] = [1]"
expect woven_text("job 7 [= fake]", [Note { at: 5, text: "sync" }]) == "job 7 [= sync] [== fake]"

expect stripped_text("job 7 [= sync] [== fake]") == "job 7 [= fake]"
expect stripped_text("job 7 [= sy") == "job 7 [= sy"
expect stripped_text("x [=y]") == "x [=y]"

table Piece | text: Str {
  marker    | " [="
  space     | " "
  open      | "["
  equals    | "="
  close     | "]"
  letter    | "é"
}

test "lines full of brackets come back as they were" (pieces: List<(Piece, Bool)>) {
  var line = "", notes = List<Note>()
  for (piece, has_note) in pieces {
    line.add(piece.text)
    if has_note { notes.push(Note { at: line.size, text: "a [= b" }) }
  }

  expect strip(weave(line, notes)) == line.bytes
}
