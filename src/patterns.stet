// Makes a row's name from patterns such as "{company} ({region})".

// A cell is known by its column's position in the header.
pub type Piece = text(Text) | cell(Size)
pub type Pattern = List<Piece>

pub fn is_missing(cell: Str) -> Bool { cell.is_blank() or cell is "NULL" | "null" | `\N` }

// Returns "" if no pattern fits.
pub fn name(patterns: [Pattern], cells: [Str]) -> Text {
  claim is_name(patterns, cells, result.bytes)

  for pattern in patterns {
    if filled(pattern, cells) is some(text) { return text }
  }

  ""
}

fn filled(pattern: [Piece], cells: [Str]) -> Text? {
  claim (result is not none) == fits(pattern, cells)
  claim if result is some(text) { text.bytes == spelled(pattern, cells, pattern.size) }

  var text = ""
  for piece in pattern {
    match piece {
      :text(kept) => text.add(kept)
      :cell(position) if is_missing(cells[position]) => return none
      :cell(position) => text.add(cells[position])
    }
  }

  text
}

// True if the name is the first pattern that fits, filled with these cells, or is empty because
// none does.
pub spec fn is_name(patterns: [Pattern], cells: [Str], text: [u8]) -> Bool {
  (text.size == 0 and every pattern in patterns { not fits(pattern, cells) })
    or any index, pattern in patterns {
      fits(pattern, cells)
        and text == spelled(pattern, cells, pattern.size)
        and every earlier in patterns[..index] { not fits(earlier, cells) }
    }
}

spec fn fits(pattern: [Piece], cells: [Str]) -> Bool {
  every piece in pattern {
    if piece is :cell(position) {
      position < cells.size
        and not cells[position].is_blank()
        and cells[position] is not "NULL" | "null" | `\N`
    }
  }
}

// The first `count` pieces.
spec fn spelled(pattern: [Piece], cells: [Str], count: Int) -> [u8] {
  if not 0 < count <= pattern.size { return [] }
  spelled(pattern, cells, count - 1) + match pattern[count - 1] {
    :text(kept) => kept.bytes
    :cell(position) => if position < cells.size { cells[position].bytes } else { [] }
  }
}
