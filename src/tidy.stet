// A line rewritten in the form that it's read in, so that user_id: Some(902) and "id":[2027,12,6]
// need no rules of their own for labels, fields, lists or dates.
import ./json_lists
import ./words { Word }

// The Some( and ) around a value. `first` is the position of the outermost Some among the words.
pub data Wrapper { first: Int, whole: Word, value: Word }

// Finds each value that's one word, bare or quoted, and has one or more wrappers.
pub fn find_wrappers(text: [u8], line: [Word]) -> List<Wrapper> {
  var found = List<Wrapper>()
  if not text.contains("Some(") { return found }
  for index, word in line {
    value = word.with_quotes(text)
    var first = index, whole = value
    while first > 0
        and text[line[first - 1].start..whole.start] == "Some(".bytes
        and text.get(whole.end) is some(')') {
      first -= 1
      whole = Word { start: line[first].start, end: whole.end + 1 }
    }

    if first < index { found.push(Wrapper { first, whole, value }) }
  }

  found
}

// `sources[i]` is where `words[i]` was before the line was rewritten.
pub type Tidy {
  pub readonly text: List<u8>,
  pub readonly words: List<Word>,
  pub readonly sources: List<Word>,
}

// True if it has the line's words, in order and spelled as they were. Only a Some may be missing.
pub spec fn Tidy.keeps_words(self, text: [u8], line: [Word]) -> Bool {
  @words.size == @sources.size
    and words.are_within(@text, @words)
    and words.are_within(text, @sources)
    and words.are_in_order(@words)
    and words.are_in_order(@sources)
    and (every source in @sources { line.has(source) })
    and (every index, source in @sources {
      @text[@words[index].start..@words[index].end] == text[source.start..source.end]
    })
    and every word in line { @sources.has(word) or is_some(text, word) }
}

spec fn is_some(text: [u8], word: Word) -> Bool {
  word.start <= word.end <= text.size and text[word.start..word.end] == "Some".bytes
}

// Leaves out the wrappers, and puts a space after each comma that parts a JSON list's items.
pub fn Tidy.new(text: [u8], line: [Word], wrappers: [Wrapper]) -> Tidy {
  proved require words.are_within(text, line) and words.are_in_order(line)
  claim result.keeps_words(text, line)

  commas = json_lists.commas(text)
  if wrappers.is_empty() and commas.is_empty() { return Tidy { text, words: line, sources: line } }

  var edits = List.filled(text.size, Edit.keep)
  for wrapper in wrappers {
    for at in wrapper.whole.start..wrapper.value.start { edits[at] = :drop }
    for at in wrapper.value.end..wrapper.whole.end { edits[at] = :drop }
  }

  for at in commas {
    if text[at + 1] != ' ' { edits[at] = :add_space }
  }

  rewrite(text, line, edits)
}

// What's done with one byte.
type Edit = keep | drop | add_space

fn rewrite(text: [u8], line: [Word], edits: [Edit]) -> Tidy {
  proved require words.are_within(text, line) and words.are_in_order(line)
  claim result.keeps_words(text, line)

  var made = List<u8>(), moved = List<Word>(), sources = List<Word>(), done = 0
  made.reserve(text.size + line.size)
  moved.reserve(line.size)
  sources.reserve(line.size)
  for index, word in line {
    invariant Tidy { text: made, words: moved, sources }.keeps_words(text, line[..index])

    spelling = word.in_text(text)
    if edits[word.start] is :drop and spelling == "Some".bytes { continue }
    add_edited(edit made, text[done..word.start], edits[done..word.start])

    // Two words stay apart, even where only a wrapper was between them.
    if moved.last()?.end == made.size { made.push(' ') }
    moved.push(Word { start: made.size, end: made.size + spelling.size })
    made.extend(spelling)
    sources.push(word)
    done = word.end
  }

  add_edited(edit made, text[done..], edits[done..])
  Tidy { text: made, words: moved, sources }
}

fn add_edited(edit made: List<u8>, gap: [u8], edits: [Edit]) {
  claim (old made).is_prefix_of(made)

  for at, byte in gap {
    match edits[at] {
      :keep => made.push(byte)
      :drop => {}
      :add_space => made.extend([byte, ' '])
    }
  }
}
