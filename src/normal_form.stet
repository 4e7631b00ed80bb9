// Rewrites a line into the form that its IDs are read in, so that other ways to write the same
// thing need no rules of their own for labels, fields, lists or dates. There are three changes:
//
//   user_id: Some(902)    becomes   user_id: 902
//   "users"."id" = 902    becomes   users.id = 902
//   "id":[2027,12,6]      becomes   "id":[2027, 12, 6]
//
// The rewritten line is never printed. Notes go in the real one.
import ./json_lists
import ./labelling { Labelling }
import ./numbers { is_all_digits, is_number }
import ./sql_names { Names }
import ./tables { Tables }
import ./words { Span, Word }

// `sources[i]` is where `words[i]` was before the line was rewritten, or where its first part was.
pub type NormalForm {
  pub readonly text: List<u8>,
  pub readonly words: List<Word>,
  pub readonly sources: List<Word>,
}

pub fn NormalForm.new(tables: Tables, text: [u8]) -> NormalForm {
  spec all = words.split(text)
  claim result.keeps_words(text, all, sql_names.find(text, all).joined)

  line = words.split(text)
  names = sql_names.find(text, line)
  wrappers = wrappers_to_drop(tables, text, line, names)
  commas = json_lists.commas(text)
  if wrappers.is_empty() and commas.is_empty() and names.quotes.is_empty() {
    return NormalForm { text, words: line, sources: line }
  }

  rewrite(text, line, plan_edits(text, wrappers, names.quotes, commas), names.joined)
}

// The word of the real line that this one stands for. A name such as "t1"."id" has none, since it's
// only one word once it's rewritten.
pub fn NormalForm.real_word(self, index: Size, real_text: [u8]) -> Word? {
  source = @sources[index]
  if source.in_text(real_text) == @words[index].in_text(@text) { source } else { none }
}

// True if it has the line's words, in order and spelled as they were. Only a Some may be missing,
// and only the `joined` words may run on from the one before. No number does, and none is made so.
pub spec fn NormalForm.keeps_words(self, text: [u8], line: [Word], joined: Set<Int>) -> Bool {
  @words.size == @sources.size
    and words.are_within(@text, @words)
    and words.are_within(text, @sources)
    and words.are_in_order(@words)
    and words.are_in_order(@sources)
    and (every source in @sources { line.has(source) })
    and (every index, source in @sources {
      @text[@words[index].start..@words[index].end] == text[source.start..source.end]
        or (not joined.is_empty() and is_name(@text, @words[index]) and is_name(text, source))
    })
    and every index, word in line {
      @sources.has(word) or is_some(text, word) or (joined.has(index) and is_name(text, word))
    }
}

spec fn is_name(text: [u8], word: Word) -> Bool {
  word.start <= word.end <= text.size and not is_all_digits(text[word.start..word.end])
}

spec fn is_some(text: [u8], word: Word) -> Bool {
  word.start <= word.end <= text.size and text[word.start..word.end] == "Some".bytes
}

// The Some( and ) around a value. `first` is the position of the outermost Some among the words.
type Wrapper { first: Int, whole: Span, value: Span }

// Finds each value that's one word, bare or quoted, and has one or more wrappers.
fn find_wrappers(text: [u8], line: [Word]) -> List<Wrapper> {
  var found = List<Wrapper>()
  if not text.contains("Some(") { return found }
  for index, word in line {
    value = word.with_quotes(text)
    var first = index, whole = value
    while first > 0
        and text[line[first - 1].start..whole.start] == "Some(".bytes
        and text.get(whole.end) is some(')') {
      first -= 1
      whole = Span { start: line[first].start, end: whole.end + 1 }
    }

    if first < index { found.push(Wrapper { first, whole, value }) }
  }

  found
}

// Some is only seen through where it's a field's value, or is right after a label or a quoted name.
fn wrappers_to_drop(tables: Tables, text: [u8], line: [Word], names: Names) -> List<Wrapper> {
  var found = find_wrappers(text, line)
  if found.is_empty() { return found }
  labelling = Labelling(tables, text, line)
  value_starts = Set.of(labelling.fields.map(field => field.value_start))
  found.retain(wrapper => {
    value_starts.has(wrapper.whole.with_quotes(text).start)
      or names.last_words.has(wrapper.first - 1)
      or labelling.own_label(wrapper.first, tables) is not none
  })

  found
}

// What's done with one byte.
type Edit = keep | drop | add_space

fn plan_edits(text: [u8], wrappers: [Wrapper], quotes: [Span], commas: Set<Int>) -> List<Edit> {
  var edits = List.filled(text.size, Edit.keep)
  for wrapper in wrappers {
    for at in wrapper.whole.start..wrapper.value.start { edits[at] = :drop }
    for at in wrapper.value.end..wrapper.whole.end { edits[at] = :drop }
  }

  for quote in quotes {
    for at in quote.start..quote.end { edits[at] = :drop }
  }

  for at in commas {
    if text[at + 1] != ' ' { edits[at] = :add_space }
  }

  edits
}

fn rewrite(text: [u8], line: [Word], edits: [Edit], joined: Set<Int>) -> NormalForm {
  proved require words.are_within(text, line) and words.are_in_order(line)
  claim result.keeps_words(text, line, joined)

  var made = List<u8>(), moved = List<Word>(), sources = List<Word>(), done = 0
  made.reserve(text.size + line.size)
  moved.reserve(line.size)
  sources.reserve(line.size)
  for index, word in line {
    invariant NormalForm { text: made, words: moved, sources }.keeps_words(
      text,
      line[..index],
      joined,
    )

    spelling = word.in_text(text)
    if edits[word.start] is :drop and spelling == "Some".bytes { continue }
    add_edited(edit made, text[done..word.start], edits[done..word.start])
    done = word.end
    if joined.has(index)
        and sources.last() is some(first)
        and not is_number(first.in_text(text))
        and not is_number(spelling) {
      made.extend(spelling)
      moved[moved.size - 1].end = made.size
      continue
    }

    // Two words stay apart, even where only a wrapper was between them.
    if moved.last()?.end == made.size { made.push(' ') }
    moved.push(Word { start: made.size, end: made.size + spelling.size })
    made.extend(spelling)
    sources.push(word)
  }

  add_edited(edit made, text[done..], edits[done..])
  NormalForm { text: made, words: moved, sources }
}

fn add_edited(edit made: List<u8>, gap: [u8], edits: [Edit]) {
  claim (old made).is_prefix_of(made)

  for at, byte in gap {
    match edits[at] {
      :keep => made.push(byte)
      :drop => {}
      :add_space => made.extend([byte, ' '])
    }
  }
}
