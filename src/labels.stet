// The words that say what a number is, such as "job", "accountId" or "port".
import unicode

// A table is known by its position among the tables.
pub type Meaning = id_in(Size) | not_an_id

// `part_count` is how many name parts the label takes up. `has_id_word` is true if a word such as
// "ids" follows the label's name.
pub data Label { meaning: Meaning, is_plural: Bool, part_count: Size, has_id_word: Bool = false }

type Spelling { meaning: Meaning, is_plural: Bool = false, has_id_word: Bool = false }

// `by_other_singular` has the singulars that a name might also have. They give way to
// `by_spelling`.
pub type Labels {
  by_spelling: Map<Text, Spelling> = Map(),
  by_other_singular: Map<Text, Spelling> = Map(),
  most_parts: Size = 1,
}

pub fn Labels.new() -> Labels { Labels {} }

const counters: List<Text> = [
  "attempt", "byte", "code", "column", "count", "day", "duration", "elapsed", "errno", "exit",
  "http", "latency", "len", "length", "level", "limit", "line", "month", "ms", "offset", "page",
  "percent", "pid", "port", "retry", "second", "signal", "size", "status", "step", "timeout",
  "took", "total", "version", "week", "year",
]

// Each spelling, and whether it's a plural. https only looks like one.
const counter_spellings: Map<Text, Bool> =
  Map.of_pairs(counters.flat_map(word => [(word, false), (plural(word), word != "http")]))

// Adds a name in its singular and its plural. Returns false, and adds nothing, if either already
// means something else.
pub fn Labels.add(edit self, name: Str, meaning: Meaning) -> Bool {
  parts = singular_parts(name)
  last = parts.last() else return true
  stem = parts[..parts.size - 1].join("")
  plurals: List<(Text, Spelling)> = [
    (name_parts(name).join(""), Spelling { meaning, is_plural: true }),
    (stem + plural(last), Spelling { meaning, is_plural: true }),
  ]
  spellings = plurals + spellings_of_singular(stem + last, meaning)
  if spellings.any(((text, _)) => @by_spelling.get(text) is some(had) and had.meaning != meaning) {
    return false
  }

  for (text, spelling) in spellings { @by_spelling[text] = spelling }
  for other in other_singulars(name) {
    for (text, spelling) in spellings_of_singular(other, meaning) {
      @by_other_singular[text] = spelling
    }
  }

  @most_parts = max(@most_parts, parts.size)
  true
}

fn spellings_of_singular(one: Str, meaning: Meaning) -> List<(Text, Spelling)> {
  [
    (one, Spelling { meaning }),
    (one + "id", Spelling { meaning, has_id_word: true }),
    (one + "ids", Spelling { meaning, is_plural: true, has_id_word: true }),
  ]
}

fn Labels.spelled(self, text: Str) -> Spelling? {
  @by_spelling.get(text) else @by_other_singular.get(text)
}

// The table that has just this name as a label.
pub fn Labels.table_named(self, name: Str) -> Size? {
  spelling = try @spelled(name_parts(name).join(""))
  :id_in(position) = spelling.meaning else return none
  position
}

// True for the plural of a name that was added.
pub fn Labels.has_plural(self, word: Str) -> Bool { @spelled(word)?.is_plural == true }

// The most parts that a label can have, counting an "id" at its end.
pub fn Labels.reach(self) -> Int { @most_parts + 1 }

// Finds the longest label that the parts end with, as "job" in "parent job id".
pub fn Labels.ending(self, parts: [Text]) -> Label? {
  if @ending_exactly(parts) is some(label) { return label }
  last = try parts.last()
  if not is_id_word(last) { return none }
  (try @ending_exactly(parts[..parts.size - 1])).with_id_word(last)
}

pub fn Label.with_id_word(self, id_word: Str) -> Label {
  is_plural = @is_plural or id_word.ends_with("s")
  Label { ..self, is_plural, part_count: @part_count + 1, has_id_word: true }
}

fn Labels.ending_exactly(self, parts: [Text]) -> Label? {
  for part_count in reverse 1..min(parts.size, @reach()) + 1 {
    if @spelled(parts.last_items(part_count).join(""))
        is some(Spelling { meaning, is_plural, has_id_word }) {
      return Label { meaning, is_plural, part_count, has_id_word }
    }
  }

  is_plural = try counter_spellings.get(try parts.last())
  Label { meaning: :not_an_id, is_plural, part_count: 1 }
}

// What a name such as order_id or orders.id is, where there's no table of orders.
pub fn foreign(parts: [Text]) -> Label? {
  [.., name, last] = parts else return none
  if not is_id_word(last) { return none }
  Label { meaning: :not_an_id, is_plural: singular(name) != name, part_count: 1 }.with_id_word(last)
}

pub fn is_id_word(part: Str) -> Bool {
  part is "id" | "ids" | "uuid" | "uuids" | "no" | "nr" | "num" | "number" | "numbers"
}

// Splits a name such as parent_job_id, parentJobID or Parent-Job into its lower-case parts.
pub fn name_parts(name: [u8]) -> List<Text> {
  var parts = List<Text>(), start = 0
  for at in 0..=name.size {
    is_break = name.get(at) is not some('0'..='9' | 'a'..='z' | 'A'..='Z' | 128..=255)
    if not is_break and not is_hump(name, at) { continue }
    if start < at { parts.push(lower_case(name[start..at])) }
    start = if is_break { at + 1 } else { at }
  }

  parts
}

// True at the J of parentJob, S3Job and CIJob, but not inside OAuth or UUIDs.
fn is_hump(name: [u8], at: Size) -> Bool {
  if name[at] is not 'A'..='Z' { return false }
  if name[..at] is [.., 'a'..='z'] { return true }
  name[..at] is [.., '0'..='9'] | [.., 'A'..='Z', 'A'..='Z']
    and name.get(at + 1) is some('a'..='z')
    and (name[at + 1] != 's' or name.get(at + 2) is some('a'..='z'))
}

pub fn lower_case(word: [u8]) -> Text { unicode.lower(word.utf8_lossy()) }

// The parts of a name, with the last in the singular: "service_accounts" has service and account.
pub fn singular_parts(name: Str) -> List<Text> {
  var parts = name_parts(name)
  if parts.pop() is some(last) { parts.push(singular(last)) }
  parts
}

// A name as it's given and in each singular that it could have, with its parts run together.
pub fn name_forms(name: Str) -> List<Text> {
  other_singulars(name) + [singular_parts(name).join(""), name_parts(name).join("")]
}

// Singular and plural endings. The first that fits is used.
const endings: List<(Text, Text)> = [
  ("person", "people"),
  ("child", "children"),
  ("index", "indices"),
  ("alias", "aliases"),
  ("cache", "caches"),
  ("cookie", "cookies"),
  ("movie", "movies"),
  ("series", "series"),
  ("ouse", "ouses"),
  ("ause", "auses"),
  ("us", "uses"),
  ("ss", "sses"),
  ("sh", "shes"),
  ("ch", "ches"),
  ("x", "xes"),
  ("ay", "ays"),
  ("ey", "eys"),
  ("oy", "oys"),
  ("y", "ies"),
]

fn singular(word: Str) -> Text {
  for (one, many) in endings {
    if word.strip_suffix(many) is some(stem) { return stem + one }
  }

  is_singular = word.size < 3
    or ["ss", "tus", "bus", "mpus", "opus", "rpus", "ias"].any(end => word.ends_with(end))
  if is_singular { word } else { word.trim_suffix("s") }
}

// A plural doesn't show how it was made: "buses" has lost "es" in the singular, and "fuses" only
// "s".
fn other_singulars(name: Str) -> List<Text> {
  joined = name_parts(name).join("")
  var found = List<Text>()
  if joined.size < 3 or joined.ends_with("ss") { return found }
  if joined.strip_suffix("s") is some(stem) { found.push(stem) }
  if ["ses", "oes", "zes", "ches"].any(end => joined.ends_with(end)) {
    found.push(joined.trim_suffix("es"))
  }

  found
}

fn plural(word: Str) -> Text {
  for (one, many) in endings {
    if word.strip_suffix(one) is some(stem) { return stem + many }
  }

  word + "s"
}
