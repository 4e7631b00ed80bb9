// Compares whole lines with a slow model of README.md's rules, on generated tables.
import ./date_forms
import ./explain
import ./field_syntax { Quote, Syntax }
import ./helpers

// Each ant links to a bee, each bee to a cat, and each cat to an ant. Each also links to a spare of
// its own kind, which may be itself.
type Kind = ant | bee | cat
type Id = Int where 1 <= it <= 3
type Row = (Kind, Id)

type World { entries: [Entry; 9], columns: Columns? = none }
type Entry { state: State, next: Id?, spare: Id? }
type State = named | nameless | missing

// With a columns.txt, each row may have two other IDs, and a spare may be known by either.
type Columns { other_ids: [[Id?; 2]; 9], spare_by: IdColumn }
type IdColumn = id | old | older

type Settings { depth: Depth, shows_guesses: Bool, only: List<Kind>? = none }
type Depth = Int where 0 <= it <= 6

type Item =
  | labelled(Kind, Id)
  | bare(Id)
  | field(FieldKey, Syntax, Id)
  | optional_field(FieldKey, Syntax, Id)
  | object(Kind, Quote, Id)
  | column(Kind, Id)
  | other_list(OtherList, Id, Id)
  | loose_label(Kind)
  | date(date_forms.Form, day: Id, month: Id)
  | decoy(Decoy, Id)
  | filler

type FieldKey = label(Kind, Wording) | any_id(AnyId) | other(OtherKey)

table Wording | prefix: Str | suffix: Str | can_count: Bool {
  singular    | ""          | ""          | false
  plural      | ""          | "s"         | true
  total       | "total_"    | "s"         | true
  number_of   | "num_"      | "s"         | true
  ids         | ""          | "_ids"      | false
  plural_id   | ""          | "sId"       | false
}

table AnyId | text: Str {
  id        | "id"
  ids       | "IDs"
  ref       | "Ref"
}

table OtherKey | text: Str {
  word         | "priority"
  plural       | "workers"
  after_label  | "ant_depth"
  ends_in_ref  | "git_ref"
  counter      | "port"
}

// Two numbers that are something else.
table OtherList | before: Str         | after: Str | word_count: Int {
  sql           | "priority NOT IN (" | ")"        | 5
  foreign       | "order_ids: ["      | "]"        | 3
  counter       | "ports "            | ""         | 3
}

fn FieldKey.spelling(self) -> Text {
  match self {
    :label(kind, wording) => "{wording.prefix}{kind.name}{wording.suffix}"
    :any_id(key) => key.text
    :other(key) => key.text
  }
}

// The item that means the same in prose.
fn Item.meaning(self) -> Item {
  if self is :object(kind, _, id) | :column(kind, id) { return :labelled(kind, id) }
  if self is :optional_field(key, syntax, id) {
    return Item.field(key, Syntax { ..syntax, is_list: false }, id).meaning()
  }

  :field(key, syntax, id) = self else return self
  match key {
    :label(_, wording) if wording.can_count and not syntax.is_list => :filler
    :label(kind, _) => :labelled(kind, id)
    :any_id(_) => :bare(id)
    :other(_) => :filler
  }
}

// A decimal or a longer identifier, with an ID's digit in it.
table Decoy | before: Str | after: Str {
  whole     | ""          | ".2"
  fraction  | "1."        | ""
  point     | "."         | ""
  comma     | "1,"        | ""
  exponent  | "1e-"       | ""
  time      | "10:"       | ":00"
  suffix    | "x_"        | ""
  dashed    | "x-"        | ""
  prefix    | ""          | "-x"
  accented  | ""          | "é"
  address   | "10.0."     | ".1"
  ipv6      | ""          | "::a"
}

fn Kind.next(self) -> Kind { Kind.all[(Int(self) + 1) % 3] }

fn World.entry(self, row: Row) -> Entry { @entries[Int(row.0) * 3 + row.1 - 1] }

fn World.has(self, row: Row) -> Bool { @entry(row).state is not :missing }

fn World.drawn_id(self, row: Row, column: IdColumn) -> Id? {
  if not @has(row) { return none }
  if column is :id { return row.1 }
  (try @columns).other_ids[Int(row.0) * 3 + row.1 - 1][Int(column) - 1]
}

// A table can't repeat an ID in one column, so it goes to the first row that drew it.
fn World.find(self, kind: Kind, column: IdColumn, id: Id) -> Row? {
  for main in 1..=3 {
    if @drawn_id((kind, main), column) == id { return (kind, main) }
  }

  none
}

fn World.id_in(self, row: Row, column: IdColumn) -> Id? {
  id = try @drawn_id(row, column)
  if @find(row.0, column, id) == row { id } else { none }
}

fn World.name(self, row: Row) -> Text {
  if @entry(row).state is :named { return "{row.0.name}{row.1}" }
  if (@id_in(row, :old), @id_in(row, :older)) is (some(a), some(b)) { return "was {a}/{b}" }
  "{row.1}"
}

// Each link's role, the ID that it asks for, and the row that has it.
fn World.links(self, row: Row) -> List<(Text, Id, Row?)> {
  var links = List<(Text, Id, Row?)>()
  if @entry(row).next is some(id) {
    links.push((row.0.next().name, id, @find(row.0.next(), :id, id)))
  }

  if @entry(row).spare is some(id) {
    links.push(("spare {row.0.name}", id, @find(row.0, @columns?.spare_by else :id, id)))
  }

  links
}

// The title of `older` looks like a link's, but an also column isn't guessed to be one.
fn IdColumn.title(self, kind: Kind) -> Text {
  if self is :older { "older_{kind.name}_id" } else { @name }
}

fn World.file(self, kind: Kind) -> (Text, Text) {
  var text = "id,name,{kind.next().name}_id,spare_{kind.name}_id"
  if @columns is not none { text.add(",older_{kind.name}_id,old,twin_{kind.name}_id") }
  for id in 1..=3 {
    entry = @entry((kind, id))
    if entry.state is :missing { continue }
    name = if entry.state is :named { @name((kind, id)) } else { "" }
    text.add("\n{id},{name},{cell(entry.next)},{cell(entry.spare)}")
    if @columns is not none {
      text.add(",{cell(@id_in((kind, id), :older))},{cell(@id_in((kind, id), :old))},1")
    }
  }

  ("{kind.name}s.csv", text)
}

fn Columns.section(self, kind: Kind) -> Text {
  """
    [{kind.name}s]
    link: spare_{kind.name}_id -> {kind.name}s by {@spare_by.title(kind)}
    also: old
    also: older_{kind.name}_id
    name: \{name}
    name: was \{old}/\{older_{kind.name}_id}
    ignore: twin_{kind.name}_id
    """
}

fn cell(link: Id?) -> Text {
  if link is some(id) { "{id}" } else { "" }
}

fn World.leads_to(self, from: Row, to: Row, steps: Int = 4) -> Bool {
  steps > 0
    and @links(from).any(
      ((_, _, found)) => found is some(next) and (next == to or @leads_to(next, to, steps - 1))
    )
}

fn Item.id(self) -> Id? {
  if @meaning() is :labelled(_, id) | :bare(id) { id } else { none }
}

fn World.candidates(self, item: Item) -> List<Row> {
  id = item.id() else return []
  var rows = List<Row>()
  for kind in Kind.all {
    if item.meaning() is :labelled(label, _) and label != kind { continue }
    for column in IdColumn.all {
      if @find(kind, column, id) is some(row) { rows.push_unique(row) }
    }
  }

  rows
}

// How many IDs speak for reading `weighed` as this row.
fn World.support(self, items: [Item], weighed: Item, row: Row) -> Int {
  var ids = Set<Int>()
  for item in items {
    id = item.id() else continue
    for other in @candidates(item) {
      is_related = other == row or @leads_to(row, other) or @leads_to(other, row)
      if is_related and (item.meaning() is :labelled(_, _) or id != weighed.id()) { ids.add(id) }
    }
  }

  ids.size
}

fn word_count(items: [Item]) -> Int {
  items.sum(item => match item {
    :labelled(_, _) | :column(_, _) | :field(_, _, _) | :optional_field(_, _, _) => 2
    :object(_, _, _) => 5
    :other_list(list, _, _) => list.word_count
    :decoy(:ipv6, _) => 2
    :date(form, _, _) => form.word_count
    else => 1
  })
}

fn nearness(items: [Item], at: Int, kind: Kind) -> Int {
  var best = 0
  for other, item in items {
    distance = (word_count(items[..at + 1]) - word_count(items[..other + 1])).abs()
    if item == :loose_label(kind) { best = max(best, 5 - distance) }
  }

  best
}

// The rows that an item is read as. It's a guess if nothing speaks for any of them.
type Reading { rows: List<Row>, is_labelled: Bool, is_guess: Bool }

fn World.reading(self, items: [Item], at: Int) -> Reading {
  rows = @candidates(items[at])
  scores = rows.map(row => @support(items, items[at], row) * 10 + nearness(items, at, row.0))
  var best = List<Row>()
  for index, row in rows {
    if scores[index] == scores.max() { best.push(row) }
  }

  is_labelled = items[at].meaning() is :labelled(_, _)
  Reading { rows: best, is_labelled, is_guess: not is_labelled and scores.max() == 0 }
}

fn Reading.is_printed(self, settings: Settings) -> Bool {
  if @rows.is_empty() or (@is_guess and not settings.shows_guesses) { return false }
  kinds = settings.only else return true
  kinds.any(kind => @rows.any(row => row.0 == kind))
}

// What's shown after a row's name. `line` has the readings whose notes are printed.
fn World.chain(self, row: Row, depth: Int, line: [Reading], edit followed: List<Row>) -> Text {
  links = @links(row)
  if links.is_empty() or followed.has(row) { return "" }
  if depth == 0 { return " -> ..." }
  followed.push(row)

  var text = if links.size > 1 { " -> (" } else { " -> " }
  for index, (role, id, found) in links {
    if index > 0 { text.add("; ") }
    next = found else {
      text.add("{role} {id} (not found)")
      continue
    }

    text.add("{role} {@name(next)}")
    is_settled = line.any(reading => reading.rows == [next] and not reading.is_guess)
    if not is_settled { text.add(@chain(next, depth - 1, line, edit followed)) }
  }

  if links.size > 1 { text + ")" } else { text }
}

fn World.note(self, reading: Reading, line: [Reading], settings: Settings) -> Text {
  if not reading.is_printed(settings) { return "" }
  shown = reading.rows.map(row => {
    var followed = List<Row>()
    kind = if reading.is_labelled { "" } else { "{row.0.name} " }
    "{kind}{@name(row)}{@chain(row, settings.depth, line, edit followed)}"
  })

  " [= {if reading.is_guess and shown.size == 1 { "maybe " } else { "" }}{shown.join(" | ")}]"
}

fn Item.spelling(self, note: Str) -> Text {
  match self {
    :labelled(kind, id) => "{kind.name} {id}{note}"
    :bare(id) => "{id}{note}"
    :field(key, syntax, id) => syntax.field(key.spelling(), ["{id}{note}"])
    :optional_field(key, syntax, id) => {
      Syntax { ..syntax, is_list: false }.field(key.spelling(), ["Some({id}{note})"])
    }
    :object(kind, quote, id) => {
      "Q{kind.name}Q:\{QaQ:Qb}Q,QidQ:{id}{note}}".replace("Q", quote.text)
    }
    :column(kind, id) => "[db].\"{kind.name}s\".`id` = {id}{note}"
    :other_list(list, first, second) => "{list.before}{first}, {second}{list.after}"
    :loose_label(kind) => kind.name
    :date(form, day, month) => form.date(day, month)
    :decoy(decoy, id) => "{decoy.before}{id}{decoy.after}"
    :filler => "then"
  }
}

fn World.check(self, items: [Item], settings: Settings) {
  readings = List.filled_by(items.size, at => @reading(items, at))
  printed = readings.filter(reading => reading.is_printed(settings))
  var line = "", expected = ""
  for at, item in items {
    line.add("{item.spelling("")}; ")
    expected.add("{item.spelling(@note(readings[at], printed, settings))}; ")
  }

  var files = Kind.all.map(kind => @file(kind))
  if @columns is some(columns) {
    files.push(("columns.txt", Kind.all.map(kind => columns.section(kind)).join("\n")))
  }

  tables = helpers.load(files)
  style = explain.Style {
    depth: settings.depth,
    shows_guesses: settings.shows_guesses,
    only: settings.only.map(kinds => Set.of(kinds.map(kind => Size(Int(kind))))),
  }

  expect explain.annotate(tables, style, line).utf8_lossy() == expected
}

test "lines are annotated as the model says" (
  entries: [Entry; 9],
  items: List<Item>,
  settings: Settings,
) {
  World { entries }.check(items, settings)
}

test "so are lines whose rows have several IDs" (
  entries: [Entry; 9],
  columns: Columns,
  items: List<Item>,
  settings: Settings,
) {
  World { entries, columns }.check(items, settings)
}

// Drawn lines seldom have just two IDs, where it matters most what each says of the other.
test "so is each pair of those IDs" (
  entries: [Entry; 9],
  columns: Columns,
  label: Kind?,
  ids: [Id; 2],
  settings: Settings,
) {
  first: Item = if label is some(kind) { :labelled(kind, ids[0]) } else { :bare(ids[0]) }
  World { entries, columns }.check([first, :bare(ids[1])], settings)
}

// Drawn links seldom make a long chain. These make one circle of all nine rows.
test "so are two IDs at every distance along a circle" {
  var world = World { entries: [Entry { state: :named, next: none, spare: none }; 9] }
  for index in 0..9 {
    id = index % 3 + 1
    world.entries[index].next = if index < 6 { id } else { id % 3 + 1 }
  }

  only: List<Kind>? = if each(true, false) { [:ant] } else { none }
  settings = Settings { depth: each(0, 4, 6), shows_guesses: each(true, false), only }
  world.check([:labelled(each(Kind.all), each(1..=3)), :bare(each(1..=3))], settings)
}
