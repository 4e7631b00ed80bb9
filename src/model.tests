// Compares whole lines with a slow model of README.md's rules, on generated tables.
import ./explain
import ./field_syntax { Syntax }
import ./sample

// Each ant links to a bee, each bee to a cat, and each cat to an ant.
type Kind = ant | bee | cat
type Id = Int where 1 <= it <= 3
type Row = (Kind, Id)

// The ID that each row links to, or none if there's no such row.
type World { links: [Id?; 9] }

type Item =
  | labelled(Kind, Id)
  | bare(Id)
  | field(FieldKey, Syntax, Id)
  | loose_label(Kind)
  | decoy(Decoy)
  | filler

type FieldKey = label(Kind, Wording) | any_id(AnyId) | other(OtherKey)

table Wording | prefix: Str | suffix: Str | can_count: Bool {
  singular    | ""          | ""          | false
  plural      | ""          | "s"         | true
  total       | "total_"    | "s"         | true
  number_of   | "num_"      | "s"         | true
  ids         | ""          | "_ids"      | false
  plural_id   | ""          | "sId"       | false
}

table AnyId | text: Str {
  id        | "id"
  ids       | "IDs"
  ref       | "Ref"
}

table OtherKey | text: Str {
  word         | "priority"
  plural       | "workers"
  after_label  | "ant_depth"
  ends_in_ref  | "git_ref"
  counter      | "port"
}

fn FieldKey.spelling(self) -> Text {
  match self {
    :label(kind, wording) => "{wording.prefix}{kind.name}{wording.suffix}"
    :any_id(key) => key.text
    :other(key) => key.text
  }
}

// The item that means the same in prose.
fn Item.meaning(self) -> Item {
  :field(key, syntax, id) = self else return self
  match key {
    :label(_, wording) if wording.can_count and not syntax.is_list => :filler
    :label(kind, _) => :labelled(kind, id)
    // A number with no label is left alone before a backslash, as it is in a path.
    :any_id(_) if syntax.quotes_values and syntax.quote.text.has('\\') => :filler
    :any_id(_) => :bare(id)
    :other(_) => :filler
  }
}

table Decoy | text: Str {
  decimal   | "1.2"
  date      | "2027-01-02"
  longer    | "x_3"
}

fn Kind.next(self) -> Kind { Kind.all[(Int(self) + 1) % 3] }

fn World.link(self, row: Row) -> Id? { @links[Int(row.0) * 3 + row.1 - 1] }

fn World.file(self, kind: Kind) -> (Text, Text) {
  var text = "id,name,{kind.next().name}_id"
  for id in 1..=3 {
    if @link((kind, id)) is some(target) { text.add("\n{id},{kind.name}{id},{target}") }
  }

  ("{kind.name}s.csv", text)
}

fn World.leads_to(self, from: Row, to: Row) -> Bool {
  var row = from
  for _ in 0..4 {
    row = (row.0.next(), @link(row) else return false)
    if row == to { return true }
  }

  false
}

fn World.candidates(self, item: Item) -> List<Row> {
  var rows = List<Row>()
  for kind in Kind.all {
    match item.meaning() {
      :labelled(label, id) if label == kind => rows.push((kind, id))
      :bare(id) => rows.push((kind, id))
      else => {}
    }
  }

  rows.filter(row => @link(row) is not none)
}

fn World.support(self, items: [Item], row: Row) -> Int {
  var ids = Set<Int>()
  for item in items {
    for other in @candidates(item) {
      is_related = other == row or @leads_to(row, other) or @leads_to(other, row)
      if is_related and (item.meaning() is :labelled(_, _) or other.1 != row.1) { ids.add(other.1) }
    }
  }

  ids.size
}

fn word_count(items: [Item]) -> Int {
  items.size + items.count(item => item is :labelled(_, _) | :field(_, _, _))
}

fn nearness(items: [Item], at: Int, kind: Kind) -> Int {
  var best = 0
  for other, item in items {
    distance = (word_count(items[..at + 1]) - word_count(items[..other + 1])).abs()
    if item == :loose_label(kind) { best = max(best, 5 - distance) }
  }

  best
}

fn World.note(self, items: [Item], at: Int) -> Text {
  rows = @candidates(items[at])
  if rows.is_empty() { return "" }
  if items[at].meaning() is :labelled(kind, id) { return " [= {kind.name}{id} -> ...]" }
  scores = rows.map(row => @support(items, row) * 10 + nearness(items, at, row.0))
  var best = List<Text>()
  for index, (kind, id) in rows {
    if scores[index] == scores.max() { best.push("{kind.name} {kind.name}{id} -> ...") }
  }

  " [= {if scores == [0] { "maybe " } else { "" }}{best.join(" | ")}]"
}

fn Item.spelling(self, note: Str) -> Text {
  match self {
    :labelled(kind, id) => "{kind.name} {id}{note}"
    :bare(id) => "{id}{note}"
    :field(key, syntax, id) => syntax.field(key.spelling(), ["{id}{note}"])
    :loose_label(kind) => kind.name
    :decoy(decoy) => decoy.text
    :filler => "then"
  }
}

test "lines are annotated as the model says" (world: World, items: List<Item>) {
  var line = "", expected = ""
  for at, item in items {
    line.add("{item.spelling("")}; ")
    expected.add("{item.spelling(world.note(items, at))}; ")
  }

  tables = sample.load(Kind.all.map(kind => world.file(kind)))
  expect explain.annotate(tables, explain.Style { depth: 0 }, line).utf8_lossy() == expected
}
