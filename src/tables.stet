// The lookup tables, their labels, and the links between their rows.
import csv
import ./columns { Header, IdColumn, Settings }
import ./labels { Labels }
import ./layouts { LinkColumn, Record }
import ./patterns

pub const labels_file = "labels.txt"
pub const columns_file = "columns.txt"

pub data SourceFile { name: Text, text: Text }
pub data LoadError { file: Text, line: Int?, message: Text }

LoadError is Shown {
  fn text(self) -> Text {
    if @line is some(line) { "{@file}:{line}: {@message}" } else { "{@file}: {@message}" }
  }
}

pub data RowKey { table_index: Size, row_index: Size }

// `target` is none if the other table has no row with this ID.
pub data Link { role: Str, id: Str, target: RowKey? }

// `linked_ids` has a cell for each of its table's link columns.
type Row { id: Text, name: Text, linked_ids: List<Text> }

// Gives the position of the row that has each ID.
type Index = Map<Text, Size>

// `kind` is what one row is called, such as "account". `by_other_id` has an index for each `also`
// column, and those IDs are kept nowhere else.
type Table {
  kind: Text,
  links: List<LinkColumn>,
  rows: List<Row>,
  by_id: Index,
  by_other_id: List<Index>,
}
  // The index has every row under its own ID, and nothing else.
  claim every index, row in @rows { @by_id.get(row.id) == index }
  claim every id, index in @by_id { index < @rows.size and @rows[index].id == id }
  claim are_below(@by_other_id, @rows.size)

spec fn are_below(indexes: [Index], row_count: Int) -> Bool {
  every index in indexes {
    every _, position in index { position < row_count }
  }
}

pub type Tables { tables: List<Table>, pub readonly labels: Labels }

// Returns none if this isn't a table's file.
fn table_name(file_name: Str) -> Str? {
  (name, extension) = file_name.cut_last('.')
  is_table = not file_name.starts_with(".") and (try extension).lower_ascii() is "csv" | "tsv"
  if is_table { name } else { none }
}

pub fn is_table_file(file_name: Str) -> Bool { table_name(file_name) is not none }

// Reads the tables' files, the labels file and the columns file, and ignores any others.
pub fn load(files: [SourceFile]) -> Tables {
  // A column is a link if its name is a label, so every label has to be known before any row is.
  var known = Labels(), table_count = 0
  for file in files {
    name = table_name(file.name) else continue
    if not known.add(name, :id_in(table_count)) {
      fail LoadError { file: file.name, line: none, message: "another table has the same name" }
    }

    table_count += 1
  }

  if files.first_where(file => file.name == labels_file) is some(file) {
    read_labels(file, edit known)
  }

  settings = if files.first_where(file => file.name == columns_file) is some(file) {
    read_columns(file, files, known)
  } else {
    List.filled(table_count, Settings {})
  }

  var tables = List<Table>()
  for file in files {
    name = table_name(file.name) else continue
    table = read_table(file, name, settings[tables.size], known) catch csv.ParseError(e) {
      fail malformed(file, e)
    }

    tables.push(table)
  }

  Tables { tables, labels: known }
}

// Reads lines such as "users: owner, assignee" and "not ids: shard".
fn read_labels(file: SourceFile, edit known: Labels) {
  for index, line in file.text.trim_prefix("\u{feff}").lines() {
    content = line.cut('#').0.trim()
    if content.is_empty() { continue }
    problem = read_label_line(content, edit known) else continue
    fail LoadError { file: file.name, line: index + 1, message: problem }
  }
}

// Returns what's wrong with the line, if anything.
fn read_label_line(line: Str, edit known: Labels) -> Text? {
  (subject, some(names)) = line.cut(':') else return "expected a line such as 'users: owner'"
  meaning = if subject.trim() == "not ids" {
    labels.Meaning.not_an_id
  } else {
    position = known.table_named(subject) else return "there's no table called '{subject.trim()}'"
    labels.Meaning.id_in(position)
  }

  for name in names.split(',') {
    if not known.add(name, meaning) { return "'{name.trim()}' already means something else" }
  }

  none
}

fn read_columns(said: SourceFile, files: [SourceFile], known: Labels) -> List<Settings> {
  var headers = List<Header>()
  for file in files {
    name = table_name(file.name) else continue
    (text, separator) = as_strict_csv(file)
    reader = csv.named_reader(text, separator) catch e { fail malformed(file, e) }
    headers.push(Header { name, titles: reader.names })
  }

  columns.parse(said.text, headers, known) catch e {
    fail LoadError { file: said.name, line: e.line, message: e.message }
  }
}

fn malformed(file: SourceFile, error: csv.ParseError) -> LoadError {
  LoadError { file: file.name, line: error.line, message: "{error.kind.message()}" }
}

fn as_strict_csv(file: SourceFile) -> (Text, csv.Separator) {
  // Spreadsheets in many countries put semicolons in a .csv file.
  header = file.text.trim_start().cut('\n').0
  is_tsv = file.name.lower_ascii().ends_with(".tsv") and header.has('\t')
  separator: csv.Separator = if is_tsv { '\t' } else { csv.guess_separator(header) }

  // Programs that write TSV don't quote a cell just because it has a quote in it.
  quotes: csv.QuoteMode = if separator == '\t' { :allow_stray } else { :strict }
  (csv.repair(file.text, separator, csv.Leniency { quotes }), separator)
}

fn read_table(file: SourceFile, name: Str, said: Settings, known: Labels) -> Table {
  (text, separator) = as_strict_csv(file)
  var reader = csv.named_reader(text, separator)
  if reader.names.is_empty() {
    fail LoadError { file: file.name, line: none, message: "there's no header row" }
  }

  if separator == '\t' { refuse_hidden_rows(file, reader.names, reader.line) }
  kind = labels.singular_parts(name).join(" ")
  layout = layouts.choose(Header { name, titles: reader.names }, said, known)
  var rows = List<Row>(), by_id = Index()
  var by_other_id = List.filled(layout.also.size, Index())
  while reader.next() {
    invariant are_below(by_other_id, rows.size)

    if separator == '\t' { refuse_hidden_rows(file, reader.row, reader.line) }
    Record { id, other_ids, name: row_name, linked_ids } = layout.read_row(reader.row) else continue
    if id.is_empty() {
      fail LoadError { file: file.name, line: reader.line, message: "the ID is blank" }
    }

    if by_id.has(id) { fail listed_twice(file, reader.line, id) }
    by_id[id] = rows.size
    for column, other in other_ids {
      invariant are_below(by_other_id, rows.size + 1)

      if patterns.is_missing(other) { continue }
      if by_other_id[column].has(other) { fail listed_twice(file, reader.line, other) }
      by_other_id[column][other] = rows.size
    }

    rows.push(Row { id, name: row_name, linked_ids })
  }

  Table { kind, links: layout.links, rows, by_id, by_other_id }
}

fn listed_twice(file: SourceFile, line: Int, id: Str) -> LoadError {
  LoadError { file: file.name, line, message: "the ID {id} is listed twice" }
}

// A stray quote that opens a cell takes in every row up to the next that ends in one.
fn refuse_hidden_rows(file: SourceFile, cells: [Text], line: Int) {
  if cells.any(cell => cell.has('\t') and cell.has('\n')) {
    message = "a quoted cell has both a tab and a line break, so it may hide other rows"
    fail LoadError { file: file.name, line, message }
  }
}

pub spec fn Tables.has_row(self, key: RowKey) -> Bool {
  key.table_index < @tables.size and key.row_index < @tables[key.table_index].rows.size
}

spec fn Tables.has_id_in(self, key: RowKey, column: IdColumn, id: [u8]) -> Bool {
  if not @has_row(key) { return false }
  table = @tables[key.table_index]
  match column {
    :main => table.rows[key.row_index].id.bytes == id
    :also(at) => at < table.by_other_id.size
      and id.utf8() is some(text)
      and table.by_other_id[at].get(text) == key.row_index
  }
}

pub spec fn Tables.has_id(self, key: RowKey, id: [u8]) -> Bool {
  any column: IdColumn { @has_id_in(key, column, id) }
}

pub spec fn Tables.kind_of(self, key: RowKey) -> [u8] {
  if @has_row(key) { @tables[key.table_index].kind.bytes } else { [] }
}

// A row with no name is shown by its ID.
pub spec fn Tables.shown_as(self, key: RowKey) -> [u8] {
  if not @has_row(key) { return [] }
  row = @tables[key.table_index].rows[key.row_index]
  if row.name.size > 0 { row.name.bytes } else { row.id.bytes }
}

// True if `found` is the table's row with this ID in the column, or is none because there's no such
// row.
spec fn Tables.is_lookup(
  self,
  found: RowKey?,
  table_index: Int,
  column: IdColumn,
  id: [u8],
) -> Bool {
  match found {
    some(key) => key.table_index == table_index and @has_id_in(key, column, id)
    none => every key: RowKey {
      not (key.table_index == table_index and @has_id_in(key, column, id))
    }
  }
}

// True if the link is in one of the row's cells, and leads to the row that the cell names.
pub spec fn Tables.has_link(self, key: RowKey, link: Link) -> Bool {
  if not @has_row(key) { return false }
  cells = @tables[key.table_index].rows[key.row_index].linked_ids
  any index, column in @tables[key.table_index].links {
    index < cells.size
      and link.role == column.role
      and link.id == cells[index]
      and @is_lookup(link.target, column.target.table_index, column.target.by, link.id.bytes)
  }
}

// True if one of the row's link cells has the other row's ID, in the column that it's looked up in.
pub spec fn Tables.links_to(self, from: RowKey, to: RowKey) -> Bool {
  if not @has_row(from) { return false }
  cells = @tables[from.table_index].rows[from.row_index].linked_ids
  any index, column in @tables[from.table_index].links {
    index < cells.size
      and cells[index] is not "" | "NULL" | "null" | `\N`
      and column.target.table_index == to.table_index
      and @has_id_in(to, column.target.by, cells[index].bytes)
  }
}

fn Tables.find_in(self, table_index: Size, column: IdColumn, id: [u8]) -> RowKey? {
  claim @is_lookup(result, table_index, column, id)
  claim every key: RowKey {
    if key.table_index == table_index and @has_id_in(key, column, id) { result == key }
  }

  table = @tables[table_index]
  text = try id.utf8()
  row_index = try match column {
    :main => table.by_id.get(text)
    :also(at) => table.by_other_id[at].get(text)
  }

  RowKey { table_index, row_index }
}

// Each row that has this ID, once. Within a table, the row whose main ID it is comes first, and the
// rest are in the order of the `also` lines.
pub fn Tables.find_all(self, id: [u8]) -> List<RowKey> {
  claim every key: RowKey { result.has(key) == @has_id(key, id) }

  var found = List<RowKey>()
  for table_index, table in @tables {
    invariant every key: RowKey {
      found.has(key) == (key.table_index < table_index and @has_id(key, id))
    }

    if @find_in(table_index, :main, id) is some(key) { found.push(key) }
    for at in 0..table.by_other_id.size {
      invariant every key: RowKey {
        found.has(key)
          == ((key.table_index < table_index and @has_id(key, id))
            or (key.table_index == table_index
              and (@has_id_in(key, :main, id)
                or any done in 0..at { @has_id_in(key, :also(done), id) })))
      }

      if @find_in(table_index, :also(at), id) is some(key) { found.push_unique(key) }
    }
  }

  found
}

fn Tables.row(self, key: RowKey) -> read Row { @tables[key.table_index].rows[key.row_index] }

pub fn Tables.kind(self, key: RowKey) -> Str { @tables[key.table_index].kind }

pub fn Tables.id(self, key: RowKey) -> Str { @row(key).id }

// This is empty if the row has no name.
pub fn Tables.name(self, key: RowKey) -> Str { @row(key).name }

// The row's links, in the order of its columns, without those that are empty.
pub fn Tables.links(self, key: RowKey) -> List<Link> {
  claim every link in result { @has_link(key, link) }
  claim every to: RowKey {
    (any link in result { link.target == to }) == @links_to(key, to)
  }

  var links = List<Link>()
  for index, column in @tables[key.table_index].links {
    id = @row(key).linked_ids[index]
    if id is "" | "NULL" | "null" | `\N` { continue }
    target = @find_in(column.target.table_index, column.target.by, id)
    links.push(Link { role: column.role, id, target })
  }

  links
}
