// Reads columns.txt, in which the user says what a table's columns mean.
import ./labels { Labels }
import ./layouts
import ./patterns { Pattern }

// What's said of one table. A column is known by its position in the header.
pub data Settings {
  id: Size? = none,
  also: List<Size> = [],
  patterns: List<Pattern> = [],
  links: Map<Size, Target> = Map(),
  ignored: Set<Size> = Set(),
}

// One of a table's columns of IDs. An `also` column is known by its place in `Settings.also`.
pub type IdColumn = main | also(Size)

// Where a link's cells are looked up.
pub data Target { table_index: Size, by: IdColumn = :main }

// `name` is that of the table's file, without its extension.
pub data Header { name: Text, titles: List<Text> }

pub data Mistake { line: Int, message: Text }

// A mistake in the line that's being read.
type Problem { message: Text }

// `used` has the columns that any setting but `ignore` has named so far.
type Section {
  header: Header,
  settings: Settings = Settings {},
  used: Set<Size> = Set(),
  has_heading: Bool = false,
}

// There's a section for every table, and `current` is the one with the latest heading.
type Parser { sections: List<Section>, current: Size? = none, pending: List<PendingLink> = [] }

// A link with `by`. Whether that column has IDs is only known once every line is read.
type PendingLink { line: Int, from_table: Size, position: Size, to_table: Size, by_position: Size }

// Returns the settings of each table, in the order of their headers.
pub fn parse(text: Str, headers: [Header], known: Labels) -> List<Settings> {
  var parser = Parser { sections: headers.map(header => Section { header }) }
  for index, line in text.lines() {
    content = line.trim()
    if content.is_blank() or content.starts_with("#") { continue }
    parser.read_line(index + 1, content, known) catch e {
      fail Mistake { line: index + 1, message: e.message }
    }
  }

  parser.resolve_links()
  parser.sections.map(section => copy section.settings)
}

fn Parser.read_line(edit self, line_number: Int, line: Str, known: Labels) {
  if line.strip_prefix("[")?.strip_suffix("]") is some(name) {
    table_index = table_named(name, known)
    if @sections[table_index].has_heading {
      fail Problem { message: "this table already has a heading" }
    }

    @sections[table_index].has_heading = true
    @current = table_index
    return
  }

  (setting, some(value)) = line.cut(':')
    else fail Problem { message: "expected a line such as '[users]' or 'id: number'" }
  current = @current else fail Problem { message: "expected a heading such as '[users]' first" }
  match setting.trim() {
    "id" => @sections[current].set_id(value)
    "also" => @sections[current].add_other_id(value)
    "name" => @sections[current].add_pattern(value.trim())
    "link" => @add_link(line_number, current, value, known)
    "ignore" => @sections[current].ignore(value)
    else => fail Problem { message: "there's no setting called '{setting.trim()}'" }
  }
}

// Reads "payer -> accounts", which may go on with "by stripe_id".
fn Parser.add_link(edit self, line: Int, current: Size, text: Str, known: Labels) {
  // A title may have an arrow of its own, as data->>owner does.
  (title, some(target)) = text.cut_text(if text.contains(" -> ") { " -> " } else { "->" })
    else fail Problem { message: "expected a line such as 'link: created_by -> users'" }
  position = @sections[current].use_column(title)
  if @sections[current].settings.links.has(position) {
    fail Problem { message: "the column '{title.trim()}' already has a link" }
  }

  (name, by) = cut_at_by(target, known)
  to_table = table_named(name, known)
  @sections[current].settings.links[position] = Target { table_index: to_table }
  if by is some(by_title) {
    by_position = @sections[to_table].use_column(by_title)
    @pending.push(PendingLink { line, from_table: current, position, to_table, by_position })
  }
}

// A table's name and a column's title may each have a "by" of their own.
fn cut_at_by(text: Str, known: Labels) -> (Str, Str?) {
  from text

  for at in 0..text.size {
    if text.bytes[at..] is [' ' | '\t', 'b', 'y', ' ' | '\t', ..]
        and known.table_named(text[..at]) is not none {
      return (text[..at], text[at + 4..])
    }
  }

  (text, none)
}

fn Parser.resolve_links(edit self) {
  for link in @pending {
    by = @sections[link.to_table].id_column(link.by_position) catch e {
      fail Mistake { line: link.line, message: e.message }
    }

    @sections[link.from_table].settings.links[link.position] = Target {
      table_index: link.to_table,
      by,
    }
  }
}

fn table_named(name: Str, known: Labels) -> Size {
  known.table_named(name) else fail Problem { message: "there's no table called '{name.trim()}'" }
}

// Two titles may differ only in case, or in the spaces around them.
fn Section.columns_titled(self, title: Str) -> List<Size> {
  if title.is_blank() { fail Problem { message: "a column's title is missing" } }
  var found = List<Size>()
  for position, own in @header.titles {
    if own.trim().equals_no_case_ascii(title.trim()) { found.push(position) }
  }

  if found.is_empty() {
    fail Problem { message: "{@header.name} has no column called '{title.trim()}'" }
  }

  found
}

fn Section.id_column(self, position: Size) -> IdColumn {
  if position == layouts.main_id(@header, @settings) { return :main }
  if @settings.also.find(position) is some(at) { return :also(at) }
  title = @header.titles[position].trim()
  fail Problem { message: "'{title}' is neither the main ID of {@header.name} nor an also column" }
}

fn ignored_and_used(title: Str) -> Problem {
  Problem { message: "the column '{title.trim()}' is both ignored and used" }
}

fn Section.use_column(edit self, title: Str) -> Size {
  position = @columns_titled(title)[0]
  if @settings.ignored.has(position) { fail ignored_and_used(title) }
  @used.add(position)
  position
}

fn Section.set_id(edit self, title: Str) {
  if @settings.id is not none { fail Problem { message: "this table already has an id" } }
  @settings.id = @use_column(title)
}

fn Section.add_other_id(edit self, title: Str) {
  position = @use_column(title)
  @settings.also.push_unique(position)
}

fn Section.add_pattern(edit self, text: Str) {
  unmatched = Problem { message: "the pattern has an unmatched brace" }
  parts = text.split('{').list()
  if parts[0].has('}') { fail unmatched }
  if parts.size == 1 {
    fail Problem { message: "the pattern has no column, such as \{name}" }
  }

  var pattern: Pattern = [:text(parts[0])]
  for part in parts[1..] {
    [title, after] = part.split('}').list() else fail unmatched
    pattern.push(:cell(@use_column(title)))
    pattern.push(:text(after))
  }

  @settings.patterns.push(pattern)
}

fn Section.ignore(edit self, title: Str) {
  for position in @columns_titled(title) {
    if @used.has(position) { fail ignored_and_used(title) }
    @settings.ignored.add(position)
  }

  if @settings.ignored.size == @header.titles.size {
    fail Problem { message: "every column of {@header.name} is ignored" }
  }
}
