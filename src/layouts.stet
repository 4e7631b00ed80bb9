// Decides which of a table's columns hold its IDs, its names and its links.
import ./columns { Header, Settings, Target }
import ./labels { Labels }
import ./patterns { Pattern }

pub data LinkColumn { position: Size, role: Text, target: Target, has_id_word: Bool }

pub data Layout {
  id: Size,
  also: List<Size>,
  naming: Naming,
  links: List<LinkColumn>,
  ignored: Set<Size>,
}

// A guessed column's cell is the name even if it's NULL, so that's not the same as a pattern.
pub type Naming = guessed(Size) | patterns(List<Pattern>)

pub fn choose(header: Header, said: Settings, known: Labels) -> Layout {
  // No name is guessed from a secret's column.
  claim if result.naming is :guessed(position) { not is_secret(header.titles[position]) }

  // What columns.txt says is obeyed.
  claim if said.patterns.size > 0 { result.naming == :patterns(said.patterns) }
  claim identical(result.ignored, said.ignored) and result.also == said.also
  claim if said.id is some(position) { result.id == position }

  // An also column is never guessed to be a link.
  claim every link in result.links {
    said.links.has(link.position) or not said.also.has(link.position)
  }

  titles = plain_titles(header)
  positions = kept_positions(header, said)
  id = main_id(header, said)

  // This isn't guessed to be a link even if it's a secret, since a broken link would show its cell.
  titled_name = titled_as_name(positions, titles, header.name, id)
  var links = List<LinkColumn>(), spare = List<Size>()
  for position in positions {
    title = header.titles[position]
    is_taken = position == id or position == titled_name or said.also.has(position)
    if is_taken and not said.links.has(position) { continue }
    if (said.links.get(position) else guessed_target(title, known)) is some(target) {
      links.push(link_column(position, title, target, known))
    } else {
      spare.push(position)
    }
  }

  // An also column isn't guessed to be a link, but it still takes its twin's place.
  replacers = links + said.also.filter_map(position => {
    title = header.titles[position]
    link_column(position, title, try guessed_target(title, known), known)
  })

  showable = positions.filter(position => not is_secret(header.titles[position]))
  guessed_name = titled_as_name(showable, titles, header.name, id)
    else spare.first_where(position => not is_secret(header.titles[position]))
  Layout {
    id,
    also: said.also,
    naming: if said.patterns.is_empty() and guessed_name is some(position) {
      :guessed(position)
    } else {
      :patterns(said.patterns)
    },
    links: links.filter(
      link => said.links.has(link.position)
        or not replacers.any(other => other.replaces(link, titles))
    ),
    ignored: said.ignored,
  }
}

// The titles in small letters, with their parts run together.
fn plain_titles(header: Header) -> List<Text> {
  header.titles.map(title => labels.name_parts(title).join(""))
}

fn kept_positions(header: Header, said: Settings) -> List<Size> {
  List.filled_by(header.titles.size, at => Size(at)).filter(at => not said.ignored.has(at))
}

pub fn main_id(header: Header, said: Settings) -> Size {
  titles = plain_titles(header)
  positions = kept_positions(header, said)
  own_names = labels.name_forms(header.name)
  said.id
    else positions.first_where(at => titles[at] == "id")
    else positions.first_where(at => own_names.any(own => titles[at] == "{own}id"))
    else positions[0]
}

// The one of these columns whose title best says that it has the rows' names.
fn titled_as_name(positions: [Size], titles: [Text], table_name: Str, id: Size) -> Size? {
  kind = labels.singular_parts(table_name).join("")
  own_names = labels.name_forms(table_name)
  positions.first_where(at => titles[at] == "name")
    else positions.first_where(at => own_names.any(own => titles[at] == "{own}name"))
    else positions.first_where(at => titles[at] == "title")
    else positions.first_where(at => titles[at] == kind and titles[at] != titles[id])
}

fn is_secret(title: Str) -> Bool {
  lower = title.trim().lower_ascii()
  ["password", "secret", "token"].any(word => lower.contains(word)) and not lower.ends_with("name")
}

// Beside account_id, the column account most likely has the account's name.
fn LinkColumn.replaces(self, other: LinkColumn, titles: [Text]) -> Bool {
  @has_id_word
    and titles[@position].strip_prefix(titles[other.position]) is some(rest)
    and labels.is_id_word(rest)
}

// The columns owner, owners_id and backup_owner_id are links, but owners and is_owner aren't.
fn guessed_target(title: Str, known: Labels) -> Target? {
  parts = labels.name_parts(title)
  label = try known.ending(parts)
  :id_in(table_index) = label.meaning else return none
  is_one = not label.is_plural or parts[parts.size - 1] is "id" | "uuid"
  if not is_one or (not ends_in_id_word(parts) and label.part_count < parts.size) { return none }
  Target { table_index }
}

fn link_column(position: Size, title: Str, target: Target, known: Labels) -> LinkColumn {
  parts = labels.name_parts(title)
  says_id = ends_in_id_word(parts)
  role = parts[..if says_id { parts.size - 1 } else { parts.size }].join(" ")
  LinkColumn {
    position,
    role: if role.is_empty() { title.trim() } else { role },
    target,
    has_id_word: says_id or known.ending(parts)?.has_id_word == true,
  }
}

fn ends_in_id_word(parts: [Text]) -> Bool {
  parts.size > 1 and labels.is_id_word(parts[parts.size - 1])
}

// All that a table keeps of a row. `other_ids` has a cell for each `also` column, and `linked_ids`
// has one for each link column.
pub data Record { id: Text, other_ids: List<Text>, name: Text, linked_ids: List<Text> }

// Returns none for a blank row.
pub fn Layout.read_row(self, row: [Text]) -> Record? {
  spec cells = @visible_cells(row)

  // A name is made only of its own row's cells and its pattern's text.
  claim if result is some(record) {
    match @naming {
      :guessed(position) => record.name == cells[position]
      :patterns(said) => patterns.is_name(said, cells, record.name.bytes)
    }
  }

  @record(@visible_cells(row))
}

// What's in an ignored column changes nothing that a table keeps.
pub proof fn ignored_cells_change_nothing(layout: Layout, a: [Text], b: [Text]) {
  require a.size == b.size
  require every at in 0..a.size { layout.ignored.has(at) or a[at] == b[at] }
  claim layout.read_row(a) == layout.read_row(b)
}

// The cells are trimmed, and those of ignored columns are emptied.
fn Layout.visible_cells(self, row: [Text]) -> List<Str> {
  from row
  claim result.size == row.size
  claim every at, cell in result {
    cell == if @ignored.has(at) { "" } else { row[at].trim() }
  }

  List.filled_by(row.size, at => if @ignored.has(at) { "" } else { row[at].trim() })
}

fn Layout.record(self, cells: [Str]) -> Record? {
  if cells.all(cell => cell.is_blank()) { return none }
  Record {
    id: cells[@id],
    other_ids: @also.map(position => copy cells[position]),
    name: match @naming {
      :guessed(position) => cells[position]
      :patterns(said) => patterns.name(said, cells)
    },
    linked_ids: @links.map(link => copy cells[link.position]),
  }
}
