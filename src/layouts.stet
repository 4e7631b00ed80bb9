// Decides which of a table's columns hold its IDs, its names and its links.
import ./columns { Header, Settings, Target }
import ./labels { Labels }
import ./patterns { Pattern }

pub data LinkColumn { position: Size, role: Text, target: Target }

pub data Layout {
  id: Size,
  also: List<Size>,
  naming: Naming,
  links: List<LinkColumn>,
  ignored: Set<Size>,
}

// A guessed column's cell is the name even if it's NULL, so that's not the same as a pattern.
pub type Naming = guessed(Size) | patterns(List<Pattern>)

pub fn choose(header: Header, said: Settings, known: Labels) -> Layout {
  // No name is guessed from a secret's column.
  claim if result.naming is :guessed(position) { not is_secret(header.titles[position]) }

  // What columns.txt says is obeyed.
  claim if said.patterns.size > 0 { result.naming == :patterns(said.patterns) }
  claim identical(result.ignored, said.ignored) and result.also == said.also
  claim if said.id is some(position) { result.id == position }

  // An also column is never guessed to be a link.
  claim every link in result.links {
    said.links.has(link.position) or not said.also.has(link.position)
  }

  id = main_id(header, said)
  titled_names = titled_as_names(header, said, id)

  // The best of those is reserved even if it's a secret, since a broken link would show its cell.
  references = find_references(header, said, known, reserved: [id] + titled_names.first_items(1))
  Layout {
    id,
    also: said.also,
    naming: choose_naming(header, said, id, titled_names, references),
    links: choose_links(header, said, known, references),
    ignored: said.ignored,
  }
}

// The titles in small letters, with their parts run together.
fn plain_titles(header: Header) -> List<Text> {
  header.titles.map(title => labels.name_parts(title).join(""))
}

fn kept_positions(header: Header, said: Settings) -> List<Size> {
  List.filled_by(header.titles.size, at => Size(at)).filter(at => not said.ignored.has(at))
}

pub fn main_id(header: Header, said: Settings) -> Size {
  titles = plain_titles(header)
  positions = kept_positions(header, said)
  own_names = labels.name_forms(header.name)
  said.id
    else positions.first_where(at => titles[at] == "id")
    else positions.first_where(at => own_names.any(own => titles[at] == "{own}id"))
    else positions[0]
}

// The columns whose titles say that they have the rows' names, best first.
fn titled_as_names(header: Header, said: Settings, id: Size) -> List<Size> {
  titles = plain_titles(header)
  positions = kept_positions(header, said)
  kind = labels.singular_parts(header.name).join("")
  own_names = labels.name_forms(header.name)
  positions.filter(at => titles[at] == "name")
    + positions.filter(at => own_names.any(own => titles[at] == "{own}name"))
    + positions.filter(at => titles[at] == "title")
    + positions.filter(at => titles[at] == kind and titles[at] != titles[id])
}

// With no pattern and no telling title, the name is in the first column that has no other use.
fn choose_naming(
  header: Header,
  said: Settings,
  id: Size,
  titled_names: [Size],
  references: References,
) -> Naming {
  if not said.patterns.is_empty() { return :patterns(said.patterns) }
  spare = kept_positions(header, said)
    .filter(at => at != id and not said.also.has(at) and not references.has(at))
  choices = titled_names + spare
  position = choices.first_where(at => not is_secret(header.titles[at])) else return :patterns([])
  :guessed(position)
}

fn is_secret(title: Str) -> Bool {
  lower = title.trim().lower_ascii()
  ["password", "secret", "token"].any(word => lower.contains(word)) and not lower.ends_with("name")
}

// The columns that refer to a table's rows, in order, each with that table. Not all are links.
type References = Map<Size, Target>

// A `reserved` column has the row's own ID or name, so nothing is guessed from its title. An also
// column's title always counts, since it has to hide its twin.
fn find_references(header: Header, said: Settings, known: Labels, reserved: [Size]) -> References {
  var found = References()
  for position in kept_positions(header, said) {
    if said.links.get(position) is some(target) {
      found[position] = target
    } else if said.also.has(position) or not reserved.has(position) {
      found[position] = guessed_target(header.titles[position], known) else continue
    }
  }

  found
}

// The columns owner, owners_id and backup_owner_id are links, but owners and is_owner aren't.
fn guessed_target(title: Str, known: Labels) -> Target? {
  parts = labels.name_parts(title)
  label = try known.ending(parts)
  :id_in(table_index) = label.meaning else return none
  is_one = not label.is_plural or parts[parts.size - 1] is "id" | "uuid"
  if not is_one or (not ends_in_id_word(parts) and label.part_count < parts.size) { return none }
  Target { table_index }
}

// A reference is a link if columns.txt says so. Otherwise it's one unless it's an also column, or
// has a twin that's a reference too.
fn choose_links(
  header: Header,
  said: Settings,
  known: Labels,
  references: References,
) -> List<LinkColumn> {
  claim every link in result {
    said.links.has(link.position) or not said.also.has(link.position)
  }

  titles = plain_titles(header)
  with_id_word = references.keys().filter(at => has_id_word(header.titles[at], known))
  var links = List<LinkColumn>()
  for position, target in references {
    has_twin = with_id_word.any(other => is_id_twin(titles[other], titles[position]))
    if said.links.has(position) or not (said.also.has(position) or has_twin) {
      links.push(LinkColumn { position, role: role_of(header.titles[position]), target })
    }
  }

  links
}

// Beside account_id, the column account most likely has the account's name.
fn is_id_twin(id_title: Str, title: Str) -> Bool {
  id_title.strip_prefix(title) is some(rest) and labels.is_id_word(rest)
}

// True for user_id and userid, but not for a label that only ends like one, such as domino.
fn has_id_word(title: Str, known: Labels) -> Bool {
  parts = labels.name_parts(title)
  ends_in_id_word(parts) or known.ending(parts)?.has_id_word == true
}

// What a link is called in a note.
fn role_of(title: Str) -> Text {
  parts = labels.name_parts(title)
  role = parts[..if ends_in_id_word(parts) { parts.size - 1 } else { parts.size }].join(" ")
  if role.is_empty() { title.trim() } else { role }
}

fn ends_in_id_word(parts: [Text]) -> Bool {
  parts.size > 1 and labels.is_id_word(parts[parts.size - 1])
}

// All that a table keeps of a row. `other_ids` has a cell for each `also` column, and `linked_ids`
// has one for each link column.
pub data Record { id: Text, other_ids: List<Text>, name: Text, linked_ids: List<Text> }

// Returns none for a blank row.
pub fn Layout.read_row(self, row: [Text]) -> Record? {
  spec cells = @visible_cells(row)

  // A name is made only of its own row's cells and its pattern's text.
  claim if result is some(record) {
    match @naming {
      :guessed(position) => record.name == cells[position]
      :patterns(said) => patterns.is_name(said, cells, record.name.bytes)
    }
  }

  @record(@visible_cells(row))
}

// What's in an ignored column changes nothing that a table keeps.
pub proof fn ignored_cells_change_nothing(layout: Layout, a: [Text], b: [Text]) {
  require a.size == b.size
  require every at in 0..a.size { layout.ignored.has(at) or a[at] == b[at] }
  claim layout.read_row(a) == layout.read_row(b)
}

// The cells are trimmed, and those of ignored columns are emptied.
fn Layout.visible_cells(self, row: [Text]) -> List<Str> {
  from row
  claim result.size == row.size
  claim every at, cell in result {
    cell == if @ignored.has(at) { "" } else { row[at].trim() }
  }

  List.filled_by(row.size, at => if @ignored.has(at) { "" } else { row[at].trim() })
}

fn Layout.record(self, cells: [Str]) -> Record? {
  if cells.all(cell => cell.is_blank()) { return none }
  Record {
    id: cells[@id],
    other_ids: @also.map(position => copy cells[position]),
    name: match @naming {
      :guessed(position) => cells[position]
      :patterns(said) => patterns.name(said, cells)
    },
    linked_ids: @links.map(link => copy cells[link.position]),
  }
}
