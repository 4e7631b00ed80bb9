// Describes a row and what its links lead to, as in "export -> account Acme -> owner Dana".
import ./tables { Link, RowKey, Tables }

// The limit keeps the recursion well inside the stack.
pub type Depth = Int where 0 <= it <= 1000

// Follows up to `depth` links in a row. The rows in `explained` have notes of their own on this
// line, so they're named but not followed.
pub fn describe(tables: Tables, row: RowKey, depth: Depth, explained: Set<RowKey>) -> Text {
  var followed = Set<RowKey>()
  name_or_id(tables, row) + describe_links(tables, row, depth, explained, edit followed)
}

fn name_or_id(tables: Tables, row: RowKey) -> Text {
  if tables.name(row).is_empty() { tables.id(row) } else { tables.name(row) }
}

// No row is followed twice, which ends circles and keeps a note no longer than the tables.
fn describe_links(
  tables: Tables,
  row: RowKey,
  depth: Depth,
  explained: Set<RowKey>,
  edit followed: Set<RowKey>,
) -> Text {
  links = tables.links(row)
  if links.is_empty() or followed.has(row) { return "" }
  if depth == 0 { return " -> ..." }
  followed.add(row)

  var branches = List<Text>()
  for link in links {
    var branch = describe_link(tables, link)
    if link.target is some(target) and not explained.has(target) {
      branch += describe_links(tables, target, depth - 1, explained, edit followed)
    }

    branches.push(branch)
  }

  if branches is [only] { " -> {only}" } else { " -> ({branches.join("; ")})" }
}

fn describe_link(tables: Tables, link: Link) -> Text {
  target = link.target else return "{link.role} {link.id} (not found)"
  "{link.role} {name_or_id(tables, target)}"
}
