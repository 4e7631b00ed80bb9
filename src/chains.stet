// Describes a row and what its links lead to, as in "export -> account Acme -> owner Dana".
import ./tables { Link, RowKey, Tables }

// The limit keeps the recursion well inside the stack.
pub type Depth = Int where 0 <= it <= 1000

// What's shown after a row's name.
type Chain = nothing | cut | links(List<Branch>)
type Branch { link: Link, rest: Chain }

// Follows up to `depth` links in a row. The rows in `explained` have notes of their own on this
// line, so they're named but not followed.
pub fn describe(tables: Tables, row: RowKey, depth: Depth, explained: Set<RowKey>) -> Text {
  claim describes(tables, row, result.bytes)
  claim terminates

  var followed = Set<RowKey>(), text = copy name_or_id(tables, row)
  chain = follow(tables, row, depth, explained, edit followed)
  add_chain(edit text, tables, chain)
  text
}

// True if the text is the row's name, and then only links and names that are in the tables.
pub spec fn describes(tables: Tables, row: RowKey, text: [u8]) -> Bool {
  any chain: Chain {
    is_in_tables(tables, row, chain) and text == tables.shown_as(row) + spelled(tables, chain)
  }
}

// True if each link of the chain belongs to the row that it's shown after.
spec fn is_in_tables(tables: Tables, row: RowKey, chain: Chain) -> Bool {
  :links(branches) = chain else return true
  every branch in branches {
    tables.has_link(row, branch.link) and match branch.link.target {
      some(target) => is_in_tables(tables, target, branch.rest)
      none => branch.rest is :nothing
    }
  }
}

spec fn spelled(tables: Tables, chain: Chain) -> [u8] {
  match chain {
    :nothing => []
    :cut => " -> ...".bytes
    :links(branches) => {
      all = spelled_branches(tables, branches, branches.size)
      if branches.size == 1 { " -> ".bytes + all } else { " -> (".bytes + all + ")".bytes }
    }
  }
}

// The first `count` branches.
spec fn spelled_branches(tables: Tables, branches: [Branch], count: Int) -> [u8] {
  if not 0 < count <= branches.size { return [] }
  last = branches[count - 1]
  before = if count > 1 { spelled_branches(tables, branches, count - 1) + "; ".bytes } else { [] }
  before + spelled_link(tables, last.link) + spelled(tables, last.rest)
}

spec fn spelled_link(tables: Tables, link: Link) -> [u8] {
  link.role.bytes + " ".bytes + match link.target {
    some(target) => tables.shown_as(target)
    none => link.id.bytes + " (not found)".bytes
  }
}

// How many rows have their links shown.
spec fn rows_followed(chain: Chain) -> Int {
  :links(branches) = chain else return 0
  1 + branches.sum(branch => rows_followed(branch.rest))
}

fn follow(
  tables: Tables,
  row: RowKey,
  depth: Depth,
  explained: Set<RowKey>,
  edit followed: Set<RowKey>,
) -> Chain {
  from tables
  claim is_in_tables(tables, row, result)

  // Each row that's followed is a new one, which ends circles and keeps a note no longer than the
  // tables.
  claim followed.size == (old followed).size + rows_followed(result)

  links = tables.links(row)
  if links.is_empty() or followed.has(row) { return :nothing }
  if depth == 0 { return :cut }
  followed.add(row)

  var branches = List<Branch>()
  for link in links {
    rest: Chain = if link.target is some(target) and not explained.has(target) {
      follow(tables, target, depth - 1, explained, edit followed)
    } else {
      :nothing
    }

    branches.push(Branch { link, rest })
  }

  :links(branches)
}

fn add_chain(edit text: Text, tables: Tables, chain: Chain) {
  claim text.bytes == (old text).bytes + spelled(tables, chain)

  match chain {
    :nothing => {}
    :cut => text.add(" -> ...")
    :links(branches) => {
      text.add(if branches.size == 1 { " -> " } else { " -> (" })
      spec start = text.bytes
      for index, branch in branches {
        invariant text.bytes == start + spelled_branches(tables, branches, index)

        if index > 0 { text.add("; ") }
        add_link(edit text, tables, branch.link)
        add_chain(edit text, tables, branch.rest)
      }

      if branches.size != 1 { text.add(")") }
    }
  }
}

fn add_link(edit text: Text, tables: Tables, link: Link) {
  claim text.bytes == (old text).bytes + spelled_link(tables, link)

  if link.target is some(target) {
    text.add("{link.role} {name_or_id(tables, target)}")
  } else {
    text.add("{link.role} {link.id} (not found)")
  }
}

fn name_or_id(tables: Tables, row: RowKey) -> Str {
  if tables.name(row).is_empty() { tables.id(row) } else { tables.name(row) }
}
