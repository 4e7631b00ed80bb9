// Decides which of a table's columns hold its IDs, its names and its links.
import ./labels { Labels }

pub data LinkColumn { position: Size, role: Text, table_index: Size, has_id_word: Bool }
pub data Layout { id: Size, name: Size?, links: List<LinkColumn> }

pub fn choose(header: [Text], name: Str, known: Labels) -> Layout {
  titles = header.map(title => labels.name_parts(title).join(""))
  kind = labels.singular_parts(name).join("")
  own_names = labels.name_forms(name)
  id = titles.find("id")
    else titles.find_where(title => own_names.any(own => title == "{own}id"))
    else 0
  preferred_name = titles.find("name")
    else titles.find_where(title => own_names.any(own => title == "{own}name"))
    else titles.find("title")
    else titles.find_where(title => title == kind and title != titles[id])

  var links = List<LinkColumn>(), spare = List<Size>()
  for position, title in header {
    if position == id or position == preferred_name { continue }
    if link_column(position, title, known) is some(link) {
      links.push(link)
    } else {
      spare.push(position)
    }
  }

  Layout {
    id,
    name: preferred_name else spare.first(),
    links: links.filter(link => not links.any(other => other.replaces(link, titles))),
  }
}

// Beside account_id, the column account most likely has the account's name.
fn LinkColumn.replaces(self, other: LinkColumn, titles: [Text]) -> Bool {
  @has_id_word
    and titles[@position].strip_prefix(titles[other.position]) is some(rest)
    and labels.is_id_word(rest)
}

// The columns owner, owners_id and backup_owner_id are links, but owners and is_owner aren't.
fn link_column(position: Size, title: Str, known: Labels) -> LinkColumn? {
  parts = labels.name_parts(title)
  label = try known.ending(parts)
  :id_in(table_index) = label.meaning else return none
  says_id = parts.size > 1 and labels.is_id_word(parts[parts.size - 1])
  is_one = not label.is_plural or parts[parts.size - 1] is "id" | "uuid"
  if not is_one or (not says_id and label.part_count < parts.size) { return none }
  role = parts[..if says_id { parts.size - 1 } else { parts.size }].join(" ")
  LinkColumn { position, role, table_index, has_id_word: says_id or label.has_id_word }
}
