// The terms and the lemma that the proofs of evidence.stet use along the way.
part of evidence

spec fn supports(supporters: Supporters, id: Text, row: RowKey) -> Bool {
  supporters.get(row) is some(ids) and ids.has(id)
}

spec fn is_sound(tables: Tables, line: [Mention], supporters: Supporters) -> Bool {
  every row: RowKey, id: Text {
    if supports(supporters, id, row) { points_to(tables, line, id.bytes, row) }
  }
}

spec fn counts_for(
  tables: Tables,
  labelled: Set<RowKey>,
  id: Text,
  row: RowKey,
  by: RowKey,
) -> Bool {
  tables.has_id(by, id.bytes) and (labelled.has(by) or not tables.has_id(row, id.bytes))
}

spec fn has_support(
  tables: Tables,
  labelled: Set<RowKey>,
  supporters: Supporters,
  row: RowKey,
  by: RowKey,
) -> Bool {
  every id: Text {
    if counts_for(tables, labelled, id, row, by) { supports(supporters, id, row) }
  }
}

spec fn are_joined(
  tables: Tables,
  labelled: Set<RowKey>,
  supporters: Supporters,
  a: RowKey,
  b: RowKey,
) -> Bool {
  has_support(tables, labelled, supporters, a, b)
    and has_support(tables, labelled, supporters, b, a)
}

proof fn none_is_missed(
  tables: Tables,
  line: [Mention],
  labelled: Set<RowKey>,
  supporters: Supporters,
) {
  require every row: RowKey { labelled.has(row) == is_labelled(tables, line, row) }
  require every from: RowKey, to: RowKey {
    if is_on_line(tables, line, from)
        and is_on_line(tables, line, to)
        and leads_to(tables, from, to, 4) {
      are_joined(tables, labelled, supporters, from, to)
    }
  }

  claim every row: RowKey, id: Text {
    if is_on_line(tables, line, row) and points_to(tables, line, id.bytes, row) {
      supports(supporters, id, row)
    }
  }
}

spec fn has_targets(tables: Tables, rows: Set<RowKey>, from: RowKey) -> Bool {
  every to: RowKey {
    if tables.links_to(from, to) { rows.has(to) }
  }
}
