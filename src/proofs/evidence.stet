// The terms and the lemma that the proofs of evidence.stet use along the way.
part of evidence

spec fn is_sound(tables: Tables, line: [Mention], supporters: Supporters) -> Bool {
  every row: RowKey, id: [u8], needs_label: Bool {
    if supports(supporters, id, row, needs_label) { points_to(tables, line, id, row, needs_label) }
  }
}

spec fn has_support(own: Supporters, supporters: Supporters, row: RowKey, by: RowKey) -> Bool {
  every id: [u8], needs_label: Bool {
    if supports(own, id, by, needs_label) { supports(supporters, id, row, needs_label) }
  }
}

spec fn are_joined(own: Supporters, supporters: Supporters, a: RowKey, b: RowKey) -> Bool {
  has_support(own, supporters, a, b) and has_support(own, supporters, b, a)
}

proof fn none_is_missed(tables: Tables, line: [Mention], own: Supporters, supporters: Supporters) {
  require every row: RowKey, id: [u8], needs_label: Bool {
    supports(own, id, row, needs_label) == names(tables, line, id, row, needs_label)
  }

  require every from: RowKey, to: RowKey {
    if own.has(from) and own.has(to) and leads_to(tables, from, to, 4) {
      are_joined(own, supporters, from, to)
    }
  }

  claim every row: RowKey, id: [u8], needs_label: Bool {
    if own.has(row) and points_to(tables, line, id, row, needs_label) {
      supports(supporters, id, row, needs_label)
    }
  }
}

spec fn has_targets(tables: Tables, rows: Set<RowKey>, from: RowKey) -> Bool {
  every to: RowKey {
    if tables.links_to(from, to) { rows.has(to) }
  }
}
