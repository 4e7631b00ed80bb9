// Decides which rows each mention refers to.
//
// A label right before an ID rules out every other table. Among the rest, the rows that are linked
// to the most other IDs on the line win, and between those, the one with the nearest loose label.
//
// This module is given the mentions and not their line, so nothing else on the line can be
// evidence.
part proofs/evidence

import ./mentions { Mention }
import ./numbers
import ./tables { RowKey, Tables }

// How many links apart two rows may be, and still vouch for each other.
const max_distance = 4

// One thing that a mention could mean. `support` counts the line's IDs that point to it, and
// `nearness` is that of the nearest hint at its table, or 0.
pub data Reading { row: RowKey, support: Size, nearness: Size }

fn Reading.strength(self) -> (Int, Int) { (@support, @nearness) }

// `readings` are the best ones. It's empty if no table has the ID.
pub data Finding { mention: Mention, readings: List<Reading> }

// True if nothing on the line speaks for any reading. An ID such as j-7f3 speaks for itself, since
// it's unlikely to be in a table by chance.
pub fn Finding.is_guess(self) -> Bool {
  @mention.table_index is none
    and numbers.is_number(@mention.id)
    and @readings.all(reading => reading.strength() == (0, 0))
}

// The line's IDs that point to a row. `labelled` has those that do so where they have a label.
type Pointers { ids: Set<[u8]> = Set(), labelled: Set<[u8]> = Set() }

// There's an entry for each row that the line may refer to.
type Supporters = Map<RowKey, Pointers>

// True if the row has the mention's ID, and no label rules its table out.
pub spec fn may_mean(tables: Tables, mention: Mention, row: RowKey) -> Bool {
  tables.has_id(row, mention.id)
    and (mention.table_index is none or mention.table_index == row.table_index)
}

pub spec fn Finding.has_row(self, row: RowKey) -> Bool {
  any reading in @readings { reading.row == row }
}

// An ID is only evidence for its own reading where it has a label.
spec fn support_of(mention: Mention, supporters: Supporters, row: RowKey) -> Int {
  found = supporters.get(row) else return 0
  found.ids.size
    - if found.ids.has(mention.id) and not found.labelled.has(mention.id) { 1 } else { 0 }
}

spec fn nearness_of(mention: Mention, row: RowKey) -> Int {
  mention.hints.filter(hint => hint.table_index == row.table_index).map(hint => hint.nearness).max()
    else 0
}

spec fn fits_better(mention: Mention, supporters: Supporters, a: RowKey, b: RowKey) -> Bool {
  support_of(mention, supporters, a) > support_of(mention, supporters, b)
    or (support_of(mention, supporters, a) == support_of(mention, supporters, b)
      and nearness_of(mention, a) > nearness_of(mention, b))
}

// Of all the rows that the mention may mean, the finding has just those that no other fits better.
spec fn is_fair(tables: Tables, supporters: Supporters, finding: Finding) -> Bool {
  every row: RowKey {
    finding.has_row(row)
      == (may_mean(tables, finding.mention, row) and every other: RowKey {
        not (may_mean(tables, finding.mention, other)
          and fits_better(finding.mention, supporters, other, row))
      })
  }
}

pub fn weigh(tables: Tables, line: [Mention]) -> List<Finding> {
  claim result.size == line.size and every at, finding in result { finding.mention == line[at] }
  claim every finding in result { is_fair(tables, find_supporters(tables, line), finding) }

  // An ID that's in a table is never left with no reading.
  claim every finding in result {
    finding.readings.is_empty() == every row: RowKey { not may_mean(tables, finding.mention, row) }
  }

  supporters = find_supporters(tables, line)
  line.map(mention => weigh_one(tables, mention, supporters))
}

fn weigh_one(tables: Tables, mention: Mention, supporters: Supporters) -> Finding {
  from mention
  claim result.mention == mention and is_fair(tables, supporters, result)
  claim result.readings.is_empty() == every row: RowKey { not may_mean(tables, mention, row) }

  // A labelled ID is never named from another table.
  claim if mention.table_index is some(labelled) {
    every reading in result.readings { reading.row.table_index == labelled }
  }

  readings = candidates(tables, mention).map(row => reading_of(row, mention, supporters))
  Finding { mention, readings: strongest(readings) }
}

fn candidates(tables: Tables, mention: Mention) -> List<RowKey> {
  claim every row: RowKey { result.has(row) == may_mean(tables, mention, row) }

  tables.find_all(mention.id)
    .filter(row => mention.table_index is none or mention.table_index == row.table_index)
}

fn reading_of(row: RowKey, mention: Mention, supporters: Supporters) -> Reading {
  claim result.row == row
    and result.support == support_of(mention, supporters, row)
    and result.nearness == nearness_of(mention, row)

  found = supporters.get(row) else panic("every candidate has an entry")
  counts_itself = found.ids.has(mention.id) and not found.labelled.has(mention.id)
  support = found.ids.size - if counts_itself { 1 } else { 0 }
  hints = mention.hints.filter(hint => hint.table_index == row.table_index)
  Reading { row, support, nearness: hints.map(hint => hint.nearness).max() else 0 }
}

spec fn beats(a: Reading, b: Reading) -> Bool {
  a.support > b.support or (a.support == b.support and a.nearness > b.nearness)
}

fn strongest(readings: [Reading]) -> List<Reading> {
  // A reading is kept just when no other beats it.
  claim every kept in result { readings.has(kept) }
  claim every reading in readings {
    result.has(reading) == every other in readings { not beats(other, reading) }
  }

  // A tie is never broken, and an ID that has a reading never loses them all.
  claim every kept in result {
    every other in readings {
      if other.support == kept.support and other.nearness == kept.nearness { result.has(other) }
    }
  }

  claim result.is_empty() == readings.is_empty()

  var best = readings.first() else return []
  for at, reading in readings {
    invariant readings.has(best) and every other in readings[..at] { not beats(other, best) }

    if reading.strength() > best.strength() { best = reading }
  }

  readings.filter(reading => reading.strength() == best.strength())
}

spec fn is_on_line(tables: Tables, line: [Mention], row: RowKey) -> Bool {
  opaque
  any mention in line { may_mean(tables, mention, row) }
}

// True if the line has this ID where it may mean the row, and with a label if one is needed.
spec fn names(tables: Tables, line: [Mention], id: [u8], row: RowKey, needs_label: Bool) -> Bool {
  opaque
  any mention in line {
    mention.id == id
      and may_mean(tables, mention, row)
      and (mention.table_index is not none or not needs_label)
  }
}

// True if `id` is on the line, as an ID of this row or of one that's within four links of it.
spec fn points_to(
  tables: Tables,
  line: [Mention],
  id: [u8],
  row: RowKey,
  needs_label: Bool,
) -> Bool {
  any by: RowKey {
    names(tables, line, id, by, needs_label)
      and (leads_to(tables, row, by, 4) or leads_to(tables, by, row, 4))
  }
}

spec fn supports(supporters: Supporters, id: [u8], row: RowKey, needs_label: Bool) -> Bool {
  supporters.get(row) is some(found)
    and if needs_label { found.labelled.has(id) } else { found.ids.has(id) }
}

// An ID counts once, however often it's repeated.
fn find_supporters(tables: Tables, line: [Mention]) -> Supporters {
  from line
  claim every row: RowKey { result.has(row) == is_on_line(tables, line, row) }
  claim every row: RowKey, id: [u8], needs_label: Bool {
    supports(result, id, row, needs_label)
      == (is_on_line(tables, line, row) and points_to(tables, line, id, row, needs_label))
  }

  own = find_rows(tables, line)
  var supporters = copy own
  rows = own.keys()
  for index, row in rows {
    invariant every other: RowKey { supporters.has(other) == own.has(other) }
    invariant is_sound(tables, line, supporters)
    invariant every same: RowKey { has_support(own, supporters, same, same) }
    invariant every from in rows[..index] {
      every to in rows {
        if leads_to(tables, from, to, 4) { are_joined(own, supporters, from, to) }
      }
    }

    reached = reachable(tables, row)
    for at, linked in reached {
      invariant every other: RowKey { supporters.has(other) == own.has(other) }
      invariant is_sound(tables, line, supporters)
      invariant every same: RowKey { has_support(own, supporters, same, same) }
      invariant every from in rows[..index] {
        every to in rows {
          if leads_to(tables, from, to, 4) { are_joined(own, supporters, from, to) }
        }
      }

      invariant every to in reached[..at] {
        if rows.has(to) { are_joined(own, supporters, row, to) }
      }

      if not own.has(linked) { continue }
      add_support(own, edit supporters, row, by: linked)
      add_support(own, edit supporters, linked, by: row)
    }
  }

  proof none_is_missed(tables, line, own, supporters)
  supporters
}

// The rows that the line may refer to, each with just the IDs that the line calls it by.
fn find_rows(tables: Tables, line: [Mention]) -> Supporters {
  from line
  claim every row: RowKey { result.has(row) == is_on_line(tables, line, row) }
  claim every row: RowKey, id: [u8], needs_label: Bool {
    supports(result, id, row, needs_label) == names(tables, line, id, row, needs_label)
  }

  var own = Supporters()
  for index, mention in line {
    invariant every row: RowKey { own.has(row) == is_on_line(tables, line[..index], row) }
    invariant every row: RowKey, id: [u8], needs_label: Bool {
      supports(own, id, row, needs_label) == names(tables, line[..index], id, row, needs_label)
    }

    rows = candidates(tables, mention)
    for at, candidate in rows {
      invariant every row: RowKey {
        own.has(row) == (is_on_line(tables, line[..index], row) or rows[..at].has(row))
      }

      invariant every row: RowKey, id: [u8], needs_label: Bool {
        supports(own, id, row, needs_label)
          == (names(tables, line[..index], id, row, needs_label)
            or (rows[..at].has(row)
              and id == mention.id
              and (mention.table_index is not none or not needs_label)))
      }

      edit found = own.get_or_insert(candidate, Pointers {})
      found.ids.add(mention.id)
      if mention.table_index is not none { found.labelled.add(mention.id) }
    }
  }

  own
}

fn add_support(own: Supporters, edit supporters: Supporters, row: RowKey, by: RowKey) {
  from own
  proved require supporters.has(row) and own.has(by)
  claim every other: RowKey { supporters.has(other) == (old supporters).has(other) }
  claim every other: RowKey, id: [u8], needs_label: Bool {
    supports(supporters, id, other, needs_label)
      == (supports(old supporters, id, other, needs_label)
        or (other == row and supports(own, id, by, needs_label)))
  }

  added = own.get(by) else panic("the row is on the line")
  edit found = supporters.get_or_insert(row, Pointers {})
  found.ids.add_all(added.ids)
  found.labelled.add_all(added.labelled)
}

// True if a chain of up to `steps` links, or of none, leads from one row to the other.
spec fn leads_to(tables: Tables, from: RowKey, to: RowKey, steps: Int) -> Bool {
  if steps <= 0 { return from == to }
  leads_to(tables, from, to, steps - 1) or any via: RowKey {
    leads_to(tables, from, via, steps - 1) and tables.links_to(via, to)
  }
}

// The other rows that a row's links lead to, directly or in a chain.
fn reachable(tables: Tables, start: RowKey) -> List<RowKey> {
  claim every row: RowKey {
    result.has(row) == (row != start and leads_to(tables, start, row, max_distance))
  }

  var found: List<RowKey> = [start], seen = Set.of([start]), done = 0
  for level in 0..max_distance {
    invariant found.size > 0 and found[0] == start and not found[1..].has(start)
    invariant every row: RowKey { seen.has(row) == found.has(row) }
    invariant every row: RowKey { seen.has(row) == leads_to(tables, start, row, level) }
    invariant 0 <= done <= found.size
      and every at in 0..done { has_targets(tables, seen, found[at]) }

    level_end = found.size
    spec earlier = found
    for index in done..level_end {
      invariant earlier.is_prefix_of(found) and not found[1..].has(start)
      invariant every row: RowKey { seen.has(row) == found.has(row) }
      invariant every row in found { leads_to(tables, start, row, level + 1) }
      invariant every at in 0..index { has_targets(tables, seen, found[at]) }

      links = tables.links(found[index])
      for link_index, link in links {
        invariant earlier.is_prefix_of(found) and not found[1..].has(start)
        invariant every row: RowKey { seen.has(row) == found.has(row) }
        invariant every row in found { leads_to(tables, start, row, level + 1) }
        invariant every at in 0..index { has_targets(tables, seen, found[at]) }
        invariant every done_link in links[..link_index] {
          if done_link.target is some(target) { seen.has(target) }
        }

        if link.target is some(target) and seen.add(target) { found.push(target) }
      }
    }

    done = level_end
  }

  found.split_off(1)
}
