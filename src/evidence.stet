// Decides which rows each mention refers to.
//
// A label right before an ID rules out every other table. Among the rest, the rows that are linked
// to the most other IDs on the line win, and between those, the one with the nearest loose label.
//
// This module is given the mentions and not their line, so nothing else on the line can be
// evidence.
import ./mentions { Mention }
import ./tables { RowKey, Tables }

// How many links apart two rows may be, and still vouch for each other.
const max_distance = 4

// One thing that a mention could mean. `support` counts the line's IDs that point to it, and
// `nearness` is that of the nearest hint at its table, or 0.
pub data Reading { row: RowKey, support: Size, nearness: Size }

fn Reading.strength(self) -> (Int, Int) { (@support, @nearness) }

// `readings` are the best ones. It's empty if no table has the ID.
pub data Finding { mention: Mention, readings: List<Reading> }

// True if nothing on the line speaks for any reading. An ID such as j-7f3 speaks for itself, since
// it's unlikely to be in a table by chance.
pub fn Finding.is_guess(self) -> Bool {
  @mention.table_index is none
    and mentions.is_number(@mention.id)
    and @readings.all(reading => reading.strength() == (0, 0))
}

pub fn weigh(tables: Tables, line: [Mention]) -> List<Finding> {
  supporters = find_supporters(tables, line)
  line.map(mention => {
    Finding { mention, readings: best_readings(tables, mention, supporters) }
  })
}

fn best_readings(
  tables: Tables,
  mention: Mention,
  supporters: Map<RowKey, Set<Text>>,
) -> List<Reading> {
  // A labelled ID is never named from another table.
  claim if mention.table_index is some(labelled) {
    every reading in result { reading.row.table_index == labelled }
  }

  strongest(candidates(tables, mention).map(row => reading_of(row, mention, supporters)))
}

fn candidates(tables: Tables, mention: Mention) -> List<RowKey> {
  tables.find_all(mention.id)
    .filter(row => mention.table_index is none or mention.table_index == row.table_index)
}

fn reading_of(row: RowKey, mention: Mention, supporters: Map<RowKey, Set<Text>>) -> Reading {
  ids = supporters.get(row) else panic("every candidate has an entry")
  hints = mention.hints.filter(hint => hint.table_index == row.table_index)
  Reading { row, support: ids.size, nearness: hints.map(hint => hint.nearness).max() else 0 }
}

spec fn beats(a: Reading, b: Reading) -> Bool {
  a.support > b.support or (a.support == b.support and a.nearness > b.nearness)
}

fn strongest(readings: [Reading]) -> List<Reading> {
  // A reading is kept just when no other beats it.
  claim every kept in result { readings.has(kept) }
  claim every reading in readings {
    result.has(reading) == every other in readings { not beats(other, reading) }
  }

  // A tie is never broken, and an ID that has a reading never loses them all.
  claim every kept in result {
    every other in readings {
      if other.support == kept.support and other.nearness == kept.nearness { result.has(other) }
    }
  }

  claim result.is_empty() == readings.is_empty()

  var best = readings.first() else return []
  for at, reading in readings {
    invariant readings.has(best) and every other in readings[..at] { not beats(other, best) }

    if reading.strength() > best.strength() { best = reading }
  }

  readings.filter(reading => reading.strength() == best.strength())
}

// For each row that the line may refer to, the line's IDs that speak for it. An ID counts once,
// however often it's repeated, and speaks for its own row only where it has a label.
fn find_supporters(tables: Tables, line: [Mention]) -> Map<RowKey, Set<Text>> {
  var supporters = Map<RowKey, Set<Text>>(), labelled = Set<RowKey>()
  for mention in line {
    for row in candidates(tables, mention) {
      edit ids = supporters.get_or_insert(row, Set())
      if mention.table_index is not none {
        ids.add(tables.id(row))
        labelled.add(row)
      }
    }
  }

  for row in supporters.keys() {
    for linked in reachable(tables, row) {
      if not supporters.has(linked) { continue }
      for (supported, by) in [(row, linked), (linked, row)] {
        if tables.id(by) != tables.id(supported) or labelled.has(by) {
          supporters.get_or_insert(supported, Set()).add(tables.id(by))
        }
      }
    }
  }

  supporters
}

// The other rows that a row's links lead to, directly or in a chain.
fn reachable(tables: Tables, start: RowKey) -> List<RowKey> {
  var found: List<RowKey> = [start], seen = Set.of([start]), done = 0
  for _ in 0..max_distance {
    level_end = found.size
    for index in done..level_end {
      for link in tables.links(found[index]) {
        if link.target is some(target) and seen.add(target) { found.push(target) }
      }
    }

    done = level_end
  }

  found.split_off(1)
}
