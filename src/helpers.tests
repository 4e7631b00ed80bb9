// The ways that tests load tables and try a line on them.
import ./evidence
import ./explain
import ./firm
import ./mentions
import ./notes
import ./plain { Plain }
import ./tables { RowKey, SourceFile, Tables }

pub fn load(files: [(Text, Text)]) -> Tables {
  tables.load(files.map(((name, text)) => SourceFile { name, text }))
}

pub fn explained(line: Str, loaded: Tables = firm.usual) -> Text {
  explain.annotate(loaded, explain.Style { depth: 4 }, line).utf8_lossy()
}

// The line gets just the notes that it's shown with.
pub fn expect_notes(line: Str, loaded: Tables = firm.usual) {
  var annotated = copy line
  for (short, chain) in firm.chains { annotated = annotated.replace(short, chain) }
  expect explained(notes.strip(annotated).utf8_lossy(), loaded) == annotated
}

// The words that may be IDs, and so may be named or be evidence, each with its label's table.
pub fn found_ids(line: Str, loaded: Tables = firm.usual) -> List<(Text, Size?)> {
  mentions.find(loaded, Plain(line).text)
    .map(mention => (mention.id.utf8_lossy(), mention.table_index))
}

// Each of those as "kind:id", or just its ID if it has no label.
pub fn mentioned(line: Str) -> Text {
  found_ids(line)
    .map(((id, label)) => match label {
      some(table_index) => "{firm.usual.kind(RowKey { table_index, row_index: 0 })}:{id}"
      none => id
    })
    .join(" ")
}

// The names that each ID is read as, with "|" between equals.
pub fn read_as(line: Str, loaded: Tables = firm.with_initech) -> List<Text> {
  evidence.weigh(loaded, mentions.find(loaded, line))
    .map(finding => finding.readings.map(reading => copy loaded.name(reading.row)).join("|"))
}
