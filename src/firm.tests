// A small firm's tables, in which 902 is both an account and a user.
import ./explain
import ./notes
import ./sample

const files: List<(Text, Text)> = [
  ("accounts.csv", "id,name,owner_id\n902,Acme Corp,17\n903,Globex,31"),
  ("jobs.csv", "id,name,account_id\n4417,nightly-export,902\n4418,invoice-run,903"),
  ("labels.txt", "users: owner\nnot ids: shard"),
  ("teams.csv", "id,name\n6,Payments\n12,Platform"),
  ("users.csv", "id,name,team_id\n17,Dana Okafor,6\n31,Priya Nair,12\n902,Lee Chen,12"),
]

// A line may use these in place of whole chains.
const chains: List<(Text, Text)> = [
  ("EXPORT", "nightly-export -> account ACME"),
  ("TIE", "account ACME | user LEE"),
  ("ACME", "Acme Corp -> owner DANA"),
  ("GLOBEX", "Globex -> owner PRIYA"),
  ("DANA", "Dana Okafor -> team Payments"),
  ("LEE", "Lee Chen -> team Platform"),
  ("PRIYA", "Priya Nair -> team Platform"),
]

const tables = sample.load(files) catch _ { panic("these tables are valid") }

pub fn explained(line: Str) -> Text {
  explain.annotate(tables, explain.Style { depth: 4 }, line).utf8_lossy()
}

// The line gets just the notes that it's shown with.
pub fn expect_notes(line: Str, more_files: [(Text, Text)] = []) {
  var annotated = copy line
  for (short, chain) in chains { annotated = annotated.replace(short, chain) }
  all = sample.load(files + more_files)
  expect explain.annotate(all, explain.Style { depth: 4 }, notes.strip(annotated)).utf8_lossy()
    == annotated
}
