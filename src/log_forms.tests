// The forms in which SQL, JSON and debug output print their IDs.
import ./explain
import ./notes
import ./sample

const files: List<(Text, Text)> = [
  ("accounts.csv", "id,name\n902,Acme Corp"),
  ("jobs.csv", "id,name,account_id\n4417,nightly,902\n4418,invoices,"),
  ("labels.txt", "users: owner"),
  ("teams.csv", "id,name\n6,Payments\n12,Platform"),
  ("users.csv", "id,name\n17,Dana Okafor\n31,Priya Nair\n902,Lee Chen"),
]

// One has a label of two words, and IDs that aren't plain numbers. Two differ by a first letter t.
const odd_files: List<(Text, Text)> = [
  ("racks.csv", "id,name\n5,Rack five"),
  ("service_accounts.csv", "id,name\n902,Robot\nops,Pager\nj-7f3,Backup\n20270106,Spare"),
  ("tracks.csv", "id,name\n5,Track five"),
]

const tables = sample.load(files + odd_files) catch _ { panic("these tables are valid") }

fn explained(line: Str) -> Text {
  explain.annotate(tables, explain.Style { depth: 4 }, line).utf8_lossy()
}

// The line gets just the notes that it's shown with.
fn expect_notes(annotated: Str) {
  expect explained(notes.strip(annotated).utf8_lossy()) == annotated
}

test "a label before IN labels each item of its list" {
  expect_notes(
    each(
      "WHERE job_id = 4417 [= nightly -> account Acme Corp] AND owner_id IN (902 [= Lee Chen], 31 [= Priya Nair])",
      "where user_id not in ('902 [= Lee Chen]','17 [= Dana Okafor]')",
      "WHERE job_id IN (902, 4418 [= invoices])",
      "WHERE job_id IN (4417,4418)",
      "WHERE user_id IN (SELECT owner_id FROM x WHERE team_id = 6 [= Payments])",
    )
  )
}
