import ./firm
import ./helpers { expect_notes, explained, load }

const style = Style { depth: 4 }

test "the spec's example" {
  expect explained("job 4417 failed for account 902")
    == "job 4417 [= nightly-export -> account Acme Corp] failed for "
      + "account 902 [= Acme Corp -> owner Dana Okafor -> team Payments]"
}

test "a number that's settled without a label is shown with its kind" {
  expect explained("31 joined 12")
    == "31 [= user Priya Nair -> team Platform] joined 12 [= team Platform]"
  expect explained("saw j-7f3") == "saw j-7f3 [= job reindex]"
}

test "a number with no evidence is a guess, and lists every table that has it" {
  expect explained("saw 6.") == "saw 6 [= maybe team Payments]."
  expect explained("saw 17", firm.with_initech)
    == "saw 17 [= account Initech -> owner Lee Chen -> team Platform | user Dana Okafor -> team Payments]"
  expect explained("saw 5") == "saw 5"
}

test "a guess doesn't stop a chain" {
  tables = load([("jobs.csv", "id,name,job_id\n1,a,2\n2,b,3\n3,c,4\n4,d,5\n5,e,6\n6,f,7\n7,g,")])
  expect annotate(tables, Style { depth: 9 }, "job 1; 6").utf8_lossy()
    == "job 1 [= a -> job b -> job c -> job d -> job e -> job f -> job g]; 6 [= maybe job f -> job g]"
}

test "a chain ends where it comes full circle, or at a row with a note of its own" {
  tables = load([
    (
      "jobs.csv",
      "id,name,parent_job_id,owner_id\n1,fetch,2,17\n2,parse,1,99\n3,,,\n4,copy[0],NULL,\n",
    ),
    ("labels.txt", "users: owner\n"),
    ("users.csv", "id,name\n17,Dana Okafor\n"),
  ])
  line = each(
    "job 1 [= fetch -> (parent job parse -> (parent job fetch; owner 99 (not found)); owner Dana Okafor)]",
    "job 1 [= fetch -> (parent job parse; owner Dana Okafor)] waits for "
      + "job 2 [= parse -> (parent job fetch; owner 99 (not found))]",
    "job 3 [= 3]",
    "job 4 [= copy(0)]",
  )
  expect_notes(line, tables)
}

fn explained_only(name: Str, line: Str) -> Text {
  tables = firm.with_initech
  position = tables.labels.table_named(name) else panic("the firm has this table")
  annotate(tables, Style { ..style, only: Set.of([position]) }, line).utf8_lossy()
}

test "a tie is shown whole if one of its tables is chosen" {
  expect explained_only(each("accounts", "users"), "saw 17")
    == "saw 17 [= account Initech -> owner Lee Chen -> team Platform | user Dana Okafor -> team Payments]"
  expect explained_only("jobs", "saw 17") == "saw 17"
}

test "an ID that's read from another table isn't named from the chosen one" {
  line = each("user 902", "team 12 paged 902", "902 is a user")
  expect explained_only("accounts", line) == line
}

test "a chain goes on past a row whose note isn't printed" {
  expect explained_only("jobs", "job 4417 for account 902")
    == "job 4417 [= nightly-export -> account Acme Corp -> owner Dana Okafor -> team Payments] for account 902"
}

test "a name can't escape from its note" {
  tables = load([("jobs.csv", "id,name\n7,\"a[0]\r\n\u{1b}b\"")])
  expect explained("7", tables) == "7 [= maybe job a(0)   b]"
}

test "a name in any script is shown as it is" {
  tables = load([("users.csv", "id,name\n7,Zoë 陳 — Ωμέγα")])
  expect explained("user 7", tables) == "user 7 [= Zoë 陳 — Ωμέγα]"
}

test "any bytes come back as they were" (before: List<u8>, after: List<u8>) {
  line = concat([before, " 4417 ", after])
  expect notes.strip(annotate(firm.usual, style, line)) == line
}
