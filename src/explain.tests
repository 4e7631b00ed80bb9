import unicode
import ./firm
import ./helpers { explained, load }

const style = Style { depth: 4 }

test "the spec's example" {
  expect explained("job 4417 failed for account 902")
    == "job 4417 [= nightly-export -> account Acme Corp] failed for "
      + "account 902 [= Acme Corp -> owner Dana Okafor -> team Payments]"
}

test "a number that's settled without a label is shown with its kind" {
  expect explained("31 joined 12")
    == "31 [= user Priya Nair -> team Platform] joined 12 [= team Platform]"
  expect explained("saw j-7f3") == "saw j-7f3 [= job reindex]"
}

test "a number with no evidence is a guess, and lists every table that has it" {
  expect explained("saw 6.") == "saw 6 [= maybe team Payments]."
  expect explained("saw 17", firm.with_initech)
    == "saw 17 [= account Initech -> owner Lee Chen -> team Platform | user Dana Okafor -> team Payments]"
  expect explained("saw 5") == "saw 5"
}

test "a label decides between tables" {
  expect explained("owner 17", firm.with_initech) == "owner 17 [= Dana Okafor -> team Payments]"
  expect explained("account 17", firm.with_initech)
    == "account 17 [= Initech -> owner Lee Chen -> team Platform]"
}

test "a number with a label is never named from another table" {
  expect explained("job 902") == "job 902"
}

test "digits in a date, a decimal or a longer identifier are left alone" {
  inside = each(
    "12.6",
    "6.12",
    ".6",
    "6,12",
    "6e12",
    "-6",
    "2027-12-06",
    "6/12/2027",
    "6 Dec",
    "Dec 6, 2027",
    "12:17:31",
    "12-6",
    "a6",
    "6a",
    "x_6",
    "x-6",
    "6-x",
    "6.log",
    "é6",
    "6é",
    "v1.6.12",
    "66",
    "06",
    "6\u{1b}[0m.12",
    "\u{1b}[6;12m",
    "6\u{2009}12",
  )
  line = each("", "team ", "team_id=") + inside + each("", ".", " team")
  expect explained(line) == line
}

test "a dash, a dot or a tilde of any kind holds a longer identifier together" {
  joint = each(
    "\u{2010}",
    "\u{2011}",
    "\u{2012}",
    "\u{2013}",
    "\u{2212}",
    "\u{ff0d}",
    "\u{ff0e}",
    "\u{b7}",
    "\u{66b}",
    "~",
  )
  line = each("x{joint}6", "6{joint}x")
  expect explained(line) == line
}

test "a guess doesn't stop a chain" {
  tables = load([("jobs.csv", "id,name,job_id\n1,a,2\n2,b,3\n3,c,4\n4,d,5\n5,e,6\n6,f,7\n7,g,")])
  expect annotate(tables, Style { depth: 9 }, "job 1; 6").utf8_lossy()
    == "job 1 [= a -> job b -> job c -> job d -> job e -> job f -> job g]; 6 [= maybe job f -> job g]"
}

fn explained_only(name: Str, line: Str) -> Text {
  tables = firm.with_initech
  position = tables.labels.table_named(name) else panic("the sample has this table")
  annotate(tables, Style { ..style, only: Set.of([position]) }, line).utf8_lossy()
}

test "a tie is shown whole if one of its tables is chosen" {
  expect explained_only(each("accounts", "users"), "saw 17")
    == "saw 17 [= account Initech -> owner Lee Chen -> team Platform | user Dana Okafor -> team Payments]"
  expect explained_only("jobs", "saw 17") == "saw 17"
}

test "an ID that's read from another table isn't named from the chosen one" {
  line = each("user 902", "team 12 paged 902", "902 is a user")
  expect explained_only("accounts", line) == line
}

test "a chain goes on past a row whose note isn't printed" {
  expect explained_only("jobs", "job 4417 for account 902")
    == "job 4417 [= nightly-export -> account Acme Corp -> owner Dana Okafor -> team Payments] for account 902"
}

test "a note goes right after a colored number" {
  expect explained("\u{1b}[1m6\u{1b}[0m") == "\u{1b}[1m6 [= maybe team Payments]\u{1b}[0m"
}

// What a line is made of. Each of these is shown as it is, and no note goes inside one.
table Visible      | text: Str {
  id               | "6"
  longer_id        | "902"
  label            | "team"
  month            | "Dec"
  space            | " "
  point            | "."
  equals           | "="
  accent           | "é"
  thin_space       | "\u{202f}"
  wide_comma       | "，"
  arabic_thousands | "٬"
  dash             | "–"
  quote            | "“"
}

table Hidden     | text: Str {
  color          | "\u{1b}[6;12m"
  erase          | "\u{1b}[K"
  charset        | "\u{1b}(B"
  title          | "\u{1b}]0;team 6\u{7}"
  link           | "\u{1b}]8;;/jobs/4417\u{1b}\\"
  device_control | "\u{1b}P0;6;12q\u{1b}\\"
  application    | "\u{1b}_Ga=T;902\u{1b}\\"
  private        | "\u{1b}^ team 6\u{1b}\\"
  other_string   | "\u{1b}X 902 \u{1b}\\"
  direction_mark | "\u{200e}"
  soft_hyphen    | "\u{ad}"
}

test "what a reader can't see changes no note, and moves none" (pieces: List<(Visible, Hidden?)>) {
  var rest = explained(pieces.map(((visible, _)) => copy visible.text).join(""))
  var line = "", expected = ""
  for (visible, hidden) in pieces {
    after = rest.trim_prefix(visible.text)
    note = if after.starts_with(" [= ") { after[..after.find_or_end(']') + 1] } else { "" }
    line.add("{visible.text}{hidden?.text else ""}")
    expected.add("{visible.text}{note}{hidden?.text else ""}")
    rest = copy after[note.size..]
  }

  expect explained(line) == expected
}

test "a number stays whole with something hidden on either side of its separator" {
  separator = each(".", "\u{202f}", "，", "٬", "\u{ff0f}")
  hidden = each(Hidden.all).text
  line = "6" + each("", hidden) + separator + each("", hidden) + "902"
  expect explained(line) == line
}

test "a name can't escape from its note" {
  tables = load([("jobs.csv", "id,name\n7,\"a[0]\r\n\u{1b}b\"")])
  expect explained("7", tables) == "7 [= maybe job a(0)   b]"
}

test "a name in any script is shown as it is" {
  tables = load([("users.csv", "id,name\n7,Zoë 陳 — Ωμέγα")])
  expect explained("user 7", tables) == "user 7 [= Zoë 陳 — Ωμέγα]"
}

test "any bytes come back as they were" (before: List<u8>, after: List<u8>) {
  line = concat([before, " 4417 ", after])
  expect notes.strip(annotate(firm.usual, style, line)) == line
}

test "an IPv6 address and its port are left alone" {
  line = each("Accepted from ::17 port 22", "connect [::1]:902 refused", "user ::17", "user 17::a")
  expect explained(line) == line
}

test "a label may still be joined to its ID by two colons" {
  expect explained("team::6::cart") == "team::6 [= Payments]::cart"
  expect explained("team 6::failed") == "team 6 [= Payments]::failed"
}

table Group | text: Str {
  team      | "6"
  account   | "902"
  hex       | "db8"
  letters   | "face"
}

type Groups = List<Group> where it.size <= 3

test "no group of an address is named, wherever its zeros are left out" (
  head: Groups,
  tail: Groups,
) {
  address = [head, tail].map(groups => groups.map(group => copy group.text).join(":")).join("::")
  (open, close) = each(("", ""), ("", "/64"), ("", "%eth0"), ("[", "]"), ("[", "]:902"))
  line = each("", "from ", "team ", "account=", "teams 99, ") + open + address + close
  expect explained(line) == line
}

test "a label holds in capitals" {
  expect explained("JOBS 99 AND 902") == "JOBS 99 AND 902"
  tables = load([("заказ.csv", "id\n8"), ("users.csv", "id\n7")])
  expect explained("Заказ 7", tables) == "Заказ 7"
}

// Each of these is followed by a number.
const leads: List<Text> = [
  "", "Dec", "Dec the", "Dec 1st,", "Dec 1 to", "Dec 1 at", "Dec 1 and", "Dec 1 10:00 pm", "Wed",
  "since", "3 of", "team", "team no.", "teams 99 and", "teams 99, or", "équipe", "port", "ref=",
]

// Each of these follows one.
const trails: List<Text> = ["", "of Dec", "and Dec", "at Dec", "th Dec", "of 99", "ms", "équipes"]

test "a line is read the same in capitals and in small letters" {
  tables = load([
    ("jobs.csv", "id\n6\n2027"),
    ("labels.txt", "teams: équipe"),
    ("teams.csv", "id\n6\n2027"),
  ])
  for lead in leads {
    for trail in trails {
      for number in ["6", "2027"] {
        line = "{lead} {number} {trail}"
        expect unicode.lower(explained(unicode.upper(line), tables))
          == explained(unicode.lower(line), tables)
      }
    }
  }
}

test "a label is obeyed after an acronym, and when it's run together" {
  expect explained("AWSAccountId=902")
    == "AWSAccountId=902 [= Acme Corp -> owner Dana Okafor -> team Payments]"
  line = each("CIJob 902", "S3Job 902", "jobids 902, 17")
  expect explained(line) == line
}

test "a table answers to its name in the singular" {
  (file, label) = each(("gpus", "gpu"), ("tranches", "tranche"), ("heroes", "hero"))
  tables = load([("{file}.csv", "id,name\n7,right"), ("users.csv", "id,name\n8,wrong")])
  expect explained("{label}_id=7 {label} 8", tables) == "{label}_id=7 [= right] {label} 8"
}

test "a label is obeyed in a form, a query, a comparison and a list with no commas" {
  line =
    each("job[id]=902", "job_ids[]=902", "GET /jobs?id=902", "job_id != 902", "\{JobIDs:[99 902]}")
  expect explained(line) == line
}

test "no note goes inside a picture that's sent to the terminal" {
  line = each("\u{1b}P0;6;12q#6;2;17\u{1b}\\", "\u{1b}_Ga=T;902\u{1b}\\")
  expect explained(line) == line
}
