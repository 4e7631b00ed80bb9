fn load_all(files: [(Str, Str)]) -> Tables {
  load(files.map(((name, text)) => SourceFile { name, text }))
}

// Each row that has the ID, as "kind name role=name …".
fn lookup(files: [(Str, Str)], id: Str) -> List<Text> {
  tables = load_all(files)
  tables.find_all(id).map(key => {
    var text = "{tables.kind(key)} {tables.name(key)}"
    for link in tables.links(key) {
      text.add(" {link.role}={if link.target is some(target) { tables.name(target) } else { "?" }}")
    }

    text
  })
}

fn problem(files: [(Str, Str)]) -> Text {
  _ = load_all(files) catch e { return e.text() }
  "none"
}

test "an ID is found in every table that has it" {
  files = [("jobs.csv", "id,name\n7,sync\n8,copy"), ("teams.TSV", "id\tname\r\n 7\tThe \"A\" team")]
  expect lookup(files, "7") == ["job sync", `team The "A" team`]
  expect lookup(files, "8") == ["job copy"]
  expect lookup(files, "07") == []
}

test "the ID and the name are found by their headings, or else by their places" {
  text = each(
    "state,Name,ID\nok,sync,7",
    "\u{feff}state,job_id,jobName\nok,7,sync",
    "id,state,title\n7,ok,sync",
    "id,state,job\n7,ok,sync",
    "job,what\n7,sync\n,\n",
  )
  expect lookup([("jobs.csv", text)], "7") == ["job sync"]
}

test "a column is a link if it's named for a table, or for one of its labels" {
  jobs = "id,owner,backup_user_id,user,users,is_owner,user_name,name\n7,1,2,NULL,1,1,1,sync"
  files = [
    ("jobs.csv", jobs),
    ("labels.txt", "# Who is who\n\nusers: owner, assignee  # people\nnot ids: shard\n"),
    ("users.csv", "id,name\n1,Dana"),
  ]
  expect lookup(files, "7") == ["job sync owner=Dana backup user=?"]
}

test "a cell that says that it's empty is no link" {
  cell = each("", "NULL", "null", `\N`)
  expect lookup([("jobs.csv", "id,name,job_id\n7,sync,{cell}")], "7") == ["job sync"]
}

test "the header row decides the separator" {
  expect lookup([("jobs.csv", "id;name\r\n7;a,b,c")], "7") == ["job a,b,c"]
  expect lookup([("jobs.csv", "id,name\n7,a;b;c")], "7") == ["job a;b;c"]
}

expect lookup([("jobs.csv", "id\n7")], "7") == ["job "]

// The cell is written in quotes, with a letter at each end so that nothing is trimmed.
table Awkward | text: Str {
  comma       | ","
  semicolon   | ";"
  tab         | "\t"
  quote       | `"`
  newline     | "\n"
  backslash   | `\`
  accent      | "é"
}

type Column = id | name | next_job_id | remark
type Target = Int where 0 <= it < 6

test "every cell is found in its own row, however the file is laid out" (
  rows: List<(List<Awkward>, Target)>,
  shuffle: [u8; 4],
  is_crlf: Bool,
) {
  separator = each(",", ";", "\t")
  line_end = if is_crlf { "\r\n" } else { "\n" }
  columns = Column.all.sorted_by(column => shuffle[Int(column)])
  var text = columns.map(column => copy column.name).join(separator), names = List<Text>()
  for id, (pieces, target) in rows {
    names.push("n{pieces.map(piece => copy piece.text).join("")}{id}")
    cells = columns.map(column => match column {
      :id => "{id}"
      :name => `"` + names[id].replace(`"`, `""`) + `"`
      :next_job_id => "{target}"
      :remark => "{id + 1}"
    })

    text.add(line_end + cells.join(separator))
  }

  if separator == "\t"
      and names.find_where(name => name.has('\t') and name.has('\n')) is some(bad) {
    line = 2 + bad + names[..bad].sum(name => name.count("\n"))
    expect problem([("jobs.csv", text)]).starts_with("jobs.csv:{line}: a quoted cell has both")
    return
  }

  for id, (_, target) in rows {
    expect lookup([("jobs.csv", text)], "{id}")
      == ["job {names[id]} next job={names.get(target) else "?"}"]
  }

  expect lookup([("jobs.csv", text)], "{rows.size}") == []
}

test "other files are ignored" {
  expect lookup([("._jobs.csv", "\""), ("README.md", "\""), ("csv", "\"")], "7") == []
}

test "a mistake in a table is reported with its place" {
  expect problem([("a.csv", "id,name\n7,x\n\n7,y")]) == "a.csv:4: the ID 7 is listed twice"
  expect problem([("a.csv", "id,name\n,x")]) == "a.csv:2: the ID is blank"
  expect problem([("a.csv", "")]) == "a.csv: there's no header row"
  expect problem([("a.csv", "id,name\n7")]).starts_with("a.csv:2: ")
  expect problem([("job.csv", "id"), ("jobs.tsv", "id")])
    == "jobs.tsv: another table has the same name"
}

test "a mistake in the labels is reported with its place" {
  (line, message) = each(
    ("owner", "expected a line such as 'users: owner'"),
    ("teams: squad", "there's no table called 'teams'"),
    ("users: jobs", "'jobs' already means something else"),
    ("not ids: user", "'user' already means something else"),
  )
  expect problem([("jobs.csv", "id"), ("users.csv", "id"), ("labels.txt", "\n{line}")])
    == "labels.txt:2: {message}"
}

test "a damaged table is loaded or refused" (position: u8, new_byte: Ascii) {
  var text = copy "id,name,job_id\n7,\"a,b\",8\n8,c,7\n".bytes
  text[Int(position) % text.size] = new_byte
  _ = lookup([("jobs.csv", text.utf8_lossy())], "7") catch _ { return }
}

test "a column is known by its table's name in any spelling" {
  expect lookup([("jobs.csv", "SLOT,JOBID,JOBNAME\n1,7,sync")], "7") == ["job sync"]
  files = [("jobs.csv", "id,name,news_id\n7,sync,4"), ("news.csv", "id,name\n4,Launch")]
  expect lookup(files, "7") == ["job sync news=Launch"]
}

test "whatever labels an ID in the text also names its column" {
  (file, one) = each(
    ("jobs", "job"),
    ("news", "news"),
    ("heroes", "hero"),
    ("service_accounts", "service_account"),
  )
  name: Text = each(one, file, one.replace("_", ""), one.upper_ascii())
  joint = each("_", " ", "")
  files: List<(Text, Text)> = [
    ("{file}.csv", "slot,state,{name}{joint}id,{name}{joint}name\n1,ok,7,sync"),
    ("tasks.csv", "id,name,{name}_id\n8,run,7"),
  ]
  sources = files.map(((path, text)) => (path[..], text[..]))
  expect lookup(sources, "1") == []
  expect lookup(sources, "7") is [own] and own.ends_with(" sync")
  expect lookup(sources, "8") is [linked] and linked.ends_with("=sync")
}

test "commas and quotes in a .tsv file are only text" {
  expect lookup([("users.tsv", "id\tname (last, first, title)\n7\tOkafor, Dana, Dr")], "7")
    == ["user Okafor, Dana, Dr"]
  expect lookup([("users.tsv", "id\tname\n7\t\"Big\" Al")], "7") == [`user "Big" Al`]
}

table Phrase | text: Str {
  word       | "a"
  comma      | "b,"
  semicolon  | "c;"
  bar        | "|"
  nickname   | `"Big" Al`
  inches     | `5" pipe`
}

fn phrase(pieces: [Phrase]) -> Text { pieces.map(piece => copy piece.text).join(" ") }

test "a .tsv file with no quoting is cut at its tabs and nowhere else" (
  heading: List<Phrase>,
  names: List<List<Phrase>>,
) {
  var text = "id\t{phrase(heading)}"
  for id, name in names { text.add("\n{id}\t{phrase(name)}") }
  for id, name in names {
    expect lookup([("jobs.tsv", text)], "{id}") == ["job {phrase(name)}"]
  }
}

test "a .tsv table whose stray quotes would swallow rows is refused" {
  text = "id\tname\n1\t\"Big Al\n2\tBea\n3\tMonitor 27\"\n4\tDee\n"
  expect problem([("users.tsv", text)])
    == "users.tsv:2: a quoted cell has both a tab and a line break, so it may hide other rows"
}

test "a quoted cell with only a tab or only a line break is loaded" {
  files = [("users.tsv", "id\tname\n1\t\"Big\nAl\"\n2\t\"Bea\tRay\"\n3\tMonitor 27\"\n")]
  expect ["1", "2", "3"].flat_map(id => lookup(files, id))
    == ["user Big\nAl", "user Bea\tRay", `user Monitor 27"`]
}

table Stray | text: Str {
  neither   | "Bea"
  opens     | `"Big Al`
  closes    | `Monitor 27"`
}

test "a table with stray quotes has all of its rows, or is refused where a quote opens" {
  file = each("users.tsv", "users.csv")
  line_end = each("\n", "\r\n")
  is_id_first = each(true, false)
  rows = [each(Stray.all), each(Stray.all), each(Stray.all), each(Stray.all)]
  var text: Text = line_end
  for index, name in rows {
    id = if index == 0 { "id" } else { "{index}" }
    text.add(if is_id_first { "{id}\t{name.text}" } else { "{name.text}\t{id}" })
    text.add(line_end)
  }

  if file == "users.csv" and rows[0] is :opens {
    // This header isn't taken for a tab-separated one, so the file is refused as any CSV would be.
    refusal = problem([(file, text.replace("\t", "x"))])
    expect refusal != "none" and problem([(file, text)]) == refusal
  } else if rows.find(:opens) is some(open) {
    // A quote that opens a second cell is itself the mistake that's reported.
    next = rows[open + 1..].find_where(name => name is not :neither).map(at => open + 1 + at)
    faulty = if next is some(at) and rows[at] is :opens { at } else { open }
    expect problem([(file, text)]).starts_with("{file}:{faulty + 2}: ")
  } else {
    for index, name in rows[1..] {
      expect lookup([(file, text)], "{index + 1}") == ["user {name.text}"]
    }
  }
}

test "a column of names beside its column of IDs is no second link" {
  files = [
    ("accounts.csv", "id,name\n902,Acme Corp\n903,Globex\n"),
    (
      "jobs.csv",
      "id,account,account_id,summary\n4417,Acme Corp,902,nightly\n4418,Globex,,invoices",
    ),
    ("sites.csv", "id,name,account,backup_account_id\n5,Leeds,902,903\n"),
  ]
  expect lookup(files, "4417") == ["job nightly account=Acme Corp"]
  expect lookup(files, "4418") == ["job invoices"]
  expect lookup(files, "5") == ["site Leeds account=Acme Corp backup account=Globex"]
}

test "a column that's a link's name without its word for ID changes nothing" {
  stem = each("account", "Owner", "service account")
  word = each("_id", "ID", " No", "-uuid", "_nr", "Num", "_number", "id")
  cell = each("902", "", "NULL", "9")
  others = [
    ("accounts.csv", "id,name\n902,Acme"),
    ("labels.txt", "accounts: owner"),
    ("service_accounts.csv", "id,name\n902,Robot"),
  ]
  var header: List<Text> = ["id", "{stem}{word}", "backup_account_id", "summary"]
  var row: List<Text> = ["7", cell, "902", "sync"]
  without = "{header.join(",")}\n{row.join(",")}"
  position = each(0..=4)
  header.insert(position, stem)
  row.insert(position, "Acme")
  with_both = "{header.join(",")}\n{row.join(",")}"
  expect lookup(others + [("jobs.csv", with_both[..])], "7")
    == lookup(others + [("jobs.csv", without[..])], "7")
}

test "columns that differ in any other way are two links" {
  columns = each("account_id,account_uuid", "account,owner_id", "domi,domino")
  jobs = "id,name,{columns}\n7,sync,902,902"
  files = [
    ("accounts.csv", "id,name\n902,Acme"),
    ("jobs.csv", jobs[..]),
    ("labels.txt", "accounts: owner, domi, domino"),
  ]
  expect lookup(files, "7") is [job] and job.count("=Acme") == 2
}

test "no name is guessed from a secret's column" {
  title = each("password", "Password_Hash", "apiToken", "CLIENT_SECRET", "tokens", "name_token")
  expect lookup([("users.csv", "id,{title},username\n5,s3cr3t,dana")], "5") == ["user dana"]
  expect lookup([("users.csv", "id,{title}\n5,s3cr3t")], "5") == ["user "]
}

test "a title that ends in name, or only runs together as a secret's, may give the name" {
  title = each("token_name", "SecretName", " PASSWORD NAME ", "sent_to_ken")
  expect lookup([(each("tokens.csv", "keys.csv"), "id,{title}\n9,deploy")], "9") is [row]
    and row.ends_with(" deploy")
}

test "a secret that's titled for its own table is neither a name nor a link" {
  expect lookup([("tokens.csv", "id,token,use\n9,s3cr3t,deploy")], "9") == ["token deploy"]
}
