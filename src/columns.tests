// These tests load whole folders that have a columns.txt, and annotate lines with them.
import ./explain
import ./helpers

fn annotated(files: [(Text, Text)], said: Str, input: Str, shows_guesses: Bool = true) -> Text {
  tables = helpers.load(files + [("columns.txt", "{said}")])
  style = explain.Style { depth: 4, shows_guesses }
  input.lines().map(line => explain.annotate(tables, style, line).utf8_lossy()).join("\n")
}

fn problem(files: [(Text, Text)], said: Str) -> Text {
  _ = annotated(files, said, "") catch e { return e.text() }
  "none"
}

const exports: List<(Text, Text)> = [
  ("accounts.csv", "name,company, Number ,owner_id\nprivate,Acme Corp,902,17"),
  ("labels.txt", "users: owner"),
  ("users.csv", "id,name,email\n17,Dana,dana@example.com"),
]

fn expect_mistake(said: Str, message: Str) {
  expect problem(exports, said) == "columns.txt:{message}"
}

test "a table is named by any label, and a column in any case" {
  said = each(
    "[accounts]\nid: number\nignore: name\n[users]\nignore: name",
    "\u{feff}# Ours\r\n\r\n [ Owner ] \r\nignore:NAME\r\n[account]\r\n\t# id: x\r\n"
      + "ignore : Name\r\nignore: name\r\n  id:  NUMBER \r\n",
  )
  expect annotated(exports, said, "account 902")
    == "account 902 [= Acme Corp -> owner dana@example.com]"
}

test "a mistake is reported at its line, or at the later of two that clash" {
  expect_mistake("\n[teams]", "2: there's no table called 'teams'")
  expect_mistake("[users]\nid: mail", "2: users has no column called 'mail'")
  expect_mistake("[accounts]\nid: ownerid", "2: accounts has no column called 'ownerid'")
  expect_mistake("[users]\nid: id # main", "2: users has no column called 'id # main'")
  expect_mistake("[users]\nignore:", "2: a column's title is missing")
  expect_mistake("[users]\nhide: email", "2: there's no setting called 'hide'")
  expect_mistake("id: email\n[users]", "1: expected a heading such as '[users]' first")
  expect_mistake("[users", "1: expected a line such as '[users]' or 'id: number'")
  expect_mistake("[users]\nid email", "2: expected a line such as '[users]' or 'id: number'")
  expect_mistake("[users]\n[accounts]\n[owner]", "3: this table already has a heading")
  expect_mistake("[users]\nid: id\nid: id", "3: this table already has an id")
  expect_mistake("[users]\nid: id\nignore: ID", "3: the column 'ID' is both ignored and used")
  expect_mistake("[users]\nignore: id\n\nid: id", "4: the column 'id' is both ignored and used")
  expect_mistake(
    "[users]\nignore: id\nignore: id\nignore: name\nignore: email",
    "5: every column of users is ignored",
  )
}

test "the first pattern with no missing cell names a row, or else its main ID does" {
  missing = each("", "  ", "\u{a0}", "NULL", " null ", `\N`)
  users = "id,name,first,last,email\n17,x, Dana ,Okafor,d@x\n31,x,Priya,{missing},p@x\n"
    + "40,x,{missing},Chen,{missing}"
  said = "[users]\nname: \{first} \{ LAST }\nname:\{Email}"
  expect annotated([("users.csv", users)], said, "user 17\nuser 31\nuser 40")
    == "user 17 [= Dana Okafor]\nuser 31 [= p@x]\nuser 40 [= 40]"
}

test "a pattern's text and cells are kept as they are, but for brackets and controls" {
  files: List<(Text, Text)> = [("users.csv", "id,a,b,token\n17,\{b},\"Null]\n\",t0k")]
  expect annotated(files, "[users]\nname: #\{id}: [\{a}]\t\{b}\{token} -> é", "user 17")
    == "user 17 [= #17: (\{b}) Null)t0k -> é]"
}

test "a guessed name is still shown if it's NULL" {
  expect annotated([("users.csv", "id,name\n17,NULL")], "[users]", "user 17") == "user 17 [= NULL]"
}

test "a pattern needs a column, and braces that match" {
  unmatched = each(`{name`, `name}`, `}{name}`, `{name}}`, `{{name}}`, `{name} {`, `{id{name}`)
  expect_mistake("[users]\nname: {unmatched}", "2: the pattern has an unmatched brace")
  expect_mistake(
    "[users]\nname: {each("", "name")}",
    "2: the pattern has no column, such as \{name}",
  )
  expect_mistake("[users]\nname: \{}", "2: a column's title is missing")
  expect_mistake("[users]\nname: \{mail}", "2: users has no column called 'mail'")
  expect_mistake(
    "[users]\nignore: email\nname: \{name} <\{email}>",
    "3: the column 'email' is both ignored and used",
  )
}

test "a link may lead to its own table, and its title is no label" {
  files: List<(Text, Text)> = [
    ("teams.csv", "id,name,region\n6,Payments,EU"),
    (
      "users.csv",
      "id,created_at,email,first_name,last_name,manager_id,team_id\n"
        + "17,2025-03-01,dana@example.com, Dana ,Okafor,31,6\n"
        + "31,2025-03-02,priya@example.com,Priya,NULL,,\n40,2025-03-03,\\N,,,,",
    ),
  ]
  said = "# Our exports\n[users]\nname: \{first_name} \{last_name}\nname: \{Email}\n"
    + "link: manager_id -> users\n\n[teams]\nname: #\{name} [\{region}]\n"
  expect annotated(files, said, "user 17\nuser 31\nuser 40\nmanager_id=31") == """
    user 17 [= Dana Okafor -> (manager priya@example.com; team #Payments (EU))]
    user 31 [= priya@example.com]
    user 40 [= 40]
    manager_id=31
    """
}

test "a link is evidence, and an ignored one isn't" {
  files: List<(Text, Text)> = [
    ("accounts.csv", "name,company,number,stripe_user_id,created_by\nprivate,Acme Corp,902,31,17"),
    ("users.csv", "id,name\n17,Dana Okafor\n31,Priya Nair\n902,Lee Chen"),
  ]
  said = "[accounts]\nid: number\nignore: name\nignore: stripe_user_id\nlink: created_by -> users"
  acme = "Acme Corp -> created by Dana Okafor"
  expect annotated(files, said, "account 902\nuser 17 opened 902\nuser 31 opened 902") == """
    account 902 [= {acme}]
    user 17 [= Dana Okafor] opened 902 [= account {acme}]
    user 31 [= Priya Nair] opened 902 [= account {acme} | user Lee Chen]
    """
}

// The note of job 7, beside a team and a user that both have the ID 1.
fn job_note(jobs: Str, said: Str) -> Text {
  files: List<(Text, Text)> = [
    ("jobs.csv", jobs),
    ("teams.csv", "id,name\n1,Ops"),
    ("users.csv", "id,name\n1,Dana\n7,Lee"),
  ]
  annotated(files, "[jobs]\n{said}", "job 7").trim_prefix("job 7 [= ").trim_suffix("]")
}

test "links are shown in the order of their columns, in place of any guess" {
  expect job_note("id,a,team_id,b,what\n7,1,1,2,sync", "link: b->teams\nlink: A -> User")
    == "sync -> (a Dana; team Ops; b 2 (not found))"
  expect job_note("id,name,team_id\n7,sync,1", "link: team_id -> users") == "sync -> team Dana"
}

test "any column can be a link, even the ID's or the name's" {
  expect job_note("id,name\n7,1", "link: id -> users\nlink: name -> teams")
    == "1 -> (id Lee; name Ops)"
  expect job_note("id,#,data->>by\n7,1,1", "link: # -> teams\nlink: data->>by -> users")
    == "7 -> (# Ops; data by Dana)"
}

test "only a guessed link gives way to its twin with a word for ID" {
  jobs = "id,user,{each("user_id", "User No")}\n7,7,1"
  expect job_note(jobs, "link: user -> users") == "7 -> (user Lee; user Dana)"
  expect job_note("id,user,user_id\n7,7,1", "link: user_id -> teams") == "7 -> user Ops"
  expect job_note("id,user,userid\n7,7,1", "link: userid -> teams") == "7 -> userid Ops"
}

test "a link needs a column of its own, and a table" {
  expect_mistake("[users]\nlink: email", "2: expected a line such as 'link: created_by -> users'")
  expect_mistake("[users]\nlink: -> users", "2: a column's title is missing")
  expect_mistake("[users]\nlink: email -> teams", "2: there's no table called 'teams'")
  expect_mistake("[users]\nlink: email ->", "2: there's no table called ''")
  expect_mistake(
    "[users]\nlink: email -> users\nlink: EMAIL -> users",
    "3: the column 'EMAIL' already has a link",
  )
  expect_mistake(
    "[users]\nlink: email -> users\nignore: email",
    "3: the column 'email' is both ignored and used",
  )
}

const renumbered: List<(Text, Text)> = [
  (
    "accounts.csv",
    "id,name,old_number,stripe_id\n902,Acme Corp,17,cus_9XkQ2\n17,Initech,555,cus_1Ab\n"
      + "903,Globex,903,",
  ),
  ("jobs.csv", "id,name,account_id\n4417,nightly,902\n4418,reindex,17"),
]

const other_ids = "[accounts]\nalso: old_number\nalso: stripe_id"

test "each row that has an ID is one reading, weighed as usual" {
  input = """
    account 17
    account 903
    job 4417 for account 17
    job 4418
    saw 17
    saw 555
    saw 17 as cus_9XkQ2
    workers=555 took 555.5
    """
  expect annotated(renumbered, other_ids, input) == """
    account 17 [= Initech | Acme Corp]
    account 903 [= Globex]
    job 4417 [= nightly -> account Acme Corp] for account 17 [= Acme Corp]
    job 4418 [= reindex -> account Initech]
    saw 17 [= account Initech | account Acme Corp]
    saw 555 [= maybe account Initech]
    saw 17 [= account Acme Corp] as cus_9XkQ2 [= account Acme Corp]
    workers=555 took 555.5
    """
}

test "--no-guesses keeps a tie after a label, and two IDs of one row" {
  input = "account 17\nsaw 17\nsaw 555\nsaw cus_1Ab\n902 was 17\n903 is 903"
  expect annotated(renumbered, other_ids, input, shows_guesses: false) == """
    account 17 [= Initech | Acme Corp]
    saw 17
    saw 555
    saw cus_1Ab [= account Initech]
    902 [= account Acme Corp] was 17 [= account Acme Corp]
    903 is 903
    """
}

test "tied rows come in the order of the also lines, after the main ID's" {
  files: List<(Text, Text)> = [("users.csv", "id,a,b,name\n1,7,,A\n2,,7,B\n7,,,Main")]
  expect annotated(files, "[users]\nalso: b\nalso: a\nalso: id\nalso: b", "user 7")
    == "user 7 [= Main | B | A]"
}

test "another ID with no digit needs a label, and goes on a list" {
  files: List<(Text, Text)> = [("users.csv", "id,login,name\n17,dana,Dana\n31,pn,Priya")]
  expect annotated(files, "[users]\nalso: login", "dana saw user pn\nusers=17, pn")
    == "dana saw user pn [= Priya]\nusers=17 [= Dana], pn [= Priya]"
}

test "a missing cell is no ID, and a repeated one is refused" {
  cell = each("", "\u{a0}", "NULL", "null", `\N`)
  files: List<(Text, Text)> = [("users.csv", "id,old\n1,{cell}\n2,{cell}")]
  expect annotated(files, "[users]\nalso: old", "user {cell}") == "user {cell}"
  expect problem([("users.csv", "id,old\n1,cus_9\n2, cus_9")], "[users]\nalso: old")
    == "users.csv:3: the ID cus_9 is listed twice"
}

test "an also column is no last resort for a name, but its title may make it the name" {
  expect job_note("id,old,what\n7,8,sync", "also: old") == "sync"
  expect job_note("id,old\n7,8", "also: old") == "7"
  expect job_note("id,what,name\n7,x,sync", "also: name") == "sync"
}

test "an also column isn't guessed to be a link" {
  files: List<(Text, Text)> = [
    ("accounts.csv", "id,name,old_account_id\n902,Acme Corp,17\n17,Initech,555"),
  ]
  expect annotated(files, "[accounts]\nalso: old_account_id", "account 902\naccount 555")
    == "account 902 [= Acme Corp]\naccount 555 [= Initech]"
}

test "a link line still makes an also column a link" {
  files: List<(Text, Text)> = [
    ("badges.csv", "id,name,user_id\n40,Front door,17"),
    ("desks.csv", "id,name,user_id\n50,Window seat,17"),
    ("users.csv", "id,name\n17,Dana Okafor"),
  ]
  said = "[badges]\nalso: user_id\nlink: user_id -> users\n[desks]\nalso: user_id"
  expect annotated(files, said, "badge 40\ndesk 50\ndesk 17") == """
    badge 40 [= Front door -> user Dana Okafor]
    desk 50 [= Window seat]
    desk 17 [= Window seat]
    """
}

test "an also column still replaces its twin, unless columns.txt uses that" {
  files: List<(Text, Text)> = [
    ("profiles.csv", "id,name,user,user_id\n9,Desk,Dana,5"),
    ("users.csv", "id,name\n5,Dana"),
  ]
  expect annotated(files, "[profiles]\nalso: user_id", "profile 9\nprofile 5")
    == "profile 9 [= Desk]\nprofile 5 [= Desk]"

  jobs = "id,user,user_id\n7,7,1"
  expect job_note(jobs, "also: user_id") == "7"
  expect job_note(jobs, "also: user_id\nlink: user_id -> users") == "7 -> user Dana"
  expect job_note(jobs, "also: user_id\nlink: user -> users") == "7 -> user Lee"
  expect job_note(jobs, "also: user_id\nname: for \{user}") == "for 7"
}

test "a column that id passes over is still guessed to be a link" {
  jobs = "job_id,number,name\n8,7,sync"
  expect job_note(jobs, "id: number") == "sync -> job 8 (not found)"
  expect job_note(jobs, "id: number\n{each("also", "ignore")}: job_id") == "sync"
}

test "an also column can't be ignored" {
  expect_mistake(
    "[users]\nalso: email\nignore: email",
    "3: the column 'email' is both ignored and used",
  )
}

test "a link with by is looked up in that column alone" {
  files: List<(Text, Text)> = [
    (
      "accounts.csv",
      "id,stripe_id,company\n902,cus_9XkQ2,Acme Corp\n903,NULL,Globex\n904,NULL,Initech",
    ),
    ("invoices.csv", "id,title,payer\n7,Setup,cus_9XkQ2\n8,Support,902"),
  ]
  said = "[invoices]\nlink: payer -> accounts by stripe_id\n[accounts]\nalso: stripe_id"
  input = """
    charge failed for cus_9XkQ2
    account cus_9XkQ2
    account 902
    invoice cus_9XkQ2
    wrote cus_9XkQ2.log
    account NULL
    invoice 7
    invoice 8
    """
  expect annotated(files, said, input) == """
    charge failed for cus_9XkQ2 [= account Acme Corp]
    account cus_9XkQ2 [= Acme Corp]
    account 902 [= Acme Corp]
    invoice cus_9XkQ2
    wrote cus_9XkQ2.log
    account NULL
    invoice 7 [= Setup -> payer Acme Corp]
    invoice 8 [= Support -> payer 902 (not found)]
    """
}

test "by may name the main ID, whether that's guessed or said later" {
  (by, later, name) = each(
    ("", "", "Initech"),
    (" by ID", "", "Initech"),
    ("\tby\told_number", "", "Acme Corp"),
    (" by stripe_id", "", "17 (not found)"),
    (" by old_number", "id: old_number", "Acme Corp"),
  )
  said = "[jobs]\nlink: account_id -> accounts{by}\n{other_ids}\n{later}"
  expect annotated(renumbered, said, "job 4418") == "job 4418 [= reindex -> account {name}]"
}

test "a table's name or a column's title may have the word by" {
  files: List<(Text, Text)> = [("sales by day.csv", "id,set by hand,next by id,last\n1,a,1,a")]
  said = "[sales by day]\nalso: set by hand\nlink: next by id -> sales by day\n"
    + "link: last -> sales by day by set by hand"
  expect annotated(files, said, "sales_by_day 1") == "sales_by_day 1 [= 1 -> (next by 1; last 1)]"
}

test "by needs a column of IDs that isn't ignored" {
  link = "[accounts]\nlink: owner_id -> users by"
  expect_mistake(link, "2: there's no table called 'users by'")
  expect_mistake("{link} mail", "2: users has no column called 'mail'")
  expect_mistake("{link} email", "2: 'email' is neither the main ID of users nor an also column")
  expect_mistake(
    "{link} id\n[users]\nid: email",
    "2: 'id' is neither the main ID of users nor an also column",
  )
  expect_mistake("{link} id\n[users]\nignore: id", "4: the column 'id' is both ignored and used")
  expect_mistake("[users]\nignore: id\n{link} id", "4: the column 'id' is both ignored and used")
}

test "ignore covers every column with that title" {
  files: List<(Text, Text)> = [("users.csv", "id,pin,PIN ,login\n17,1234,5678,dana")]
  expect annotated(files, "[users]\nignore: pin", "user 17") == "user 17 [= dana]"
}

test "a stray quote in an ignored column still can't hide rows" {
  files: List<(Text, Text)> = [("users.tsv", "id\tbio\n1\t\"Big Al\n2\tBea\n3\t27\"")]
  expect problem(files, "[users]\nignore: bio").starts_with("users.tsv:2: a quoted cell has both")
}

type Title = id | job_id | name | title | job | user | user_id | token | remark
type Column { title: Title, cells: [Cell; 3], is_ignored: Bool }

table Cell | text: Str {
  blank    | ""
  null     | "NULL"
  one      | "1"
  two      | "2"
  three    | "3"
  code     | "j-4"
}

// The notes that a table of jobs gives, or why it's refused.
fn outcome(columns: [Column]) -> Text {
  var jobs = columns.map(column => copy column.title.name).join(",")
  for row in 0..3 {
    jobs.add("\n" + columns.map(column => copy column.cells[row].text).join(","))
  }

  var said = "[jobs]"
  for column in columns {
    if column.is_ignored { said.add("\nignore: {column.title.name}") }
  }

  files: List<(Text, Text)> = [("jobs.csv", jobs), ("users.csv", "id,name\n1,Dana\n2,Lee")]
  annotated(files, said, "job 1\njob 2\n3\nj-4\nuser 1 saw 2\njob NULL") catch e { e.text() }
}

test "a table reads as it would without its ignored columns" (drawn: List<Column>) {
  var columns = List<Column>()
  for column in drawn {
    if not columns.any(other => other.title == column.title) { columns.push(column) }
  }

  kept = columns.filter(column => not column.is_ignored)
  if kept.is_empty() and not columns.is_empty() {
    expect outcome(columns) == "columns.txt:{columns.size + 1}: every column of jobs is ignored"
  } else {
    expect outcome(columns) == outcome(kept)
  }
}

table Twin | title: Str | id_title: Str {
  plain    | "user"     | "user_id"
  capitals | "User"     | "User No"
  camel    | "user"     | "userId"
  run_on   | "user"     | "userid"
  uuid     | "user"     | "user_uuid"
}

test "a table reads as it would without a link's twin, whether or not that link is an also column" (
  twin: Twin,
  cell: Cell,
  is_twin_first: Bool,
) {
  use = each("", "also: C", "link: C -> users", "also: C\nlink: C -> teams")
  said = use.replace("C", twin.id_title)
  with_twin = if is_twin_first {
    "id,{twin.title},{twin.id_title}\n7,{cell.text},7"
  } else {
    "id,{twin.id_title},{twin.title}\n7,7,{cell.text}"
  }

  expect job_note(with_twin, said) == job_note("id,{twin.id_title}\n7,7", said)
}
