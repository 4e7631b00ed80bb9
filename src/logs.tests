// Whole lines of JSON and key=value logs, as the services write them.
import ./explain
import ./field_syntax { Syntax }
import ./firm
import ./sample

const files: List<(Text, Text)> = [
  ("accounts.csv", "id,name,owner_id\n902,Acme Corp,17"),
  ("jobs.csv", "id,name,account_id\n4417,nightly-export,902\nj-7f3,reindex,"),
  ("teams.csv", "id,name\n6,Payments\n12,Platform"),
  ("users.csv", "id,name,team_id\n17,Dana Okafor,6\n902,Lee Chen,12"),
]

const dana = "Dana Okafor -> team Payments"
const lee = "Lee Chen -> team Platform"
const acme = "Acme Corp -> owner {dana}"
const export = "nightly-export -> account {acme}"
const acme_or_lee = "account {acme} | user {lee}"

fn explained(line: Str, labels: Str = "users: owner") -> Text {
  tables = sample.load(files + [("labels.txt", labels)])
  explain.annotate(tables, explain.Style { depth: 4 }, line).utf8_lossy()
}

test "a field that no table answers to isn't named" {
  expect explained("level=info job=4417 queue_depth=12 workers=6")
    == "level=info job=4417 [= {export}] queue_depth=12 workers=6"
  expect explained("user 17 opened ticket=17") == "user 17 [= {dana}] opened ticket=17"
  expect explained("SET priority = 17") == "SET priority = 17"
}

test "nor is one in JSON, even inside a string" {
  rest = `,"priority":17,"threads": "6","sizes":[6, 12]}`
  expect explained(`{"job_id":4417` + rest) == `{"job_id":4417` + " [= {export}]" + rest
  expect explained(`{'threads': 6}`) == `{'threads': 6}`
  start = `{"log":"{\"threads\":6,\"user\":17`
  expect explained(start + `}"}`) == start + " [= {dana}]" + `}"}`
}

test "a field that no table answers to is no evidence" {
  expect explained("workers=12 denied 902") == "workers=12 denied 902 [= {acme_or_lee}]"
  expect explained("team=12 denied 902") == "team=12 [= Platform] denied 902 [= user {lee}]"
}

test "labels.txt has another key named" {
  expect explained("actor=902 target=902", "users: owner, actor")
    == "actor=902 [= {lee}] target=902"
}

test "the keys id and ref leave a number to be weighed" {
  expect explained("type=user ref=902") == "type=user ref=902 [= user {lee}]"
  expect explained(`{"ID":902}`) == `{"ID":902` + " [= {acme_or_lee}]}"
  expect explained(`{"job": {"id": 4417}}`) == `{"job": {"id": 4417` + " [= {export}]}}"
}

test "other IDs, quoted messages and prose are named" {
  expect explained("trace=j-7f3") == "trace=j-7f3 [= job reindex]"
  expect explained(`{"msg":"4417 failed for 902"}`)
    == `{"msg":"4417 [= job nightly-export -> account Acme Corp] failed for 902`
      + " [= account {acme}]\"}"
  expect explained("error: 4417 failed") == "error: 4417 [= maybe job {export}] failed"
  expect explained("ticket 17") == "ticket 17 [= maybe user {dana}]"
}

test "no number in a list under a table's key is named from another table" (syntax: Syntax) {
  key = each("job", "jobs", "job_ids")
  before = each("4417,", "4417", "null,", "1.5,", "4417,\t")
  line = Syntax { ..syntax, is_list: true }.field(key, ["902"]).replace("[", "[{before} ")
  expect explained(line).replace(" [= {export}]", "") == line
}

expect explained("users=[null, 902]") == "users=[null, 902 [= {lee}]]"

type Number = Int where 0 <= it < 5

const numbers: List<Text> = ["6", "12", "17", "902", "4417"]

// A piece of the text around a field.
type Piece = number(Number) | user | users | account | job | denied | semicolon

fn prose(pieces: [Piece]) -> Text {
  pieces
    .map(piece => match piece {
      :number(index) => copy numbers[index]
      :user => "user"
      :users => "users"
      :account => "account"
      :job => "job"
      :denied => "denied"
      :semicolon => ";"
    })
    .join(" ")
}

// The field has no note, and the rest of the line is read as it is beside the stand-in.
fn expect_no_effect(before: [Piece], field: Str, stand_in: Str, after: [Piece]) {
  expect explained("{prose(before)} {field} {prose(after)}")
    == explained("{prose(before)} {stand_in} {prose(after)}").replace(stand_in, field)
}

test "another field's numbers matter no more than a word in their place" (
  before: List<Piece>,
  syntax: Syntax,
  values: [Number; 2],
  after: List<Piece>,
) {
  key = each("priority", "queue.depth", "ticket_id", "shard")
  field = syntax.field(key, values.map(index => copy numbers[index]))
  expect_no_effect(before, field, syntax.field(key, ["x", "x"]), after)
}

test "a count isn't named" {
  line = each("active_users=17", `{"total_jobs":4417,"users":17}`)
  expect explained(line) == line
}

expect explained("badge_numbers=17", "users: badge number") == "badge_numbers=17"

test "a count is no evidence" {
  expect explained("active_teams=12 denied 902") == "active_teams=12 denied 902 [= {acme_or_lee}]"
}

test "a plural label that isn't a count's key names its IDs" {
  start = each("user_ids=", "users ", "GET /users/")
  expect explained("{start}17") == "{start}17 [= {dana}]"
  expect explained(`{"users":[17]}`) == `{"users":[17` + " [= {dana}]]}"
  expect explained("users=17, 902") == "users=17 [= {dana}], 902 [= {lee}]"
}

test "a count matters no more than a number that's in no table" (
  before: List<Piece>,
  any_syntax: Syntax,
  value: Number,
  after: List<Piece>,
) {
  syntax = Syntax { ..any_syntax, is_list: false }
  key = each("users", "activeTeams", "total_jobs", "owners")

  // A comma may follow a count without starting a list.
  rest = each("", ", p95=3", ", 404=3", `, "404 pages":3`, ", 12ms", ", 30 seconds", ", 6 Jan;")
  field = syntax.field(key, [numbers[value]]) + rest
  expect_no_effect(before, field, syntax.field(key, ["99"]) + rest, after)
}

test "a key that has a value of its own doesn't settle a number beside it" {
  start = each(`{"user":"bob","msg":"denied `, "user = bob denied ", `user="" id=`)
  expect explained("{start}902") == "{start}902 [= {acme_or_lee}]"
}

test "a key isn't the unit of the number before it" {
  expect explained("902 rows = 5") == "902 [= {acme_or_lee}] rows = 5"
}

test "a key still speaks for the numbers inside its own object" {
  start = `{"user":{"name":"x","ref":`
  expect explained("{start}902") == "{start}902 [= user {lee}]"
  expect explained(start.replace("ref", "id") + "902").ends_with("902 [= {lee}]")
}

test "a label that has a value of its own matters no more than any other key" (
  before: List<Piece>,
  syntax: Syntax,
  after: List<Piece>,
) {
  key = each("user", "accounts", "team_id", "rows")
  value = each("bob", if syntax.quotes_values { "" } else { "null" })
  expect_no_effect(before, syntax.field(key, [value]), syntax.field("color", [value]), after)
}

// How programs print an ID or a list of them. Each N is the ID.
const printed: List<Text> = [
  "kind[id]=N",
  "kind_ids[]=N&kind_ids[]=N",
  "filter[kind]=N",
  "filter[kind_id]=N",
  "GET /kinds?id=N",
  "GET /api/kinds/?id=N&x",
  "GET /kinds/N/logs",
  "GET /x?kind=N",
  "kind_id != N",
  "kind_id <> N",
  "kind_id >= N",
  "kind_id !== N",
  "kind_id := N",
  `{:kind_id=>N}`,
  `{"kind_id"=>"N"}`,
  `{kindIDs:[N N N]}`,
  "kinds [N N]",
  "kinds: [N, N]",
  `kinds: ["N" "N"]`,
  "kinds (N, N)",
  "--kind-id N",
  `<kind id="N">`,
]

test "however a program prints a labelled ID, it's read just as it is in prose" {
  kind = each("job", "account", "user", "team")
  for number in numbers {
    in_prose = explained("{kind} {number}").trim_prefix("{kind} ")
    for pattern in printed {
      line = pattern.replace("kind", kind)
      expect explained(line.replace("N", number)) == line.replace("N", in_prose)
    }
  }
}

test "a quantity inside a quoted key is still one" {
  line = each(`{"17 ms": 4}`, `{'17 users' = 4}`)
  expect explained(line) == line
}

const robots: List<(Text, Text)> = [("service_accounts.csv", "id,name\n902,ci-bot")]

test "the previous field's value isn't part of a key's label" {
  line = each(
    "app=billing-service account_id=902 [= ACME]",
    `msg="calling billing service" account_id=903 [= GLOBEX]`,
    "app=billing service_account_id=902 [= ci-bot]",
    "service account 902 [= ci-bot]",
    "type=user id=902 [= LEE]",
  )
  firm.expect_notes(line, robots)
}

// With the key, these values would spell another table's label, or a word that rules out an ID.
const joinable: List<(Text, Text)> = robots + [
  ("billing_service_accounts.csv", "id,name\n902,biller"),
  ("labels.txt", "not ids: test account"),
]

test "a key that's a label reads the same after any field's value" (
  any_first: Syntax,
  second: Syntax,
) {
  tables = sample.load(files + joinable)
  style = explain.Style { depth: 4 }
  first = Syntax { ..any_first, is_list: false }
  var values: List<Text> = ["service", "billing", "billing-service", "web,service", "a:test"]
  if first.quotes_values {
    values.append(["calling billing service", "it's a=b service"])
  }

  for key in ["account", "account_id", "accounts", "serviceAccountId"] {
    field = second.field(key, ["902"])
    alone = explain.annotate(tables, style, field).utf8_lossy()
    for value in values {
      for gap in [" ", "\t", `\n`, ` \t`] {
        before = first.field("app", [value]) + gap
        expect explain.annotate(tables, style, before + field).utf8_lossy() == before + alone
      }
    }
  }
}

test "so does a key that holds an object, or that follows a value and another word" {
  line = each(
    `app=service account={"id":902 [= ACME]}`,
    `app=service "account":{"name":"x","id":902 [= ACME]}`,
    "app=Some(service) account=902 [= ACME]",
    "app=billing service account=902 [= ci-bot]",
  )
  firm.expect_notes(line, joinable[..2])
}

test "a label still takes in words that are no field's value, and a value before a bare id" {
  start = each(
    "level=info created service account=",
    `msg="created service account=`,
    `a=1 "service":{"account_id":`,
    `{"a":1,"service account":`,
    "a=[service account=",
    "type=service account id=",
    "type=service_account id=",
  )
  firm.expect_notes("{start}902 [= ci-bot]", robots)
}
