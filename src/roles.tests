// What a field's key says of its numbers: that they're a table's IDs, a count or something else.
import ./field_syntax { Syntax }
import ./firm
import ./helpers { expect_notes, explained, mentioned }
import ./line_parts { Bystander, Number, expect_no_effect }

test "a field that no table answers to isn't named" {
  expect_notes("level=info job=4417 [= EXPORT] queue_depth=12 workers=6")
  expect_notes("user 17 [= DANA] opened ticket=17")
  expect_notes("SET priority = 17")
}

test "nor is one in JSON, even inside a string" {
  expect_notes(`{"job_id":4417 [= EXPORT],"priority":17,"threads": "6","sizes":[6, 12]}`)
  expect_notes(`{'threads': 6}`)
  expect_notes(`{"log":"{\"threads\":6,\"user\":17 [= DANA]}"}`)
}

test "a field that no table answers to is no evidence" {
  expect_notes("workers=12 denied 902 [= TIE]")
  expect_notes("team=12 [= Platform] denied 902 [= user LEE]")
}

test "labels.txt has another key named" {
  expect_notes("actor=902 [= LEE] target=902", firm.plus([("labels.txt", "users: actor")]))
}

test "the keys id and ref leave a number to be weighed" {
  expect_notes("type=user ref=902 [= user LEE]")
  expect_notes(`{"ID":902 [= TIE]}`)
  expect_notes(`{"job": {"id": 4417 [= EXPORT]}}`)
}

test "other IDs, quoted messages and prose are named" {
  expect_notes("trace=j-7f3 [= job reindex]")
  expect_notes(
    `{"msg":"4417 [= job nightly-export -> account Acme Corp] failed for 902 [= account ACME]"}`
  )
  expect_notes("error: 4417 [= maybe job EXPORT] failed")
  expect_notes("ticket 17 [= maybe user DANA]")
}

test "no number in a list under a table's key is named from another table" (syntax: Syntax) {
  key = each("job", "jobs", "job_ids")
  before = each("4417,", "4417", "null,", "1.5,", "4417,\t")
  line = Syntax { ..syntax, is_list: true }.field(key, ["902"]).replace("[", "[{before} ")
  expect_notes(line.replace("4417", "4417 [= EXPORT]"))
}

test "a table's key labels a number that follows null" { expect_notes("users=[null, 902 [= LEE]]") }

test "another field's numbers matter no more than a word in their place" (
  before: List<Bystander>,
  syntax: Syntax,
  values: [Number; 2],
  after: List<Bystander>,
) {
  key = each("priority", "queue.depth", "ticket_id", "shard")
  field = syntax.field(key, values.map(value => copy value.text))
  expect_no_effect(before, field, syntax.field(key, ["x", "x"]), after)
}

test "the numbers of a key that isn't a table's label are left out" {
  text = each(
    `target=7 "to":8`,
    "offset=-7",
    "job_size=7",
    `"job": {"priority": 7}`,
    `"user%": 7`,
    `"request id": 7`,
    `"_id": 7`,
    "refs=7",
    "ports=[7, 8]",
    `"tags": ["user", 7]`,
    "shards=7, 8",
  )
  expect mentioned(text) == ""
}

test "what isn't one of those numbers is still read" {
  expect mentioned(each("workers=6, 7", "depth: 7", "depth == 7", "a=[[7]]", `a=["7 failed"]`))
    == "7"
  expect mentioned(each("a=[id=7, 8]", "--REF=7")) == "7"
  expect mentioned(each("a=[job 7, 8]", "a=[job=7, b=8]", `"job": {"no": 7}`)) == "job:7"
  expect mentioned("a=[j-7f3, 8]") == "j-7f3"
}

test "a table's key labels the numbers in its list, unless they're something else" {
  expect mentioned(`"jobs": ["*", 7]`) == "job:7"
  expect mentioned(each("job=[7, 8]", "jobs=[7 8]")) == "job:7 job:8"
  expect mentioned("jobs=[7, owner 8, port 9, 10 ms, a=11]") == "job:7 user:8"
}

test "a count isn't named" {
  line = each("active_users=17", `{"total_jobs":4417,"users":17}`)
  expect explained(line) == line
}

expect explained("badge_numbers=17", firm.plus([("labels.txt", "users: badge number")]))
  == "badge_numbers=17"

test "a count is no evidence" { expect_notes("active_teams=12 denied 902 [= TIE]") }

test "a plural label that isn't a count's key names its IDs" {
  start = each("user_ids=", "users ", "GET /users/")
  expect_notes("{start}17 [= DANA]")
  expect_notes(`{"users":[17 [= DANA]]}`)
  expect_notes("users=17 [= DANA], 902 [= LEE]")
}

test "a count matters no more than a number that's in no table" (
  before: List<Bystander>,
  any_syntax: Syntax,
  value: Number,
  after: List<Bystander>,
) {
  syntax = Syntax { ..any_syntax, is_list: false }
  key = each("users", "activeTeams", "total_jobs", "owners")

  // A comma may follow a count without starting a list.
  rest = each("", ", p95=3", ", 404=3", `, "404 pages":3`, ", 12ms", ", 30 seconds", ", 6 Jan;")
  field = syntax.field(key, [value.text]) + rest
  expect_no_effect(before, field, syntax.field(key, ["99"]) + rest, after)
}

test "one number after a plural key is a count" {
  text = each("jobs=7", "numJobs = 7", `"open jobs": "7"`, "/api?owners=7&x", "a=[jobs=7]")
  expect mentioned(text + each("", ",", ", 1.5", ", 8 ms", ", Jan 8", " and more")) == ""
}

test "a plural key's number is an ID if it has an ID word, or a list goes on from it" {
  expect mentioned(each("jobs_id=7", "jobIDs=7", `"jobs": {"id": 7}`, "jobs=[7]", "jobs: 7"))
    == "job:7"
  expect mentioned("jobs=7" + each(", 8", " and 8", ", or #8", " & 8")) == "job:7 job:8"
  expect mentioned("jobs=7, j-7f3") == "job:7 job:j-7f3"
  expect mentioned("jobs=j-7f3 teams=ops") == "job:j-7f3 team:ops"
}

test "a count's label doesn't pass to what follows it" {
  expect mentioned(each(`{"jobs":7,"8":1}`, "jobs=7; 8", "jobs=7 8")) == "8"
  expect mentioned("users=7, j-7f3") == "j-7f3"
  expect mentioned(`{"teams":7,"ops":1}`) == ""
}
