import ./helpers { mentioned }

test "numbers that are plainly something else are left out" {
  text = each(
    "7 ms",
    "7 Jobs",
    "$7",
    "€7",
    "7%",
    "job 7%",
    "7°",
    "7‰",
    "7％",
    "3 of 7",
    "port 7",
    "pid=7",
    "job_count=7",
    "shard 7",
    "order_id=7",
    "sshd[7]",
    "main.py:7",
    "face::7",
    "7::face",
    "/var/7",
    "7/x",
    "in 2027",
    "20270106",
  )
  expect mentioned(text) == ""
}

expect mentioned(`ref=7 "id":8 (9) 10 rows=x`) == "7 8 9 10"
expect mentioned("job 20270106 and team 12 may fail") == "job:20270106 team:12"
expect mentioned("status j-7f3 /tmp/a1") == "j-7f3 a1"
expect mentioned("ops asked team ops") == "team:ops"

test "the numbers of a key that isn't a table's label are left out" {
  text = each(
    `target=7 "to":8`,
    "offset=-7",
    "job_size=7",
    `"job": {"priority": 7}`,
    `"user%": 7`,
    `"request id": 7`,
    `"_id": 7`,
    "refs=7",
    "ports=[7, 8]",
    `"tags": ["user", 7]`,
    "shards=7, 8",
  )
  expect mentioned(text) == ""
}

test "what isn't one of those numbers is still read" {
  expect mentioned(each("workers=6, 7", "depth: 7", "depth == 7", "a=[[7]]", `a=["7 failed"]`))
    == "7"
  expect mentioned(each("a=[id=7, 8]", "--REF=7")) == "7"
  expect mentioned(each("a=[job 7, 8]", "a=[job=7, b=8]", `"job": {"no": 7}`)) == "job:7"
  expect mentioned("a=[j-7f3, 8]") == "j-7f3"
}

test "a table's key labels the numbers in its list, unless they're something else" {
  expect mentioned(`"jobs": ["*", 7]`) == "job:7"
  expect mentioned(each("job=[7, 8]", "jobs=[7 8]")) == "job:7 job:8"
  expect mentioned("jobs=[7, owner 8, port 9, 10 ms, a=11]") == "job:7 user:8"
}

test "one number after a plural key is a count" {
  text = each("jobs=7", "numJobs = 7", `"open jobs": "7"`, "/api?owners=7&x", "a=[jobs=7]")
  expect mentioned(text + each("", ",", ", 1.5", ", 8 ms", ", Jan 8", " and more")) == ""
}

test "a plural key's number is an ID if it has an ID word, or a list goes on from it" {
  expect mentioned(each("jobs_id=7", "jobIDs=7", `"jobs": {"id": 7}`, "jobs=[7]", "jobs: 7"))
    == "job:7"
  expect mentioned("jobs=7" + each(", 8", " and 8", ", or #8", " & 8")) == "job:7 job:8"
  expect mentioned("jobs=7, j-7f3") == "job:7 job:j-7f3"
  expect mentioned("jobs=j-7f3 teams=ops") == "job:j-7f3 team:ops"
}

test "a count's label doesn't pass to what follows it" {
  expect mentioned(each(`{"jobs":7,"8":1}`, "jobs=7; 8", "jobs=7 8")) == "8"
  expect mentioned("users=7, j-7f3") == "j-7f3"
  expect mentioned(`{"teams":7,"ops":1}`) == ""
}
