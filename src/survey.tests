import ./helpers { expect_notes, mentioned }

test "numbers that are plainly something else are left out" {
  text = each(
    "7 ms",
    "7 Jobs",
    "$7",
    "€7",
    "7%",
    "job 7%",
    "7°",
    "7‰",
    "7％",
    "3 of 7",
    "port 7",
    "pid=7",
    "job_count=7",
    "shard 7",
    "order_id=7",
    "sshd[7]",
    "main.py:7",
    "face::7",
    "7::face",
    "/var/7",
    "7/x",
    "in 2027",
    "20270106",
  )
  expect mentioned(text) == ""
}

expect mentioned(`ref=7 "id":8 (9) 10 rows=x`) == "7 8 9 10"
expect mentioned("job 20270106 and team 12 may fail") == "job:20270106 team:12"
expect mentioned("status j-7f3 /tmp/a1") == "j-7f3 a1"

test "an ID with no digit needs a label" {
  expect mentioned("ops asked team ops") == "team:ops"
  expect_notes("ops paged team ops [= Operations]")
}
