import ./helpers { expect_notes, explained }

fn cut_up(text: Str) -> Text {
  split(text).map(word => word.in_text(text).utf8_lossy()).join(" ")
}

expect cut_up("") == ""
expect cut_up("job 4417 failed (account 902).") == "job 4417 failed account 902"
expect cut_up(`{"job_id":4417,"ids":[1, 2]}`) == "job_id 4417 ids 1 2"
expect cut_up("GET /jobs/4417/logs?account=902#3") == "GET jobs 4417 logs account 902 3"
expect cut_up("job:4417: done - 902- 17...") == "job 4417 done 902 17"

test "a date, a decimal or a longer identifier is one word" {
  text = each(
    "3.14",
    ".5",
    "-902",
    "+0100",
    "1e+5",
    "1,902",
    "3,14",
    "1'902",
    "10.0.0.902",
    "2027-01-06",
    "1/6/2027",
    "12:30:45,902",
    "2027-01-06T10:00:00+01:00",
    "job-4417",
    "job_4417",
    "4417a",
    "x4417",
    "é4417",
    "4417.log",
    "902@example.com",
    "4417:retry",
  )
  expect cut_up("({text})") == text
}

test "digits in a date, a decimal or a longer identifier are left alone" {
  inside = each(
    "12.6",
    "6.12",
    ".6",
    "6,12",
    "6e12",
    "-6",
    "2027-12-06",
    "6/12/2027",
    "6 Dec",
    "Dec 6, 2027",
    "12:17:31",
    "12-6",
    "a6",
    "6a",
    "x_6",
    "x-6",
    "6-x",
    "6.log",
    "é6",
    "6é",
    "v1.6.12",
    "66",
    "06",
    "6\u{1b}[0m.12",
    "\u{1b}[6;12m",
    "6\u{2009}12",
  )
  line = each("", "team ", "team_id=") + inside + each("", ".", " team")
  expect explained(line) == line
}

test "a dash, a dot or a tilde of any kind holds a longer identifier together" {
  joint = each(
    "\u{2010}",
    "\u{2011}",
    "\u{2012}",
    "\u{2013}",
    "\u{2212}",
    "\u{ff0d}",
    "\u{ff0e}",
    "\u{b7}",
    "\u{66b}",
    "~",
  )
  line = each("x{joint}6", "6{joint}x")
  expect explained(line) == line
}

test "a line of versions, file names and times is left alone" {
  expect_notes("6.12 v1.6.12 job-4417 4417.log 2027-12-06 12:17:31")
}

test "an ID matches only as its table spells it" { expect_notes("user 0902") }
