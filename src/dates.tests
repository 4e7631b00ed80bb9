// The words with a digit that aren't surely in a date. One that only a label can save ends in "?".
fn left_over(text: Str) -> Text {
  line = words.split(text)
  var left = List<Text>()
  for index, verdict in verdicts(text, line) {
    word = line[index].in_text(text).utf8_lossy()
    if not numbers.has_digit(word) or word.has(':') or verdict is :date { continue }
    left.push(if verdict is :not_date { word } else { word + "?" })
  }

  left.join(" ")
}

test "every number in a date is found, and none beside it" {
  date = each(
    "2027-01-06",
    "1/6/27",
    "6.1.2027",
    "Jan  6",
    "6 JAN",
    "January 6, 2027",
    "6 Jan 27",
    "Sept. 6 '27",
    "6th of January 2027",
    "January the 6th, 2027",
    "2027 Jan 6",
    "Jan 2027",
    "06/Jan/2027",
    "06-Jan-2027",
    "Jan-06 2027",
    "6 to 8 June",
    "Jan 6-8, 2027",
    "6 may 2027",
    "Wed Jan  6 06:09:05 UTC 2027",
    "Jan 6 at 10:00 2027",
    "Jan 6 at noon 2027",
    "2027 01 06",
    "6. 1. 2027",
    "1 / 6 / 27",
    "July 4, 1776",
    "Jan 6 1582",
    "Jan 6 2199",
    "Jan 1st 2027",
    "Jan 22nd 2027",
    "Jan 3rd 2027",
    "Jan 6 10:00 AKDT 2027",
    "Jan 6 10:00 CHAST 2027",
  )
  expect left_over("job 4417 {date} 902 failed") == "4417 902"
  expect left_over(date) == ""
}

expect left_over("Jan 6 06:09:05 17 logged in") == "17"
expect left_over("job 12 (Jan 6)") == "12"
expect left_over("jobs 1, 2, 2027 and 3 4 5") == "1 2 2027 3 4 5"
expect left_over("10.1.10.7 123-456-7890 20271306") == "10.1.10.7 123-456-7890 20271306"
expect left_over("job 12 may fail") == "12?"
expect left_over("20270106, Wed 6, in 2027, 01/06 2027") == "20270106? 6? 2027? 01/06 2027?"
expect left_over("job 12, Jan 6; user 17 and Jan") == "12? 17?"
expect left_over("6 janvier 2027; 12 de enero de 2027") == "6? 2027? 12? 2027?"
expect left_over("2027-12- 6") == "2027-12 6?"
expect left_over("2027/12/ 6") == "2027/12 6?"
expect left_over("[2027, 12, 6], 17") == "2027? 12? 6? 17"
expect left_over("2027, 12, 6, 0, 59, 1, 17") == "2027? 12? 6? 0? 59? 1? 17"
expect left_over("2027, 13, 6; 2027, 12, 32; 2027, 12; 6") == "2027 13 6 2027 12 32 2027 12 6"

test "every month and weekday is known, in full and cut short" {
  for month in "January February March April May June July August September October November December".words() {
    expect left_over("{month} 6; 6 {month[..3]}") == ""
  }

  for day in "Monday Tuesday Wednesday Thursday Friday Saturday Sunday".words() {
    expect left_over("{day} 6; {day[..3]} 7") == "6? 7?"
  }
}

test "a year is known by the word before it" {
  lead = each("in", "since", "until", "Q1", "Q2", "Q3", "Q4", "FY")
  expect left_over("{lead} 2027").ends_with("2027?")
}

test "any text can be searched" (text: List<u8>) { _ = verdicts(text, words.split(text)) }

test "a date is known in one word, whatever its year or order" {
  date = each("06JAN2027", "Jan062027", "2027Jan06", "6jan", "0000-00-00", "9999-12-31", "99-12-31")
  expect left_over(date) == ""
}

expect left_over("user 17 until Jan 6; user 12 & Jan; 1.2.3 4") == "17? 12? 1.2.3 4"

test "a number that only follows a date, or something like one, isn't part of it" {
  expect left_over("(2027, 1, 6, 0, 0, 0, 5, 902)") == "2027? 1? 6? 0? 0? 0? 5? 902"
  expect left_over("(2027, 1, 6, 0, 0, 0, 4417000)").ends_with("0? 4417000")
  expect left_over("(2027, 1, 6, 0, 0, 4417)").ends_with("0? 4417")
  expect left_over("Jan 6 at 3pm 17 logged in") == "17"
  expect left_over("{each("3.5", "40/60", "10:00", "1/6/27")}, 2027").ends_with("2027")
}

test "a year after a time such as 3pm is a date's if a day comes before" {
  expect left_over("{each("1/6 at", "1/6,", "the 6th at")} 3pm 2027").ends_with("2027?")
  expect left_over("at 3pm 2027") == "3pm 2027"
}
