import ./date_forms { Day, Form, Month }
import ./firm
import ./helpers { expect_notes, explained, load }
import ./tables { Tables }

// The words with a digit that aren't surely in a date. One that only a label can save ends in "?".
fn left_over(text: Str) -> Text {
  line = words.split(text)
  var left = List<Text>()
  for index, verdict in verdicts(text, line) {
    word = line[index].in_text(text).utf8_lossy()
    if not numbers.has_digit(word) or word.has(':') or verdict is :date { continue }
    left.push(if verdict is :not_date { word } else { word + "?" })
  }

  left.join(" ")
}

test "every number in a date is found, and none beside it" {
  date = each(
    "2027-01-06",
    "1/6/27",
    "6.1.2027",
    "Jan  6",
    "6 JAN",
    "January 6, 2027",
    "6 Jan 27",
    "Sept. 6 '27",
    "6th of January 2027",
    "January the 6th, 2027",
    "2027 Jan 6",
    "Jan 2027",
    "06/Jan/2027",
    "06-Jan-2027",
    "Jan-06 2027",
    "6 to 8 June",
    "Jan 6-8, 2027",
    "6 may 2027",
    "Wed Jan  6 06:09:05 UTC 2027",
    "Jan 6 at 10:00 2027",
    "Jan 6 at noon 2027",
    "2027 01 06",
    "6. 1. 2027",
    "1 / 6 / 27",
    "July 4, 1776",
    "Jan 6 1582",
    "Jan 6 2199",
    "Jan 1st 2027",
    "Jan 22nd 2027",
    "Jan 3rd 2027",
    "Jan 6 10:00 AKDT 2027",
    "Jan 6 10:00 CHAST 2027",
  )
  expect left_over("job 4417 {date} 902 failed") == "4417 902"
  expect left_over(date) == ""
}

expect left_over("Jan 6 06:09:05 17 logged in") == "17"
expect left_over("job 12 (Jan 6)") == "12"
expect left_over("jobs 1, 2, 2027 and 3 4 5") == "1 2 2027 3 4 5"
expect left_over("10.1.10.7 123-456-7890 20271306") == "10.1.10.7 123-456-7890 20271306"
expect left_over("job 12 may fail") == "12?"
expect left_over("20270106, Wed 6, in 2027, 01/06 2027") == "20270106? 6? 2027? 01/06 2027?"
expect left_over("job 12, Jan 6; user 17 and Jan") == "12? 17?"
expect left_over("6 janvier 2027; 12 de enero de 2027") == "6? 2027? 12? 2027?"
expect left_over("2027-12- 6") == "2027-12 6?"
expect left_over("2027/12/ 6") == "2027/12 6?"
expect left_over("[2027, 12, 6], 17") == "2027? 12? 6? 17"
expect left_over("2027, 12, 6, 0, 59, 1, 17") == "2027? 12? 6? 0? 59? 1? 17"
expect left_over("2027, 13, 6; 2027, 12, 32; 2027, 12; 6") == "2027 13 6 2027 12 32 2027 12 6"

test "every month and weekday is known, in full and cut short" {
  for month in "January February March April May June July August September October November December".words() {
    expect left_over("{month} 6; 6 {month[..3]}") == ""
  }

  for day in "Monday Tuesday Wednesday Thursday Friday Saturday Sunday".words() {
    expect left_over("{day} 6; {day[..3]} 7") == "6? 7?"
  }
}

test "a year is known by the word before it" {
  lead = each("in", "since", "until", "Q1", "Q2", "Q3", "Q4", "FY")
  expect left_over("{lead} 2027").ends_with("2027?")
}

test "any text can be searched" (text: List<u8>) { _ = verdicts(text, words.split(text)) }

test "a date is known in one word, whatever its year or order" {
  date = each("06JAN2027", "Jan062027", "2027Jan06", "6jan", "0000-00-00", "9999-12-31", "99-12-31")
  expect left_over(date) == ""
}

expect left_over("user 17 until Jan 6; user 12 & Jan; 1.2.3 4") == "17? 12? 1.2.3 4"

test "a number that only follows a date, or something like one, isn't part of it" {
  expect left_over("(2027, 1, 6, 0, 0, 0, 5, 902)") == "2027? 1? 6? 0? 0? 0? 5? 902"
  expect left_over("(2027, 1, 6, 0, 0, 0, 4417000)").ends_with("0? 4417000")
  expect left_over("(2027, 1, 6, 0, 0, 4417)").ends_with("0? 4417")
  expect left_over("Jan 6 at 3pm 17 logged in") == "17"
  expect left_over("{each("3.5", "40/60", "10:00", "1/6/27")}, 2027").ends_with("2027")
}

test "a year after a time such as 3pm is a date's if a day comes before" {
  expect left_over("{each("1/6 at", "1/6,", "the 6th at")} 3pm 2027").ends_with("2027?")
  expect left_over("at 3pm 2027") == "3pm 2027"
}

test "no part of a date is named, though a table lists every part" (day: Day, month: Month) {
  var rows = "id\n2027\n2027{month.zero_pad(2)}{day.zero_pad(2)}"
  for number in 0..=31 { rows.add("\n{number}") }
  for number in 0..=9 { rows.add("\n0{number}") }
  tables = load([("jobs.csv", rows)])
  for form in Form.all {
    for (before, after) in [("", ""), ("[", "]"), ("due ", ". Job"), ("job ", ""), ("id=", "")] {
      if form.is_doubtful and before == "job " { continue }
      line = before + form.date(day, month) + after
      expect explained(line, tables) == line
    }
  }
}

fn every_part() -> Tables {
  var rows = "id\n2027"
  for number in 0..=31 { rows.add("\n{number}") }
  load([("jobs.csv", rows)])
}

type Padding = Int where 0 <= it <= 2

test "no part of a date is named, however it's padded" (
  day: Day,
  month: Month,
  padding: [Padding; 2],
) {
  mark = each(" ", ".", "-", "/")
  [a, b, c] = each([2027, month, day], [day, month, 2027], [month, day, 2027])
  line = "{a}{mark}{" ".repeat(padding[0])}{b}{mark}{" ".repeat(padding[1])}{c}"
  expect explained(line, every_part()) == line
}

test "neither of two days is named, whatever joins them" (days: [Day; 2]) {
  joint = each("to", "and", "or", "through", "thru", "until", "till", "&", "-", "and the")
  both = "{days[0]} {joint} {days[1]}"
  line = each("Dec {both}", "{both} Dec") + each("", " 2027", ", 2027")
  expect explained(line, every_part()) == line
}

test "a label saves a number that's only beside a date" {
  expect explained("team 12, Dec 6") == "team 12 [= Platform], Dec 6"
  expect explained("teams 2027, 12, 6") == "teams 2027, 12 [= Platform], 6 [= Payments]"
  line = each("12, Dec 6", "12 de enero de 2027", "week 6 day 12", "2027 年 12 月 6 日")
  expect explained(line) == line
}

test "a date or a decimal is left alone even if a table lists it" {
  tables = load([("odd.csv", "id,name\n1.5,a\n2027-01-06,b\n12:30,c\n6-Jan,d\n10.0.0.7,e")])
  line = "odd 1.5 odd 2027-01-06 odd 12:30 odd 6-Jan"
  expect explained(line, tables) == line
  expect explained("10.0.0.7", tables).contains("[= odd e]")
}

test "a date in capitals is left alone" {
  line = each("6 OF DECEMBER", "DECEMBER THE 6", "Dec 6 To 12", "3 OF 12")
  expect explained(line) == line
}

test "an ID that only has a month's letters in it is named" {
  id = each("SEP-4417", "MAR-902", "3dec4417", "12-34-56")
  tables = load([("tickets.csv", "id,name\n{id},Crash"), ("users.csv", "id,name\n17,Dana")])
  expect explained("ticket {id}", tables) == "ticket {id} [= Crash]"
  expect explained("user 17 {id}", tables) == "user 17 [= Dana] {id} [= ticket Crash]"
}

// No day, month or year of ours is written like this.
type Serial = Int where 100 <= it < 1500
type OutOfRange = Int where 32 <= it <= 99

test "a listed ID is named if its numbers can't be a date's" (
  serial: Serial,
  pair: [OutOfRange; 2],
  day: Day,
) {
  letters = each("SEP", "dec", "March", "OPS")
  joint = each("-", "", "_")
  for id in [
    "{letters}{joint}{serial}",
    "{serial}{joint}{letters}",
    "{day}{joint}{letters}{joint}{serial}",
    "{letters}{joint}{serial}{serial}{serial}",
    "{day}-{pair[0]}-{pair[1]}",
    "2027-{pair[0]}-{day}",
  ] {
    tables = load([("tickets.csv", "id,name\n{id},Crash\n{day},Hang")])
    expect explained("ticket {day} {id}", tables) == "ticket {day} [= Hang] {id} [= ticket Crash]"
  }
}

test "a date is left alone when it's padded, or has more words in it" {
  line = each(
    "2027 12  6",
    "due Dec 6, 2027",
    "6. 12.2027",
    "Mon, 6",
    "Monday the 6",
    "Dec 6 or 12",
    "6 & 12 December 2027",
    "Dec 6 through 12",
  )
  expect explained(line) == line
}

test "a year is left alone after an ordinal or a zone's offset" {
  line = each("the 12th of 2027", "Wed Dec 06 12:00:00 GMT+01:00 2027", "Date(2027, 0, 6)")
  expect explained(line, load([("jobs.csv", "id\n2027")])) == line
}

test "a date's microseconds, and a year after a time or a comma, are left alone" {
  line = each(
    "created=datetime.datetime(2027, 1, 6, 12, 17, 31, 4417) denied 902 [= TIE]",
    "datetime.datetime(2027, 1, 6, 12, 17, 31, 441700, tzinfo=datetime.timezone.utc)",
    "datetime.datetime(2027, 1, 6, 12, 17, 31), 441700 [= maybe build Hotfix]",
    "due January 6 at 3pm 2027",
    "due 1/6, 2027",
    "build 2027 [= Spring build]",
  )
  expect_notes(line, firm.plus([("builds.csv", "id,name\n2027,Spring build\n441700,Hotfix")]))
}

// No word of the date is named, though a table lists each one, and the word after it still is.
fn expect_only_date(date: Str) {
  ids = Set.of(words.split(date).map(word => word.in_text(date).utf8_lossy()))
  tables =
    load([("jobs.csv", "id\n9999999\n" + ids.keys().filter(id => id[0].is_digit()).join("\n"))])
  expect explained("{date} 9999999", tables) == "{date} 9999999 [= maybe job 9999999]"
}

type Micros = Int where 0 <= it <= 999_999

test "a listed date has any microseconds, whatever follows them" (
  day: Day,
  month: Month,
  micros: Micros,
) {
  for (open, close) in [("datetime(", ")"), ("f( ", ", tzinfo=UTC)"), ("(", ", utc)"), ("[", "]")] {
    expect_only_date("{open}2027, {month}, {day}, 23, 0, 59, {micros}{close}")
  }
}

test "a year belongs to its date however the time before it is written" (day: Day, hour: Month) {
  for clock in ["{hour}", "{hour}:30", "{hour}.30", "{hour}:30:05"] {
    for half in ["pm", "AM", " pm", "p.m.", " a.m."] {
      for date in ["January {day} at", "{day} Jan,", "Wed Jan {day}"] {
        for zone in ["", ",", " EST"] { expect_only_date("{date} {clock}{half}{zone} 2027") }
      }
    }
  }
}

test "a year belongs to the day and month before its comma" (day: Day, month: Month) {
  for mark in ["/", "-"] {
    expect_only_date("{month}{mark}{day}, 2027")
    expect_only_date("{day.zero_pad(2)}{mark}{month.zero_pad(2)}, 2027")
  }
}
