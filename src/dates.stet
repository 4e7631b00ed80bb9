// Finds the words that belong to a date, even one that's spread over several words.
import ./numbers { digits, is_number }
import ./words { Word, gap_before, is_one_of }

// A date like 20270106, or the 12 in "12 may", is read as an ID if it has a label.
pub type Verdict = not_date | date_unless_labelled | date

const letters = ascii_set_where(c => c is 'a'..='z' | 'A'..='Z')
const separators = ascii_set(" ./-'")

const months: List<Text> = [
  "january", "february", "march", "april", "may", "june", "july", "august", "september", "october",
  "november", "december",
]

const weekdays: List<Text> = [
  "monday", "tuesday", "wednesday", "thursday", "friday", "saturday", "sunday",
]

const day_halves: List<Text> = ["am", "pm", "a.m", "p.m"]

// What a word could be in a date. A number of one or two digits is `short`.
type Piece =
  | short(Int)
  | year
  | month
  | weekday
  | day_phrase  // 6th or 6-8
  | connector   // the "of" in 6th of January
  | numeric     // 10:00:00, 01/06 or +0100
  | clock       // 3pm, 3:30p.m or noon
  | compact     // 20270106
  | whole_date
  | other

pub fn verdicts(text: [u8], line: [Word]) -> List<Verdict> {
  claim result.size == line.size

  pieces = line.map(word => piece_of(word.in_text(text)))
  var found = List.filled(line.size, Verdict.not_date)
  for index, piece in pieces {
    match piece {
      :month => mark_around_month(text, line, pieces, index, edit found)
      :whole_date => mark(edit found, index, :date)
      :compact => mark(edit found, index, :date_unless_labelled)
      :short(_) | :year => {
        if is_spaced_date(text, line, pieces, index) {
          for member in index..index + 3 { mark(edit found, member, :date) }
        } else if follows_date_word(text, line, pieces, index)
            or completes_date(text, line, pieces, index) {
          mark(edit found, index, :date_unless_labelled)
        }

        for member in index..index + listed_date_size(text, line, pieces, index) {
          mark(edit found, member, :date_unless_labelled)
        }

        if year_after_day(text, line, pieces, index) is some(year) {
          for member in [index, year] { mark(edit found, member, :date_unless_labelled) }
        }
      }
      :numeric | :day_phrase if has_year_after_comma(text, line, pieces, index) => {
        for member in [index, index + 1] { mark(edit found, member, :date_unless_labelled) }
      }
      else => {}
    }
  }

  found
}

fn mark(edit found: [Verdict], index: Int, verdict: Verdict) {
  if found[index] is not :date { found[index] = verdict }
}

// True for the last number of "in 2027", "01/06 2027", "1/6 3pm 2027", "Wed 6" and "Wed, the 6".
fn follows_date_word(text: [u8], line: [Word], pieces: [Piece], index: Int) -> Bool {
  if index == 0 { return false }
  match (pieces[index - 1], gap_before(text, line, index).utf8(), pieces[index]) {
    (:numeric | :day_phrase, some(" "), :year) | (:weekday, some(" " | ", "), :short(_)) => true
    (:clock, some(" "), :year) => {
      pieces[..index - 1] is [.., :numeric | :day_phrase] | [.., :numeric | :day_phrase, :connector]
    }
    (:connector, some(" "), :short(_)) => {
      pieces[..index - 1] is [.., :weekday] and is_one_of(line[index - 1].in_text(text), ["the"])
    }
    (_, some(" "), :year) => introduces_year(line[index - 1].in_text(text))
    else => false
  }
}

// True for the 1/6 of "1/6, 2027".
fn has_year_after_comma(text: [u8], line: [Word], pieces: [Piece], index: Int) -> Bool {
  if pieces.get(index + 1) is not some(:year) { return false }
  gap = gap_before(text, line, index + 1)
  word = line[index].in_text(text)
  gap.trim_chars(" ") is [','] and ["/", "-"].any(mark => starts_with_date(concat([
    word,
    mark,
    line[index + 1].in_text(text),
  ])))
}

// True if only padding parts this number from the rest of a date, as in "2027-01- 6".
fn completes_date(text: [u8], line: [Word], pieces: [Piece], index: Int) -> Bool {
  [index - 1, index + 1].any(other => {
    if pieces.get(other) is not some(:numeric | :day_phrase) { return false }
    second = max(index, other)
    gap = gap_before(text, line, second)
    is_date_gap(gap) and gap.trim().size == 1 and starts_with_date(concat([
      line[second - 1].in_text(text),
      gap.trim(),
      line[second].in_text(text),
    ]))
  })
}

// A day, a few words and a year are how most languages write a date, as in "6 de enero de 2027".
fn year_after_day(text: [u8], line: [Word], pieces: [Piece], day: Int) -> Int? {
  if pieces[day] is not :short(1..=31) { return none }
  for index in day + 1..min(day + 5, line.size) {
    if not is_date_gap(gap_before(text, line, index)) { break }
    if pieces[index] is :year and index > day + 1 { return index }
    if pieces[index] is not :other | :clock | :weekday { break }
  }

  none
}

fn is_date_gap(gap: [u8]) -> Bool { gap.all(byte => separators.has(byte) or byte == ',') }

fn introduces_year(word: [u8]) -> Bool {
  is_one_of(word, ["in", "of", "since", "until", "q1", "q2", "q3", "q4", "fy"])
}

fn mark_around_month(text: [u8], line: [Word], pieces: [Piece], month: Int, edit found: [Verdict]) {
  var members = List<Int>(), loose_members = List<Int>()
  for step in [-1, 1] {
    var index = month + step, is_past_time = false, is_loose = false
    while 0 <= index < line.size {
      gap = gap_before(text, line, max(index, index - step))
      is_and = gap == " & ".bytes
      if not is_and and not is_date_gap(gap) { break }
      word = line[index].in_text(text)

      // The 12 of "job 12, Jan 6" and of "job 12 and Jan" needn't be a day.
      if step < 0 and (is_and or gap.has(',') or is_loose_connector(word)) { is_loose = true }

      // Only a year can still come after the time and its zone, as in Jan 6 10:00:00 UTC 2027.
      match pieces[index] {
        :short(_) | :day_phrase | :connector if is_past_time => break
        :year | :short(_) | :day_phrase => {
          if is_loose { loose_members.push(index) } else { members.push(index) }
        }
        :connector => {}
        :numeric if step > 0 => is_past_time = true
        :clock if step > 0 => {
          members.push(index)
          is_past_time = true
        }
        :other if is_past_time and is_time_zone(word) => {}
        else => break
      }

      index += step
    }
  }

  may_be_verb =
    line[month].in_text(text) == "may".bytes and not members.any(index => pieces[index] is :year)
  for index in members + [month] {
    mark(edit found, index, if may_be_verb { :date_unless_labelled } else { :date })
  }

  for index in loose_members { mark(edit found, index, :date_unless_labelled) }
}

fn is_loose_connector(word: [u8]) -> Bool {
  is_one_of(word, ["and", "or", "at", "until", "till", "through", "thru"])
}

fn is_time_zone(word: [u8]) -> Bool {
  is_one_of(word, day_halves)
    or is_one_of(word[..word.skip(0, letters)], ["utc", "gmt"])
    or (word.size <= 5 and word.all(byte => byte is 'A'..='Z'))
}

// True if a date such as "2027 01 06" or "6. 1. 27" starts at this word.
fn is_spaced_date(text: [u8], line: [Word], pieces: [Piece], first: Int) -> Bool {
  if first + 3 > line.size { return false }
  gap = gap_before(text, line, first + 1).trim_chars(" ")
  next_gap = gap_before(text, line, first + 2).trim_chars(" ")
  if gap != next_gap or not gap.all(byte => separators.has(byte)) { return false }

  match (pieces[first], pieces[first + 1], pieces[first + 2]) {
    (:year, :short(a), :short(b)) | (:short(a), :short(b), :year) => is_day_and_month(a, b)
    (:short(a), :short(b), :short(_)) => not gap.is_empty() and is_day_and_month(a, b)
    else => false
  }
}

// How many words the date that starts here has, if it's written as in [2027, 1, 6], or with an
// hour, a minute and a second after that. Otherwise this is 0. Some languages count months from 0.
fn listed_date_size(text: [u8], line: [Word], pieces: [Piece], first: Size) -> Int {
  if pieces[first..] is not [:year, :short(0..=12), :short(1..=31), ..] { return 0 }
  var size = 1
  for index in first + 1..min(first + 6, line.size) {
    if pieces[index] is not :short(0..=59) or gap_before(text, line, index) != ", ".bytes { break }
    size += 1
  }

  if size == 6 and has_microseconds(text, line, first) { return 7 }
  if size >= 3 { size } else { 0 }
}

// True for datetime(2027, 1, 6, 12, 17, 31, 4417). With no bracket, the date needn't go on so far.
fn has_microseconds(text: [u8], line: [Word], first: Size) -> Bool {
  seventh = (line.get(first + 6) else return false).in_text(text)
  gap_before(text, line, first).trim_end() is [.., '(' | '[']
    and gap_before(text, line, first + 6) == ", ".bytes
    and seventh.size <= 6
    and is_number(seventh)
}

fn is_day_and_month(a: Int, b: Int) -> Bool { 1 <= min(a, b) <= 12 and max(a, b) <= 31 }

fn is_year(number: Int) -> Bool { 1500 <= number < 2200 }

fn piece_of(word: [u8]) -> Piece {
  if is_number(word) { return piece_of_number(word) }
  if starts_with_date(word) { return :whole_date }
  letters_start = word.find_in(letters) else {
    is_range = word.size <= 5 and word.has('-') and word[0] != '-'
    return if is_range { :day_phrase } else { :numeric }
  }

  if word[0].is_digit() and is_one_of(word[letters_start..], day_halves) { return :clock }
  letters_end = word.skip(letters_start, letters)
  name = word[letters_start..letters_end]
  if word[letters_end..].find_in(letters) is not none { return :other }
  if months.any(month => abbreviates(name, month)) {
    before = word[..letters_start].split_where(byte => not digits.has(byte))
    after = word[letters_end..].split_where(byte => not digits.has(byte))
    nearest = [before.last_where(run => run.size > 0), after.first_where(run => run.size > 0)]
    return if nearest.all(run => may_go_with_month(run else [])) { :month } else { :other }
  }

  if letters_start > 0 {
    is_ordinal = word.size <= 4 and is_one_of(word[letters_start..], ["st", "nd", "rd", "th"])
    return if is_ordinal { :day_phrase } else { :other }
  }

  if is_one_of(word, ["noon", "midnight"]) { return :clock }
  if weekdays.any(day => abbreviates(word, day)) { return :weekday }
  if is_one_of(word, ["of", "the", "to"]) or is_loose_connector(word) { :connector } else { :other }
}

// True for the numbers of 6Jan, Jan-2027 and Jan062027, but not for that of SEP-4417.
fn may_go_with_month(number: [u8]) -> Bool {
  number.size <= 2 or (number.size <= 6 and is_year(value_of(number.last_items(4))))
}

fn value_of(number: [u8]) -> Int { number.parse_digits(10) else panic("it's a few digits") }

// Most words are tried against every month and weekday, and the first letter rules out nearly all.
fn abbreviates(word: [u8], name: Str) -> Bool {
  word.size >= 3 and word[0].lower_ascii() == name[0] and name.bytes.starts_with_no_case_ascii(word)
}

fn piece_of_number(word: [u8]) -> Piece {
  // Digits that don't fit in an Int aren't a date.
  number = word.parse_digits(10) else return :other
  if word.size <= 2 { return :short(number) }
  if word.size == 4 and is_year(number) { return :year }
  is_compact = word.size == 8
    and is_year(number / 10000)
    and 1 <= number / 100 % 100 <= 12
    and 1 <= number % 100 <= 31
  if is_compact { :compact } else { :other }
}

// True for 2027-01-06T10:00Z and 6.1.27, but not for 12-34-56 or the address 10.1.10.7.
fn starts_with_date(word: [u8]) -> Bool {
  first_end = word.skip(0, digits)
  separator = word.get(first_end) else return false
  if separator is not '-' | '/' | '.' { return false }
  second_end = word.skip(first_end + 1, digits)
  if word.get(second_end) != separator { return false }
  third_end = word.skip(second_end + 1, digits)
  if word.get(third_end) == separator { return false }
  (first, second, third) =
    (word[..first_end], word[first_end + 1..second_end], word[second_end + 1..third_end])
  match (first.size, second.size, third.size) {
    (4, 1..=2, 1..=2) => may_be_day_and_month(second, third)
    (1..=2, 1..=2, 4) => may_be_day_and_month(first, second)
    (1..=2, 1..=2, 2) => may_be_day_and_month(first, second) or may_be_day_and_month(second, third)
    else => false
  }
}

// Either may be 0, as in 0000-00-00.
fn may_be_day_and_month(a: [u8], b: [u8]) -> Bool {
  is_day_and_month(max(value_of(a), 1), max(value_of(b), 1))
}
