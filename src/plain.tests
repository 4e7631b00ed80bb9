import ./helpers { expect_notes, explained }

fn seen(line: Str) -> Text { Plain(line).text.utf8_lossy() }

expect seen("job 4417 failed\n") == "job 4417 failed\n"
expect seen("\u{1b}[1;31mjob\u{1b}[0m 3\u{1b}[K.14\u{1b}(B") == "job 3.14"
expect seen("\u{1b}]8;;https://ci/902\u{1b}\\job\u{1b}]8;;\u{1b}\\ 7") == "job 7"
expect seen("job \u{1b}]8;;https://ci/902\u{7}7\u{1b}]8;;\u{7}.") == "job 7."
expect seen("cut \u{1b}]0;job 7") == "cut "
expect seen("cut \u{1b}[1;3") == "cut "
expect seen("\u{feff}job\u{a0}“902” → 5\u{ad}6") == "job \"902\" ; 56"
expect seen("1\u{202f}902 3٫14 2027‑01 −5 €9") == "1.902 3.14 2027.01 -5 $9"

expect seen("job\u{ff1a}7 a\u{203f}7") == "job:7 a\u{203f}7"

test "offsets lead back to the line" {
  plain = Plain("é \u{1b}[1m902\u{1b}[0m")
  expect plain.text == "é 902".bytes
  expect plain.offset_in_line(2) == 2 and plain.offset_in_line(6) == 10
}

test "any bytes can be read, and stay in order" (line: List<u8>) {
  plain = Plain(line)
  expect plain.ends.size == plain.text.size
  expect plain.ends.is_sorted() and plain.ends.all(end => 0 < end <= line.size)
}

test "a note goes right after a colored number" {
  expect explained("\u{1b}[1m6\u{1b}[0m") == "\u{1b}[1m6 [= maybe team Payments]\u{1b}[0m"
  expect_notes("\u{1b}[1mteam\u{1b}[0m \u{1b}[6;12m6 [= Payments]\u{1b}[0m")
}

// What a line is made of. Each of these is shown as it is, and no note goes inside one.
table Visible      | text: Str {
  id               | "6"
  longer_id        | "902"
  label            | "team"
  month            | "Dec"
  space            | " "
  point            | "."
  equals           | "="
  accent           | "é"
  thin_space       | "\u{202f}"
  wide_comma       | "，"
  arabic_thousands | "٬"
  dash             | "–"
  quote            | "“"
}

table Hidden     | text: Str {
  color          | "\u{1b}[6;12m"
  erase          | "\u{1b}[K"
  charset        | "\u{1b}(B"
  title          | "\u{1b}]0;team 6\u{7}"
  link           | "\u{1b}]8;;/jobs/4417\u{1b}\\"
  device_control | "\u{1b}P0;6;12q\u{1b}\\"
  application    | "\u{1b}_Ga=T;902\u{1b}\\"
  private        | "\u{1b}^ team 6\u{1b}\\"
  other_string   | "\u{1b}X 902 \u{1b}\\"
  direction_mark | "\u{200e}"
  soft_hyphen    | "\u{ad}"
}

test "what a reader can't see changes no note, and moves none" (pieces: List<(Visible, Hidden?)>) {
  var rest = explained(pieces.map(((visible, _)) => copy visible.text).join(""))
  var line = "", expected = ""
  for (visible, hidden) in pieces {
    after = rest.trim_prefix(visible.text)
    note = if after.starts_with(" [= ") { after[..after.find_or_end(']') + 1] } else { "" }
    line.add("{visible.text}{hidden?.text else ""}")
    expected.add("{visible.text}{note}{hidden?.text else ""}")
    rest = copy after[note.size..]
  }

  expect explained(line) == expected
}

test "a number stays whole with something hidden on either side of its separator" {
  separator = each(".", "\u{202f}", "，", "٬", "\u{ff0f}")
  hidden = each(Hidden.all).text
  line = "6" + each("", hidden) + separator + each("", hidden) + "902"
  expect explained(line) == line
}

test "no note goes inside a picture that's sent to the terminal" {
  line = each("\u{1b}P0;6;12q#6;2;17\u{1b}\\", "\u{1b}_Ga=T;902\u{1b}\\")
  expect explained(line) == line
}
