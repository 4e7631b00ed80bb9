fn seen(line: Str) -> Text { Plain(line).text.utf8_lossy() }

expect seen("job 4417 failed\n") == "job 4417 failed\n"
expect seen("\u{1b}[1;31mjob\u{1b}[0m 3\u{1b}[K.14\u{1b}(B") == "job 3.14"
expect seen("\u{1b}]8;;https://ci/902\u{1b}\\job\u{1b}]8;;\u{1b}\\ 7") == "job 7"
expect seen("job \u{1b}]8;;https://ci/902\u{7}7\u{1b}]8;;\u{7}.") == "job 7."
expect seen("cut \u{1b}]0;job 7") == "cut "
expect seen("cut \u{1b}[1;3") == "cut "
expect seen("\u{feff}job\u{a0}“902” → 5\u{ad}6") == "job \"902\" ; 56"
expect seen("1\u{202f}902 3٫14 2027‑01 −5 €9") == "1.902 3.14 2027.01 -5 $9"

expect seen("job\u{ff1a}7 a\u{203f}7") == "job:7 a\u{203f}7"

test "offsets lead back to the line" {
  plain = Plain("é \u{1b}[1m902\u{1b}[0m")
  expect plain.text == "é 902".bytes
  expect plain.offset_in_line(2) == 2 and plain.offset_in_line(6) == 10
}

test "any bytes can be read, and stay in order" (line: List<u8>) {
  plain = Plain(line)
  expect plain.ends.size == plain.text.size
  expect plain.ends.is_sorted() and plain.ends.all(end => 0 < end <= line.size)
}
