import ./field_syntax

// Each field as its key and its numbers, as in "sizes(6 12)".
fn fields_of(text: [u8]) -> Text {
  line = words.split(text)
  find(text, line)
    .map(field => {
      numbers = field.numbers.map(index => line[index].in_text(text).utf8_lossy())
      "{field.key.utf8_lossy()}({numbers.join(" ")})"
    })
    .join(" ")
}

test "a field is found however it's written" (syntax: field_syntax.Syntax) {
  expect fields_of("at 5 {syntax.field("size", ["6", "12"])}, 7")
    == if syntax.is_list { "size(6 12)" } else { "size(6)" }
}

test "a quoted key may be any text" {
  expect fields_of(`{"queue depth":6, "load (%)": 7, "it's": 8, "":9}`)
    == "queue depth(6) load (%)(7) it's(8) (9)"
}

test "fields are found inside strings, objects and lists" {
  expect fields_of(`{"log":"{\"a\":6} b=7","c":{"d":8}}`) == "log() a(6) b(7) c() d(8)"
  expect fields_of("a=[b=6, 7]") == "a(6 7) b(6)"
}

test "other signs make no field" {
  sign = each(":", "==", "!=", ">=", "<=", "+=", ":=", "")
  expect fields_of("size {sign} 6") == ""
  expect fields_of(each("=6", "size=", "users': 6", `"size': 6`)) == ""
}

expect fields_of(`{"msg":": 7 failed"}`) == "msg()"

test "a value that isn't just one number has no numbers" {
  value = each("j-7", "6.5", "#6", ">6", "(6)", `"6 failed"`, `"6`, `"6'`, `"[6]"`, `{6}`)
  expect fields_of("a={value}") == "a()"
}

expect fields_of("a=-1 b=6, 7") == "a(-1) b(6)"

test "a flat list's numbers are those that are bare or alone in quotes" {
  list = each(
    "[6,\t7]",
    "[ 6 7 ]",
    `[null, 6, 1.5, "x", '7']`,
    `[6, "8 failed", "x[8]", "it's", "C:\\", "say \"8\"", 7]`,
  )
  expect fields_of("a={list} 9") == "a(6 7)"
}

test "a list that's nested or never closed has no numbers" {
  expect fields_of("a=" + each("[6, [7]]", `[6, {7}]`, "[(6, 7)]", "[6, 7", `[6, "7]`)) == "a()"
}

test "any punctuation can be read" (picks: List<u8>) {
  alphabet = `a6 =:,[]"'\`
  text = picks.map(pick => alphabet[Int(pick) % alphabet.size])
  line = words.split(text)
  for field in find(text, line) {
    expect field.key_words.all(index => line[index].end < field.value_start)
    expect field.numbers.all(index => line[index].start >= field.value_start)
  }
}
