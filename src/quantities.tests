import ./helpers { expect_notes, explained }

test "a key isn't the unit of the number before it" { expect_notes("902 [= TIE] rows = 5") }

test "a quantity inside a quoted key is still one" {
  line = each(`{"17 ms": 4}`, `{'17 users' = 4}`)
  expect explained(line) == line
}
