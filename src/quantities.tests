import ./helpers { expect_notes, explained }

test "a number with a unit or a sign, or on either side of 'of', is left alone" {
  expect_notes(each("took 17 ms on port 902", "part 6 of 12", "paid $17, up 12%"))
}

test "a key isn't the unit of the number before it" { expect_notes("902 [= TIE] rows = 5") }

test "a quantity inside a quoted key is still one" {
  line = each(`{"17 ms": 4}`, `{'17 users' = 4}`)
  expect explained(line) == line
}
