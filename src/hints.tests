import ./field_syntax { Syntax }
import ./helpers { expect_notes, read_as }
import ./line_parts { Bystander, expect_no_effect }

test "a label nearby settles a number, from either side" {
  expect read_as(each("the account that failed was 902", "902 (acme's account)")) == ["Acme Corp"]
  expect read_as(each("type=user ref=902", "account deleted by owner of 902")) == ["Lee Chen"]
}

test "labels that are equally near, or too far, leave both readings" {
  expect read_as(each("account of 902 as user", "the account that we just lost 902"))
    == ["Acme Corp|Lee Chen"]
}

test "the note shows what a nearby label settled, or else both readings" {
  expect_notes(
    each(
      "the account that failed was 902 [= account ACME]",
      "account of 902 [= TIE] as user",
      "the account that we just lost 902 [= TIE]",
      "job 4417 [= nightly-export -> account Acme Corp] failed for 902 [= account ACME], paging owner",
    )
  )
}

test "a label that's about something else is no hint" {
  text = each(
    "user 5 saw 902",
    "user id 5 saw 902",
    "user=bob saw 902",
    "/users saw 902",
    "5 users, 902",
    "job=5 users, 902",
  )
  expect read_as(text).last() == "Acme Corp|Lee Chen"
}

test "a link outweighs a label that's only nearby" {
  expect read_as("job 4417 failed for 902, paging owner") == ["nightly-export", "Acme Corp"]
}

test "another field's number doesn't use up the label after it" {
  expect read_as("workers=12 users denied 902") == ["Lee Chen"]
  expect read_as("12 users denied 902") == ["Acme Corp|Lee Chen"]
}

test "a key that has a value of its own doesn't settle a number beside it" {
  start = each(`{"user":"bob","msg":"denied `, "user = bob denied ", `user="" id=`)
  expect_notes("{start}902 [= TIE]")
}

test "a key still speaks for the numbers inside its own object" {
  start = `{"user":{"name":"x","ref":`
  expect_notes("{start}902 [= user LEE]")
  expect_notes(start.replace("ref", "id") + "902 [= LEE]")
}

test "a label that has a value of its own matters no more than any other key" (
  before: List<Bystander>,
  syntax: Syntax,
  after: List<Bystander>,
) {
  key = each("user", "accounts", "team_id", "rows")
  value = each("bob", if syntax.quotes_values { "" } else { "null" })
  expect_no_effect(before, syntax.field(key, [value]), syntax.field("color", [value]), after)
}
