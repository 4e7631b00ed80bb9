// The Some( and ) that debug output puts around an optional value.
import ./firm { sparse }
import ./helpers { expect_notes, explained }
import ./line_parts { Id, Neighbors, prose }

test "a label or a key reaches into Some" {
  expect_notes(
    each(
      `Event { job_id: 4417 [= nightly-export -> account Acme Corp], user_id: Some(902 [= Lee Chen]) }`,
      "job_id: Some(902)",
      "workers=Some(6) users=Some(17)",
    ),
    sparse,
  )
}

// V is right after a label, or is a field's value.
const value_places: List<Text> = [
  "user_id: V",
  "job V",
  "/teams/V/x",
  "service_account=V",
  "users: V",
  "users=V",
  "workers = V",
  `"workers":"V"`,
  `\"users\":V`,
  "ref=V",
  `"id": V`,
  `User { id: V }`,
  "port: V",
  "order_id: V",
  `x\nuser V`,
  "a=V user=V",
]

test "after a label or as a field's value, Some changes no note on the line" (
  before: Neighbors,
  id: Id,
  after: Neighbors,
) {
  for place in value_places {
    for (open, close) in [("Some(", ")"), ("Some(Some(", "))")] {
      for quote in ["", "'", `\'`] {
        value = quote + id.text + quote
        line = prose(before) + place + prose(after)
        wrapped = line.replace("V", open + value + close)
        expect explained(wrapped, sparse).replace(open, "").replace(close, "")
          == explained(line.replace("V", value), sparse)
        expect not explained(wrapped, sparse).contains(") [= ")
      }
    }
  }
}

test "anywhere else, Some is like any other word" {
  line = each(
    "saw Some(902)",
    "workers: Some(6)",
    "job, Some(902)",
    "job Some 902",
    "job Some(902",
    "job Some(902, 17)",
    "job AndSome(902)",
  )
  expect explained(line, sparse)
    == explained(line.replace("Some", "Many"), sparse).replace("Many", "Some")
}

test "what's in Some doesn't run into the word after it" {
  expect_notes("user Some(17 [= Dana Okafor])job Some(902)x", sparse)
  expect_notes("workers=Some('902')99", sparse)
}
