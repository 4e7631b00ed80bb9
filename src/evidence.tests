import ./sample

// The names that each ID is read as, with "|" between equals.
fn read_by(tables: Tables, text: Str) -> List<Text> {
  weigh(tables, mentions.find(tables, text))
    .map(finding => finding.readings.map(reading => copy tables.name(reading.row)).join("|"))
}

fn read_as(text: Str) -> List<Text> { read_by(sample.load(), text) }

test "a link to another ID on the line settles a number" {
  expect read_as("job 4417 failed for 902") == ["export", "Acme"]
  expect read_as("902 lost 4417") == ["Acme", "export"]
  expect read_as("4417 woke 17") == ["export", "Dana"]
  expect read_as("902 joined team 12") == ["Lee", "Platform"]
}

test "an ID that isn't linked settles nothing" {
  expect read_as("job 4418 failed for 902") == ["invoice", "Acme|Lee"]
}

test "links that fit two readings equally leave both" {
  expect read_as("902 to 17") == ["Acme|Lee", "Initech|Dana"]
  expect read_as("account 902 to 17") == ["Acme", "Dana"]
}

test "the reading that more IDs point to wins, and repeats don't count" {
  expect read_as("902 with job 4417, team 6, team 12")[0] == "Acme"
  expect read_as("902 with job 4417, team 12, team 12")[0] == "Acme|Lee"
}

test "a number that's labelled elsewhere on the line is taken the same way" {
  expect read_as("owner 902 left, so 902 is closed") == ["Lee", "Lee"]
  expect read_as("902 is 902") == ["Acme|Lee", "Acme|Lee"]
}

test "a label outweighs any link" {
  expect read_as("job 4417 failed for owner 902") == ["export", "Lee"]
}

test "a number doesn't vouch for itself" {
  tables = sample.load([
    ("as.csv", "id,name,b_id\n1,a,1"),
    ("b.csv", "id,name\n1,b"),
    ("c.csv", "id,name\n1,c"),
  ])
  expect read_by(tables, "1") == ["a|b|c"]
}

test "a label nearby settles a number, from either side" {
  expect read_as(each("the account that failed was 902", "902 (acme's account)")) == ["Acme"]
  expect read_as(each("type=user ref=902", "account deleted by owner of 902")) == ["Lee"]
}

test "labels that are equally near, or too far, leave both readings" {
  expect read_as(each("account of 902 as user", "the account that we just lost 902"))
    == ["Acme|Lee"]
}

test "a label that's about something else is no hint" {
  text = each(
    "user 5 saw 902",
    "user id 5 saw 902",
    "user=bob saw 902",
    "/users saw 902",
    "5 users, 902",
    "job=5 users, 902",
  )
  expect read_as(text).last() == "Acme|Lee"
}

test "a link outweighs a label that's only nearby" {
  expect read_as("job 4417 failed for 902, paging owner") == ["export", "Acme"]
}

test "another field's number doesn't use up the label after it" {
  expect read_as("workers=12 users denied 902") == ["Lee"]
  expect read_as("12 users denied 902") == ["Acme|Lee"]
}
