import ./helpers { load, read_as }

test "a link to another ID on the line settles a number" {
  expect read_as("job 4417 failed for 902") == ["nightly-export", "Acme Corp"]
  expect read_as("902 lost 4417") == ["Acme Corp", "nightly-export"]
  expect read_as("4417 woke 17") == ["nightly-export", "Dana Okafor"]
  expect read_as("902 joined team 12") == ["Lee Chen", "Platform"]
}

test "an ID that isn't linked settles nothing" {
  expect read_as("job 4418 failed for 902") == ["invoice-run", "Acme Corp|Lee Chen"]
}

test "links that fit two readings equally leave both" {
  expect read_as("902 to 17") == ["Acme Corp|Lee Chen", "Initech|Dana Okafor"]
  expect read_as("account 902 to 17") == ["Acme Corp", "Dana Okafor"]
}

test "the reading that more IDs point to wins, and repeats don't count" {
  expect read_as("902 with job 4417, team 6, team 12")[0] == "Acme Corp"
  expect read_as("902 with job 4417, team 12, team 12")[0] == "Acme Corp|Lee Chen"
}

test "a number that's labelled elsewhere on the line is taken the same way" {
  expect read_as("owner 902 left, so 902 is closed") == ["Lee Chen", "Lee Chen"]
  expect read_as("902 is 902") == ["Acme Corp|Lee Chen", "Acme Corp|Lee Chen"]
}

test "a label outweighs any link" {
  expect read_as("job 4417 failed for owner 902") == ["nightly-export", "Lee Chen"]
}

test "a number doesn't vouch for itself" {
  tables =
    load([("as.csv", "id,name,b_id\n1,a,1"), ("b.csv", "id,name\n1,b"), ("c.csv", "id,name\n1,c")])
  expect read_as("1", tables) == ["a|b|c"]
}

test "a label nearby settles a number, from either side" {
  expect read_as(each("the account that failed was 902", "902 (acme's account)")) == ["Acme Corp"]
  expect read_as(each("type=user ref=902", "account deleted by owner of 902")) == ["Lee Chen"]
}

test "labels that are equally near, or too far, leave both readings" {
  expect read_as(each("account of 902 as user", "the account that we just lost 902"))
    == ["Acme Corp|Lee Chen"]
}

test "a label that's about something else is no hint" {
  text = each(
    "user 5 saw 902",
    "user id 5 saw 902",
    "user=bob saw 902",
    "/users saw 902",
    "5 users, 902",
    "job=5 users, 902",
  )
  expect read_as(text).last() == "Acme Corp|Lee Chen"
}

test "a link outweighs a label that's only nearby" {
  expect read_as("job 4417 failed for 902, paging owner") == ["nightly-export", "Acme Corp"]
}

test "another field's number doesn't use up the label after it" {
  expect read_as("workers=12 users denied 902") == ["Lee Chen"]
  expect read_as("12 users denied 902") == ["Acme Corp|Lee Chen"]
}
