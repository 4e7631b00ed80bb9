import ./helpers { expect_notes, load, read_as }

test "a link to another ID on the line settles a number" {
  expect read_as("job 4417 failed for 902") == ["nightly-export", "Acme Corp"]
  expect read_as("902 lost 4417") == ["Acme Corp", "nightly-export"]
  expect read_as("4417 woke 17") == ["nightly-export", "Dana Okafor"]
  expect read_as("902 joined team 12") == ["Lee Chen", "Platform"]
}

test "an ID that isn't linked settles nothing" {
  expect read_as("job 4418 failed for 902") == ["invoice-run", "Acme Corp|Lee Chen"]
}

test "links that fit two readings equally leave both" {
  expect read_as("902 to 17") == ["Acme Corp|Lee Chen", "Initech|Dana Okafor"]
  expect read_as("account 902 to 17") == ["Acme Corp", "Dana Okafor"]
}

test "the reading that more IDs point to wins, and repeats don't count" {
  expect read_as("902 with job 4417, team 6, team 12")[0] == "Acme Corp"
  expect read_as("902 with job 4417, team 12, team 12")[0] == "Acme Corp|Lee Chen"
}

test "a number that's labelled elsewhere on the line is taken the same way" {
  expect read_as("owner 902 left, so 902 is closed") == ["Lee Chen", "Lee Chen"]
  expect_notes("owner 902 [= LEE] left, so 902 [= user LEE] is closed")
  expect read_as("902 is 902") == ["Acme Corp|Lee Chen", "Acme Corp|Lee Chen"]
}

test "a label outweighs any link" {
  expect read_as("job 4417 failed for owner 902") == ["nightly-export", "Lee Chen"]
}

test "a number doesn't vouch for itself" {
  tables =
    load([("as.csv", "id,name,b_id\n1,a,1"), ("b.csv", "id,name\n1,b"), ("c.csv", "id,name\n1,c")])
  expect read_as("1", tables) == ["a|b|c"]
}
