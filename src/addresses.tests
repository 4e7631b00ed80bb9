import ./helpers { expect_notes, explained }

test "a process, a place in a file, a folder and a port are left alone" {
  expect_notes("sshd[902] main.py:17 /var/902/x [::1]:902")
}

test "an IPv6 address and its port are left alone" {
  line = each("Accepted from ::17 port 22", "connect [::1]:902 refused", "user ::17", "user 17::a")
  expect explained(line) == line
}

test "a label may still be joined to its ID by two colons" {
  expect explained("team::6::cart") == "team::6 [= Payments]::cart"
  expect explained("team 6::failed") == "team 6 [= Payments]::failed"
}

table Group | text: Str {
  team      | "6"
  account   | "902"
  hex       | "db8"
  letters   | "face"
}

type Groups = List<Group> where it.size <= 3

test "no group of an address is named, wherever its zeros are left out" (
  head: Groups,
  tail: Groups,
) {
  address = [head, tail].map(groups => groups.map(group => copy group.text).join(":")).join("::")
  (open, close) = each(("", ""), ("", "/64"), ("", "%eth0"), ("[", "]"), ("[", "]:902"))
  line = each("", "from ", "team ", "account=", "teams 99, ") + open + address + close
  expect explained(line) == line
}
