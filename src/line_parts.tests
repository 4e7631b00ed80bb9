// The pieces that tests make their generated lines of.
import ./helpers { explained }

// What may stand where an ID does.
pub table Id | text: Str {
  team       | "6"
  user       | "17"
  several    | "902"
  job        | "4417"
  unknown    | "99"
  letters    | "ops"
  mixed      | "j-7f3"
  compact    | "20270106"
  date       | "2027-12-06"
  decimal    | "6.12"
  null       | "NULL"
}

// The labels of the firm's tables, and of its service accounts.
pub table Kind | label: Str {
  job          | "job"
  account      | "account"
  owner        | "owner"
  team         | "team"
  service      | "service account"
}

// Each of these is in one of the firm's tables.
pub table Number | text: Str {
  payments       | "6"
  platform       | "12"
  user           | "17"
  several        | "902"
  job            | "4417"
}

// What may stand around a field or a list. Some of these join a number beside them to a quantity, a
// date or a list.
pub table Neighbor | text: Str    | may_join: Bool {
  payments         | " 6 "        | false
  platform         | " 12 "       | false
  dana             | " 17 "       | false
  several          | " 902 "      | false
  export           | " 4417 "     | false
  user             | " user "     | false
  users            | " users "    | false
  account          | " account "  | false
  accounts         | " accounts " | false
  job              | " job "      | false
  word             | " denied "   | false
  semicolon        | "; "         | false
  spaced_semicolon | " ; "        | false
  unit             | " ms "       | true
  month            | " Dec "      | true
  year             | " 2027 "     | true
  comma            | ", "         | true
}

pub type Neighbors = List<Neighbor> where it.size <= 5
pub type Bystander = Neighbor where not it.may_join

pub fn prose(neighbors: [Neighbor]) -> Text {
  neighbors.map(neighbor => copy neighbor.text).join("").replace("  ", " ")
}

// The field has no note, and the rest of the line is read as it is beside the stand-in.
pub fn expect_no_effect(before: [Bystander], field: Str, stand_in: Str, after: [Bystander]) {
  (start, end) = (prose(before), prose(after))
  expect explained("{start.trim()} {field} {end.trim()}")
    == explained("{start.trim()} {stand_in} {end.trim()}").replace(stand_in, field)
}

// What a list of some other thing's IDs may hold.
pub table Item | text: Str {
  team         | "12"
  several      | "902"
  mixed        | "j-7f3"
  null         | "NULL"
}
