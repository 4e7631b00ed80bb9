// SQL's quoted names, and the lists after IN and NOT IN.
import ./firm { sparse }
import ./helpers { expect_notes, explained, found_ids }
import ./line_parts { Id, Item, Kind }

test "a quoted name is a label, or another field's key, as it is bare" {
  expect_notes(
    each(
      `WHERE "users"."id" = 902 [= LEE] AND job_id = 4417 [= EXPORT]`,
      "WHERE `users`.`id` IN (902 [= LEE], 31 [= PRIYA])",
      "WHERE [dbo].[accounts].[id] = 902 [= ACME]",
      `{"sql":"WHERE \"users\".\"id\" = 902 [= LEE]"}`,
      "WHERE \"orders\".\"id\" = 902 AND `jobs`.`priority` = 17",
    )
  )
}

table Name | text: Str {
  users    | "users"
  account  | "Account"
  orders   | "orders"
  id       | "id"
  owner_id | "owner_id"
  priority | "priority"
  port     | "port"
  alias    | "t1"
  numbered | "2027_logs"
  month    | "jan"
  spaced   | "all users"
}

table Quoting | open: Str | close: Str {
  bare        | ""        | ""
  double      | `"`       | `"`
  escaped     | `\"`      | `\"`
  twice       | `\\\"`    | `\\\"`
  backticks   | "`"       | "`"
  brackets    | "["       | "]"
}

type Parts = List<(Name, Quoting)> where 1 <= it.size <= 3

const leads: List<Text> = ["", "job 4417 WHERE ", "902 (", "account then ", "6 ", `x\nAND `]

const comparisons: List<Text> = [
  " = 902",
  "='17' AND 902",
  " IN (902, 31)",
  " not in ('902') or 17",
  " = NULL OR 902",
  " IN (SELECT 902)",
  " = Some(902)",
]

test "quoting the parts of a name changes no note on its line" (parts: Parts) {
  // Several words are only part of a name in quotes, and beside a dot.
  if parts is [(:spaced, _)] or parts.has((:spaced, :bare)) { return }
  bare = parts.map(((name, _)) => copy name.text).join(".")
  quoted = parts.map(((name, quoting)) => quoting.open + name.text + quoting.close).join(".")
  for lead in leads {
    // With no dot, a word in double quotes is a quoted key, so 6 "users" isn't a count of users.
    if lead == "6 " and parts is [(_, :double | :escaped | :twice)] { continue }
    for comparison in comparisons {
      expect explained(lead + quoted + comparison).replace(quoted, bare)
        == explained(lead + bare + comparison)
    }
  }
}

test "a subscript, or a number in brackets, is no such name" {
  expect_notes(
    each(
      "filter[user]=902 [= LEE]",
      "rows[i].id = 902 [= TIE]",
      "rows[0][size_hint] = 902 [= TIE]",
      "[4417 [= maybe job EXPORT]].[x] = y",
    )
  )
}

test "no part of such a name gets a note of its own" {
  expect_notes(`WHERE "t1"."t2" = 5`, firm.plus([("tags.csv", "id,name\nt1,a\nt2,b\nt1.t2,c")]))
}

test "a label before IN labels each item of its list" {
  expect_notes(
    each(
      "WHERE job_id = 4417 [= nightly-export -> account Acme Corp] AND owner_id IN (902 [= Lee Chen], 31 [= Priya Nair])",
      "where user_id not in ('902 [= Lee Chen]','17 [= Dana Okafor]')",
      "WHERE job_id IN (902, 4418 [= invoice-run -> account Globex])",
      "WHERE job_id IN (4417,4418)",
      "WHERE user_id IN (SELECT owner_id FROM x WHERE team_id = 6 [= Payments])",
    ),
    sparse,
  )
}

// The ID with the note that it has right after its label, if any.
fn noted(kind: Kind, id: Id) -> Text {
  explained("{kind.label} {id.text}", sparse).trim_prefix("{kind.label} ")
}

type Ids = List<Id> where 1 <= it.size <= 6

test "each item after IN is read just as it is right after the label" (kind: Kind, ids: Ids) {
  for subject in ["K", "K id", "t.K_id", `"t"."K_id"`, `\"K_id\"`, "`K_id`", "[K_id]", "Ks"] {
    for operator in ["IN (", "in(", "NOT IN ( ", "Not\tin  ("] {
      for (quote, comma) in [("", ", "), ("", " , "), ("'", ","), (`"`, ", "), (`\'`, ",")] {
        start = "{subject.replace("K", kind.label)} {operator}{quote}"
        joint = quote + comma + quote
        items = ids.map(id => copy id.text).join(joint)
        with_notes = ids.map(id => noted(kind, id)).join(joint)
        expect explained("job 4417 {start}{items}{quote})", sparse)
          .ends_with("] {start}{with_notes}{quote})")
      }
    }
  }
}

test "IN is like any other word unless it's between a key and such a list" {
  line = each(
    "job IN (SELECT 902)",
    "job IN (SELECT 6, 902 FROM x)",
    "job IN (902, 6 + 12)",
    "job IN ('902, 17')",
    "job IN ('902', 'a b')",
    "job IN ((902, 17))",
    "job IN (902, 17",
    "job IN [902, 17]",
    "job IN 902",
    "job, IN (902)",
    "job=IN (902)",
    "GET /jobs IN (902)",
    "NOT IN (902)",
  )
  expect explained(line, sparse) == explained(line.replace("IN", "XX"), sparse).replace("XX", "IN")
}

test "a label with a list of its own settles no number outside it" {
  (_, some(tie)) = explained("saw 902", sparse).cut(' ') else panic("it has a space")
  list = each("(31 [= Priya Nair])", "(NULL, 99)")
  expect_notes(
    "{tie} where {each("user_ids IN", "user id in", "user NOT IN")} {list} and {tie}",
    sparse,
  )
}

test "the list of a key that's no label isn't named, and is no evidence" {
  expect_notes(
    each(
      "WHERE order_id IN (17, 902) AND job_id = 4417 [= EXPORT]",
      "job 4417 [= EXPORT] order_ids: [31, 902]",
      "order_id IN (12) denied 902 [= TIE]",
      "status not in ('902', '17') and shard IN (6, 12)",
      `WHERE "orders"."id" IN (902, 31)`,
      "ports 31, 902",
      "WHERE id IN (902 [= TIE])",
    )
  )
}

type Items = List<Item> where 1 <= it.size <= 4

const keys: List<Text> = [
  "order_id",
  "status",
  "shard",
  "ports",
  "priority",
  "it failed",
  "t.size",
  "job_size",
  "refs",
  "id",
  "IDs",
  "ref",
  "status id",
  `"id"`,
  `"request id"`,
  `'depth'`,
  `\"order_id\"`,
  "`x`.`y`",
  "a[0]",
  "/var/x",
  "user",
  "type=user id",
]

test "an item after IN is left out just when it's left out after =" (items: Items) {
  for key in keys {
    for (operator, quote) in [("IN", ""), ("not in", "'"), ("NOT IN", `"`)] {
      values = items.map(item => quote + item.text + quote)
      own = found_ids("{key} =").size
      expect found_ids("{key} {operator} ({values.join(", ")})")[own..]
        == values.flat_map(value => copy found_ids("{key} = {value}")[own..])
    }
  }
}

test "a signed number in such a list is left alone too" {
  expect_notes("offset IN (-1, j-7f3 [= job reindex])", firm.plus([("tags.csv", "id,name\n-1,a")]))
}
