// The forms in which SQL, JSON and debug output print their IDs.
import ./field_syntax
import ./firm { sparse }
import ./helpers { expect_notes, explained }
import ./line_parts { Id, Kind, Neighbors, prose }

test "a label before IN labels each item of its list" {
  expect_notes(
    each(
      "WHERE job_id = 4417 [= nightly-export -> account Acme Corp] AND owner_id IN (902 [= Lee Chen], 31 [= Priya Nair])",
      "where user_id not in ('902 [= Lee Chen]','17 [= Dana Okafor]')",
      "WHERE job_id IN (902, 4418 [= invoice-run -> account Globex])",
      "WHERE job_id IN (4417,4418)",
      "WHERE user_id IN (SELECT owner_id FROM x WHERE team_id = 6 [= Payments])",
    ),
    sparse,
  )
}

// The ID with the note that it has right after its label, if any.
fn noted(kind: Kind, id: Id) -> Text {
  explained("{kind.label} {id.text}", sparse).trim_prefix("{kind.label} ")
}

type Ids = List<Id> where 1 <= it.size <= 6

test "each item after IN is read just as it is right after the label" (kind: Kind, ids: Ids) {
  for subject in ["K", "K id", "t.K_id", `"t"."K_id"`, `\"K_id\"`, "`K_id`", "[K_id]", "Ks"] {
    for operator in ["IN (", "in(", "NOT IN ( ", "Not\tin  ("] {
      for (quote, comma) in [("", ", "), ("", " , "), ("'", ","), (`"`, ", "), (`\'`, ",")] {
        start = "{subject.replace("K", kind.label)} {operator}{quote}"
        joint = quote + comma + quote
        items = ids.map(id => copy id.text).join(joint)
        with_notes = ids.map(id => noted(kind, id)).join(joint)
        expect explained("job 4417 {start}{items}{quote})", sparse)
          .ends_with("] {start}{with_notes}{quote})")
      }
    }
  }
}

test "IN is like any other word unless it's between a key and such a list" {
  line = each(
    "job IN (SELECT 902)",
    "job IN (SELECT 6, 902 FROM x)",
    "job IN (902, 6 + 12)",
    "job IN ('902, 17')",
    "job IN ('902', 'a b')",
    "job IN ((902, 17))",
    "job IN (902, 17",
    "job IN [902, 17]",
    "job IN 902",
    "job, IN (902)",
    "job=IN (902)",
    "GET /jobs IN (902)",
    "NOT IN (902)",
  )
  expect explained(line, sparse) == explained(line.replace("IN", "XX"), sparse).replace("XX", "IN")
}

test "a label with a list of its own settles no number outside it" {
  (_, some(tie)) = explained("saw 902", sparse).cut(' ') else panic("it has a space")
  list = each("(31 [= Priya Nair])", "(NULL, 99)")
  expect_notes(
    "{tie} where {each("user_ids IN", "user id in", "user NOT IN")} {list} and {tie}",
    sparse,
  )
}

test "a label counts after a written newline, return or tab" {
  expect_notes(
    each(
      `{"msg":"job 4417 [= nightly-export -> account Acme Corp] failed\nuser 902 [= Lee Chen] told"}`,
      `{"msg":"failed\r\njob 902"}`,
      `{"msg":"failed\tuser=902 [= Lee Chen]"}`,
      `C:\teams\6 [= Payments]`,
    ),
    sparse,
  )
}

// What a label can do. K is the label, and N is the ID.
const label_uses: List<Text> = [
  "K N",
  "K #N",
  "K=N",
  "K: N",
  "K id N",
  "K_id = N",
  "KId: N",
  "parent_K_id: N",
  "t.K_id = N",
  `K=\"N\"`,
  "Ks/N",
  "Ks N, N and N",
  "Ks=N denied 902",
  "Ks=[null, N]",
  "K_id in (N, N)",
  "K that failed was N",
  "K=bob denied N",
  "K 31 denied N",
  `K\nsaw N`,
]

test "a table's label does after a written escape all that it does after a space" (id: Id) {
  for escape in [`\n`, `\r`, `\t`, `\r\n`, `\n\t`, `\\n`] {
    for kind in Kind.all {
      for label in [copy kind.label, kind.label.upper_ascii()] {
        for pattern in label_uses {
          rest = pattern.replace("N", id.text).replace("K", label)
          expect explained("job 4417 failed{escape}{rest}", sparse)
            == explained("job 4417 failed{escape} {rest}", sparse)
              .replace("failed{escape} ", "failed{escape}")
        }
      }
    }
  }
}

test "it does so whatever comes before the escape" {
  before = each("", `"`, "error:", "plan B:", "done.", `caf\u00e9`, `C:\\logs\\a`, "GET /jobs")
  expect_notes(before + `\n` + each("user 902 [= Lee Chen]", "job 902"), sparse)
}

// These two differ by a first letter t.
const with_tracks = firm.plus(
  firm.sparse_changes
    + [("racks.csv", "id,name\n5,Rack five"), ("tracks.csv", "id,name\n5,Track five")]
)

test "an escape's letter isn't part of the label, but a folder's first letter is" {
  expect_notes(
    each(
      `failed\track 5 [= Rack five]`,
      `failed\ttrack 5 [= Track five]`,
      `C:\\logs\\a\nparent_job_id: 902`,
      `C:\tracks\5 [= Track five]`,
      `C:\\music\\tracks\\5 [= Track five]`,
      `C:\tracks/5 [= Track five]`,
      `music\tracks\5 [= Track five]`,
      `C:\nusers\17`,
    ),
    with_tracks,
  )
}

test "the end of a path is still no label, and nor is anything else after an escape" {
  start = each(
    `C:\teams`,
    `C:\jobs`,
    `C:\new_jobs`,
    `C:\\data\\test_user`,
    `logs\teams`,
    `x\bjob`,
    `x\nport`,
    `x\norder_id`,
  )
  expect_notes("{start} 902 [= account Acme Corp | user Lee Chen | service account ci-bot]", sparse)
}

test "a label or a key reaches into Some" {
  expect_notes(
    each(
      `Event { job_id: 4417 [= nightly-export -> account Acme Corp], user_id: Some(902 [= Lee Chen]) }`,
      "job_id: Some(902)",
      "workers=Some(6) users=Some(17)",
    ),
    sparse,
  )
}

// V is right after a label, or is a field's value.
const value_places: List<Text> = [
  "user_id: V",
  "job V",
  "/teams/V/x",
  "service_account=V",
  "users: V",
  "users=V",
  "workers = V",
  `"workers":"V"`,
  `\"users\":V`,
  "ref=V",
  `"id": V`,
  `User { id: V }`,
  "port: V",
  "order_id: V",
  `x\nuser V`,
  "a=V user=V",
]

test "after a label or as a field's value, Some changes no note on the line" (
  before: Neighbors,
  id: Id,
  after: Neighbors,
) {
  for place in value_places {
    for (open, close) in [("Some(", ")"), ("Some(Some(", "))")] {
      for quote in ["", "'", `\'`] {
        value = quote + id.text + quote
        line = prose(before) + place + prose(after)
        wrapped = line.replace("V", open + value + close)
        expect explained(wrapped, sparse).replace(open, "").replace(close, "")
          == explained(line.replace("V", value), sparse)
        expect not explained(wrapped, sparse).contains(") [= ")
      }
    }
  }
}

test "anywhere else, Some is like any other word" {
  line = each(
    "saw Some(902)",
    "workers: Some(6)",
    "job, Some(902)",
    "job Some 902",
    "job Some(902",
    "job Some(902, 17)",
    "job AndSome(902)",
  )
  expect explained(line, sparse)
    == explained(line.replace("Some", "Many"), sparse).replace("Many", "Some")
}

test "what's in Some doesn't run into the word after it" {
  expect_notes("user Some(17 [= Dana Okafor])job Some(902)x", sparse)
  expect_notes("workers=Some('902')99", sparse)
}

test "the IDs in a compact JSON list are named" {
  expect_notes(
    each(
      `{"job_ids":[4417 [= nightly-export -> account Acme Corp],4418 [= invoice-run -> account Globex]]}`,
      `{"users":[null,17 [= Dana Okafor],99,902 [= Lee Chen]]}`,
      `{"log":"{\"user_ids\":[17 [= Dana Okafor],31 [= Priya Nair]]}"}`,
      `{"user_ids":[17.31,902 [= Lee Chen],"17,31"]}`,
      `{"sizes":[6,12]}`,
      `{"id":[2027,12,6]}`,
      "jobs=[4417,4418]",
      `{"job_ids":[4417,4418`,
      "date=6 janvier 2027",
    ),
    sparse,
  )
}

table Item | text: Str {
  day      | "6"
  month    | "12"
  year     | "2027"
  several  | "902"
  job      | "4417"
  mixed    | "j-7f3"
  null     | "null"
  decimal  | "17.31"
  grouped  | "17'902"
  negative | "-6"
  date     | "2027-12-06"
  weekday  | "Mon"
  quoted   | `"17"`
  commas   | `"17,31"`
  brackets | `"a] (6,12"`
}

// Q is a quote.
const list_keys: List<Text> = [
  "QusersQ:", "Qjob_idsQ : ", "QteamQ=", "QidsQ:", "QsizesQ:", "QaQ:[1,2],QidQ:",
]

type Items = List<Item> where it.size <= 8

test "a list after a quoted key is read the same with no space after its commas" (
  before: Neighbors,
  items: Items,
  after: Neighbors,
) {
  for key in list_keys {
    for quote in field_syntax.Quote.all {
      values = items.map(item => item.text.replace(`"`, quote.text))
      start = "{prose(before)}\{{key.replace("Q", quote.text)}["
      end = "]}{prose(after)}"
      expect explained(start + values.join(",") + end, sparse).replace(", ", ",")
        == explained(start + values.join(", ") + end, sparse).replace(", ", ",")
    }
  }
}

test "no part of a date, a decimal or a longer identifier is named in such a list" {
  inside = each("6.12", "6e12", "12-6", "6/12/2027", "12:17:31", "x_6", `"6,12"`, `"6 Dec"`)
  expect_notes(each(`"teams":[`, `"ids":[`) + each("", "99,") + inside + each("]", ",99]"), sparse)
}

test "nor is a date whose parts are items" {
  expect_notes(`"id":[` + each("2027,12,6,17,31,6", "2027, 12,6", "Mon,6", "6,Dec") + "]", sparse)
}

test "anywhere else, a comma between digits still joins them" {
  expect_notes(
    each(
      `teams 6,12`,
      `teams=[6,12]`,
      `teams:[6,12]`,
      `teams":[6,12]`,
      `"teams" [6,12]`,
      `"teams"==[6,12]`,
      `"teams":6,12`,
      `"teams":(6,12)`,
      `"teams":"[6,12]"`,
      `"teams":["6,12"]`,
      `"teams":["a\"6,12\"b"]`,
      `"teams":[[6,12]]`,
      `"teams":[6,12,[]]`,
      `"teams":[6,12,{}]`,
      `"teams":[6,12,"]`,
      `"teams":[] 6,12]`,
      `{"msg":":[6,12]"}`,
    ),
    sparse,
  )
}
