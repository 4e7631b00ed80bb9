// The id fields of JSON objects, and lists with no spaces after their commas.
import ./field_syntax
import ./firm { sparse }
import ./helpers { expect_notes, explained, found_ids, load }
import ./line_parts { Neighbors, prose }

test "an object's key labels its id, wherever that stands" {
  expect_notes(
    each(
      `{"users":[{"id":17 [= DANA]},{"id":902 [= LEE]}]}`,
      `{"job_id":4417 [= EXPORT],"user":{"name":"lee","id":902 [= LEE]}}`,
      `{"user":{"name":"a } b","team":{"name":"x","id":12 [= Platform]},"id":902 [= LEE]}}`,
      `{"user":{"name":"x","id":903}}`,
      `{'user': {'name': 'lee', 'id': 902 [= LEE], 'tags': ['a`,
    )
  )
}

test "it doesn't label an id outside its object, or an inner object's" {
  start = `{"job_id":4417 [= nightly-export -> account Acme Corp],"user":{"name":"lee"`
  expect_notes(
    start + each(`},"id":902 [= account ACME]}`, `,"address":{"id":902 [= account ACME]}}}`)
  )
}

test "an id in JSON inside a string is read as it is outside one" {
  expect_notes(
    each(
      `{"log":"{\"user\":{\"name\":\"lee\",\"id\":\"902 [= LEE]\"}}"}`,
      `{"log":"{\"id\":\"902 [= TIE]\"}"}`,
    )
  )
}

test "it does so in the other ways that programs print objects" {
  expect_notes(
    each(
      `{"user"=>{"name"=>"lee", "id"=>"902 [= LEE]"}}`,
      `{u'user': {u'name': u'}', u'id': 902 [= LEE]}}`,
      `{'users': ({'name': "O'Brien"}, {'at': time(1, 2), 'id': 902 [= LEE]})}`,
      `"user": {name=lee, id=902 [= LEE]}`,
      `{"log":"{\n \"users\": [\n  {\n   \"name\": \"lee\",\n   \"id\": 902 [= LEE]\n  }"}`,
      `{"log":"{\"user\":{\n\t\"name\":\"}\",\n\t\"id\":902 [= LEE]\n}}"}`,
      `{"log":"got {'user': {'name': 'lee', 'id': 902 [= LEE]}}"}`,
      `body='{"user":{"name":"O'Brien","id":902 [= LEE]}}'`,
      `{"user":{"name":"lee","id":Some(902 [= LEE])}}`,
    )
  )
}

test "it doesn't reach an id that's only near its object" {
  expect_notes(
    each(
      `{"msg":"'user': {'name': 'le","a":"b","id":902 [= TIE]}`,
      `{"user":{"name":"lee","a":"b","note":"x, id=902 [= TIE]"}}`,
      `{'user': {'name': 'lee', 'order': <Order a b, id=902 [= TIE]>}}`,
      `{'users': [None, Account({'id': 902 [= ACME]})]}`,
      `got {"user":{"name":"lee"... for account id=902 [= ACME]`,
      `got {"user":{"name":"le... and {"ok":true,"id":902 [= TIE]}`,
    )
  )
}

const tables = load([
  ("accounts.csv", "id"),
  ("service_accounts.csv", "id"),
  ("users.csv", "id"),
]) catch _ {
  panic("these tables are valid")
}

table Key | text: Str         | table_index: Size? {
  account | "account"         | 0
  robot   | "service account" | 1
  user    | "parentUser"      | 2
  users   | "users"           | 2
  service | "service"         | none
  address | "address"         | none
}

// What a string may hold. Q is the quote that it's written in.
table Noise  | text: Str {
  empty      | ""
  closers    | "a }]) b"
  openers    | `{[(`
  apostrophe | "O'Brien"
  quote      | "a Q }"
  backslash  | `C:\`
  key        | `QuserQ:{`
  sign       | `:{`
}

// A `string_of` holds an object as text.
type Value = null | text(Noise) | object(Members) | list(Items) | string_of(Members)
type Member = id | quoted_id | ids | other(Key, Value)
type Members = List<Member> where it.size <= 4
type Items = List<Value> where it.size <= 3

// Each ID that it writes is a new number. `ids` has them in order, with their tables.
type Writer { mark: Str, space: Str, ids: List<(Text, Size?)> = [] }

fn Writer.quoted(self, text: Str) -> Text {
  @mark + text.replace(`\`, `\\`).replace(@mark, `\` + @mark) + @mark
}

fn Writer.new_id(edit self, owner: Key?) -> Text {
  id = "{10000 + @ids.size}"
  @ids.push((id, if owner is some(key) { key.table_index } else { none }))
  id
}

fn Writer.object(edit self, members: [Member], owner: Key?) -> Text {
  var fields = List<Text>()
  for member in members {
    (key, value): (Text, Text) = match member {
      :id => ("id", @new_id(owner))
      :quoted_id => ("ID", @mark + @new_id(owner) + @mark)
      :ids => ("ids", "[{@new_id(owner)}, {@new_id(owner)}]")
      :other(inner, held) => (inner.text, @value(held, inner))
    }

    fields.push("{@quoted(key)}:{@space.trim_prefix(`\n`)}{value}")
  }

  "\{{fields.join(",{@space}")}}"
}

fn Writer.value(edit self, value: Value, owner: Key) -> Text {
  match value {
    :null => "null"
    :text(noise) => @quoted(noise.text.replace("Q", @mark))
    :object(members) => @object(members, owner)
    :list(items) => {
      var written = List<Text>()
      for item in items { written.push(@value(item, owner)) }
      "[{written.join(",{@space}")}]"
    }
    :string_of(members) => {
      inner = @object(members, owner)
      @quoted(inner)
    }
  }
}

test "every id in any document goes by its own object's key" (members: Members) {
  var writer = Writer { mark: each(`"`, "'"), space: each("", " ", `\n`) }
  document = writer.object(members, none)
  for before in ["", "[can't load] ", `a stray " quote `, "body=", `msg="got `] {
    expect found_ids(before + document, tables) == writer.ids
  }

  expect found_ids("\{{writer.quoted("log")}:{writer.quoted(document)}}", tables) == writer.ids
}

test "it does so wherever the line is cut off" (key: Key, value: Value) {
  var writer = Writer { mark: each(`"`, "'"), space: "" }
  document = writer.object([:other(key, value)], none)
  for end in 0..document.size {
    if document[end].is_digit() { continue }
    line = document[..end]
    expect found_ids(line, tables).filter(((_, table_index)) => table_index is not none)
      == writer.ids.filter(((id, table_index)) => table_index is not none and line.contains(id))
  }
}

// Drawn documents are often shallow. These are all the small ones.
test "an id goes by its own key before and after any other field" {
  var values: List<Value> = [:object([:id]), :list([:null, :object([:ids])]), :string_of([:id])]
  for noise in Noise.all { values.push(:text(noise)) }
  for outer in Key.all {
    for inner in Key.all {
      for value in values {
        field = Member.other(inner, value)
        var writer = Writer { mark: `"`, space: "" }
        objects = Value.list([:object([field, :id]), :object([:quoted_id, field, :ids])])
        document = writer.object([:other(outer, objects), :id], none)
        expect found_ids(document, tables) == writer.ids
      }
    }
  }
}

test "the IDs in a compact JSON list are named" {
  expect_notes(
    each(
      `{"job_ids":[4417 [= nightly-export -> account Acme Corp],4418 [= invoice-run -> account Globex]]}`,
      `{"users":[null,17 [= Dana Okafor],99,902 [= Lee Chen]]}`,
      `{"log":"{\"user_ids\":[17 [= Dana Okafor],31 [= Priya Nair]]}"}`,
      `{"user_ids":[17.31,902 [= Lee Chen],"17,31"]}`,
      `{"sizes":[6,12]}`,
      `{"id":[2027,12,6]}`,
      "jobs=[4417,4418]",
      `{"job_ids":[4417,4418`,
      "date=6 janvier 2027",
    ),
    sparse,
  )
}

table ListItem | text: Str {
  day          | "6"
  month        | "12"
  year         | "2027"
  several      | "902"
  job          | "4417"
  mixed        | "j-7f3"
  null         | "null"
  decimal      | "17.31"
  grouped      | "17'902"
  negative     | "-6"
  date         | "2027-12-06"
  weekday      | "Mon"
  quoted       | `"17"`
  commas       | `"17,31"`
  brackets     | `"a] (6,12"`
}

// Q is a quote.
const list_keys: List<Text> = [
  "QusersQ:", "Qjob_idsQ : ", "QteamQ=", "QidsQ:", "QsizesQ:", "QaQ:[1,2],QidQ:",
]

type ListItems = List<ListItem> where it.size <= 8

test "a list after a quoted key is read the same with no space after its commas" (
  before: Neighbors,
  items: ListItems,
  after: Neighbors,
) {
  for key in list_keys {
    for quote in field_syntax.Quote.all {
      values = items.map(item => item.text.replace(`"`, quote.text))
      start = "{prose(before)}\{{key.replace("Q", quote.text)}["
      end = "]}{prose(after)}"
      expect explained(start + values.join(",") + end, sparse).replace(", ", ",")
        == explained(start + values.join(", ") + end, sparse).replace(", ", ",")
    }
  }
}

test "no part of a date, a decimal or a longer identifier is named in such a list" {
  inside = each("6.12", "6e12", "12-6", "6/12/2027", "12:17:31", "x_6", `"6,12"`, `"6 Dec"`)
  expect_notes(each(`"teams":[`, `"ids":[`) + each("", "99,") + inside + each("]", ",99]"), sparse)
}

test "nor is a date whose parts are items" {
  expect_notes(`"id":[` + each("2027,12,6,17,31,6", "2027, 12,6", "Mon,6", "6,Dec") + "]", sparse)
}

test "anywhere else, a comma between digits still joins them" {
  expect_notes(
    each(
      `teams 6,12`,
      `teams=[6,12]`,
      `teams:[6,12]`,
      `teams":[6,12]`,
      `"teams" [6,12]`,
      `"teams"==[6,12]`,
      `"teams":6,12`,
      `"teams":(6,12)`,
      `"teams":"[6,12]"`,
      `"teams":["6,12"]`,
      `"teams":["a\"6,12\"b"]`,
      `"teams":[[6,12]]`,
      `"teams":[6,12,[]]`,
      `"teams":[6,12,{}]`,
      `"teams":[6,12,"]`,
      `"teams":[] 6,12]`,
      `{"msg":":[6,12]"}`,
    ),
    sparse,
  )
}
