// The id fields of JSON objects.
import ./firm { expect_notes }

test "an object's key labels its id, wherever that stands" {
  expect_notes(
    each(
      `{"users":[{"id":17 [= DANA]},{"id":902 [= LEE]}]}`,
      `{"job_id":4417 [= EXPORT],"user":{"name":"lee","id":902 [= LEE]}}`,
      `{"user":{"name":"a } b","team":{"name":"x","id":12 [= Platform]},"id":902 [= LEE]}}`,
      `{"user":{"name":"x","id":903}}`,
      `{'user': {'name': 'lee', 'id': 902 [= LEE], 'tags': ['a`,
    )
  )
}

test "it doesn't label an id outside its object, or an inner object's" {
  start = `{"job_id":4417 [= nightly-export -> account Acme Corp],"user":{"name":"lee"`
  expect_notes(
    start + each(`},"id":902 [= account ACME]}`, `,"address":{"id":902 [= account ACME]}}}`)
  )
}

test "an id in JSON inside a string is read as it is outside one" {
  expect_notes(
    each(
      `{"log":"{\"user\":{\"name\":\"lee\",\"id\":\"902 [= LEE]\"}}"}`,
      `{"log":"{\"id\":\"902 [= TIE]\"}"}`,
    )
  )
}
