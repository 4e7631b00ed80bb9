import ./helpers { expect_notes, found_ids, mentioned }
import ./line_parts { Item }

test "a plural label covers its list" {
  expect mentioned(each("jobs 1, 2, and 3", "jobs #1 & #2 or #3", `"job_ids": ["1", "2", "3"]`))
    == "job:1 job:2 job:3"
  expect mentioned(each(`jobs \"1\", \"2\"`, "job uuids 1, 2")) == "job:1 job:2"
  expect mentioned("jobs 1, 2; 3") == "job:1 job:2 3"
  expect mentioned("jobs 1, 2, 30 seconds") == "job:1 job:2"
  expect mentioned("jobs 1 and owner 2, 3") == "job:1 user:2 3"
}

test "a list in square brackets needs no commas" {
  expect_notes("teams [6 [= Payments] 12 [= Platform]]")
}

// K is the label, and each of A, B and C is an item.
const list_forms: List<Text> = [
  "K A, B, C",
  "K: A, B and C",
  "K #A & #B or C",
  "K: [A, B, C]",
  "K [A B C]",
  "K (A, B), C",
  "K=A, B, C",
  "K=[A, B, C",
  `"K":"A","B":C`,
  `K: ["A", "B"] C`,
  "K A B, C",
  "K A, B ms, C",
  "K A; B, C",
  "K=A, B=C",
]

// Each word rules out a number. Beside it is a table's label of the same shape.
const ruling_words: List<(Text, Text)> = [
  ("order_ids", "job_ids"),
  ("orderNumbers", "jobNumbers"),
  ("order_id", "job_id"),
  ("orders.id", "jobs.id"),
  ("ports", "jobs"),
  ("port", "job"),
  ("max_retries", "max_jobs"),
  ("shards", "jobs"),
  ("shard", "job"),
]

test "a word that rules out a number covers what a table's label would" (items: [Item; 3]) {
  for form in list_forms {
    pattern =
      form.replace("A", items[0].text).replace("B", items[1].text).replace("C", items[2].text)
    for (word, label) in ruling_words {
      uncovered = found_ids(pattern.replace("K", label))
        .filter(((id, table_index)) => table_index is none or id == "j-7f3")
      expect found_ids(pattern.replace("K", word)).map(((id, _)) => copy id)
        == uncovered.map(((id, _)) => copy id)
    }
  }
}

test "a word that's no plural label rules out only the number after it" {
  start = each("https://api1.example.com and", "workers=6,", "port 31,", "order_id: [31,")
  expect_notes("{start} 902 [= TIE]")
}
