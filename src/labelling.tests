import ./field_syntax { Syntax }
import ./firm
import ./helpers { expect_notes, explained, found_ids, load, mentioned }
import ./line_parts { Number }

test "a label decides between tables" {
  expect explained("owner 17", firm.with_initech) == "owner 17 [= Dana Okafor -> team Payments]"
  expect explained("account 17", firm.with_initech)
    == "account 17 [= Initech -> owner Lee Chen -> team Platform]"
}

test "a number with a label is never named from another table" {
  expect explained("job 902") == "job 902"
}

test "a label right before an ID names its table" {
  text = each(
    "job 7",
    "Job #7",
    "job#7",
    "job=7",
    "job:7",
    "job no. 7",
    "job id: 7",
    "parentJobId=7",
    "Job(7)",
    `{"job_id":7}`,
    `{"job": \{"id": "7"}}`,
    `\"job\":\"7\"`,
    "/api/jobs/7/logs",
    "?job=7&x",
    "type=job id=7",
    "job 7 times out",
    "job\t7",
    "job `7`",
    "job '7'",
    "<job>7</job>",
    "job <7>",
    "job nr. 7",
    "job № 7",
    "job_uuid=7",
    "job num 7",
    "job number 7",
  )
  expect mentioned(text) == "job:7"
}

test "a label of several words outweighs the shorter one that it ends with" {
  tables = load([("accounts.csv", "id"), ("service_accounts.csv", "id")])
  text = each("service account 7", "service account id 7", `"service": {"account_id": 7}`)
  expect found_ids(text, tables) == [("7", 1)]
}

test "a label doesn't reach past punctuation or other words" {
  expect mentioned(each("job. 7", "job, 7", "job for 7", "GET /jobs 7", "job -> 7")) == "7"
}

test "a label is obeyed after an acronym, and when it's run together" {
  expect explained("AWSAccountId=902")
    == "AWSAccountId=902 [= Acme Corp -> owner Dana Okafor -> team Payments]"
  line = each("CIJob 902", "S3Job 902", "jobids 902, 17")
  expect explained(line) == line
}

test "a table answers to its name in the singular" {
  (file, label) = each(("gpus", "gpu"), ("tranches", "tranche"), ("heroes", "hero"))
  tables = load([("{file}.csv", "id,name\n7,right"), ("users.csv", "id,name\n8,wrong")])
  expect explained("{label}_id=7 {label} 8", tables) == "{label}_id=7 [= right] {label} 8"
}

test "a label names its ID in a form" { expect_notes("user[id]=902 [= LEE]") }

test "a label is obeyed in a form, a query, a comparison and a list with no commas" {
  line =
    each("job[id]=902", "job_ids[]=902", "GET /jobs?id=902", "job_id != 902", "\{JobIDs:[99 902]}")
  expect explained(line) == line
}

// How programs print an ID or a list of them. Each N is the ID.
const printed: List<Text> = [
  "kind[id]=N",
  "kind_ids[]=N&kind_ids[]=N",
  "filter[kind]=N",
  "filter[kind_id]=N",
  "GET /kinds?id=N",
  "GET /api/kinds/?id=N&x",
  "GET /kinds/N/logs",
  "GET /x?kind=N",
  "kind_id != N",
  "kind_id <> N",
  "kind_id >= N",
  "kind_id !== N",
  "kind_id := N",
  `{:kind_id=>N}`,
  `{"kind_id"=>"N"}`,
  `{kindIDs:[N N N]}`,
  "kinds [N N]",
  "kinds: [N, N]",
  `kinds: ["N" "N"]`,
  "kinds (N, N)",
  "--kind-id N",
  `<kind id="N">`,
]

test "however a program prints a labelled ID, it's read just as it is in prose" {
  kind = each("job", "account", "user", "team")
  for number in Number.all {
    in_prose = explained("{kind} {number.text}").trim_prefix("{kind} ")
    for pattern in printed {
      line = pattern.replace("kind", kind)
      expect explained(line.replace("N", number.text)) == line.replace("N", in_prose)
    }
  }
}

test "the previous field's value isn't part of a key's label" {
  line = each(
    "app=billing-service account_id=902 [= ACME]",
    `msg="calling billing service" account_id=903 [= GLOBEX]`,
    "app=billing service_account_id=902 [= ci-bot]",
    "service account 902 [= ci-bot]",
    "type=user id=902 [= LEE]",
  )
  expect_notes(line, firm.plus(firm.service_accounts))
}

// With the key, these values would spell another table's label, or a word that rules out an ID.
const joinable: List<(Text, Text)> = firm.service_accounts + [
  ("billing_service_accounts.csv", "id,name\n902,biller"),
  ("labels.txt", "not ids: test account"),
]

test "a key that's a label reads the same after any field's value" (
  any_first: Syntax,
  second: Syntax,
) {
  tables = firm.plus(joinable)
  first = Syntax { ..any_first, is_list: false }
  var values: List<Text> = ["service", "billing", "billing-service", "web,service", "a:test"]
  if first.quotes_values {
    values.append(["calling billing service", "it's a=b service"])
  }

  for key in ["account", "account_id", "accounts", "serviceAccountId"] {
    field = second.field(key, ["902"])
    alone = explained(field, tables)
    for value in values {
      for gap in [" ", "\t", `\n`, ` \t`] {
        before = first.field("app", [value]) + gap
        expect explained(before + field, tables) == before + alone
      }
    }
  }
}

test "so does a key that holds an object, or that follows a value and another word" {
  line = each(
    `app=service account={"id":902 [= ACME]}`,
    `app=service "account":{"name":"x","id":902 [= ACME]}`,
    "app=Some(service) account=902 [= ACME]",
    "app=billing service account=902 [= ci-bot]",
  )
  expect_notes(line, firm.plus(joinable[..2]))
}

test "a label still takes in words that are no field's value, and a value before a bare id" {
  start = each(
    "level=info created service account=",
    `msg="created service account=`,
    `a=1 "service":{"account_id":`,
    `{"a":1,"service account":`,
    "a=[service account=",
    "type=service account id=",
    "type=service_account id=",
  )
  expect_notes("{start}902 [= ci-bot]", firm.plus(firm.service_accounts))
}
