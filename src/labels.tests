expect name_parts("parentJobID") == ["parent", "job", "id"]
expect name_parts("--Parent-job__ids ") == ["parent", "job", "ids"]
expect name_parts("") == []

test "singulars and plurals" {
  (one, many) = each(
    ("job", "jobs"),
    ("company", "companies"),
    ("key", "keys"),
    ("status", "statuses"),
    ("process", "processes"),
    ("batch", "batches"),
    ("cache", "caches"),
    ("person", "people"),
    ("warehouse", "warehouses"),
    ("release", "releases"),
    ("box", "boxes"),
    ("sku", "skus"),
  )
  expect singular(many) == one and singular(one) == one and plural(one) == many
}

fn sample() -> Labels {
  var labels = Labels()
  for position, name in ["jobs", "account", "service_accounts", "pages"] {
    expect labels.add(name, :id_in(position))
  }

  labels
}

fn read_label(text: Str) -> (Meaning, Bool)? {
  sample().ending(name_parts(text)).map(label => (label.meaning, label.is_plural))
}

test "a table's name is a label however it's spelled" {
  expect read_label(each("job", "JOB", "jobId", "jobid", "parent_job_id", "job no"))
    == (:id_in(0), false)
  expect read_label(each("jobs", "job_ids")) == (:id_in(0), true)
  expect read_label("accounts") == (:id_in(1), true)
}

test "the longest label wins" {
  expect read_label(each("service account", "serviceAccountId")) == (:id_in(2), false)
  expect read_label("bank account") == (:id_in(1), false)
}

test "counters aren't IDs, unless a table has the name" {
  expect read_label(each("job_count", "port", "https")) == (:not_an_id, false)
  expect read_label("retries") == (:not_an_id, true)
  expect read_label("page") == (:id_in(3), false)
}

test "other words aren't labels" {
  expect read_label(each("", "id", "job name", "nojob")) is none
}

test "a label has one meaning" {
  var labels = sample()
  expect labels.add("job", :id_in(0))
  expect not labels.add("Job", :id_in(1))
  expect labels.ending(["job"])?.meaning == :id_in(0)
}

table Qualifier | small: Str | capital: Str {
  word          | "parent"   | "Parent"
  acronym       | "aws"      | "AWS"
  short_acronym | "ci"       | "CI"
  numbered      | "ec2"      | "EC2"
  mixed         | "oauth"    | "OAuth"
  version       | "ipv4"     | "IPv4"
}

test "a name means the same in camel case as with underscores" (qualifiers: List<Qualifier>) {
  (small, capital) = each(
    ("job", "Job"),
    ("jobs", "Jobs"),
    ("job_id", "JobId"),
    ("job_id", "JobID"),
    ("job_ids", "JobIDs"),
    ("job_uuids", "JobUUIDs"),
    ("service_account", "ServiceAccount"),
    ("port", "Port"),
  )
  snake = qualifiers.map(qualifier => "{qualifier.small}_").join("") + small
  camel = qualifiers.map(qualifier => copy qualifier.capital).join("") + capital
  expect read_label(snake) is not none and read_label(camel) == read_label(snake)
}

test "a label means the same with its ID word run on" {
  name = each("job", "account", "service_account") + each("_id", "_ids")
  joined = sample().ending([name.replace("_", "")]) else panic("it's no label")
  apart = sample().ending(name_parts(name)) else panic("it's no label")
  expect Label { ..joined, part_count: apart.part_count } == apart
}

type Letter = u8 where 'a' <= it <= 'z'
type Letters = List<Letter> where it.size <= 3

// A plural doesn't say which ending it was made with: compare "buses" with "fuses".
test "a table with a regular plural for a name answers to its singular" (start: Letters) {
  (end, suffix) = each(
    ("a", "s"),
    ("e", "s"),
    ("i", "s"),
    ("o", "s"),
    ("pu", "s"),
    ("tu", "s"),
    ("ia", "s"),
    ("ie", "s"),
    ("che", "s"),
    ("she", "s"),
    ("use", "s"),
    ("sse", "s"),
    ("xe", "s"),
    ("o", "es"),
    ("ns", "es"),
    ("ss", "es"),
    ("us", "es"),
    ("x", "es"),
    ("z", "es"),
    ("ch", "es"),
  )
  one = "q{start.map(letter => u8(letter)).utf8_lossy()}{end}"
  var labels = Labels()
  expect labels.add("{one}{suffix}", :id_in(0))
  label = labels.ending(name_parts(one + each("", "_id", "id")))
  expect label is some(Label { meaning: :id_in(0), is_plural: false, .. })
}

test "a name's own spelling outranks one that's only possible for another" {
  var labels = Labels()
  names = each(["bases", "bas"], ["bas", "bases"])
  expect labels.add(names[0], :id_in(0)) and labels.add(names[1], :id_in(1))
  expect labels.table_named(names[0]) == 0 and labels.table_named(names[1]) == 1
}
