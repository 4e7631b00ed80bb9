import ./firm
import ./helpers { load }

fn chain(tables: Tables, id: Str, depth: Depth = 9, explained: [RowKey] = []) -> Text {
  describe(tables, tables.find_all(id)[0], depth, Set.of(explained))
}

test "links are followed from table to table, as far as the depth allows" {
  tables = firm.usual
  expect chain(tables, "4417", 3)
    == "nightly-export -> account Acme Corp -> owner Dana Okafor -> team Payments"
  expect chain(tables, "4417", 1) == "nightly-export -> account Acme Corp -> ..."
  expect chain(tables, "6", 0) == "Payments"
}

test "a row that has its own note isn't followed" {
  tables = firm.usual
  expect chain(tables, "4418", explained: tables.find_all("903")) == "invoice-run -> account Globex"
}

test "branches, circles, broken links and missing names" {
  tables = load([("jobs.csv", "id,name,parent_job_id,next_job_id\n1,a,2,9\n2,,1,\n3,self,3,")])
  expect chain(tables, "1") == "a -> (parent job 2 -> parent job a; next job 9 (not found))"
  expect chain(tables, "3") == "self -> parent job self"
}

test "each link is shown at most once, however the rows are tangled" (links: [(u8, u8); 6]) {
  var text = "id,name,left_job_id,right_job_id"
  for id, (left, right) in links { text.add("\n{id},x,{left % 6},{right % 6}") }
  expect chain(load([("jobs.csv", text)]), "0", 1000).count("job x") <= 12
}
