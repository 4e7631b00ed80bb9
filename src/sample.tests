// Tables for the tests. The numbers 17 and 902 are each an account and a user.
import ./tables

pub const files: List<(Text, Text)> = [
  ("accounts.csv", "id,name,owner_id\n17,Initech,902\n902,Acme,17\n903,Globex,31"),
  ("jobs.csv", "id,name,account_id\n4417,export,902\n4418,invoice,903\nj-7f3,reindex,"),
  ("labels.txt", "users: owner\nnot ids: shard"),
  ("teams.csv", "id,name\n6,Payments\n12,Platform\nops,Operations"),
  ("users.csv", "id,name,team_id\n17,Dana,6\n31,Priya,12\n902,Lee,12"),
]

pub fn load(sources: [(Text, Text)] = files) -> tables.Tables {
  tables.load(sources.map(((name, text)) => tables.SourceFile { name, text }))
}
