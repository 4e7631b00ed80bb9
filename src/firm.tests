// The tables that most tests share. They're a small firm's, in which 902 is both an account and a
// user. A test that needs something more says what, with `plus`.
import ./helpers
import ./tables { Tables }

pub const files: List<(Text, Text)> = [
  ("accounts.csv", "id,name,owner_id\n902,Acme Corp,17\n903,Globex,31"),
  ("jobs.csv", "id,name,account_id\n4417,nightly-export,902\n4418,invoice-run,903\nj-7f3,reindex,"),
  ("labels.txt", "users: owner\nnot ids: shard"),
  ("teams.csv", "id,name\n6,Payments\n12,Platform\nops,Operations"),
  ("users.csv", "id,name,team_id\n17,Dana Okafor,6\n31,Priya Nair,12\n902,Lee Chen,12"),
]

// Adds more files, or more lines to a file that the firm has.
pub fn plus(more: [(Text, Text)]) -> Tables {
  var all = Map.of_pairs(files)
  for (name, text) in more {
    all[name] = if all.get(name) is some(had) { "{had}\n{text}" } else { text }
  }

  helpers.load(all.map((name, text) => (copy name, copy text))) catch e { panic("{e}") }
}

pub const usual = plus([])

// Here 17 is both an account and a user too, and each account's owner has the other account's ID.
pub const with_initech = plus([("accounts.csv", "17,Initech,902")])

// This table has a label of two words, and IDs that aren't plain numbers.
pub const service_accounts: List<(Text, Text)> = [
  ("service_accounts.csv", "id,name\n902,ci-bot\nops,Pager\nj-7f3,Backup\n20270106,Spare"),
]

// Only jobs have links here, so a link seldom hides what a label does. It has service accounts too.
pub const sparse = plus(sparse_changes)

pub const sparse_changes: List<(Text, Text)> =
  service_accounts + [("columns.txt", "[accounts]\nignore: owner_id\n[users]\nignore: team_id")]

// The notes that `expect_notes` is given may use these in place of the usual tables' whole chains.
pub const chains: List<(Text, Text)> = [
  ("EXPORT", "nightly-export -> account ACME"),
  ("TIE", "account ACME | user LEE"),
  ("ACME", "Acme Corp -> owner DANA"),
  ("GLOBEX", "Globex -> owner PRIYA"),
  ("DANA", "Dana Okafor -> team Payments"),
  ("LEE", "Lee Chen -> team Platform"),
  ("PRIYA", "Priya Nair -> team Platform"),
]
