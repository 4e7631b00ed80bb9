# Reviews

Of the findings below, the owner had these fixed: the second review's bugs 1 and 3, and the one before's
bugs 1 and 5 and its quoted SQL names. The rest stay as they are, and README.md gives them as limits.

## 2027-01-07: second review, of what the one below didn't try
I read all the code, and tried about 160 lines and 45 folders of tables on the built program: XML, nested
JSON, URLs, dates in other languages, UTF-16, irregular table names, and exports with a byte-order mark,
a title line or odd line ends. I also tried linked folders, named pipes, 20 more kinds of long line and 13
densely linked tables. Nothing panicked or hung, and memory stayed at 14 MB over two million lines. I
changed no code, so the earlier review's seven bugs are still open, and aren't repeated.

### Bugs, worst first
The tables are example/tables unless others are given, and the notes' chains are left out.

1. **The `id` of a user's JSON object is named as an account, unless it's right after the key.**
   - Input: `{"users":[{"id":17},{"id":902}]}`, and `{"job_id":4417,"user":{"name":"lee","id":902}}`.
   - Right: Lee Chen, as in `{"users":[17,902]}`, or with `id` before `name`. The object's key says what
     it is (NOTES.md's rule 4), and the order of JSON's keys means nothing.
   - Got: `902 [= account Acme Corp]` for both, with no sign of doubt. `--only users` misses it.
   - README.md's rules 3 and 4 give this answer, since such a key only settles ties. So they disagree
     with NOTES.md's rule 4.
2. **A closing XML tag labels the next element.**
   - Input: `<account><owner>17</owner><id>902</id></account>`.
   - Right: Acme Corp, as with a space after `</owner>`, or with `<id>` first. The owner has had its value.
   - Got: `902 [= Lee Chen]`, and no note under `--only accounts`. In
     `<job><account>902</account><id>4417</id></job>`, 4417 gets no note.
3. **A list of some other thing's IDs is named from our tables.**
   - Input: `WHERE order_id IN (17, 902) AND job_id = 4417`, and `job 4417 order_ids: [31, 902]`.
   - Right: a note on 4417 alone, as with `order_id = 902` or `order_ids=[31, 902]`. They're labelled as
     orders (NOTES.md's rule 4).
   - Got: `902 [= account Acme Corp]` for both, and `17 [= user Dana Okafor]`. They also hide ties:
     `order_id IN (12) denied 902` shows Lee Chen alone.
   - The 902 of `ports 31, 902` is named too, and so is `shard IN (6, 12)`, though labels.txt has
     `not ids: shard`. A test wants `status IN (902, 17)` read as if it had no label.
4. **A URL's port is named if the host is called after a table,** as services often are.
   - Input: `GET http://jobs:4417/health denied 902`.
   - Right: no note on the port (README.md's rule 1), and both readings of 902, as with `http://api:4417`.
   - Got: `http://jobs:4417 [= nightly-export]/health`, and 902 as the account alone.
5. **A count of one is named as row 1.** Use accounts.csv with `id,name`, `1,Acme` and `2,Globex`.
   - Input: `deleted 1 account`, with `--no-guesses`.
   - Right: no note, as for `deleted 2 accounts`. A count is never named (NOTES.md's rule 7).
   - Got: `deleted 1 [= account Acme] account`. With guesses, `1 row affected` and `retry in 1 second`
     get notes too, though `2 rows affected` doesn't.
6. **README.md's own example of an irregular singular doesn't work as a key or a link.** Use analyses.csv
   with `id,name` and `902,Blood panel`, jobs.csv with `id,name,analysis` and `7,sync,902`, and
   `analyses: analysis` in labels.txt.
   - Input: `analysis=902`, and `job 7`.
   - Right: `902 [= Blood panel]`, and `sync -> analysis Blood panel`, as with the label `sample`.
   - Got: no note, and `7 [= sync]` with no link. With chassis.csv, `chassis=17` gets no note either.
     And news.csv answers to `new`, so the 12 of `team changed old=6 new=12` is named as a news item.
7. **The day of a date in another language is named even when the date has a year.**
   - Input: `enero 6, 2027 denied 902`, `2027. január 6.`, and `mer. janv.  6 12:17:31 CET 2027`.
   - Right: no note on the 6, by SPEC.md, and both readings of 902, as after `6 enero 2027`. README.md
     and NOTES.md excuse only such a date with no year.
   - Got: `enero 6 [= team Payments], 2027`, and 902 as the account alone. The others' 6 is
     `maybe team Payments`.
8. **A UTF-16 log has single digits named inside dates and decimals.** Windows PowerShell's `>` writes one.
   - Input: `printf '2027-01-06 took 3.6 s\n' | iconv -t UTF-16`.
   - Right: no notes, by SPEC.md, or a refusal. README.md asks for UTF-8 only of the tables.
   - Got: `2027-01-06 [= maybe team Payments] took 3.6 [= maybe team Payments] s` once the NULs are hidden,
     as on a terminal, with exit code 0. Real IDs such as `job 4417` get none. `--strip` does undo it.

### For the owner to decide
These follow the written rules, or fall in a gap that's named, but could hurt a user.

- **`Columns.txt` with a capital is skipped with no warning,** though `Users.CSV` is read. So its
  `ignore: ssn` does nothing, and that column can be printed as the name. `Labels.txt` is skipped too.
- **A title line above a header silently empties a table** that's cut at tabs or semicolons, as in
  `Users export`, `id;name`, `17;Dana`. With commas, it's refused.
- **A stray quote still swallows rows in a .csv.** The rows `17,"Big Al`, `18,Bob` and `19,Monitor 27"`
  become one name, and 18 and 19 are lost. That's valid CSV, but a .tsv like it is refused.
- **A table's own other label becomes a link.** With `accounts: customer`, accounts.csv with
  `customer_id,customer,created` shows `account 1 [= 2020 -> customer Acme (not found)]`.
- **A chain can be cut short of `--depth`, by the order of the columns.** If a job links to an account and
  then to that account's user, the user is followed only along the longer way. So a row that's four links
  from the job shows as `...`, and is named once the two columns are swapped.
- **More amounts and times are named.** After `job 4417`, these get a name with no `maybe`: `902 €`,
  `USD 902`, `17 %`, `17 milliseconds`, and `17  ms` with two spaces. So does the time in
  `{{2027, 1, 6}, {12, 17, 31}}` and in `day: 6, hour: 12, minute: 17`, on a line of its own.
- **More labels are missed.** After `job 4417`, user 902 is named as the account in Rails's
  `[["user_id", 902]]`, and in `user_id=np.int64(902)`, `user ID is 902` and `user_ids: [17, null, 902]`.
- **Densely linked tables are slow even at `--depth 0`.** With 13 tables of 20,000 serial IDs, most with
  four random links a row, 20,000 lines such as `job 5 failed for 6 after 7` took 30 seconds. That's about
  700 lines a second, where README.md gives 70,000. `--only` doesn't help.

## 2027-01-07: review after columns.txt and `--only`
I read all the code and its claims, and tried about 200 odd lines and 60 folders of tables on the built
program. I also tried a million random lines, long repetitive lines, a million linked rows, files cut
short, symbolic links, a pipe, a full disk, and the program's output as its own input. Nothing panicked
or hung, `--strip` gave every line back, and I found no fault in `--only` itself. I changed no code.

### Bugs, worst first
The tables are example/tables unless others are given, and the notes' chains are left out.

1. **The previous field's value changes a labelled ID's table.** Add service_accounts.csv, with
   `id,name` and `902,ci-bot`.
   - Input: `app=billing-service account_id=902`, or `msg="calling billing service" account_id=902`.
   - Right: Acme Corp, as after `app=billing`. The key is `account_id`, and NOTES.md's rule 4 says that
     a number labelled as one thing is never named as another.
   - Got: `902 [= ci-bot]`, with no sign of doubt. With 903 (Globex) there's no note, and
     `--only accounts` misses both.
2. **Following README.md's advice on `_id` names other tables' IDs as users.** It says to add the key of
   `"_id":17` to labels.txt, so add `users: _id`.
   - Input: `WHERE accounts.id = 902`, and `order_id=902`.
   - Right: Acme Corp, and no note, as without that line (rule 4).
   - Got: `902 [= Lee Chen]` for both. `jobs.id = 4417` loses its note, and a `region_id` column in
     teams.csv shows `-> region Dana Okafor`.
3. **In a tab-separated log, the end of a path labels the next column.** Use users.csv with `id,name`
   and `200,Zoe`, and `--no-guesses`.
   - Input: `printf 'GET\t/users\t200\n'`.
   - Right: no note, as for `GET /users 200`. The path has ended, and 200 is the status.
   - Got: `200 [= Zoe]`.
4. **A duration or a count after a table's name is named, and changes other numbers' readings.**
   - Input: `fetched 902 from accounts (17 ms)`.
   - Right: 17 is left alone, by README.md's rule 1, which gives `17 ms`. 902 is Acme Corp, as it is in
     `fetched 902 from accounts in 17 ms`.
   - Got: `fetched 902 [= user Lee Chen] from accounts (17 [= Initech] ms)`. The 17 is also named in
     `creates a user (17 ms)`, `deleted the account 17 days ago` and `Processing user 17 of 902`.
   - A test wants `job 7 times out` named, and a claim has every labelled number looked up, so those
     disagree with rule 1.
5. **The microseconds of a Python date are named.**
   - Input: `created=datetime.datetime(2027, 1, 6, 12, 17, 31, 4417) denied 902`.
   - Right: no note on 4417, since SPEC.md never annotates digits inside a date, and both readings of
     902. Without microseconds this form is known as a date, and it's not among NOTES.md's unknown ones.
   - Got: `4417 [= job nightly-export]`, and 902 as the account alone. Six digits do the same, if a
     table has such an ID.
6. **A two-column .tsv whose first title is blank silently gives no names.** That's how pandas writes
   an unnamed index.
   - Input: `printf '\tname\n17\tDana\n' > users.tsv`, and the line `user 17`.
   - Right: `17 [= Dana]`. NOTES.md says that a .tsv is cut at its tabs if its header has one, and the
     same table works as a .csv, or with a third column.
   - Got: no note, no message, and exit code 0.
7. **An ID that's the start of a month's name gets no note, with no date near.** Use users.csv with
   `id,name`, `marc,Marc Roy`, `dana,Dana O` and `bob,Bob`.
   - Input: `user marc logged in`.
   - Right: `marc [= Marc Roy]`, as for `user dana`. It's right after its label, and the line has no date.
   - Got: no note. `jan` and `june` do the same, and in `users dana, marc, bob`, bob loses his note too.

### For the owner to decide
These follow the written rules, or fall in a gap that's named, but could hurt a user. The limits that the
owner kept after the last review aren't repeated.

- **A secret can be printed.** With a table tokens.csv, a `token` column in users.csv shows
  `Ann -> token sk_live_9 (not found)`. A column `passwd` or `api_key` can be guessed as the name.
- **A row's own number becomes a false link.** accounts.csv with `id,name,account_number`, `1,Acme,2` and
  `2,Globex,99887766` gives `account 1 [= Acme -> account Globex -> account 99887766 (not found)]`.
- **SQL with quoted names, as ORMs log it, has no label.** `WHERE "users"."id" = 902 AND job_id = 4417`
  names 902 as `account Acme Corp` alone. `Key (job_id)=(902)` and `Job with id 902` miss their labels too.
- **An empty field or a message labels the next key.** `user= id=902` is Lee Chen, though
  `user="" id=902` is a tie. `msg="loaded users" num=17` is Dana Okafor.
- **An ID with a space, or with `/` or `:` after a letter, is never found,** as `INV/2027/001` and
  `00:1a:2b` aren't. README.md warns only of `#` and `|`. Where a table has both `17` and `17/EU`,
  `invoice 17/EU` is named as 17.
- **A header can pick the wrong separator with no warning.** `id;name (last, first, middle)` is cut at its
  commas, and if each row has two as well, no ID is found.
- **More dates are named:** the 6 of `LocalDate.of(2027, Month.JANUARY, 6)`, and the 17 of
  `2027-01-06 to 17` and of `Jan 6 → 17`.

## 2027-01-06: independent review
I read all the code, its claims and its guards. I tried about 450 odd lines and tables on the built
program, 1.5 million random lines, very long lines, a full disk and `stet test --for 5m`. No input
made it panic, and the random lines all came back from `--strip`. The bugs that I found are fixed, and
the commits tell of each.

### What the owner decided
The review left 15 cases to decide. The owner asked for labels before `IN`, after a written `\n` and
before `Some`, for compact JSON lists, for a .tsv cell that swallows rows to be refused, and for
`account` to be ignored beside `account_id`. The rest stay as they were, and README.md gives them as
limits.

### Where the claims stop
- The claims on labels, dates, counts and fields start from what the code *found*. Code that found
  none would meet them. Most of this review's bugs were in that finding, which is only tested.
- The claim on ties takes the nearby labels as given, so a false hint hides a tie and leaves it true.
- The claims on names start from the loaded tables, so a misread file meets them.
- "A whole word" covers only the joining signs that README.md lists.
