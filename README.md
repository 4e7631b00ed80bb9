# explain-ids

A filter that adds readable names beside the IDs in a log, from your own lookup tables.

Build it with `stet release -o out/explain-ids`, and put out/ on your PATH.

    $ echo 'job 4417 failed for account 902' | explain-ids --tables example/tables
    job 4417 [= nightly-export -> account Acme Corp] failed for account 902 [= Acme Corp -> owner Dana Okafor -> team Payments]

    $ echo 'access denied to 902' | explain-ids -t example/tables
    access denied to 902 [= account Acme Corp -> owner Dana Okafor -> team Payments | user Lee Chen -> team Platform]

    $ explain-ids -t example/tables example/sample.log | explain-ids --strip | cmp - example/sample.log

It reads a file or standard input, and prints each line as it arrives, so it can follow `tail -f`.

| Option | Meaning |
|-|-|
| `-t`, `--tables DIR` | The folder of lookup tables. |
| `-d`, `--depth N` | How many links in a row to show, from 0 to 1000. The default is 4, and `-> ...` marks a cut. |
| `--only TABLES` | Give notes only to the IDs of [these tables](#choosing-which-tables-get-notes), as in `--only accounts,jobs`. |
| `--no-guesses` | Leave a number alone if nothing on its line says what it is. |
| `--strip` | Remove the annotations. This needs no tables, and ignores `--only`. |

It exits with 2 for a mistake in the options, or tables or input that can't be read, and with 3 if
output was lost.

### Choosing which tables get notes

    $ echo 'job 4417 failed for 902' | explain-ids -t example/tables --only accounts
    job 4417 failed for 902 [= account Acme Corp -> owner Dana Okafor -> team Payments]

Name each table by any of its labels, with commas between. Spaces around a name, and naming a table
twice, make no difference. An unknown or empty name stops the program before it prints anything.

- Each ID is read as it is without the option. The other tables' IDs still count as evidence, and links
  still lead to their rows.
- A tie is shown whole if any of its readings is from a chosen table. So `access denied to 902` keeps
  both the account and the user under `--only accounts`.
- A chain stops at a row with a settled note of its own only if that note is printed. Otherwise it goes
  on, up to `--depth`.

## Tables
Each UTF-8 `.csv` or `.tsv` file in the folder is a table with a header row. See example/tables.

- The file's name is its **label**. accounts.csv answers to `account`, `accounts`, `account_id`,
  `AWSAccountId` and so on, in capitals or not. Put an irregular singular, such as `mouse` for mice.csv,
  in labels.txt.
- The **ID** is in the column `id` or `account_id`, or else the first. The **name** is in `name`,
  `account_name`, `title` or `account`, or else the first other column that isn't a link. `ACCOUNTID`
  and `accounts_id` count as `account_id`. No name is guessed from a title that has `password`, `secret`
  or `token` in it, unless it ends in `name`.
- A column that's named for a label, such as `team` or `backup_team_id`, is a **link** to that table.
  If two links' names differ only by a word for ID, as `team` and `team_id` do, the one without it is
  ignored.
- A tab-separated table is refused if a quoted cell has both a tab and a line break, since that's how
  a stray quote swallows rows.
- An optional labels.txt adds labels, and words whose numbers aren't IDs:

      users: owner, assignee
      not ids: shard

### Saying what the columns mean
An optional columns.txt corrects those guesses, so that an export can be used as it is. This is
example/exports/columns.txt:

    [accounts]
    id: number
    also: old_number
    also: stripe_id
    name: {company} ({region})
    name: {company}
    link: created_by -> users
    ignore: tax_code

    [invoices]
    link: payer -> accounts by stripe_id

    [users]
    name: {first_name} {last_name}

There, 17 is Initech's number and Acme's old one:

    $ printf 'charge failed for cus_9XkQ2\naccount 17\ninvoice 7 is for account 17\n' | explain-ids -t example/exports
    charge failed for cus_9XkQ2 [= account Acme Corp (EU) -> created by Priya Nair]
    account 17 [= Initech | Acme Corp (EU) -> created by Priya Nair]
    invoice 7 [= Setup -> payer Acme Corp (EU)] is for account 17 [= Acme Corp (EU) -> created by Priya Nair]

A heading names a table by any of its labels. A column is named by its whole title, ignoring ASCII case
and the spaces around it. Blank lines, and lines that start with `#`, are skipped. Every setting but `id`
may repeat, and a column may have several uses. A cell is missing if it's blank, `NULL`, `null` or `\N`.

- **`id`** chooses the main ID.
- **`also`** gives each row another ID, unless its cell is missing. A value can't repeat within the
  column, but may belong to other rows through other columns. Rows that fit equally well are all shown,
  even after a label: the main ID's first, and the rest in the order of the `also` lines. The column
  isn't guessed to be a link, though `link` can make it one, and isn't the last resort for a name. A
  column `user` is still ignored beside `also: user_id`, unless columns.txt uses it.
- **`name`** is a pattern, in which each `{column}` stands for its trimmed cell. The first pattern with no
  missing cell names the row. If none fits, the row is shown by its main ID.
- **`link`** makes a column a link, in place of any that was guessed for it. Its cells are looked up among
  the table's main IDs alone, or with `by` in that column alone, which must be the main ID or an `also`
  column. Its title doesn't become a label in the text.
- **`ignore`** reads the table as if it didn't have the column.

A mistake stops the program before it prints anything, and is reported with its line, or the later of two
that clash. Beside an unknown name or a malformed line, these are mistakes: a second heading or `id` for
a table, a second `link` for a column, a pattern with no column or an unmatched brace, a column that's
both ignored and used, and ignoring every column.

## How a number is read
1. Digits in a date, a decimal or a longer identifier are left alone. So are numbers that are plainly
   something else, such as `17 ms`, `port 902` and `sshd[902]`, and those that a [field](#fields)
   rules out. A word that rules out the number after it covers as much of a list as a table's label
   would, as in `ports 31, 902` and `order_ids: [31, 902]`.
2. A label right before an ID decides its table, as in `job 4417`, `"job_id":4417`, `/jobs/4417`,
   `job[id]=4417`, `jobs 4417, 4418` and `jobs [4417 4418]`. If that table doesn't have the ID, there's
   no annotation.
   - A quoted key that's a table's label labels the `id` or `ids` field of its object, and of each object
     in its list, as in `"users":[{"name":"lee","id":902}]`. That holds in either kind of quotes, in JSON
     inside a string, and on a line that's cut off later. An inner object goes by its own key.
   - A label before `IN` or `NOT IN` labels each item of a list of single words, bare or quoted, as in
     `owner_id IN (902, '31')`. A subquery isn't such a list, and nor is one that's cut off.
   - Before `=`, `IN` or `NOT IN`, SQL names that are joined by dots read as they do bare, in double quotes,
     backticks or square brackets. So `"users"."id" = 902` is a user, and `"orders"."id" = 902` is left alone.
   - A table's label straight after a written `\n`, `\r` or `\t` counts as it would after a space, as in
     `"failed\nuser 902"`. The folders of a path such as `C:\teams\6` keep their first letters.
   - Right after a label or as a field's value, `Some(902)` reads as `902` does. So `user_id: Some(902)`
     is a user, and `workers=Some(6)` is left alone.
3. Otherwise, the row that the most IDs on the line point to wins. Another ID points to a row if one
   leads to the other within four links, or if it's another ID of that row. The same ID does if it's
   labelled elsewhere on the line.
4. Between equals, the nearest label within four words wins, unless it has an ID of its own or is a
   field's key. A key does count for the numbers inside its own object.
5. Readings that are still equal are all shown, with `|` between them. A number that only one row has,
   with no evidence, is marked `maybe`.

Where the input itself has ` [=`, it's printed as ` [==`, so that `--strip` can tell it from a note.

## Fields
A field is a key, then one `=` or, after a quoted key, a `:`, then a value. There may be spaces around
the sign. Quotes may be double or single, and may have backslashes before them, as in JSON inside a
string. A field's numbers are its value, if that's one number, bare or alone in quotes, or else the
numbers of a flat list in square brackets.

In such a list after a quoted key, each comma outside a string parts two items, so
`"job_ids":[4417,4418]` reads as it would with a space after the comma. Anywhere else `4417,4418` could
be a decimal, and gets no note, even in `jobs=[4417,4418]`, `IN (4417,4418)` or a list that's cut off.

- **Where the key isn't a table's label,** its numbers are left alone, as in `workers=6`,
  `"priority":17` and `"sizes":[6, 12]`. The keys `id`, `ids` and `ref`, in any case, say only that this
  is some ID, so it's weighed like any number with no label. The numbers of a list after `IN` or `NOT IN`
  go by their key in the same way, even in a sentence, so those of `status IN (902, 17)` are left alone.
- **Where the key is a table's label in the plural,** with no word such as `id` or `ids` after it, one
  number that no list goes on from is a count, and is left alone, as in `active_users=17`. These are
  named: `user_ids=17`, `"users":[17]`, `users=17, 902`, `users 17` and `/users/17`.
- **Where the key is a table's label and the value is a list,** it labels each number that has no label
  of its own, as in `job=[4417, 4418]` and `"users":[null, 17]`.
- **Where the key is a table's label by itself,** the previous field's value never changes which table
  that is. So `app=billing-service account_id=902` is an account, even if there's a table of service
  accounts. `service account 902` is one of those, and `type=user id=902` is a user.

A number that's left alone is no evidence for any other. None of these rules touches an ID such as
`j-7f3`.

A line can't always tell what a key means, so these rules have limits:
- A real ID under another key, such as `target=902` or `created_by=17`, gets no note until you add that
  key to labels.txt. That doesn't work for [every key](#other-limits).
- A single ID under a plural key, as in `owners=17`, is taken for a count. A count is taken for an ID
  under a key such as `user=17`, `users_num=17` or `jobs_per_user=17`, or in `users: 17`.
- A list goes on if `,`, `&`, `and` or `or` leads to a number or to one of that table's IDs, unless
  that's a key, a date or a quantity. So `users=17, 3 idle` is taken for a list.
- Anything with a field's shape is one, even in a sentence or a message: `can't open "x": 4417`. All
  that's between a list's brackets is its value, apart from longer strings, inner fields and
  labelled IDs.
- Anything else is prose, and may still get a false name: `workers: 6`, `workers == 6`, `ticket=#17`,
  `"msg":"6 idle"`, the 12 of `workers=6, 12`, and a list that's nested or cut off.
- A field's number can still be part of a date or a phrase. In `date=6 janvier 2027` and `try=3 of 12`,
  both numbers are left alone, and so are those of `retries=6 failed 2027`.

## Other limits
[REVIEWS.md](REVIEWS.md) has examples of most of these.

**A secret or an ignored column can be printed.**
- `Columns.txt` with a capital is skipped with no warning, so nothing is ignored. So is `Labels.txt`.
- A column such as `passwd` or `api_key` can be guessed to be the name. Even `token` is shown if it's
  guessed to be the ID, or a link to tokens.csv. Use `ignore` on such columns.
- A stray quote in a .csv joins the rows up to the next quote into one cell. They're lost, and if that
  cell is a name, it shows them whole, with their ignored columns.

**Tables can be misread, with no warning.**
- No ID is found if a title line is above a header that's cut at tabs or semicolons, if a header has more
  commas than its real separator, or if a two-column .tsv has a blank first title.
- A table's own `account_number`, or a column named for another of its labels, becomes a false link.
- Don't put `_id` in labels.txt. It makes `accounts.id` and `order_id` labels of that table.
- A singular that ends like a plural, such as `analysis` or `chassis`, doesn't work as a field's key or a
  link column, even from labels.txt. And news.csv answers to `new`.

**A number can be named from the wrong table.**
- A quoted SQL name reads as bare only before `=`, `IN` and `NOT IN`, so the 902 of
  `"users"."id" != 902` has no label.
- Other forms of label aren't known: `scheduler/job 902`, `job_ids[0]=902`, `**job** 902`,
  `Job with id 902`, `user ID is 902`, `Key (job_id)=(902)`, `[["user_id", 902]]` and
  `user_id=np.int64(902)`. Nor is the 902 labelled in `jobs: Some([902])`,
  `jobs: [Some(7), Some(902)]`, `user_ids: [17, null, 902]` or `user: {name: "lee", id: 902}`.
- A word can be taken for the label of what comes next: a closing tag in `</owner><id>902</id>`, a path
  before a tab, and the `user` or `users` of `user= id=902` and `msg="loaded users" num=17`.

**A number that's no ID can be named,** and can then hide a tie.
- Only a table's label reaches an object's later `id`. So `"shard":{"id":6}` gets no note, but the 6 of
  `"shard":{"name":"x","id":6}` is weighed, and may be named.
- Ports, counts and amounts: `http://jobs:4417`, `deleted 1 account`, `1 row`, `accounts (17 ms)`,
  `user 17 of 902`, `902 €`, `USD 902`, `17 %` and `17 milliseconds`.
- Parts of some dates. Month names are English, so the 6 of `6 janvier` and of `enero 6, 2027` may get a
  note. So may parts of `2027-01-06 to 17`, `Jan 6 → 17`, `LocalDate.of(2027, Month.JANUARY, 6)`,
  `{{2027, 1, 6}, {12, 17, 31}}`, `hour: 12, minute: 17` and a date that's split by tabs.
- Single digits in a UTF-16 log, even inside dates and decimals. Convert the log to UTF-8 first.
- A number in a color code that's written out, as in `\x1b[1;31;17m`.

**An ID can be missed.**
- A date outweighs a label, so `user 17 Jan Smith`, `release 1.2.10`, `ticket SEP-17` and `user marc` get
  no note.
- `#`, `|`, a space, and `/` or `:` after a letter, all part words, so an ID that has one is never found.
  The 17 of `INV#17`, `auth0|17` or `17/EU` may get a note instead.

**Notes, speed and size.**
- Names keep their `|` and `->`, which can look like a tie or a link.
- A chain can stop short of `--depth` where two ways lead to one row, depending on the columns' order.
- Densely linked tables are much slower, even with `--depth 0` or `--only`. With 13 tables and about four
  links a row, it read about 700 lines a second.
- Only a newline ends a line, so progress lines that end in a lone CR wait for one.
- Lines and notes have no limit on length. A line of 49 MB can take 2 GB of memory, and only `--depth`
  shortens the notes of rows with many links.

## What's proved and what's tested
The rules below are proved for any line and any loaded tables. The proofs start from what the program
has found, and these jobs are **only tested**:

- **Reading the options and the tables.** That includes labels.txt, columns.txt, cutting a file into
  cells, guessing which columns are IDs, names and links, and storing each with its own row.
- **Finding the labels, dates, counts, fields, objects and SQL names in a line,** and which words may be
  IDs. A label that's missed, or seen where there's none, can give a number the wrong name or hide a tie.
  A date or a count that's missed can get a note. The [limits](#other-limits) give the known cases.
- **Cutting the input into lines,** printing each as it arrives, and never crashing on one.

These are proved:

- **The input comes back.** Stripping an annotated line gives its exact bytes. Annotating adds no
  newline, and leaves the line's own at the end.
- **A note follows a whole word.** It goes right after the word's last byte. A digit at either end of
  the word never touches a letter, a digit or `_`, is never joined to one by `.` or `-`, and is never
  joined to a digit by `,`, `/` or `:`. Other signs, such as `#`, may part a word.
  - The one exception is a comma between the items of a flat, closed list, as in `"ids":[4417,4418]`.
    Telling such a list's key and strings by their quotes, and that every such comma parts two items,
    are only tested.
  - A line with terminal escapes or text outside ASCII is judged as it looks: hidden text is skipped,
    and punctuation is read as ASCII. Nothing else is lost or reordered, and a color code is skipped
    exactly. What else is hidden, and what each punctuation mark is read as, are only tested.
- **Decimals and dates get no note.** That covers a word such as `3.14` or `3,14`, even if a table
  lists it, and any word that was found to be in a date. A doubtful date, such as `20270106`, needs a
  label to get one.
- **Ties are shown.** Every row that has the ID, as its main one or another, is weighed, unless a label
  rules its table out. The rows that no other fits better are all printed, even if they're in one table,
  and the rest aren't. The IDs that point to a row are counted exactly as
  [rule 3](#how-a-number-is-read) says. Only `--no-guesses` and `--only` drop a note that has a reading.
  Which notes are guesses, and that tied rows come in order and once each, are only tested.
- **`--only` adds no note.** It drops exactly the notes that have no reading from a chosen table, and
  changes no word's readings. Choosing every table gives the same output as leaving it out. How far each
  chain goes when only some are chosen is only tested.
- **A label is obeyed.** An ID that was found to have a label right before it is only read from that
  label's table. A number with such a label is always looked up, unless it was found to be in a date or
  to be a [count](#fields), or touches a currency or percent sign. A unit doesn't stop that, so the 17
  of `user (17 ms)` is named. Carrying a label along a list is only tested.
- **Names and links come from the tables.** Beside its fixed words and signs, a note has only its
  rows' kinds and names, and links that are each in a cell of the row that they're shown after.
  `(not found)` means that no row has that ID in the column where the link is looked up. Square brackets
  and control characters in a name are replaced, and other ASCII is kept. Annotating a line always ends,
  whatever circles the links make. Showing every link up to `--depth`, and keeping a name's characters
  outside ASCII, are only tested.
- **A name is made from its own row.** It's one of the row's trimmed cells, or the first pattern with no
  missing cell, filled with that row's cells. If no pattern fits, the row has no name.
- **Ignored cells change nothing.** The IDs, the name and the links that are read from a row are the same
  whatever its ignored cells hold. That an ignored column's title changes no guess is only tested.
- **No name is guessed from a column that's taken for a secret.** Which titles are taken for one is only
  tested. Such a column can still be guessed to be the ID or a link, and so be printed. Use `ignore` to
  keep a column out of the notes.
- **Counts and other fields' numbers are left out.** A number that was found to be a count gets no note,
  and isn't among the IDs that point to a row. The same goes for another field's number, as in
  `workers=6` or `status IN (6)`, unless a label was found for it, as in `a=[job 7]` or `a=[jobs 7, 8]`.
  That a word such as `ports` covers the rest of its list is only tested. So is that these numbers
  don't change how the words around them are read, apart from the [limits above](#fields).

The tests compare whole notes with a separate model, on generated lines, on tables with branching,
broken and circular links, at depths up to 6, and with and without guesses, `--only` or a columns.txt.
Others generate dates in 31 forms, IPv6 addresses, spellings of labels, lines full of hidden text, fields,
table files, and input that arrives in pieces. Generated JSON documents, whole and cut off, check that each
`id` goes by its own object's key. SQL lists and quoted names, written escapes, `Some`, compact JSON lists
and a field after another are each compared with the plain way to write the same line. A list of other
things is compared with a table's list, and a table with ignored columns with one that lacks them. Scripts
try live output, a full disk and large input. Beside a table of a million rows with few links, it took
310 MB and about 70,000 lines a second. [Densely linked tables](#other-limits) are much slower.
