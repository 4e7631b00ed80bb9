# explain-ids

explain-ids is a filter for people who read logs. It looks up the IDs on each line in your own tables,
and adds their names in brackets, so that you can see whose job 4417 is without leaving the log.

## First use
Build the program and try it from the top of this project, which has some tables in example/tables.

    $ stet release -o out/explain-ids
    $ echo 'job 4417 failed for account 902' | out/explain-ids --tables example/tables
    job 4417 [= nightly-export -> account Acme Corp] failed for account 902 [= Acme Corp -> owner Dana Okafor -> team Payments]

Each note gives a row's name, and then follows its links to other rows. If two rows fit equally well, you
see both, with `|` between them. If only one row has a number, but nothing on the line speaks for it, the
note says `maybe`.

    $ printf 'access denied to 902\nsaw 6\n' | out/explain-ids -t example/tables
    access denied to 902 [= account Acme Corp -> owner Dana Okafor -> team Payments | user Lee Chen -> team Platform]
    saw 6 [= maybe team Payments]

The program reads a file or standard input, and prints each line as it arrives, so it can follow
`tail -f`. `--strip` gives you back the exact input. To make that possible, a ` [=` in the input is
printed as ` [==`.

    $ out/explain-ids -t example/tables example/sample.log | out/explain-ids --strip | cmp - example/sample.log

For your own logs, make a folder with one file for each kind of ID, such as this jobs.csv. If a table
holds anything private, read the [first limits](#limits) before you use it.

    id,name,account_id
    4417,nightly-export,902

## Options
| Option | Meaning |
|-|-|
| `-t`, `--tables DIR` | Read the tables from this folder. |
| `-d`, `--depth N` | Show up to N links in a row, from 0 to 1000. The default is 4, and `-> ...` marks a cut. |
| `--only TABLES` | Give notes only to these tables' IDs, as in `--only accounts,jobs`. Other IDs are still evidence. |
| `--no-guesses` | Leave a number alone if nothing on its line says what it is. |
| `--strip` | Remove the notes. This needs no tables. |

A mistake in the options or the tables stops the program before it prints anything. It exits with 2 for
such a mistake or for input that can't be read, and with 3 if output was lost.

## Tables
Each UTF-8 `.csv` or `.tsv` file in the folder is a table with a header row.

- The file's name is the table's **label**. accounts.csv answers to `account`, `accounts`, `account_id`,
  `AWSAccountId` and so on, in capitals or not.
- The **ID** is in the column `id` or `account_id`, or else in the first.
- The **name** is in `name`, `account_name`, `title` or `account`, or else in the first other column that
  isn't a link. No name is guessed from a title that has `password`, `secret` or `token` in it, unless it
  ends in `name`.
- A column that's named for a label, such as `team` or `backup_team_id`, is a **link** to that table.

An optional labels.txt adds labels, such as an irregular singular, and words whose numbers aren't IDs.

    users: owner, assignee
    mice: mouse
    not ids: shard

An optional columns.txt corrects the guesses about columns, so that you can use an export as it is. This
is part of example/exports/columns.txt.

    [accounts]
    id: number
    also: stripe_id
    name: {company} ({region})
    name: {company}
    link: created_by -> users
    ignore: tax_code

    [invoices]
    link: payer -> accounts by stripe_id

- `id` chooses the main ID.
- `also` gives each row another ID. If that belongs to several rows, they're weighed like any tie.
- `name` is a pattern, in which each `{column}` stands for its cell. The first pattern with no missing
  cell names the row. A cell is missing if it's blank, `NULL`, `null` or `\N`.
- `link` makes a column a link. Its cells are looked up among the other table's main IDs, or with `by`,
  in the ID column that you name.
- `ignore` reads the table as if it didn't have the column.

With that file, a Stripe ID is named too.

    $ echo 'charge failed for cus_9XkQ2' | out/explain-ids -t example/exports
    charge failed for cus_9XkQ2 [= account Acme Corp (EU) -> created by Priya Nair]

## How a number is read
1. Digits in a date, a decimal or a longer identifier are left alone, and so is a count such as
   `active_users=17`.
2. A label right before an ID or its list decides the table, as in `job 4417`, `"job_id":4417`,
   `/jobs/4417`, `jobs 4417, 4418` and `job_id IN (4417, 4418)`. So does the key of a JSON object, for
   the `id` in it. If that table doesn't have the ID, there's no note.
3. A number that's plainly something else is left alone, as in `17 ms`, `port 902` and `sshd[902]`. So is
   the number of a key that no table answers to, as in `workers=6` and `status IN (6, 12)`, unless the
   key is `id`, `ids` or `ref`.
4. Otherwise, the row that the most IDs on the line point to wins. Another ID points to a row if one
   leads to the other within four links, or if it's another ID of that row. The same ID does if it's
   labelled elsewhere on the line.
5. Between equals, the nearest label within four words wins, unless it has an ID or a value of its own.

[NOTES.md](NOTES.md) has the fine points of these rules, and of the tables and the options.

## Limits
**A secret or an ignored column can be printed.**
- `Columns.txt` with a capital is skipped with no warning, so nothing is ignored. So is `Labels.txt`.
- A column such as `passwd` or `api_key` can be guessed to be the name. Even `token` is shown if it's
  guessed to be the ID, or a link to tokens.csv. Use `ignore` on such columns.
- A stray quote in a .csv file joins the rows up to the next quote into one cell. They're lost, and if that
  cell is a name, it shows them whole, with their ignored columns.

**Tables can be misread, with no warning.**
- No ID is found if a title line is above a header that's cut at tabs or semicolons, if a header has more
  commas than its real separator, or if a two-column .tsv file has a blank first title.
- A table's own `account_number`, or a column named for another of its labels, becomes a false link.
- `users: _id` in labels.txt makes `accounts.id` and `order_id` labels of users too, so don't write it.
- A singular that ends like a plural, such as `analysis` or `chassis`, doesn't work as a key or a link
  column, even from labels.txt. And news.csv answers to `new`.

**A number can be named from the wrong table.**
- A quoted SQL name reads as bare only before `=`, `IN` and `NOT IN`, so the 902 of
  `"users"."id" != 902` has no label.
- Nor is 902 labelled in `scheduler/job 902`, `job_ids[0]=902`, `**job** 902`, `Job with id 902`,
  `user ID is 902`, `Key (job_id)=(902)`, `[["user_id", 902]]`, `user_id=np.int64(902)`,
  `jobs: Some([902])`, `jobs: [Some(7), Some(902)]`, `user_ids: [17, null, 902]` or
  `user: {name: "lee", id: 902}`.
- A word can be taken for the label of what comes next. That happens to the closing tag of
  `</owner><id>902</id>`, to a path before a tab, and in `user= id=902` and `msg="loaded users" num=17`.

**A number that's no ID can be named,** and can then hide a tie or change another number's table.
- Only a table's label reaches an object's later `id`. So `"shard":{"id":6}` gets no note, but the 6 of
  `"shard":{"name":"x","id":6}` may be named.
- Some ports, counts and amounts aren't known as such, as in `http://jobs:4417`, `deleted 1 account`,
  `1 row`, `accounts (17 ms)`, `user 17 of 902`, `902 €`, `USD 902`, `17 %`, `17 milliseconds`, and
  `17 ms` with two spaces.
- A count is taken for an ID in `user=17`, `users_num=17`, `jobs_per_user=17`, `users: 17` and
  `users=17, 3 idle`.
- A key doesn't rule out its number in `workers: 6`, `workers == 6`, `ticket=#17` or `"msg":"6 idle"`. Nor
  does it rule out the 12 of `workers=6, 12`, or the numbers of a list that's nested or cut off.
- Month names, plurals and units are English, so the 6 of `6 janvier` or `enero 6, 2027` may be named.
- So may parts of `2027-01-06 to 17`, `Jan 6 → 17`, `12 / 2027`, `LocalDate.of(2027, Month.JANUARY, 6)`,
  `time.Date(2027, time.December, 6)`, `{{2027, 1, 6}, {12, 17, 31}}` and `hour: 12, minute: 17`. The same
  goes for a time written with spaces, a year after a zone such as `Europe/Paris`, and a date that's split
  by tabs or `|`.
- In a UTF-16 log, single digits are named even inside dates and decimals. Convert it to UTF-8 first.
- A number may be named in a color code that's written out, as in `\x1b[1;31;17m`.

**An ID can be missed.**
- An ID under another key, such as `target=902` or `created_by=17`, gets no note until you add that key to
  labels.txt. That holds for anything shaped like a field, even `can't open "x": 4417`.
- One ID under a plural key, as in `owners=17`, is taken for a count.
- `4417,4418` could be a decimal, so it gets no note, even in `jobs=[4417,4418]` or `IN (4417,4418)`. Only
  a closed, flat list after a quoted key, as in `"job_ids":[4417,4418]`, needs no spaces.
- A date outweighs a label, so `user 17 Jan Smith`, `release 1.2.10`, `ticket SEP-17` and `user marc` get
  no note.
- `#`, `|`, a space, and `/` or `:` after a letter all part words, so an ID that has one is never found.
  The 17 of `INV#17`, `auth0|17` or `17/EU` may get a note instead.

**Notes can be unclear, late or large.**
- Names keep their `|` and `->`, which can look like a tie or a link.
- A chain can stop short of `--depth` where two ways lead to one row, depending on the columns' order.
- Only a newline ends a line, so progress lines that end in a lone CR wait for one.
- Beside a table of a million rows with few links, the program took 310 MB and read about 70,000 lines a
  second. With 13 tables and about four links a row, it read about 700, even with `--depth 0` or `--only`.
- Lines and notes have no limit on length. A line of 49 MB can take up to 2 GB of memory, and only
  `--depth` shortens the notes of rows with many links.

## What's proved and what's tested
These rules are **proved** for any line and any loaded tables.

- **The input comes back.** Stripping an annotated line gives its exact bytes. Annotating adds no newline,
  and leaves the line's own at the end.
- **A note follows a whole word.** A digit at either end of the word never touches a letter, a digit or
  `_`, is never joined to one by `.` or `-`, and is never joined to a digit by `/`, `:` or `,`, apart from
  a comma of a closed, flat list. A line with colors or other hidden text is judged as it looks.
- **Decimals and dates get no note.** That covers a word such as `3.14` or `3,14`, and any word that was
  found to be in a date. A doubtful date, such as `20270106`, needs a label to get one.
- **Counts and other keys' numbers are left out.** A number that was found to be a count gets no note, and
  points to no row. The same goes for another key's number, unless it has a label, as in `a=[job 7]`.
- **A label is obeyed.** An ID that was found to have a label right before it is only read from that
  label's table. A number with a table's label is always looked up, unless it was found to be in a date or
  to be a count, or touches a currency or percent sign.
- **Ties are shown.** Every row that has the ID is weighed, unless a label rules its table out, and the IDs
  that point to it are counted as [rule 4](#how-a-number-is-read) says. The rows that no other fits better
  are all printed, and the rest aren't. Only `--no-guesses` and `--only` drop a note that has a reading.
- **`--only` adds no note.** It drops exactly the notes that have no reading from a chosen table, and
  changes no word's readings. Choosing every table gives the same output as leaving it out.
- **Names and links come from the tables.** Beside its fixed words and signs, a note has only its rows'
  kinds, names and links, with square brackets and control characters replaced. A link is only shown as
  `(not found)` if no row has its ID in the column where it's looked up. Annotating a line always ends,
  whatever circles the links make.
- **A row is read from its own cells.** Its name is one of them, or the first pattern that fits, filled with
  them. What its ignored cells hold changes none of its IDs, its name or its links. No name is guessed from
  a column that's taken for a secret.

The proofs start from what the program has found. The finding, and these other jobs, are **only tested**.

- **Reading the options and the tables** includes labels.txt, columns.txt, cutting a file into cells,
  guessing what each column is or whether it's a secret, and storing each cell with its own row.
- **Reading a line** includes finding its hidden text, punctuation, labels, dates, counts, fields, lists,
  objects and SQL names, and which words may be IDs. It also includes carrying a label along a list, and
  keeping a number that's left alone from changing how the words around it are read. A slip there can give
  a number the wrong name or hide a tie, and the [limits](#limits) give the known cases.
- **Wording a note** includes which notes are guesses, that tied rows come in order and once each, how far
  each chain goes, and keeping a name's characters outside ASCII.
- **Running** includes cutting the input into lines, printing each as it arrives, and never crashing.

The tests compare whole notes with a separate model, on generated lines and tables. Others generate dates,
addresses, fields, JSON and SQL, and scripts try live output, a full disk and large input.

## Working on the code
`stet test --scripts` runs the tests, and `stet prove` checks the proofs. Each .tests file in src/ is named
for the rules that it tries, and most use the tables of firm.tests and the checks of helpers.tests.

tables.stet loads the tables, and layouts.stet chooses their columns. explain.stet then takes each line
through these steps.

1. plain.stet removes what a reader can't see, and words.stet cuts the rest into words.
2. normal_form.stet rewrites `Some(…)`, quoted SQL names and compact JSON lists into their usual forms.
3. survey.stet decides what each word means, from labelling.stet, roles.stet and dates.stet.
4. mentions.stet lists the words that may be IDs, and evidence.stet weighs their rows.
5. chains.stet describes the rows that win, and notes.stet writes that into the line.
