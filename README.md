# explain-ids

A filter that adds readable names beside the IDs in a log, from your own lookup tables.

Build it with `stet release -o out/explain-ids`, and put out/ on your PATH.

    $ echo 'job 4417 failed for account 902' | explain-ids --tables example/tables
    job 4417 [= nightly-export -> account Acme Corp] failed for account 902 [= Acme Corp -> owner Dana Okafor -> team Payments]

    $ echo 'access denied to 902' | explain-ids -t example/tables
    access denied to 902 [= account Acme Corp -> owner Dana Okafor -> team Payments | user Lee Chen -> team Platform]

    $ explain-ids -t example/tables example/sample.log | explain-ids --strip | cmp - example/sample.log

It reads a file or standard input, and prints each line as it arrives, so it can follow `tail -f`.

| Option | Meaning |
|-|-|
| `-t`, `--tables DIR` | The folder of lookup tables. |
| `-d`, `--depth N` | How many links in a row to show, from 0 to 1000. The default is 4, and `-> ...` marks a cut. |
| `--no-guesses` | Leave a number alone if nothing on its line says what it is. |
| `--strip` | Remove the annotations. This needs no tables. |

It exits with 2 for a mistake in the options, or tables or input that can't be read, and with 3 if
output was lost.

## Tables
Each UTF-8 `.csv` or `.tsv` file in the folder is a table with a header row. See example/tables.

- The file's name is its **label**. accounts.csv answers to `account`, `accounts`, `account_id`,
  `billingAccountId` and so on.
- The **ID** is in the column `id` or `account_id`, or else the first. The **name** is in `name`,
  `account_name`, `title` or `account`, or else the first other column that isn't a link.
- A column that's named for a label, such as `team` or `backup_team_id`, is a **link** to that table.
- An optional labels.txt adds labels, and words whose numbers aren't IDs:

      users: owner, assignee
      not ids: shard

## How a number is read
1. Digits in a date, a decimal or a longer identifier are left alone. So are numbers that are plainly
   something else, such as `17 ms`, `port 902` and `sshd[902]`, and those that a [field](#fields)
   rules out.
2. A label right before an ID decides its table, as in `job 4417`, `"job_id":4417`, `/jobs/4417` and
   `jobs 4417, 4418`. If that table doesn't have the ID, there's no annotation.
3. Otherwise, the row that the most IDs on the line point to wins. Another ID points to a row if one
   leads to the other within four links, and the same ID does if it's labelled elsewhere on the line.
4. Between equals, the nearest label within four words wins, unless it has a value of its own.
5. Readings that are still equal are all shown, with `|` between them. A number that's in one table
   and has no evidence is marked `maybe`.

Where the input itself has ` [=`, it's printed as ` [==`, so that `--strip` can tell it from a note.

## Fields
A field is a key, then one `=` or, after a quoted key, a `:`, then a value. There may be spaces around
the sign. Quotes may be double or single, and may have backslashes before them, as in JSON inside a
string. A field's numbers are its value, if that's one number, bare or alone in quotes, or else the
numbers of a flat list in square brackets.

- **Where the key isn't a table's label,** its numbers are left alone, as in `workers=6`,
  `"priority":17` and `"sizes":[6, 12]`. The keys `id`, `ids` and `ref`, in any case, say only that this
  is some ID, so it's weighed like any number with no label.
- **Where the key is a table's label in the plural,** with no word such as `id` or `ids` after it, one
  number that no list goes on from is a count, and is left alone, as in `active_users=17`. These are
  named: `user_ids=17`, `"users":[17]`, `users=17, 902`, `users 17` and `/users/17`.
- **Where the key is a table's label and the value is a list,** it labels each number that has no label
  of its own, as in `job=[4417, 4418]` and `"users":[null, 17]`.

A number that's left alone is no evidence for any other. None of these rules touches an ID such as
`j-7f3`.

A line can't always tell what a key means, so these rules have limits:
- A real ID under another key, such as `target=902`, `created_by=17` or `"_id":17`, gets no note until
  you add that key to labels.txt.
- A single ID under a plural key, as in `owners=17`, is taken for a count. A count is taken for an ID
  under a key such as `user=17`, `users_num=17` or `jobs_per_user=17`, or in `users: 17`.
- A list goes on if `,`, `&`, `and` or `or` leads to a number or to one of that table's IDs, unless
  that's a key, a date or a quantity. So `users=17, 3 idle` is taken for a list.
- Anything with a field's shape is one, even in a sentence or a message: `can't open "x": 4417`. All
  that's between a list's brackets is its value, apart from longer strings, inner fields and
  labelled IDs.
- Anything else is prose, and may still get a false name: `workers: 6`, `workers == 6`, `ticket=#17`,
  `"msg":"6 idle"`, the 12 of `workers=6, 12`, and a list that's nested or cut off.
- A field's number can still be part of a date or a phrase. In `day=6 janvier 2027` and `try=3 of 12`,
  both numbers are left alone.

## What's proved and what's tested
Proved, for every call that returns:
- Stripping an annotated line gives back its exact bytes, whatever the line and the tables hold.
  Cutting the stream into lines and writing them out is only tested.
- No word that's taken for an ID has its first or last digit touching a letter, a digit or `_`, joined to
  one by `.` or `-`, or joined to a digit by `,`, `/` or `:`. That's proved of the line after colors
  are removed and punctuation is made ASCII. That cleaning, placing the note, and recognizing dates
  such as `Jan 6` are only tested.
- Of an ID's scored readings, just those that no other beats are kept, so a tie is never broken.
  Finding, scoring and printing the readings is only tested.
- An ID that was found to have a label is only read from that label's table. Finding labels is only
  tested.

Tested: rules 2 to 5 and the two rules on fields, against a separate model on generated tables and
lines; that a count or another field's number makes no difference to generated text around it; loading
tables, following links and circles, live output, and large input. Beside a table of a million rows, it
took 310 MB and about 70,000 lines a second.
