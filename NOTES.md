# Notes

## Rules that must always hold
1. Removing the annotations gives me back my input, byte for byte, whatever was in it.
2. Digits inside a date, a decimal or a longer identifier are never annotated.
3. When two rows fit the evidence equally well, I see both, even if they're in one table.
4. A number that is labelled as one thing is never named as another.
5. Every name and link that I'm shown is in the tables, and links that go in a circle don't hang the
   filter.
6. I see each line as soon as it arrives, and it's still one line.
7. A number that its field says is something else, or a count, is never named, and never changes which
   table another number is read from. Where it could start a date, rule 2 wins.
8. What's in an ignored column never appears in a note, and never changes one.
9. Every name that I'm shown is made only of its own row's cells and its pattern's text.
10. `--only` never gives a note to a word that has none without it.
11. Choosing every table with `--only` gives the same output as leaving the option out.
12. An object's key labels its own `id`, whatever the order of its fields.

## Other rules
- An ID matches only as a whole word, exactly as its table spells it: `0902` isn't `902`.
- An ID with no digit, such as `ops`, is annotated only right after its label. One such as `j-7f3`
  needs no evidence, and is never marked `maybe`.
- `job-4417`, `4417.log` and `4417:retry` are each one word. A date, a time or a decimal is left alone
  even if a table lists it as an ID.
- A date outweighs a label, as in `job 6 Jan`. Where the date is doubtful (`20270106`, `12 may`,
  `in 2027`, `6 janvier 2027`, `[2027, 1, 6]`, `1/6, 2027`, `17 until Jan 6`), a label outweighs it.
  Month names, plurals and units are English. A tab or `|` separates columns, so a date doesn't run
  across one.
- A word is only a date if its numbers could be one's. `SEP-4417` and `12-34-56` may be IDs, but
  `SEP-17`, `SEP-2027` and `1.2.10` may not. Beside a month's name, years go from 1500 to 2199.
- A date that's listed straight after `(` or `[` may have a seventh number, of up to six digits, as
  `datetime(2027, 1, 6, 12, 17, 31, 4417)` does. With no bracket, it ends at its sixth.
- Some dates aren't known as such, and their parts may be named: those in README.md's limits, one with no
  month's name and only two numbers (`12 / 2027`), a time written with spaces, a year after a zone such
  as `Europe/Paris`, and Go's `time.Date(2027, time.December, 6)`.
- Colors, titles, hyperlinks, inline pictures and invisible characters change no note. A note goes
  before any of them that follow its ID.
- A number with no label is left alone in a path, straight after `word:`, `]:` or `word[`, beside `::`,
  and after a word such as `order_id` that no table answers to, even outside a field. A backslash beside
  it counts as a path, unless it escapes the quote around a field's number. So `\"id\":\"902\"` is read,
  and the 902 of `\"msg\":\"saw 902\"` gets no note.
- An object's key also labels the `id` in Ruby's `"user"=>{…}`, in a tuple or a list of lists, and in an
  object that's written as its string, as in `"user":"{\"id\":902}"`. A bare `id=902` is only the
  object's own after a comma, and if none of its keys so far is quoted.
- A written `\n`, `\r` or `\t` before a table's label is an escape, however many backslashes it has,
  unless a folder follows, as in `music\tracks\5`. In a path that starts with a drive, the label must
  also be all that's left of the path: `C:\nuser 902` is labelled, and `C:\new_user 902` isn't.
- `Some(…)` is only seen through if it's spelled just so, and holds one word, bare or quoted, or another
  such `Some`. Any label will do before it, so `port: Some(902)` and `order_id: Some(902)` get no note.
- A quoted SQL name needs no dot, so `[user_id] = 902` is a user, but the brackets of `rows[i].id` hold
  no name. Nor is a number alone a name. A quoted part may have several words, as in `[all users].[id]`.
- No label reaches into an IPv6 address, as in `host ::1`, but `job::7` is a labelled ID.
- Only a plural covers a list with no `IN` or `=[`, as with a table's label. So the 902 of `port 31, 902`
  and of `order_id: [31, 902]` may be named, and that of `orders.id 31, 902` isn't.
- A value with no quotes ends at the first space. So `msg=calling billing service account_id=902` is
  read as a service account, and so is `app: service account_id=902`, where `app:` makes no field.
- A field's number may have a sign: `offset=-1` is left alone even if a table lists `-1`.
- A label belongs to one table. A clash, a blank or repeated ID, or a malformed row stops the program
  before it prints anything.
- A .tsv file is cut at its tabs if its header has one. Otherwise a table's header decides between
  commas, semicolons, tabs and bars. In either, a cell may be put in quotes.
- A note shows a table's name in the singular, and may guess a rare one wrongly, as `heroe` for heroes.
- A chain stops at a row whose own settled note is printed on the same line, and follows no row twice.
  Several links are shown as `-> (a; b)`, and a broken one as `owner 9 (not found)`.
- `--only` goes by what an ID is read as. One that a chosen table has gets no note if another table's
  row fits it better. A word under `not ids` names no table. If the option is repeated, the last one
  counts.
- A link cell that's empty, `NULL`, `null` or `\N` is no link. A row with no name is shown by its ID.
- Two IDs of one row count as two for a row that it's linked to, and as one for each other.
- In columns.txt, settings and `by` are in small letters. A line may be indented, and a `#` after its
  start is only text. A column with a blank title can't be named, nor one with a brace in a pattern.
- Where titles differ only in case or in the spaces around them, `ignore` covers them all, and any other
  setting means the first.
- An ignored column must still be well formed. A title that's repeated exactly is refused, and so is a
  tab-separated cell with both a tab and a line break, which could hide rows.
- An `also` column is a link only if a `link` line says so. A column that `id` passes over is guessed
  like any other, so `account_id` may become a link.
- A column that `link` names is a link even beside a twin that ends in a word for ID. It isn't the last
  resort for a name. Its title is shown as a guessed link's is, so `manager_id` is `manager`.
- A link's arrow needs no spaces, unless a title has an arrow of its own, as `data->>owner` does. A `by`
  column that isn't an ID is reported at the link's line, after every other kind of mistake.
- A pattern loses the spaces at its ends. A guessed name, unlike a pattern's cell, is shown even if it's
  `NULL`.
- A column whose title would make it the name isn't guessed as a link, even if a pattern names the row
  or the title is a secret's, as `token` is in tokens.csv.
- In a name, square brackets are shown as round ones, and control characters as spaces.
- The tables are read once, at the start. Hidden files and subfolders' files are ignored, and a
  symbolic link that leads out of the folder is refused.
- `--strip` leaves a note that was cut off before its closing bracket.
