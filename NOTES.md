# Notes

## Rules that must always hold
1. Removing the annotations gives me back my input, byte for byte, whatever was in it.
2. Digits inside a date, a decimal or a longer identifier are never annotated.
3. When two rows fit the evidence equally well, I see both, even if they're in one table.
4. A number that is labelled as one thing is never named as another. An object's key labels its own `id`,
   whatever the order of its fields.
5. Every name and link that I'm shown is in the tables, and a name is made only of its own row's cells and
   its pattern's text. Links that go in a circle don't hang the filter.
6. I see each line as soon as it arrives, and it's still one line.
7. A number that its field says is something else, or a count, is never named, and never changes which
   table another number is read from. Where it could start a date, rule 2 wins.
8. What's in an ignored column never appears in a note, and never changes one.
9. `--only` never gives a note to a word that has none without it, and choosing every table gives the same
   output as leaving it out.

## Other rules
### Words and dates
- An ID matches only as a whole word, exactly as its table spells it. `0902` isn't `902`, and `job-4417`,
  `4417.log` and `4417:retry` are each one word. A date, a time or a decimal is left alone even if a table
  lists it. A number that's left alone is no evidence for any other.
- An ID with no digit, such as `ops`, needs a label. One such as `j-7f3` needs no evidence, is never marked
  `maybe`, and isn't ruled out by a key or a word such as `status`.
- Colors, titles, hyperlinks, inline pictures and invisible characters change no note. A note goes before
  any of them that follow its ID.
- A label outweighs a doubtful date, such as `20270106`, `12 may`, `in 2027`, `6 janvier 2027`,
  `[2027, 1, 6]`, `1/6, 2027` or `17 until Jan 6`.
- A word is only a date if its numbers could be one's, so `SEP-4417` and `12-34-56` may be IDs. Beside a
  month's name, years go from 1500 to 2199.
- A listed date ends at its sixth number. Straight after `(` or `[` it may have a seventh, of up to six
  digits, as `datetime(2027, 1, 6, 12, 17, 31, 4417)` does.
- A number with no label is left alone in a path, straight after `word:`, `]:` or `word[`, beside `::`, and
  after a word such as `order_id` that no table answers to. A backslash beside it counts as a path, unless
  it escapes the quote around a field's number, as in `\"id\":\"902\"`.

### Labels and lists
- A label reaches its ID in `job[id]=4417` and `job::7`, but never reaches into an IPv6 address.
- A plural covers a list that goes on by `,`, `&`, `and` or `or`, or by spaces in square brackets. That
  holds for a word that rules out numbers too, as in `ports 31, 902` and `orders.id 31, 902`. A singular
  only covers a list after `IN`, or a field's list in square brackets. So the 902 of `port 31, 902` or of
  `order_id: [31, 902]` may be named.
- A list after `IN` or `NOT IN` has only single words, bare or quoted, and is closed. Its numbers go by the
  word before it as they would by a key, even in a sentence.
- A quoted key that's a table's label labels the `id` or `ids` of its object, and of each object in its
  list, tuple or list of lists. An inner object goes by its own key. That holds in either kind of quotes,
  in Ruby's `"user"=>{…}`, in JSON inside a string, in `"user":"{\"id\":902}"`, and on a line that's cut off
  later. A bare `id=902` is only the object's own after a comma, and if none of its keys so far is quoted.
- A SQL name may be quoted in double quotes, backticks or square brackets, and a part may have several
  words, as in `[all users].[id]`. It needs no dot, so `[user_id] = 902` is a user. The brackets of
  `rows[i].id` hold no name, and nor is a number alone one.
- A table's label straight after a written `\n`, `\r` or `\t` counts as it would after a space, however many
  backslashes that has, unless a folder follows, as in `music\tracks\5`. In a path that starts with a drive,
  the label must also be all that's left: `C:\nuser 902` is labelled, and `C:\new_user 902` isn't.
- Right after any label or as a field's value, `Some(902)` reads as `902` does. It has to be spelled just
  so, and hold one word, bare or quoted, or another such `Some`.

### Fields
- A field is a key, then one `=` or, after a quoted key, a `:`, then a value. There may be spaces around
  the sign. Quotes may be double or single, and may have backslashes before them.
- A field's numbers are its value, if that's one number, bare or alone in quotes, or else all the numbers
  of a flat list in square brackets, apart from those in longer strings or inner fields. They may have a
  sign, so `offset=-1` is left alone. They can still be part of a date or a phrase, as in `try=3 of 12`.
- A key that's a table's label labels each number of its list that has no label of its own, as in
  `"users":[null, 17]`. The keys `id`, `ids` and `ref` may be in any case.
- One number under a table's plural is a count, unless a word such as `ids` follows the plural, or a list
  goes on to a number or one of that table's IDs. A key, a date or a quantity is no item of such a list.
- The previous field's value never changes the table of a key that's a label by itself. So
  `app=billing-service account_id=902` is an account, even beside a table of service accounts, while
  `type=user id=902` is a user. A value with no quotes ends at the first space, so
  `msg=calling billing service account_id=902` is a service account.
- A key is only a nearby label for the numbers inside its own object or list.

### Notes and options
- A chain stops at a row whose own settled note is printed on the same line, and follows no row twice.
  Several links are shown as `-> (a; b)`, and a broken one as `owner 9 (not found)`.
- A row with no name is shown by its main ID. In a name, square brackets are shown as round ones, and
  control characters as spaces. A table's name is shown in the singular, which may be guessed wrongly, as
  `heroe` is for heroes.
- Tied rows of one table come with the main ID's first, and the rest in the order of the `also` lines. Two
  IDs of one row count as two for a row that it's linked to, and as one for each other.
- `--only` takes any of a table's labels, with spaces around it or twice, but no unknown or empty name, and
  no word under `not ids`. If the option is repeated, the last one counts. It goes by what an ID is read as,
  and shows a tie whole if any of its rows is in a chosen table. Links still lead to the other tables.
- `--strip` ignores `--only`, and leaves a note that was cut off before its closing bracket.

### Tables
- The tables are read once, at the start. Hidden files and subfolders' files are ignored, and a symbolic
  link that leads out of the folder is refused.
- A .tsv file is cut at its tabs if its header has one. Otherwise a table's header decides between commas,
  semicolons, tabs and bars. In either, a cell may be put in quotes.
- These are refused, even in an ignored column: a malformed row, a title that's repeated exactly, and a
  tab-separated cell with both a tab and a line break, which could hide rows. So are a label with two
  meanings, a blank main ID, and an ID that's repeated in its column.
- In a title, `ACCOUNTID` and `accounts_id` count as `account_id`.
- A missing cell is no `also` ID, and a link cell that's empty, `NULL`, `null` or `\N` is no link. A guessed
  name is shown even if it's `NULL`.
- A column isn't guessed to be a link if it's the main ID or an `also` column, or if its title would make it
  the name, even where a pattern names the row or the title is a secret's. One that `id` passes over is
  guessed like any other.
- A guessed link is ignored beside a twin that adds a word for ID, as `user` is beside `user_id`, even if the
  twin is an `also` column.
- A `link` line makes any column a link, in place of the guess. Its title is shown as a guessed link's is,
  so `manager_id` is `manager`, and doesn't become a label. Neither it nor an `also` column is the last
  resort for a name.

### columns.txt
- A heading names a table by any of its labels. Settings and `by` are in small letters, and every setting
  but `id` may repeat. A line may be indented. Blank lines, and lines that start with `#`, are skipped, but
  a later `#` is only text.
- A column is named by its whole title, ignoring ASCII case and the spaces around it, and may have several
  uses. Where that fits several titles, `ignore` covers them all, and any other setting means the first. A
  blank title can't be named, nor one with a brace in a pattern.
- A pattern loses the spaces at its ends, and so do its cells. A link's arrow needs no spaces, unless a
  title has an arrow of its own, as `data->>owner` does.
- A mistake is reported with its line, or the later of two that clash. Beside an unknown name or a malformed
  line, these are mistakes: a second heading or `id` for a table, a second `link` for a column, a pattern
  with no column or an unmatched brace, a column that's both ignored and used, and ignoring every column.
  A `by` column that isn't an ID is reported at the link's line, after every other kind of mistake.
