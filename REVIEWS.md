# Reviews

## 2027-01-06: independent review
I read all the code, its claims and its guards. I tried about 450 odd lines and tables on the built
program, 1.5 million random lines, very long lines, a full disk and `stet test --for 5m`. No input
made it panic, and the random lines all came back from `--strip`. The bugs that I found are fixed, and
the commits tell of each.

### For the owner to decide
I saw each of these and left it, since either answer could be wanted. The likeliest come first.

| Input | What happens | The alternative, and its cost |
|-|-|-|
| `"job_ids":[4417,4418]` | No notes, as it could be a decimal. | Split at commas in a JSON list. The proved rule that no note touches `digit,digit` would need an exception. |
| `scheduler/job 902`, `"x\njob 902"` | The label is taken for a path's end, so 902 may be named as an account. | Obey it, and name the 200 of `GET api/job 200`. |
| `job_id: Some(902)`, `job_ids[0]=902`, `job(s) 902`, `**job** 902`, `job＝902` | The label is at most a hint, so a job that isn't listed may be named from another table. | Teach it each form that your logs have. |
| `INV#17`, `auth0\|17`, `1 902.50`, `17--a` | The number is a word of its own, and may be named. A listed ID such as `auth0\|17` is never found. | Join at those signs, and lose `job#17` and columns split by bars. |
| `6 janvier`, a date split by tabs, and the other dates in NOTES.md | A part may be named. | Month names for your languages. Joining columns would lose real IDs. |
| `retries=6 failed 2027` | 2027 gets no note, as rules 2 and 7 clash. | Let rule 7 win, and name the year of `date=6 janvier 2027`. |
| `user 17 Jan Smith`, `release 1.2.10`, `ticket SEP-17` | No note, as a date outweighs a label. | Let the label win, and name the day of `job 6 Jan`. |
| `workers: 6`, `users: 17`, and the other limits of fields in README.md | A count may be named. | Take `word:` for a key, and lose `error: 4417 failed`. |
| `\x1b[1;31;17m`, written out as text | It's prose, so 31 may be named. | Hide written-out color codes too. |
| The columns `account_id` and `account` | Both are links, so the name shows as `(not found)`. | Ignore the second where there's the first. |
| A .tsv cell that opens a quote and doesn't close it | The table is refused, or silently loses the rows up to a later cell that ends in a quote. | Allow no quoting in .tsv, and misread Excel's. |
| A name with ` \| ` or ` -> ` in it | It looks like a tie or a link. | Replace those signs in names. |
| Progress lines that end in a lone CR | They wait for a newline. | End a line at CR too. |
| One line of 49 MB | It takes 2 GB and 6 seconds. | Pass very long lines on without notes. |
| 100,000 rows with 8 random links each | A note averages 80 KB at the default depth, at 40 lines a second. | Limit a note's length. `--depth` is the only limit now. |

### Where the claims stop
- The claims on labels, dates, counts and fields start from what the code *found*. Code that found
  none would meet them. Most of this review's bugs were in that finding, which is only tested.
- The claim on ties takes the nearby labels as given, so a false hint hides a tie and leaves it true.
- The claims on names start from the loaded tables, so a misread file meets them.
- "A whole word" covers only the joining signs that README.md lists.
