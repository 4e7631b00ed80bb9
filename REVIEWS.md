# Reviews

## 2027-01-06: independent review
I read all the code, its claims and its guards. I tried about 450 odd lines and tables on the built
program, 1.5 million random lines, very long lines, a full disk and `stet test --for 5m`. No input
made it panic, and the random lines all came back from `--strip`. The bugs that I found are fixed, and
the commits tell of each.

### What the owner decided
The review left 15 cases to decide. The owner asked for labels before `IN`, after a written `\n` and
before `Some`, for compact JSON lists, for a .tsv cell that swallows rows to be refused, and for
`account` to be ignored beside `account_id`. The rest stay as they were, and README.md gives them as
limits.

### Where the claims stop
- The claims on labels, dates, counts and fields start from what the code *found*. Code that found
  none would meet them. Most of this review's bugs were in that finding, which is only tested.
- The claim on ties takes the nearby labels as given, so a false hint hides a tie and leaves it true.
- The claims on names start from the loaded tables, so a misread file meets them.
- "A whole word" covers only the joining signs that README.md lists.
