# Notes

## Open questions
- The spec doesn't say what a lookup table looks like. I chose a folder of CSV or TSV files, since
  that is what a database or a spreadsheet exports.
- Should a number that nothing on its line vouches for be annotated? I chose yes, marked as a guess,
  since the spec wants unsettled cases to list their candidates.

## Rules that must always hold
1. Removing the annotations gives me back my input, byte for byte, whatever was in it.
2. Digits inside a date, a decimal or a longer identifier are never annotated.
3. When two tables fit the evidence equally well, I see both readings.
4. A number that is labelled as one thing is never named as another.
5. Every name and link that I'm shown is in the tables, and links that go in a circle don't hang the
   filter.
6. I see each line as soon as it arrives, and it's still one line.
