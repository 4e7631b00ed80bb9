// Knows a number that's an amount of something by the sign or the word beside it.
import ./labels
import ./lines { Line }
import ./numbers { is_number }
import ./tables { Tables }

// True for $5 and 5%.
pub fn has_unit_sign(line: Line, index: Int) -> Bool {
  line.gap_before(index).last() is some('$' | '%')
    or line.gap_before(index + 1).first() is some('$' | '%')
}

const units: Set<Text> = Set.of([
  "ns", "us", "µs", "ms", "s", "sec", "secs", "seconds", "min", "mins", "minutes", "h", "hours",
  "days", "weeks", "months", "years", "am", "pm", "b", "kb", "mb", "gb", "tb", "kib", "mib", "gib",
  "bytes", "times", "retries", "attempts", "errors", "warnings", "rows", "records", "items",
  "files", "lines", "requests", "percent", "usd", "eur", "gbp", "年", "月", "日",
])

// True for $5, 5%, "5 ms", "5 jobs" and both numbers of "3 of 5".
pub fn is_quantity(line: Line, index: Int, tables: Tables) -> Bool {
  if has_unit_sign(line, index)
      or is_of_between_numbers(line, index - 1)
      or is_of_between_numbers(line, index + 1) {
    return true
  }

  if index + 1 == line.words.size or line.gap_before(index + 1) != " ".bytes { return false }

  // In "902 rows=5", the next word starts a field of its own. In "17 ms": 4, it only ends a key.
  if line.gap_before(index + 2).trim_start().starts_with("=") { return false }
  next = labels.lower_case(line.spelling(index + 1))
  units.has(next) or tables.labels.has_plural(next)
}

fn is_of_between_numbers(line: Line, index: Int) -> Bool {
  0 < index < line.words.size - 1
    and line.spelling(index).equals_no_case_ascii("of")
    and is_number(line.spelling(index - 1))
    and is_number(line.spelling(index + 1))
}
