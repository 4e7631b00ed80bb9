// Knows a number that's part of a path, a place in a file or a network address.
import ./lines { Line }

// True for /var/902/x, main.py:902, [::1]:902, fe80::902, 2001::a and sshd[902].
pub fn is_part_of_address(line: Line, index: Int, is_field_number: Bool) -> Bool {
  before = line.gap_before(index)
  is_attached =
    (index > 0 and before is [':'] | ['[']) or before.ends_with("::") or before.ends_with("]:")
  if is_attached or line.is_in_path(index) { return true }

  // The backslash after the 902 of \"id\":\"902\" only escapes its quote.
  if is_field_number and line.words[index].is_alone_in_quotes(line.text) { return false }
  line.gap_before(index + 1) is ['/' | '\\', ..] | [':', ':', ..]
}

const ipv6_bytes = ascii_set("0123456789abcdefABCDEF:./")

// True for ::1 and 2001::a, which no label makes an ID, but not for the 7 of job::7::log.
pub fn is_first_ipv6_group(line: Line, index: Int) -> Bool {
  before = line.gap_before(index)
  if before.ends_with("::") { return before.size > 2 }
  after = line.gap_before(index + 1)
  after.starts_with("::")
    and (after.size > 2
      or index + 1 == line.words.size
      or line.spelling(index + 1).all(byte => ipv6_bytes.has(byte)))
}
