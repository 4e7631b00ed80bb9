// What may stand between a label and its ID, as in job #7, "job": {"id": 7} or /jobs/7.
import ./keys { after_sign }
import ./lines { Line }
import ./words { is_one_of }

const label_glue = ascii_set(" \t=:#/\\\"'`([\{<>")

pub fn is_glued_to_previous(line: Line, index: Int) -> Bool {
  index > 0 and is_glue_after(line, index - 1, line.gap_before(index))
}

// True if a label that ends at this word reaches across the gap.
pub fn is_glue_after(line: Line, index: Int, gap: [u8]) -> Bool {
  if gap.starts_with(".") {
    return gap.trim() == ".".bytes and is_one_of(line.spelling(index), ["no", "nr"])
  }

  // In "GET /jobs 200", the path has ended. In "GET /jobs?id=7", it says what the ID is.
  if line.is_in_path(index) {
    if gap.has(' ') { return false }
    if gap is ['?'] | ['/', '?'] { return keys.is_own_id(line.spelling(index + 1)) }
  }

  // In user="" id=7, the key has had its value.
  if after_sign(gap) is some(value) and empty_values.any(empty => value.starts_with(empty)) {
    return false
  }

  // The rest of the sign may come after all of that, as in job[id]=7 and job != 7.
  glue_end = gap.skip(0, label_glue)
  sign = gap[glue_end..]
  sign.is_empty()
    or (sign is [']' | '!', '=', ..] and gap.skip(glue_end + 1, label_glue) == gap.size)
}

const empty_values: List<Text> = [`"" `, `'' `, `\"\" `, `\'\' `, `\\\"\\\" `]
