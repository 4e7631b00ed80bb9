// The ways to write a field, for tests that generate lines.

pub table Quote  | text: Str {
  double         | `"`
  single         | `'`
  escaped_double | `\"`
  escaped_single | `\'`
  twice_escaped  | `\\\"`
}

pub type Sign = bare_key_equals | quoted_key_equals | quoted_key_colon

pub data Syntax {
  sign: Sign,
  quote: Quote,
  has_space_before: Bool,
  has_space_after: Bool,
  quotes_values: Bool,
  is_list: Bool,
}

// A list holds all of the values, and any other field just the first.
pub fn Syntax.field(self, key: Str, values: [Text]) -> Text {
  key_quote = if @sign is :bare_key_equals { "" } else { @quote.text }
  sign = if @sign is :quoted_key_colon { ":" } else { "=" }
  value_quote = if @quotes_values { @quote.text } else { "" }
  quoted = values.map(value => "{value_quote}{value}{value_quote}")
  "{key_quote}{key}{key_quote}{space(@has_space_before)}{sign}{space(@has_space_after)}"
    + if @is_list { "[{quoted.join(", ")}]" } else { quoted[0] }
}

fn space(is_wanted: Bool) -> Str {
  if is_wanted { " " } else { "" }
}
