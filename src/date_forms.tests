// The ways to write a date, for tests that generate lines.

pub type Day = Int where 1 <= it <= 31
pub type Month = Int where 1 <= it <= 12

// D and M are the day and the month, DD and MM have two digits, and N and NN are the month's short
// and full name. A label outweighs a date that's doubtful.
pub table Form | pattern: Str                       | word_count: Int | is_doubtful: Bool {
  iso          | "2027-MM-DD"                       | 1               | false
  timestamp    | "2027-MM-DDT10:MM:DD+01:00"        | 1               | false
  slashes      | "D/M/27"                           | 1               | false
  dots         | "D.M.2027"                         | 1               | false
  spaced_dots  | "D. M. 2027"                       | 3               | false
  spaced       | "2027 M D"                         | 3               | false
  wide_slashes | "M / D / 27"                       | 3               | false
  syslog       | "N  D 10:MM:DD"                    | 3               | false
  unix         | "Wed N D 10:MM:DD UTC 2027"        | 6               | false
  mail         | "Wed, D N 2027"                    | 4               | false
  apache       | "DD/N/2027:10:MM:DD"               | 3               | false
  day_first    | "D NN 2027"                        | 3               | false
  month_first  | "NN D, 2027"                       | 3               | false
  short_year   | "D N '27"                          | 3               | false
  range        | "M to D NN"                        | 4               | false
  wide_dashes  | "2027－M－D"                       | 1               | false
  java         | "Wed N DD 10:MM:DD UTC+01:00 2027" | 6               | false
  either       | "N M or D"                         | 4               | false
  afternoon    | "NN D at Mpm 2027"                 | 5               | false
  compact      | "2027MMDD"                         | 1               | true
  weekday      | "Fri, D"                           | 2               | true
  weekday_the  | "Friday the D"                     | 3               | true
  ordinal      | "Dth of 2027"                      | 3               | true
  both         | "M & D NN"                         | 3               | true
  zero_based   | "(2027, 0, D)"                     | 3               | true
  french       | "D janvier 2027"                   | 3               | true
  spanish      | "D de enero de 2027"               | 5               | true
  array        | "[2027, M, D]"                     | 3               | true
  python       | "datetime(2027, M, D, 10, M, D)"   | 7               | true
  microseconds | "(2027, M, D, 10, M, D, D, tz)"    | 8               | true
  year_apart   | "M/D, 2027"                        | 2               | true
}

const month_names: List<Text> = [
  "January", "February", "March", "April", "May", "June", "July", "August", "September", "October",
  "November", "December",
]

pub fn Form.date(self, day: Day, month: Month) -> Text {
  @pattern
    .replace("DD", day.zero_pad(2))
    .replace("D", "{day}")
    .replace("MM", month.zero_pad(2))
    .replace("M", "{month}")
    .replace("NN", "<name>")
    .replace("N", month_names[month - 1][..3])
    .replace("<name>", month_names[month - 1])
}
