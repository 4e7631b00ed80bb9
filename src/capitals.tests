// Capitals make no difference to how a line is read.
import unicode
import ./helpers { explained, load }

test "a label holds in capitals" {
  expect explained("JOBS 99 AND 902") == "JOBS 99 AND 902"
  tables = load([("заказ.csv", "id\n8"), ("users.csv", "id\n7")])
  expect explained("Заказ 7", tables) == "Заказ 7"
}

// Each of these is followed by a number.
const leads: List<Text> = [
  "", "Dec", "Dec the", "Dec 1st,", "Dec 1 to", "Dec 1 at", "Dec 1 and", "Dec 1 10:00 pm", "Wed",
  "since", "3 of", "team", "team no.", "teams 99 and", "teams 99, or", "équipe", "port", "ref=",
]

// Each of these follows one.
const trails: List<Text> = ["", "of Dec", "and Dec", "at Dec", "th Dec", "of 99", "ms", "équipes"]

test "a line is read the same in capitals and in small letters" {
  tables = load([
    ("jobs.csv", "id\n6\n2027"),
    ("labels.txt", "teams: équipe"),
    ("teams.csv", "id\n6\n2027"),
  ])
  for lead in leads {
    for trail in trails {
      for number in ["6", "2027"] {
        line = "{lead} {number} {trail}"
        expect unicode.lower(explained(unicode.upper(line), tables))
          == explained(unicode.lower(line), tables)
      }
    }
  }
}
