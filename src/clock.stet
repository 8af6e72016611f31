// Times as a dispatcher writes them. Hours go on past 23, so 25:10 is 01:10 on the next day.
import ./shift { Seconds }
import ./wording

// Reads H:MM or H:MM:SS.
pub fn read(text: Str) -> Seconds? {
  (hours, rest) = text.cut(':')
  (minutes, seconds) = (try rest).cut(':')
  whole_hours = try Seconds.of(try hours.parse_digits(10))
  Seconds.of(
    Int(whole_hours) * 3600 + (try sixtieths(minutes)) * 60 + (try sixtieths(seconds else "00"))
  )
}

fn sixtieths(digits: Str) -> Int? {
  number = try digits.parse_digits(10)
  if digits.size == 2 and number < 60 { Int(number) } else { none }
}

// Writes a time as HH:MM:SS.
pub fn time(seconds: Int) -> Text {
  claim result == wording.time(seconds)

  span(seconds).pad_start(8, '0')
}

// Writes a length of time as H:MM:SS.
pub fn span(seconds: Int) -> Text {
  require seconds >= 0
  claim result == wording.span(seconds)

  "{seconds / 3600}:{(seconds / 60 % 60).zero_pad(2)}:{(seconds % 60).zero_pad(2)}"
}

expect read("8:05") == 29_100 and read("08:05:09") == 29_109 and read("25:00") == 90_000
expect time(29_109) == "08:05:09" and time(360_000) == "100:00:00" and span(65) == "0:01:05"

test "what isn't a time is refused" {
  expect read(each("", "8", "8:5", "8:60", "8:05:60", "8:05:", ":05", "-1:00", "8:05:00:00"))
    is none
  expect read(each("1193046:28:16", "9999999999999999:00", "99999999999999999999:00")) is none
}

test "a time reads back" (seconds: Seconds) { expect read(time(seconds)) == seconds }
