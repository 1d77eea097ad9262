// Times of day and lengths of time, as people write them.
import ./day { day_seconds }

pub data TimeOfDay { seconds: Size }

pub TimeOfDay is Shown {
  fn text(self) -> Text { time_text(@seconds) }
}

pub TimeOfDay is FromText {
  misfit = "must be a time from 00:00 to 23:59:59"

  fn read(text: Str) -> TimeOfDay? { TimeOfDay { seconds: try parse(text) } }
}

// Reads HH:MM or HH:MM:SS as the seconds since midnight.
fn parse(text: Str) -> Int? {
  claim if result is some(seconds) { 0 <= seconds < day_seconds }

  parts = text.split(':').list()
  if parts.size != 2 and parts.size != 3 { return none }
  hours = try two_digits(parts[0], below: 24)
  minutes = try two_digits(parts[1], below: 60)
  seconds = if parts.size == 3 { try two_digits(parts[2], below: 60) } else { 0 }
  hours * 3600 + minutes * 60 + seconds
}

fn two_digits(text: Str, below: Int) -> Int? {
  number = Int(try u8.of(try text.parse_digits(10)))
  if text.size == 2 and number < below { number } else { none }
}

pub spec fn quarter_spelling(quarter: Int) -> [u8] {
  minutes = quarter * 15
  zero_padded(minutes / 60, 2) + ":" + zero_padded(minutes % 60, 2)
}

// The time at which a quarter hour starts, such as 08:15.
pub fn quarter_text(quarter: Int) -> Text {
  claim if quarter >= 0 { result.bytes == quarter_spelling(quarter) }

  "{(quarter / 4).zero_pad(2)}:{(quarter % 4 * 15).zero_pad(2)}"
}

// A time such as 08:15:30, or 00:02:10+1d on the next day.
pub fn time_text(seconds: Int) -> Text {
  days = seconds / day_seconds
  hours = seconds % day_seconds / 3600
  text = "{hours.zero_pad(2)}:{(seconds / 60 % 60).zero_pad(2)}:{(seconds % 60).zero_pad(2)}"
  if days == 0 { text } else { "{text}+{days}d" }
}

// A length of time such as 45s, 2m05s or 1h00m07s.
pub fn duration_text(seconds: Int) -> Text {
  if seconds < 60 { return "{seconds}s" }
  rest = "{(seconds % 60).zero_pad(2)}s"
  if seconds < 3600 { return "{seconds / 60}m{rest}" }
  "{seconds / 3600}h{(seconds / 60 % 60).zero_pad(2)}m{rest}"
}

expect parse("00:00") == 0 and parse("08:15") == 29_700 and parse("23:59:59") == 86_399
expect parse(each("", "8", "8:15", "24:00", "08:60", "08:15:60", "+8:15", "08:15:00:00")) is none
expect quarter_text(0) == "00:00" and quarter_text(95) == "23:45"
expect time_text(29_730) == "08:15:30" and time_text(86_530) == "00:02:10+1d"
expect duration_text(59) == "59s" and duration_text(125) == "2m05s"
expect duration_text(3607) == "1h00m07s"
expect duration_text(3599) == "59m59s" and duration_text(3600) == "1h00m00s"
expect duration_text(180_061) == "50h01m01s" and time_text(180_061) == "02:01:01+2d"

test "every second of the day reads back as it's written" {
  for second in 0..day_seconds { expect parse(time_text(second)) == second }
}
