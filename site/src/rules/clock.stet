// Reads and writes times as they're said on a ramp, on the 24-hour clock.
import ./days { TimeOfDay, minutes_a_day }
import ./log { Minute }

// `offset` is how many minutes the local time is ahead of UTC.
pub data WallClock { offset: Int }

pub fn WallClock.show(self, time: Minute) -> Text {
  of_day = (time + @offset).floor_mod(minutes_a_day)
  "{(of_day / 60).zero_pad(2)}:{(of_day % 60).zero_pad(2)}"
}

// A typed time has no day until days.stet gives it one.
pub fn WallClock.read(self, typed: Str) -> TimeOfDay? {
  TimeOfDay.of((try minute_of_day(typed)) - @offset)
}

// Reads 9:05, 09.05, 905 or 0905, since a phone's number pad has no colon.
fn minute_of_day(typed: Str) -> Int? {
  text = typed.trim().replace(".", ":")
  (before, after) = text.cut(':')
  if after is some(minutes) and (minutes.size != 2 or before.is_empty()) { return none }
  digits = before + (after else "")
  if digits.size is not 3..=4 { return none }
  number = try digits.parse_digits(10)
  if number / 100 < 24 and number % 100 < 60 { number / 100 * 60 + number % 100 } else { none }
}

test "a time is read with or without its colon" {
  utc = WallClock { offset: 0 }
  for typed in ["9:05", "09:05", " 905", "0905", "9.05"] {
    expect utc.read(typed) == TimeOfDay.of(545)
  }

  for typed in ["", "9", "9:5", "12:5", "24:00", "9:60", "-905", "1:2:05", "nine", "12345"] {
    expect utc.read(typed) is none
  }
}

test "what's shown reads back" (time: i32, offset: i16) {
  clock = WallClock { offset }
  expect clock.read(clock.show(time)) == TimeOfDay.of(time)
}
