// Reads and writes times as they're said on a ramp, on the 24-hour clock.
import ./log { Minute }

pub const minutes_a_day = 24 * 60

// `offset` is how many minutes the local time is ahead of UTC.
pub data WallClock { offset: Int }

pub fn WallClock.show(self, time: Minute) -> Text {
  of_day = (time + @offset).floor_mod(minutes_a_day)
  "{(of_day / 60).zero_pad(2)}:{(of_day % 60).zero_pad(2)}"
}

// The first minute from `earliest` on at which the clock shows what was typed.
pub fn WallClock.read_from(self, typed: Str, earliest: Minute) -> Minute? {
  claim if result is some(time) { earliest <= time < earliest + minutes_a_day }

  of_day = try minute_of_day(typed)
  earliest + (of_day - @offset - earliest).floor_mod(minutes_a_day)
}

// The nearest such minute to `near`, so that 00:05 is a little after 23:50.
pub fn WallClock.read_near(self, typed: Str, near: Minute) -> Minute? {
  @read_from(typed, near - minutes_a_day / 2)
}

// Reads 9:05, 09.05, 905 or 0905, since a phone's number pad has no colon.
fn minute_of_day(typed: Str) -> Int? {
  text = typed.trim().replace(".", ":")
  (before, after) = text.cut(':')
  if after is some(minutes) and (minutes.size != 2 or before.is_empty()) { return none }
  digits = before + (after else "")
  if digits.size is not 3..=4 { return none }
  number = try digits.parse_digits(10)
  if number / 100 < 24 and number % 100 < 60 { number / 100 * 60 + number % 100 } else { none }
}

test "a time is read with or without its colon" {
  utc = WallClock { offset: 0 }
  for typed in ["9:05", "09:05", " 905", "0905", "9.05"] { expect utc.read_from(typed, 0) == 545 }
  for typed in ["", "9", "9:5", "12:5", "24:00", "9:60", "-905", "1:2:05", "nine", "12345"] {
    expect utc.read_from(typed, 0) is none
  }
}

test "a time just past midnight is on the next day" {
  athens = WallClock { offset: 180 }
  expect athens.show(1250) == "23:50"
  expect athens.read_near("00:05", 1250) == 1265 and athens.read_near("23:40", 1265) == 1240
}

test "what's shown reads back" (time: i32, offset: i16) {
  clock = WallClock { offset }
  expect clock.read_near(clock.show(time), Int(time) + 300) == Int(time)
}
