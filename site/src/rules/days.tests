import ./clock { WallClock }
import ./samples { by_the_book, departed, inbound }

fn at(hours: Int, minutes: Int = 0) -> TimeOfDay { TimeOfDay.of(hours * 60 + minutes) }

test "a time just past midnight is on the next day" {
  athens = WallClock { offset: 180 }
  expect athens.show(1250) == "23:50"
  expect athens.read("00:05")?.nearest(1250) == 1265 and athens.read("23:40")?.nearest(1265) == 1240
}

test "a time is found again from five hours later" (time: i32) {
  expect TimeOfDay.of(time).nearest(Int(time) + 300) == Int(time)
}

test "a flight is due out from a minute to a day after it's due in" {
  expect [at(23, minutes: 1), at(1), at(23)].map(due_out => length_of_stay(at(23), due_out))
    == [1, 120, 1440]
}

test "a flight is expected from 6 hours early to 18 late" {
  expect [at(20), at(2), at(19, minutes: 59)].map(expected => expected_lateness(at(2), expected))
    == [-360, 0, 1079]
}

test "a hold's times are within 12 hours of now, or of the late start that they explain" {
  times = [at(21), at(20, minutes: 59)]
  expect times.map(typed => date_hold_end(typed, 540)) == [-180, 1259]
  expect times.map(typed => date_hold_start(typed, 540)) == [-180, 1259]
}

test "a slot is within 12 hours of the scheduled time, or else of a later now or departure" {
  expect date_slot(at(12, minutes: 39), inbound(), -600) == 759
  expect date_slot(at(12, minutes: 40), inbound(), -600) == -680
  expect date_slot(at(12, minutes: 40), inbound(), 41) == 760
  expect date_slot(at(1), departed(0, by_the_book, 50), 2000) == 60
}
