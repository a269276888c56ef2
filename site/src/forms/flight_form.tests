import test_tabs { BrowserTab, css, open_blank_tab, open_tab }
import ../rules/clock { WallClock }
import ../views/scenes {
  add_flight, causes, change_flight, choose_change, fill, open_live_at, open_on_flight_at,
  open_saved_saturday, open_with_plenty, pick, remove_flight, reopen_at, work_turn,
}

with test_tabs

fn reschedule(tab: BrowserTab, fields: [(Str, Str)]) {
  change_flight(tab, "Flight and schedule…", fields)
}

fn to_go(tab: BrowserTab) -> Text { tab.texts(css(".figures dd"))[3] }

test "a half-filled form says what's missing, and keeps the rest" {
  tab = open_with_plenty()
  tab.click("Add flight")
  for (fields, problem) in [
    (("Going to", "Rome"), "Give the flight's number."),
    (("Flight number", " mt 9"), "“Due in” needs a time, such as 14:35."),
    (("Due in", "1300"), "“Due out” needs a time, such as 14:35."),
    (("Due out", "1250"), "It has to be due out after it's due in, and within 12 hours."),
  ] {
    fill(tab, [fields])
    expect tab.texts(css("form .alert")) == [problem]
  }

  fill(tab, [("Due out", "1340"), ("Expected in", "1312"), ("Airline", "Hopper")])
  expect tab.texts(css("h2")) == ["MT 9 to Rome"]
  expect tab.texts(css(".strip b"))[3] == "MT 9"
  expect tab.texts(css(".figures dd")) == ["13:12 +12", "13:40", "13:44 +4", "39 min"]
}

test "a flight that's many hours late is today's, and not tomorrow's come early" {
  tab = open_with_plenty()
  tab.click("Add flight")
  fill(tab, [
    ("Flight number", "MT 9"), ("Due in", "0630"), ("Due out", "0715"), ("Expected in", "1310"),
  ])
  expect tab.texts(css(".figures dd")) == ["13:10 +400", "07:15", "13:50 +395", "45 min"]

  tab.click("Add flight")
  fill(tab, [
    ("Flight number", "MT 8"), ("Due in", "0030"), ("Due out", "0115"), ("Expected in", "1255"),
  ])
  change_flight(tab, "Correct the times…", [("On stand", "1300")])
  expect tab.texts(css(".figures dd"))[0] == "13:00 +750"
}

test "a flight keeps its lateness and its day, whenever it's expected and when it's edited" {
  set_time_limit(120s)
  (ahead, late) = (each(0, 30, 11 * 60, 17 * 60), each(-50, 5, 7 * 60, 13 * 60, 17 * 60))
  (clock, expected) = (WallClock { offset: 0 }, 13 * 60 + 5 + ahead)
  tab = open_with_plenty()
  tab.click("Add flight")
  fill(tab, [
    ("Flight number", "MT 9"),
    ("Due in", clock.show(expected - late)),
    ("Due out", clock.show(expected - late + 40)),
    ("Expected in", clock.show(expected)),
  ])

  figures = tab.texts(css(".figures dd"))
  expect figures[0] == clock.show(expected) + if late > 0 { " +{late}" } else { "" }
  expect figures[3] == "{ahead + 40 + max(0, -late)} min"
  reschedule(tab, [("Going to", "Rome")])
  expect tab.texts(css(".figures dd")) == figures
}

test "a schedule that's corrected to ten hours earlier is today's, before or after the turn" {
  corrected = each("before it's in", "on stand", "once it has left")
  times: List<(Str, Str)> = [("Due in", "09:00"), ("Due out", "09:40")]
  tab = open_live_at("09:00")
  add_flight(tab, "19:00", "19:40")
  if corrected == "before it's in" { reschedule(tab, times) }
  tab.click("Arrived")
  if corrected == "on stand" { reschedule(tab, times) }
  work_turn(tab, slow: :cleaning, over: 30)
  tab.click("Left")
  if corrected == "once it has left" { reschedule(tab, times) }
  expect tab.is_visible("Left 30 min late") and causes(tab) == ["30 min", "Cleaning overran"]
}

test "a flight that was due long ago becomes today's once it's expected, and not without that" {
  tab = open_live_at("13:05")
  add_flight(tab, "06:30", "07:15")
  expect to_go(tab) == "1090 min"
  reschedule(tab, [("Expected in", "13:10")])
  expect to_go(tab) == "45 min"
  reschedule(tab, [("Expected in", "")])
  expect to_go(tab) == "1090 min"
}

test "a flight that's seven hours overdue keeps its day when anything else is changed" {
  early = open_live_at("09:00")
  add_flight(early, "10:00", "10:40")
  tab = reopen_at(early, "17:00")
  for field in [("Going to", "Rome"), ("Due out", "10:45"), ("Flight number", "MT 2")] {
    reschedule(tab, [field])
    expect to_go(tab) == "40 min"
  }
}

test "once a flight is on stand, a new “Due in” makes its arrival from 6 hours early to 18 late" {
  early = open_live_at("09:00")
  add_flight(early, "09:00", "09:40")
  early.click("Arrived")
  tab = reopen_at(early, "17:00")
  for (due_in, due_out, arrived) in [
    ("15:01", "15:41", "09:00 +1079"), ("15:00", "15:40", "09:00"), ("08:50", "09:30", "09:00 +10"),
  ] {
    reschedule(tab, [("Due in", due_in), ("Due out", due_out)])
    expect tab.texts(css(".figures dd"))[0] == arrived
  }
}

test "a flight's schedule can be changed, and the flight removed and put back" {
  tab = open_tab("/")
  reschedule(tab, [("Due out", "13:40")])
  expect tab.texts(css(".figures dd")) == ["12:38 +8", "13:40", "13:40", "35 min"]

  remove_flight(tab)
  expect tab.texts(css("h2")) == ["HP 6031 to Bristol"]
  tab.click("Undo")
  expect tab.texts(css(".strip b"))[1] == "NL 287"
}

test "saving doesn't take back the airline or the time that another tab gave the flight" {
  (first, second) = (open_saved_saturday(), open_saved_saturday())
  for tab in [first, second] { choose_change(tab, "Flight and schedule…") }

  fill(second, [("Airline", "Meltemi Air"), ("Due out", "13:40")])
  fill(first, [("Going to", "Bergen")])
  expect first.texts(css(".heading hgroup > *")) == ["NL 287 to Bergen", "Meltemi Air"]
  expect first.texts(css(".figures dd"))[1] == "13:40"
}

test "a half-typed new flight stays when another tab removes the one that was shown" {
  (first, second) = (open_tab("/"), open_tab("/"))
  first.click("Add flight")
  first.type("Flight number", "MT 9")
  remove_flight(second)
  expect first.count(css("form")) == 1 and first.value("Flight number") == "MT 9"
}

test "a live turn follows the real clock, in the device's time zone" {
  tab = open_blank_tab()
  tab.set_time_zone("Asia/Kolkata")
  tab.visit("/")
  tab.click("Live")
  (clock, now) = (WallClock { offset: 330 }, Clock.now().ms() / 60_000)
  expect tab.texts(css(".wall-clock")) == [clock.show(now)]
  tab.click("Add flight")
  fill(tab, [
    ("Flight number", "MT 1"),
    ("Due in", clock.show(now - 4)),
    ("Due out", clock.show(now + 36)),
  ])
  tab.click("It's in")
  work_turn(tab, slow: :cleaning, over: 5)
  tab.click("It's left")
  tab.reload()
  pick(tab, "MT 1")
  expect causes(tab) == ["4 min", "Late arrival", "5 min", "Cleaning overran"]
}

test "retyping an overdue flight's “Due in” another way makes it tomorrow's, until that's undone" {
  tab = open_on_flight_at("17:00")
  reschedule(tab, [("Due in", "1000")])
  expect to_go(tab) == "1060 min"
  tab.click("Undo")
  expect to_go(tab) == "40 min"
}
