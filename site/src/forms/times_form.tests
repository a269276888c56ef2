import test_tabs { BrowserTab, css, open_tab }
import ../views/scenes {
  add_flight, causes, change_flight, choose_change, fill, open_live_at, open_saved_saturday, pick,
  remove_flight, reopen_at, saved_saturday, wait_until, work_turn,
}

with test_tabs

fn correct(tab: BrowserTab, field: Str, typed: Str) {
  change_flight(tab, "Correct the times…", [(field, typed)])
}

test "a correction that breaks a rule is turned down, with the reason" {
  set_time_limit(120s)
  for (field, typed, problem) in [
    ("Fueling start", "13:00", "The airline doesn't let cleaning overlap fueling."),
    ("Cleaning start", "12:54", "Cleaning can't start before the end of unloading."),
    ("Cleaning end", "12:50", "Cleaning can't end before it starts."),
    ("Cleaning end", "13:06", "“Cleaning end” can't be in the future. It's now 13:05."),
    ("Boarding end", "13:00", "There's an end for boarding, but no start."),
    ("On stand", "", "Stairs can't start before the aircraft is in."),
    ("Off stand", "13:05", "The aircraft can't leave before the end of cleaning."),
    ("Stairs end", "x", "“Stairs end” needs a time, such as 14:35."),
  ] {
    tab = open_saved_saturday()
    correct(tab, field, typed)
    expect tab.texts(css("form .alert")) == [problem] and tab.is_disabled("Undo")
    tab.close()
  }
}

test "an arrival that's typed on the 12-hour clock is refused, and is late once it's put right" {
  tab = open_live_at("14:20")
  add_flight(tab, "14:00", "14:40")
  correct(tab, "On stand", "2:20")
  expect tab.texts(css("form .alert")) == ["“On stand” can't be in the future. It's now 14:20."]
  fill(tab, [("On stand", "14:20"), ("Stairs start", "14:18")])
  expect tab.texts(css("form .alert")) == ["Stairs can't start before the aircraft is in."]
  fill(tab, [("Stairs start", "")])
  work_turn(tab)
  tab.click("Left")
  expect causes(tab) == ["20 min", "Late arrival"]
}

test "a night stop's missed departure can be typed in the morning" {
  evening = open_live_at("19:20")
  add_flight(evening, "19:30", "07:00")
  evening.click("Arrived")
  tab = reopen_at(evening, "06:41")
  work_turn(tab)
  wait_until("07:30")
  correct(tab, "Off stand", "07:22")
  expect tab.is_visible("Left 22 min late")
}

test "a departure that was only ticked the next morning can be put back" {
  evening = open_live_at("18:00")
  add_flight(evening, "18:00", "18:40")
  evening.click("Arrived")
  work_turn(evening)
  tab = reopen_at(evening, "08:00")
  tab.click("Left")
  correct(tab, "Off stand", "18:40")
  expect tab.is_visible("Left on time")
}

test "days later, a time that's just before the arrival is still refused for that" {
  tab = open_saved_saturday()
  tab.store(:local, "turnaround.practice", saved_saturday.replace(`"now":785`, `"now":3665`))
  pick(tab, "MT 412")
  correct(tab, "Stairs start", "12:01")
  expect tab.texts(css("form .alert")) == ["Stairs can't start before the aircraft is in."]
  fill(tab, [("Stairs start", "12:03"), ("Off stand", "12:01")])
  expect tab.texts(css("form .alert")) == ["The aircraft can't leave before the end of stairs."]
  fill(tab, [("Off stand", "12:52")])
  expect tab.is_visible("Left 17 min late")
}

test "a correction after departure moves the blame" {
  tab = open_tab("/")
  pick(tab, "MT 412")
  change_flight(tab, "Correct the times…", [("Cleaning end", "12:27"), ("Fueling end", "12:30")])
  expect causes(tab) == ["8 min", "Late arrival", "3 min", "Fueling overran", "4 min", "New slot"]
  expect tab.texts(css(".pardons b"))
    == ["Bags off, 6 min over", "Cleaning, 2 min over", "Boarding, 2 min over"]
}

test "slow stairs are charged, and drawn amber, when fueling went ahead of unloading" {
  tab = open_tab("/")
  pick(tab, "MT 412")
  change_flight(tab, "Correct the times…", [
    ("Stairs end", "12:14"), ("Fueling start", "12:06"), ("Fueling end", "12:15"),
    ("Unloading start", "12:15"), ("Unloading end", "12:22"), ("Cleaning start", "12:22"),
  ])

  // In turn, fueling would have taken 10 minutes beside 8 of cleaning, and going ahead saved one
  // more. So 3 come off the arrival's 8, and the slot has the minutes from 12:46.
  expect causes(tab) == ["5 min", "Late arrival", "6 min", "Stairs overran", "4 min", "New slot"]
  expect tab.texts(css(".job:has(.key) b"))
    == ["Stairs", "Unloading", "Cleaning", "Fueling", "Boarding", "Closing up"]

  // If it went ahead before they were due to end, they changed nothing, even by ending with it.
  change_flight(tab, "Correct the times…", [("Fueling start", "12:05"), ("Stairs end", "12:15")])
  expect causes(tab)
    == ["6 min", "Late arrival", "5 min", "Unloading lost its turn", "4 min", "New slot"]
  expect tab.texts(css(".pardons b"))[0] == "Stairs, 9 min over"
  expect tab.texts(css(".job:has(.key) b")).has("Fueling")
}

test "saving doesn't erase what another tab ticked while the form was open" {
  (first, second) = (open_saved_saturday(), open_saved_saturday())
  choose_change(first, "Correct the times…")
  second.click("End Cleaning")
  fill(first, [("Stairs end", "12:42")])
  expect second.is_visible("Took 4 of 3 min") and second.is_visible("Took 10 of 8 min")
}

test "a form closes if another tab removes its flight" {
  (first, second) = (open_tab("/"), open_tab("/"))
  choose_change(first, "Correct the times…")
  remove_flight(second)
  pick(first, "MT 412")
  expect first.count(css("form")) == 0
}
