import test_tabs { BrowserTab, css, wait }
import ../views/scenes { add_flight, causes, change_flight, open_live_at, work_turn }

with test_tabs

fn open_slot(tab: BrowserTab) {
  tab.click("Change this flight")
  tab.click("Slot…")
}

test "after departure the form shows the slot that was given, and saving it keeps the report" {
  tab = open_live_at("10:00")
  add_flight(tab, "10:00", "10:40")
  tab.click("Arrived")
  change_flight(tab, "Slot…", [("Cleared to leave at", "10:45")])
  work_turn(tab, slow: :boarding, over: 17)
  tab.click("Left")
  open_slot(tab)
  expect tab.value("Cleared to leave at") == "10:45"
  tab.click("Save")
  expect causes(tab) == ["5 min", "New slot", "12 min", "Boarding overran"]
}

test "if none was given, it shows the scheduled time" {
  tab = open_live_at("10:00")
  add_flight(tab, "10:00", "10:40")
  tab.click("Arrived")
  work_turn(tab, slow: :boarding, over: 12)
  wait(3m)
  tab.click("Left")
  open_slot(tab)
  expect tab.value("Cleared to leave at") == "10:40"
  tab.click("Save")
  expect causes(tab) == ["12 min", "Boarding overran", "3 min", "Slow to leave the stand"]
}
