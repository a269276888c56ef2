import test_tabs { css, wait }
import ../rules/clock { WallClock }
import ../rules/flight { Flight, Slot }
import ../rules/practice { Practice }
import ../rules/samples { departed }
import ../rules/shift { Shift }
import ../views/scenes {
  add_flight, causes, change_flight, choose_change, follow_prompts_until, open_live_at, open_on,
  open_on_flight_at, put_on_hold, work_turn,
}

with test_tabs

test "after departure the slot form shows the slot that was given, and saving it keeps the report" {
  tab = open_live_at("10:00")
  add_flight(tab, "10:00", "10:40")
  tab.click("Arrived")
  change_flight(tab, "Slot…", [("Cleared to leave at", "10:45")])
  work_turn(tab, slow: :boarding, over: 17)
  tab.click("Left")
  choose_change(tab, "Slot…")
  expect tab.value("Cleared to leave at") == "10:45"
  tab.click("Save")
  expect causes(tab) == ["5 min", "New slot", "12 min", "Boarding overran"]
}

test "after a departure with no slot, the slot form shows the scheduled time" {
  tab = open_live_at("10:00")
  add_flight(tab, "10:00", "10:40")
  tab.click("Arrived")
  work_turn(tab, slow: :boarding, over: 12)
  wait(3m)
  tab.click("Left")
  choose_change(tab, "Slot…")
  expect tab.value("Cleared to leave at") == "10:40"
  tab.click("Save")
  expect causes(tab) == ["12 min", "Boarding overran", "3 min", "Slow to leave the stand"]
}

test "however late a flight left, saving the slot form as it's shown changes nothing" {
  set_time_limit(120s)

  // The slots are one that the schedule has since passed, one that's missed, and one that's made.
  (late, slot) = (each(0, 30, 13 * 60), each(none, some(35), some(45), some(900)))
  closed = 40 + late
  spans = [(0, 3), (3, 10), (0, 12), (10, 22), (10, 20), (12, 27), (22, 37), (37, closed)]

  // It has the id that the page opens on, since going by way of the day's delays needs Chromium.
  var flight = Flight { ..departed(0, spans, closed + 3), id: 2 }
  flight.slot = slot.map(time => Slot { time, ready_then: 40 })
  tab = open_on(Practice { shift: Shift { flights: [flight], next_id: 3 }, now: 1000 }, "MT 1")
  saved = tab.stored(:local, "turnaround.practice")
  choose_change(tab, "Slot…")
  expect tab.value("Cleared to leave at") == WallClock { offset: 0 }.show(slot else 40)
  tab.click("Save")
  expect tab.count(css("form")) == 0 and tab.stored(:local, "turnaround.practice") == saved
}

test "a hold and a slot that are typed before midnight for after it are on the next day" {
  tab = open_on_flight_at("23:35", due_in: "23:30", due_out: "00:10")
  tab.click("Arrived")
  follow_prompts_until(tab, "23:50")
  put_on_hold(tab, :boarding, "Missing passengers", "00:05")
  expect tab.is_visible("It can't make 00:10. Ask for 00:25.")
  tab.click("Enter slot")
  tab.click("Save")
  follow_prompts_until(tab, "00:05")
  tab.click("Lift the hold on boarding")
  follow_prompts_until(tab, "00:25")
  tab.click("Left")
  expect causes(tab)
    == ["5 min", "Late arrival", "8 min", "Missing passengers", "2 min", "New slot"]
}
