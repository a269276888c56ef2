import test_tabs { BrowserTab, css, open_tab, wait }
import ../rules/airline { meltemi }
import ../views/scenes {
  causes, change_flight, choose_for, fill, follow_prompts_until, morning, open_on,
  open_on_flight_at, open_with_plenty, pick, wait_until,
}

with test_tabs

test "a hold moves the forecast and the holdup, until it's lifted" {
  tab = open_with_plenty()
  choose_for(tab, :boarding, "It can't start yet…")
  expect tab.value("Expected to start at") == "13:25"
  fill(tab, [("Expected to start at", "13:00")])
  expect tab.is_visible("That time has passed. It's now 13:05.")

  fill(tab, [("Expected to start at", "13:30")])
  expect tab.texts(css(".banner h3, .holdup b")) == ["Boarding", "Boarding"]
  expect tab.is_visible("No bus free, until about 13:30.")
    and tab.is_visible("It can't make 13:25. Ask for 13:55.")

  tab.click("Lift the hold on boarding")
  expect tab.texts(css(".banner h3")) == ["Cleaning"]
}

test "a running job can be given a later end" {
  tab = open_tab("/")
  choose_for(tab, :bags_on, "It's running late…")
  fill(tab, [("Why", "Equipment fault"), ("Expected to end at", "13:40")])
  expect tab.texts(css(".holdup :is(b, small)")) == ["Bags on", "Equipment fault"]
  expect tab.texts(css(".figures dd"))[2] == "13:43 +18"
}

// Boarding has had no bus from 10:22 until now, at 10:42, and the form to revise that is open.
fn revise_wait_for_bus() -> BrowserTab {
  var practice = morning(meltemi, [("MT 1", 600)], 622)
  practice.shift.flights[0].hold(:boarding, :no_bus, 645, 622)
  practice.shift.flights[0].finish(:bags_on, 627)
  practice.now = 642
  tab = open_on(practice, "MT 1")
  tab.click("Revise the hold on boarding")
  tab
}

// Saves the hold as ending at 10:44, and goes on to the report. The stand-in asks for 11:05.
fn causes_after_saving(tab: BrowserTab) -> List<Text> {
  fill(tab, [("Expected to start at", "10:44")])
  tab.click("Play")
  wait(1m)
  causes(tab)
}

test "another reason starts a new wait, and the old one keeps its minutes" {
  tab = revise_wait_for_bus()
  tab.type("Why", "Missing passengers")
  expect causes_after_saving(tab)
    == ["20 min", "No bus free", "2 min", "Missing passengers", "3 min", "New slot"]
}

test "the new reason gets the whole wait if the old one was a mistake" {
  tab = revise_wait_for_bus()
  expect tab.count(css("form [type=checkbox]")) == 0
  tab.type("Why", "Missing passengers")
  tab.click("“No bus free” was a mistake")
  expect causes_after_saving(tab) == ["22 min", "Missing passengers", "3 min", "New slot"]
}

test "a new estimate doesn't bring back a reason that another tab has changed" {
  (first, second) = (revise_wait_for_bus(), open_tab("/"))
  second.click("Revise the hold on boarding")
  fill(second, [("Why", "Missing passengers")])
  expect causes_after_saving(first)
    == ["20 min", "No bus free", "2 min", "Missing passengers", "3 min", "New slot"]
}

test "a canceled form changes nothing" {
  tab = open_tab("/")
  choose_for(tab, :boarding, "It can't start yet…")
  tab.press("escape")
  expect tab.is_disabled("Undo") and tab.count(css("form")) == 0
}

test "a reason for a late start, given after departure, can clear the overrun before it" {
  tab = open_tab("/")
  pick(tab, "MT 412")
  change_flight(tab, "Correct the times…", [("Cleaning end", "12:27")])
  expect causes(tab)[2..6] == ["2 min", "Cleaning overran", "1 min", "Boarding started late"]

  tab.click("Say why boarding started late")
  expect tab.value("Since") == "12:27"
  fill(tab, [("Since", "12:30")])
  expect tab.is_visible("That has to be before it started, at 12:30.")
  fill(tab, [("Since", "12:20")])
  expect causes(tab)[2..4] == ["3 min", "No bus free"]
  expect tab.texts(css(".pardons b")).has("Cleaning, 2 min over")
  expect tab.texts(css(".pardons small")) == ["Departure was waiting for something else."; 4]
}

test "a reason that's given after midnight can be since the evening before" {
  tab = open_on_flight_at("23:35", due_in: "23:30", due_out: "00:10")
  tab.click("Arrived")
  follow_prompts_until(tab, "00:05", left_alone: [:boarding])
  follow_prompts_until(tab, "00:23")
  tab.click("Left")
  expect causes(tab) == ["5 min", "Late arrival", "8 min", "Boarding started late"]
  wait_until("00:24")
  tab.click("Say why boarding started late")
  fill(tab, [("Why", "No bus free"), ("Since", "23:50")])
  expect causes(tab) == ["5 min", "Late arrival", "8 min", "No bus free"]
}
