import test_tabs { BrowserTab, css, open_tab }
import ../rules/airline { hopper, meltemi }
import ../rules/log { Minute }
import ../rules/practice { Practice }
import ./scenes {
  change_flight, fill, morning, open_on, open_on_flight_at, open_saved_saturday, open_with_plenty,
  pick, two_meltemis,
}

with test_tabs

// It's 10:05. HP 3 has been fueling since 09:54 and boarding since 10:00.
fn three_hoppers() -> Practice {
  morning(hopper, [("HP 1", 600), ("HP 2", 600), ("HP 3", 585)], 605)
}

fn forbid_boarding_while_fueling(tab: BrowserTab) {
  tab.click("Edit rules")
  tab.click("Fueling may not overlap Boarding")
  tab.click("Save")
}

test "a relaxed rule lets two jobs run together" {
  tab = open_with_plenty()
  expect tab.texts(css(".pairs span"))
    == ["Unloading and fueling", "Cleaning and fueling", "Fueling and boarding"]
  tab.click("Edit rules")
  expect tab.is_disabled("Bags off may not overlap Cleaning")
    and tab.is_visible("The turn takes 50 min")
  tab.click("Fueling may not overlap Cleaning")
  tab.type("Minutes for Boarding", "15")
  expect tab.is_visible("The turn takes 39 min")
  tab.click("Save")
  expect tab.texts(css(".pairs span")) == ["Unloading and fueling", "Fueling and boarding"]
  expect tab.is_visible("Start Fueling") and tab.texts(css(".figures dd"))[2] == "13:33 +8"
}

test "a new rule keeps one of two prompts back" {
  tab = open_with_plenty()
  pick(tab, "HP 7754")
  tab.click("Arrived")
  expect tab.texts(css(".prompt b")) == ["Start stairs", "Start bags off", "Call the arrival buses"]
  tab.click("Edit rules")
  tab.click("Bags off may not overlap Stairs")
  tab.click("Save")
  expect tab.texts(css(".prompt b")) == ["Start stairs", "Call the arrival buses"]
}

test "a new rule reaches an aircraft that's in, and names the one that it came too late for" {
  tab = open_on(three_hoppers(), "HP 1")
  forbid_boarding_while_fueling(tab)
  expect tab.count(css("form")) == 0
  told = tab.texts(css("[data-kind=warning]"))

  pick(tab, "HP 3")
  expect tab.texts(css(".pairs span")) == ["Unloading and fueling"]
  expect tab.texts(css(":is([data-job=fueling], [data-job=boarding]) .ticked"))
    == ["09:54", "10:00"]

  pick(tab, "HP 2")
  for _ in 605..621 {
    expect not tab.is_visible("Start Boarding")
    tab.click("+1 min")
  }

  expect tab.is_visible("Start Boarding")
  expect told == [
    "The rule for fueling and boarding came too late for HP 3, where both had already started. ×",
  ]
}

test "a new rule that came too late for an aircraft reaches it if a start is taken back" {
  tab = open_on(three_hoppers(), "HP 1")
  forbid_boarding_while_fueling(tab)
  pick(tab, "HP 3")
  change_flight(tab, "Correct the times…", [("Boarding start", "")])
  expect not tab.is_visible("Start Boarding")
  tab.click("End Fueling")
  tab.click("Start Boarding")
  expect tab.is_visible("Fueling and boarding")
}

test "an airline's rule reaches an aircraft that an earlier build saved without it" {
  var practice = three_hoppers()
  practice.shift.airlines[2].set_forbidden(:fueling, :boarding, true)
  tab = open_on(practice, "HP 2")
  expect tab.is_visible("Fueling and boarding")
  for _ in 605..621 { tab.click("+1 min") }
  expect tab.is_visible("Start Boarding")
}

test "saving an earlier flight's rules doesn't drop a rule that was declared since" {
  tab = open_tab("/")
  pick(tab, "MT 418")
  tab.click("Edit rules")
  tab.click("Fueling may not overlap Cleaning")
  tab.click("Save")
  pick(tab, "MT 412")
  tab.click("Edit rules")
  fill(tab, [("Minutes for Closing up", "4")])
  pick(tab, "MT 418")
  expect tab.is_visible("Cleaning and fueling")
  expect tab.texts(css("[data-job=closing] .name small")) == ["4 min"]
}

test "saving the rules doesn't drop one that another tab declared while the form was open" {
  (first, second) = (open_tab("/"), open_tab("/"))
  first.click("Edit rules")
  second.click("Edit rules")
  second.click("Bags on may not overlap Boarding")
  second.click("Save")
  fill(first, [("Minutes for Closing up", "4")])
  expect second.is_visible("Bags on and boarding")
  expect second.texts(css("[data-job=closing] .name small")) == ["4 min"]
}

test "typing another airline's name doesn't replace that airline's rules" {
  tab = open_tab("/")
  pick(tab, "HP 7754")
  tab.click("Edit rules")
  fill(tab, [("Airline", "Meltemi Air")])
  expect tab.is_disabled("Undo")
  expect tab.texts(css("form .alert"))
    == ["That airline has its own rules. Choose it under Change, in “Flight and schedule”."]
}

test "a length that's out of range or blank isn't saved" {
  tab = open_tab("/")
  tab.click("Edit rules")
  for typed in ["0", "181", "", "ten"] {
    fill(tab, [("Minutes for Boarding", typed)])
    expect tab.count(css("form")) == 1 and tab.is_disabled("Undo")
  }
}

test "the equipment shows who has it, and until when" {
  tab = open_saved_saturday()
  expect tab.texts(css(".stock > *"))
    == ["Stairs", "HP 6031 to 13:24", "NL 287 to 13:42", "Buses", "1 free"]
}

fn queue(tab: BrowserTab, equipment: Str) -> Text {
  tab.texts(css(`[aria-label="Next for the ` + equipment + `"] li > *`)).join(" ")
}

test "the queue says who's next and when, whichever flight is picked" {
  tab = open_on(two_meltemis(570), each("MT 1", "MT 2"))
  expect queue(tab, "stairs") == "~10:00 MT 1 stairs ~10:20 MT 2 stairs"
  expect queue(tab, "buses")
    == "~10:03 MT 1 unloading ~10:22 MT 1 boarding ~10:37 MT 2 unloading ~10:56 MT 2 boarding"
  expect tab.count(css(".further")) == 0
}

test "a flight that has left shows the queue too, which has only what's still to come" {
  tab = open_on(two_meltemis(641), "MT 1")
  expect tab.texts(css(".stock > *"))
    == ["Stairs", "MT 2 to 11:14", "1 free", "Buses", "MT 2 to 10:44"]
  expect queue(tab, "stairs") == "" and queue(tab, "buses") == "~10:56 MT 2 boarding"
}

test "a long queue shows the next five" {
  flights: List<(Str, Minute)> = [("MT 1", 600), ("MT 2", 700), ("MT 3", 800), ("MT 4", 900)]
  tab = open_on(morning(meltemi, flights, 540), "MT 4")
  expect queue(tab, "buses").ends_with("~12:02 MT 2 boarding ~13:23 MT 3 unloading")
  expect tab.texts(css(".further")) == ["and 3 more"]
}

test "two tabs can each change one kind of equipment" {
  (first, second) = (open_saved_saturday(), open_saved_saturday())
  first.click("Edit stock")
  second.click("Edit stock")
  fill(second, [("Sets of stairs", "5")])
  fill(first, [("Aircraft that the buses can serve at once", "2")])
  expect first.texts(css(".stock .success")) == ["3 free", "2 free"]
}

test "a new name adds an airline with the changes, and the old one keeps its rules" {
  tab = open_on_flight_at("09:00")
  cleaning = css("[data-job=cleaning] .name small")
  tab.click("Edit rules")
  fill(tab, [("Airline", "Zephyr"), ("Call ahead for Cleaning", "9")])
  expect tab.texts(cleaning) == ["12 min, call at 10:01"]
  tab.click("Add flight")
  expect tab.texts(css("form option")) == ["Meltemi Air", "Nordlys", "Hopper", "Zephyr"]
  fill(tab, [("Flight number", "MT 2"), ("Due in", "12:00"), ("Due out", "12:40")])
  expect tab.texts(cleaning) == ["12 min, call at 12:04"]
}

test "the stock of stairs can be 20, but not 0 or 21" {
  tab = open_on_flight_at("09:00")
  tab.click("Edit stock")
  for typed in ["0", "21"] {
    fill(tab, [("Sets of stairs", typed)])
    expect tab.count(css("form")) == 1 and tab.texts(css(".stock .success"))[0] == "2 free"
  }

  fill(tab, [("Sets of stairs", "20")])
  expect tab.count(css("form")) == 0 and tab.texts(css(".stock .success"))[0] == "20 free"
}
