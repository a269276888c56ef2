import test_tabs { BrowserTab, css, open_tab, wait }
import ../rules/airline { meltemi, nordlys }
import ../rules/shift { Schedule }
import ./scenes { causes, change_flight, choose_for, fill, morning, open_on, pick, remove_flight }

with test_tabs

fn enter_slot(tab: BrowserTab, typed: Str) {
  change_flight(tab, "Slot…", [("Cleared to leave at", typed)])
}

test "a departed flight shows its causes, and the overruns that aren't among them" {
  tab = open_tab("/")
  pick(tab, "MT 412")

  // It came in 13 late with 5 to spare. Fueling overran beside cleaning, but ended first. It was
  // forecast to be ready at 12:46 when it was given 12:50.
  expect tab.is_visible("Left 15 min late")
  expect causes(tab) == ["8 min", "Late arrival", "3 min", "Cleaning overran", "4 min", "New slot"]
  expect tab.texts(css(".pardons b"))
    == ["Bags off, 6 min over", "Fueling, 4 min over", "Boarding, 2 min over"]

  tiles = tab.bounding_boxes(css(".minutes span"))
  whole = tab.bounding_box(css(".minutes")).width
  expect tiles.map(box => (box.width / whole * 15.0).round()) == [8.0, 3.0, 4.0]
}

test "the report can be copied" {
  tab = open_tab("/")
  pick(tab, "MT 412")
  tab.click("Copy report")
  expect (tab.copied() else "").lines() == [
    "MT 412, due out 12:35. Left 15 min late.",
    "8 min: Late arrival. It came in 13 min late, of which 5 cost nothing.",
    "3 min: Cleaning overran. It ran 5 min over, of which 2 cost nothing.",
    "4 min: New slot. It was given a slot of 12:50.",
    "No blame: Bags off ran 6 min over. Departure was waiting for something else.",
    "No blame: Fueling ran 4 min over. Departure was waiting for something else.",
    "No blame: Boarding ran 2 min over. Departure was waiting for something else.",
  ]
}

test "waits for the bus are charged to it, and a flight on time has nothing to divide" {
  tab = open_tab("/")
  tab.click("Play")
  wait(3m)
  pick(tab, "MT 418")

  // It fueled while the bus was out, and was still fueling when that came back.
  expect causes(tab) == ["2 min", "No bus free", "9 min", "Fueling overran", "4 min", "New slot"]

  // HP 6031 took the bus at 13:08, when cleaning had run 4 of its 6 minutes over.
  pick(tab, "NL 287")
  expect causes(tab) == ["4 min", "Cleaning overran", "9 min", "No bus free", "3 min", "New slot"]
  pick(tab, "HP 7754")
  expect causes(tab).is_empty() and tab.is_visible("Left on time")
}

test "a wait for stairs names who had them, and outlasts a new stock and that flight's removal" {
  tab = open_on(morning(meltemi, [("MT 1", 600), ("MT 2", 605)], 690, stairs: 1), "MT 2")
  lines: List<Text> = [
    "35 min",
    "No stairs free",
    "Stairs had to wait, and started at 10:40. MT 1 had the stairs.",
  ]
  expect tab.texts(css(".causes li > *")) == lines
  tab.click("Edit stock")
  fill(tab, [("Sets of stairs", "2")])
  pick(tab, "MT 1")
  remove_flight(tab)
  tab.reload()
  pick(tab, "MT 2")
  expect tab.texts(css(".causes li > *")) == lines
  tab.click("Copy report")
  expect (tab.copied() else "").lines()[1] == "35 min: No stairs free. {lines[2]}"
}

test "a wait for stairs that fueling won back leaves the late arrival its minutes" {
  var practice = morning(meltemi, [("MT 1", 600)], 540, stairs: 1)
  practice.shift.add(
    Schedule { number: "NL 2", destination: "", due_in: 610, due_out: 660, expected_in: 620 },
    nordlys,
  )

  while practice.now < 690 { practice.advance(is_automatic: true) }
  tab = open_on(practice, "NL 2")
  expect tab.is_visible("Left 20 min late")
  expect tab.texts(css(".causes li > *")) == [
    "10 min",
    "Late arrival",
    "It came in 10 min late.",
    "10 min",
    "No stairs free",
    "Stairs had to wait, and started at 10:40. MT 1 had the stairs.",
  ]
}

test "saving a slot as it is, or correcting it after departure, blames no crew for its minutes" {
  tab = open_tab("/")
  pick(tab, "MT 412")
  for typed in ["12:50", "12:55"] {
    enter_slot(tab, typed)
    expect tab.is_visible("It was given a slot of {typed}.")
    expect causes(tab)
      == ["8 min", "Late arrival", "3 min", "Cleaning overran", "4 min", "New slot"]
  }
}

test "a slot that's changed keeps its minutes, over a reload too" {
  tab = open_on(morning(meltemi, [("MT 1", 600)], 611), "MT 1")
  enter_slot(tab, "11:40")
  choose_for(tab, :cleaning, "It's running late…")
  fill(tab, [("Expected to end at", "10:42")])
  enter_slot(tab, "11:45")
  tab.reload()
  tab.click("Play")
  wait(2m)
  expect causes(tab) == ["65 min", "New slot"]
  expect tab.is_visible("It was given a slot of 11:40, then 11:45.")
  expect tab.texts(css(".pardons b")) == ["Cleaning, 20 min over"]
}

test "a slot that's corrected the next morning is still on its flight's day" {
  tab = open_tab("/")
  tab.click("End Cleaning")
  saved = tab.stored(:local, "turnaround.practice") else panic("a tick is saved")
  tab.store(:local, "turnaround.practice", saved.replace(`"now":785`, `"now":1920`))
  expect tab.texts(css(".wall-clock")) == ["08:00"]
  pick(tab, "MT 412")
  enter_slot(tab, "12:48")
  expect causes(tab)[4..] == ["2 min", "New slot", "2 min", "Boarding overran"]
}
