import test_tabs { css, open_tab, role, wait }
import ../rules/airline { meltemi }
import ./scenes {
  add_flight, causes, change_flight, choose_for, fill, morning, open_live_at, open_on,
  open_on_flight_at, open_saved_saturday, open_with_plenty, pick, put_on_hold, two_meltemis,
  wait_until,
}

with test_tabs

test "the banner follows the holdup, and says whether it's costing time" {
  tab = open_with_plenty()
  expect tab.texts(css(".banner :is(p, h3)")) == [
    "Holding up departure",
    "Cleaning",
    "It's 2 min over. Every minute lost here delays departure.",
  ]
  pick(tab, "MT 418")
  expect tab.texts(css(".banner :is(p, h3)"))
    == ["Setting the pace", "The inbound aircraft", "Expected at 13:20. There's 5 min in hand."]
}

test "before the arrival, a hold that sets the forecast is the holdup, until the arrival catches up" {
  tab = open_live_at("09:50")
  add_flight(tab, "10:00", "10:40")
  put_on_hold(tab, :boarding, "Missing passengers", "11:00")
  expect tab.texts(css(".banner :is(p, h3)")) == [
    "Holding up departure",
    "Boarding",
    "Missing passengers, until about 11:00. Every minute lost here delays departure.",
  ]

  change_flight(tab, "Slot…", [("Cleared to leave at", "11:20")])
  for (expected_in, name, advice) in [
    ("", "Boarding", "the start of boarding slips past 11:12"),
    ("10:37", "Boarding", "the start of boarding slips past 11:12"),
    ("10:38", "The inbound aircraft", "the arrival slips past 10:50"),
  ] {
    change_flight(tab, "Flight and schedule…", [("Expected in", expected_in)])
    expect tab.texts(css(".banner h3")) == [name]
    expect tab.texts(css(".slot")) == ["The 11:20 slot holds. Request a later one if {advice}."]
  }
}

test "the page says when to call the next crew, and when the slot will be lost" {
  tab = open_with_plenty()
  pick(tab, "MT 418")
  expect tab.is_visible("Nothing to start or call just now.")

  // It's due out at 14:05, may be 10 minutes late and needs 40.
  expect tab.texts(css(".coming")) == [
    "Next, call the stairs at 13:10.",
    "The 14:05 slot holds. Request a later one if the arrival slips past 13:35.",
  ]
}

test "a prompt goes once it's answered" {
  tab = open_saved_saturday()
  tab.click("End Cleaning")
  expect tab.texts(css(".prompt b")) == ["Request a later slot", "Start fueling"]
  expect not tab.is_visible("Nothing to start or call just now.")
  tab.click("Started fueling")
  expect tab.texts(css(".prompt b")) == ["Request a later slot"]
}

test "a later slot is requested, entered and then counted on" {
  tab = open_with_plenty()
  expect tab.texts(css(".prompt small")) == ["It can't make 13:25. Ask for 13:40."]
  tab.click("Enter slot")
  expect tab.value("Cleared to leave at") == "13:40"
  for (typed, problem) in [
    ("soon", "Give the slot as a time, such as 14:35."),
    ("1320", "The slot can't be before the flight is due out, at 13:25."),
  ] {
    fill(tab, [("Cleared to leave at", typed)])
    expect tab.texts(css("form .alert")) == [problem]
  }

  fill(tab, [("Cleared to leave at", "1345")])
  expect not tab.is_visible(role(:dialog))
  expect tab.texts(css(".figures dd")) == ["12:38 +8", "13:25", "13:45 +20", "40 min"]
  expect tab.texts(css(".slot"))
    == ["The 13:45 slot holds. Request a later one if the end of cleaning slips past 13:24."]
}

test "with the fuel truck 20 minutes late, boarding goes first and the slot holds" {
  tab = open_on(morning(meltemi, [("MT 1", 600)], 610), "MT 1")
  choose_for(tab, :fueling, "It can't start yet…")
  fill(tab, [("Expected to start at", "10:30")])
  expect tab.texts(css(":is([data-job=fueling], [data-job=boarding]) .time"))
    == ["~10:37", "~10:47", "~10:22", "~10:37"]
  expect tab.has_text(css(".slot"), "The 10:40 slot holds.")
  expect tab.is_visible("Next, call the boarding buses at 10:14.")

  for _ in 610..622 { tab.click("+1 min") }
  expect tab.is_visible("Start Boarding") and tab.texts(css(".banner h3")) == ["Boarding"]
  tab.click("Play")
  wait(1m)
  expect causes(tab) == ["10 min", "No fuel truck"]
}

test "a call comes up at its time, is counted on the strip, and is ticked off" {
  tab = open_with_plenty()
  tab.click("Tick for me")
  tab.click("End Cleaning")
  tab.click("Start Fueling")
  tab.click("+1 min")
  expect tab.texts(css("#strip-2 .to-do")) == ["1 to do"]
  tab.click("+1 min")
  expect tab.texts(css("#strip-2 .to-do")) == ["2 to do"] and tab.is_visible("Needed at 13:15.")
  tab.click("Called the boarding buses")
  expect tab.texts(css(".prompt b")) == ["Request a later slot"]
    and tab.is_visible("18 min, crew called")
}

test "an aircraft that's ready early isn't sent off until its time" {
  tab = open_tab("/")
  pick(tab, "HP 7754")
  tab.click("Play")
  wait(102500ms)
  expect tab.texts(css(".banner :is(h3, .situation)"))
    == ["Ready to leave", "It's cleared for 14:50."]
  expect tab.count(css(".prompt")) == 0
  wait(3s)
  expect tab.texts(css(".prompt b")) == ["Send it off"]
}

test "when the stairs are all out, the page says who has them, and they can be started anyway" {
  tab = open_saved_saturday()
  pick(tab, "MT 418")
  tab.click("Arrived")
  expect tab.texts(css(".urgent :is(b, small)"))[2..] == [
    "No stairs free",
    "The aircraft is waiting for the stairs that HP 6031 has until about 13:24.",
  ]
  expect not tab.is_visible("Put on hold")

  // Fueling fits in before the passengers can get off, with no hold entered.
  expect tab.is_visible("Start Fueling") and not tab.is_visible("Start Stairs")
  tab.click("Started anyway")
  expect tab.is_visible("End Stairs") and not tab.is_visible("No stairs free")
}

test "a wait for the bus is foreseen, in time to ask for a slot" {
  tab = open_on(two_meltemis(570), "MT 2")
  expect tab.texts(css(".strip .badge")) == ["On time", "+14"]
  expect tab.texts(css(".prompt small")) == ["It can't make 11:00. Ask for 11:15."]
  expect tab.texts(css(".situation")) == [
    "Expected at 10:20. Unloading will wait for the bus that MT 1 is to have until about 10:37.",
  ]
  expect tab.texts(css(":is([data-job=fueling], [data-job=unloading], [data-job=boarding]) .time"))
    == ["~10:37", "~10:44", "~10:20", "~10:30", "~10:56", "~11:11"]

  tab.click("Enter slot")
  tab.click("Save")
  expect tab.texts(css(".slot"))
    == ["The 11:15 slot holds. Request a later one if the start of unloading slips past 10:48."]
  tab.click("Play")
  wait(3m)
  expect tab.texts(css(".causes li > *")) == [
    "14 min",
    "No bus free",
    "Unloading had to wait, and started at 10:37. MT 1 had the bus.",
    "1 min",
    "New slot",
    "It was given a slot of 11:15.",
  ]
}

test "a task isn't prompted until the bus has been ticked free" {
  tab = open_on(two_meltemis(625), "MT 2")
  waiting = "Unloading is waiting for the bus that MT 1 has until about"

  // The stand-in has taken the 11:15 slot.
  expect tab.texts(css(".banner :is(h3, .situation)"))
    == ["Unloading", "{waiting} 10:37. There's 1 min in hand."]
  expect tab.is_visible("Next, call the arrival buses at 10:29.")

  // It's fueling, so unloading can't be started at all.
  expect tab.is_visible("{waiting} 10:37.") and not tab.is_visible("Started anyway")
  for _ in 625..636 { tab.click("+1 min") }
  tab.click("Tick for me")
  for _ in 636..639 { tab.click("+1 min") }
  expect tab.is_visible("{waiting} 10:39.") and tab.is_visible("Started anyway")
  expect not tab.is_visible("Start Unloading")
  expect tab.texts(css("[data-job=closing] .time"))[1] == "~11:16"

  pick(tab, "MT 1")
  tab.click("End Boarding")
  pick(tab, "MT 2")
  expect tab.is_visible("Start Unloading") and not tab.is_visible("No bus free")
}

test "only the banner names a held job before the aircraft is in, and the strip and row once it is" {
  tab = open_on_flight_at("09:50")
  put_on_hold(tab, :boarding, "Missing passengers", "11:00")
  holdups = css(".strip small, .banner h3, .holdup b")
  expect tab.texts(holdups) == ["Due in 10:00", "Boarding"]
  wait_until("10:00")
  tab.click("Arrived")
  expect tab.texts(holdups) == ["Boarding", "Boarding", "Boarding"]
}
