// "No fuel needed", as the coordinator sees it.
import json
import test_tabs { BrowserTab, css, open_tab, wait }
import ../rules/airline { meltemi, nordlys }
import ../rules/log { Minute }
import ../rules/practice { Practice }
import ../rules/shift { Schedule }
import ./scenes {
  causes, choose_change, choose_for, fill, follow_prompts_until, morning, open_on,
  open_on_flight_at, open_saved_saturday, pick, put_on_hold,
}

with test_tabs

fn menu(tab: BrowserTab, job: Str) -> List<Text> {
  tab.click("More for {job}")
  items = tab.texts(css("[role=menuitem]"))
  tab.press("escape")
  items
}

fn fueling_row(tab: BrowserTab) -> List<Text> {
  tab.texts(css("[data-job=fueling] :is(.name small, .time)"))
}

fn forecast_out(tab: BrowserTab) -> Text { tab.texts(css(".figures dd"))[2] }

// It's 09:50, and NL 1 is due 10:00-10:50.
fn nordlys_expected_at(expected_in: Minute) -> Practice {
  var practice = morning(nordlys, [], 590)
  practice.shift.add(
    Schedule { number: "NL 1", destination: "", due_in: 600, due_out: 650, expected_in },
    nordlys,
  )

  practice
}

// MT 1 was marked at 09:00, and has gone by the book since.
fn marked_meltemi(now: Minute) -> Practice {
  var practice = morning(meltemi, [("MT 1", 600)], 540)
  practice.shift.flights[0].drop_fueling(540)
  while practice.now < now { practice.advance(is_automatic: true) }
  practice
}

test "the forecast and the slot follow the mark, and Undo takes back either choice" {
  tab = open_on(nordlys_expected_at(615), "NL 1")
  ask = "It can't make 10:50. Ask for 11:05."
  expect forecast_out(tab) == "11:05 +15" and tab.is_visible(ask)
  choose_for(tab, :fueling, "No fuel needed")
  expect forecast_out(tab) == "10:55 +5" and not tab.is_visible(ask)
  expect tab.has_text(css(".slot"), "The 10:50 slot holds.")
  choose_for(tab, :fueling, "Fuel needed after all")
  expect tab.is_visible(ask) and fueling_row(tab) == ["10 min, call at 10:26", "~10:34", "~10:44"]
  tab.click("Undo")
  expect fueling_row(tab) == ["Not needed"]
  tab.click("Undo")
  expect tab.is_visible(ask)
}

test "the mark outlasts a reload, and the flight leaves without fueling" {
  tab = open_on(nordlys_expected_at(600), "NL 1")
  choose_for(tab, :fueling, "No fuel needed")
  tab.reload()
  expect fueling_row(tab) == ["Not needed"]
  expect tab.count(css("[data-job=fueling] :is(.bar, .call)")) == 0
  tab.click("Play")
  wait(2m)
  expect tab.is_visible("Left on time") and fueling_row(tab) == ["Not needed"]
  expect tab.texts(css("[data-job=boarding] .time")) == ["10:19", "10:37"]
  expect tab.texts(css(".job:has(.key) b"))
    == ["Stairs", "Unloading", "Cleaning", "Boarding", "Closing up"]
}

test "the mark takes a hold on fueling off Do now and off the timeline" {
  var practice = morning(meltemi, [("MT 1", 600)], 610)
  practice.shift.flights[0].hold(:fueling, :no_truck, 630, 610)
  while practice.now < 615 { practice.advance(is_automatic: true) }
  tab = open_on(practice, "MT 1")
  expect tab.is_visible("On hold: fueling") and forecast_out(tab) == "10:50 +10"
  choose_for(tab, :fueling, "No fuel needed")
  expect not tab.is_visible("On hold: fueling") and forecast_out(tab) == "10:40"
  expect fueling_row(tab) == ["Not needed"] and tab.count(css("[data-job=fueling] .bar")) == 0
  tab.click("Undo")
  expect tab.is_visible("On hold: fueling")
}

test "fueling is prompted as soon as it's needed after all" {
  tab = open_on(marked_meltemi(615), "MT 1")
  expect not tab.is_visible("Start Fueling") and not tab.is_visible("Start fueling")
  expect menu(tab, "Fueling") == ["Fuel needed after all"]
  choose_for(tab, :fueling, "Fuel needed after all")
  expect tab.is_visible("Start Fueling") and tab.is_visible("Start fueling")
}

test "only fueling can be marked, and only until it starts" {
  set_time_limit(120s)
  tab = open_on(morning(meltemi, [("MT 1", 600)], 600), "MT 1")
  for job in ["Stairs", "Unloading", "Bags off", "Cleaning", "Bags on", "Boarding", "Closing up"] {
    items = menu(tab, job)
    expect items.has("It can't start yet…") and not items.any(item => item.contains("needed"))
  }

  expect menu(tab, "Fueling")
    == ["Start it now", "I've called the fuel truck", "It can't start yet…", "No fuel needed"]
  choose_for(tab, :fueling, "Start it now")
  expect menu(tab, "Fueling") == ["It's running late…"]
}

test "the mark can be taken off until closing up starts" {
  tab = open_on(marked_meltemi(637), "MT 1")
  expect menu(tab, "Fueling") == ["Fuel needed after all"]
  tab.click("Start Closing up")
  expect not tab.is_visible("More for Fueling")
}

test "correcting a marked flight's times asks for no fueling, and keeps the mark" {
  tab = open_on(marked_meltemi(650), "MT 1")
  choose_change(tab, "Correct the times…")
  expect not tab.is_visible("Fueling start") and not tab.is_visible("Fueling end")
  fill(tab, [("Closing up end", "10:42"), ("Off stand", "10:42")])
  expect causes(tab) == ["2 min", "Closing up overran"]
  expect fueling_row(tab) == ["Not needed"]
}

// MT 1's truck hasn't come, and its cleaning ran until 10:26. It's now 10:30.
fn without_truck() -> Practice {
  var practice = morning(meltemi, [("MT 1", 600)], 610)
  edit flight = practice.shift.flights[0]
  flight.start(:cleaning, 610)
  flight.finish(:bags_off, 612)
  flight.start(:bags_on, 612)
  flight.finish(:cleaning, 626)
  flight.finish(:bags_on, 627)
  Practice { ..practice, now: 630 }
}

test "a late mark outlasts a reload, and has its own line in the report and the day's delays" {
  tab = open_on(without_truck(), "MT 1")
  choose_for(tab, :fueling, "No fuel needed")
  tab.reload()
  tab.click("Play")
  wait(1m)
  expect tab.texts(css(".causes li > *"))
    == ["8 min", "Fuel cancelled late", "It wasn't marked “No fuel needed” until 10:30."]
  expect tab.texts(css(".pardons b")) == ["Cleaning, 4 min over"]
  tab.click("Day's delays")
  expect tab.texts(css(".totals :is(span, b)")) == ["Fuel cancelled late", "8 min"]
}

test "a mark that an earlier build saved has no time, and reports as it did" {
  var practice = without_truck()
  practice.shift.flights[0].drop_fueling(630)
  while not practice.is_over() { practice.advance(is_automatic: true) }
  (saved, mark) =
    (json.encode(practice), `,"fuel_mark":{"time":630,"behind":["boarding","closing"]}`)
  expect saved.contains(mark)
  tab = open_on(practice, "MT 1")
  tab.store(:local, "turnaround.practice", saved.replace(mark, ""))
  expect causes(tab) == ["4 min", "Cleaning overran", "4 min", "Boarding started late"]
}

test "a late mark isn't offered as the reason for a hold" {
  tab = open_saved_saturday()
  choose_for(tab, :fueling, "It can't start yet…")
  reasons = tab.texts(css("form option"))
  expect reasons.size == 7 and reasons.last() == "Another reason"
}

test "a form that was open in another tab neither takes the mark off nor puts fueling on hold" {
  (first, second, third) = (open_saved_saturday(), open_saved_saturday(), open_saved_saturday())
  choose_change(first, "Correct the times…")
  choose_for(second, :fueling, "It can't start yet…")
  choose_for(third, :fueling, "No fuel needed")
  fill(first, [("Stairs end", "12:42")])
  second.click("Save")
  expect second.texts(css("form .alert")) == ["That has already been ticked."]
  expect third.is_visible("Took 4 of 3 min") and fueling_row(third) == ["Not needed"]
}

test "on Live, the mark is saved for that flight alone, and Practice has none" {
  tab = open_tab("/")
  tab.store(:local, "turnaround.shift", json.encode(Practice().shift))
  tab.reload()
  tab.click("Live")
  pick(tab, "MT 418")
  choose_for(tab, :fueling, "No fuel needed")
  tab.reload()
  for (mode, expected) in [("Live", "MT 418"), ("Practice", "")] {
    tab.click(mode)
    var marked = List<Text>()
    for number in tab.texts(css(".strip b")) {
      pick(tab, number)
      if fueling_row(tab) == ["Not needed"] { marked.push(number) }
    }

    expect marked.join(", ") == expected
  }
}

test "a late mark gets the minutes of boarding that was prompted to go ahead, and didn't" {
  tab = open_on_flight_at("10:00")
  tab.click("Arrived")
  follow_prompts_until(tab, "10:10")
  put_on_hold(tab, :fueling, "No fuel truck", "10:45")
  follow_prompts_until(tab, "10:22")
  expect tab.is_visible("Start Boarding")
  follow_prompts_until(tab, "10:30", left_alone: [:boarding])
  choose_for(tab, :fueling, "No fuel needed")
  follow_prompts_until(tab, "10:48")
  tab.click("Left")
  expect causes(tab) == ["8 min", "Fuel cancelled late"]
}
