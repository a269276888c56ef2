import json
import test_tabs { css, open_tab }
import ./rules/airline { meltemi }
import ./rules/practice { Practice }
import ./rules/shift { Schedule }
import ./views/scenes { morning, open_on, open_saved_saturday, pick }

with test_tabs

test "the page opens on the practice Saturday, at the first flight that's still to leave" {
  tab = open_tab("/")
  expect tab.texts(css(".wall-clock")) == ["13:05"]
  expect tab.texts(css(".strip b")) == ["MT 412", "NL 287", "HP 6031", "MT 418", "HP 7754"]
  expect tab.texts(css(".strip small"))
    == ["Left 12:50", "Cleaning", "Boarding", "Due in 13:20", "Due in 14:06"]
  expect tab.texts(css(".strip .badge")) == ["+15", "+15", "+15", "+9", "On time"]
  expect tab.texts(css("h2")) == ["NL 287 to Oslo"]

  // It and HP 6031 have both been given 13:40, and board one after the other from the one bus.
  expect tab.texts(css(".figures dd")) == ["12:38 +8", "13:25", "13:40 +15", "35 min"]
  expect tab.texts(css("[data-job=boarding] .time")) == ["~13:05", "~13:23"]
  pick(tab, "HP 6031")
  expect tab.texts(css("[data-job=boarding] .time")) == ["~13:23", "~13:37"]
}

test "the live shift starts empty, and the page comes back to it" {
  tab = open_tab("/")
  tab.click("Live")
  tab.reload()
  expect tab.count(css(".strip")) == 0
  tab.click("Practice")
  expect tab.count(css(".strip")) == 5
}

test "a live tab is still live after a reload, though another tab has gone to practice" {
  first = open_tab("/")
  first.click("Live")
  (second, third) = (open_tab("/"), open_tab("/"))
  third.click("Practice")
  for tab in [first, second] {
    tab.reload()
    expect tab.is_visible("No flights on this shift yet")
  }
}

test "the live shift is saved where a crash can't take it, and one from an earlier build is kept" {
  tab = open_tab("/")
  tab.store(:local, "turnaround.shift", json.encode(Practice().shift))
  tab.reload()
  tab.click("Live")
  tab.click("End Cleaning")
  expect tab.stored(:unsent, "turnaround.shift") is not none
  tab.reload()
  expect tab.count(css(".strip")) == 5 and tab.is_visible("Start Boarding")
}

test "a live shift that can't be read is reported, whichever build saved it" {
  tab = open_tab("/")
  tab.click("Live")
  tab.store(each(test_tabs.TabStorageArea.local, :unsent), "turnaround.shift", "nonsense")
  tab.reload()
  expect tab.has_text(css("main .alert"), "couldn't be read")
}

test "a saved log that breaks the rules isn't shown as a turn" {
  tab = open_saved_saturday()
  tab.click("End Cleaning")
  tab.click("Start Fueling")
  saved = tab.stored(:local, "turnaround.practice") else panic("a tick is saved")
  expect saved.contains(`{"running":785}`)
  tab.store(:local, "turnaround.practice", saved.replace(`{"running":785}`, `{"running":780}`))
  tab.reload()
  expect tab.is_visible("End Cleaning") and not tab.is_visible("End Fueling")
  expect tab.has_text(css("main .alert"), "couldn't be read")
}

test "every screen fits a phone" {
  tab = open_tab("/")
  tab.resize(360, 740)
  for target in [
    css(".strip b", text: "MT 412"),
    css(".strip b", text: "NL 287"),
    "Day's delays",
    "Live",
  ] {
    tab.click(target)
    expect not tab.overflows_horizontally(css("html"))
  }
}

test "a wait among 40 flights with long numbers fits a phone" {
  var practice = morning(meltemi, [], 600, stairs: 2, buses: 1)
  for at in 0..40 {
    (number, due_in) = ("WWWWWWWW{at.zero_pad(2)}", 600 + at / 4)
    practice.shift.add(
      Schedule { number, destination: "", due_in, due_out: due_in + 40, expected_in: due_in },
      meltemi,
    )
  }

  for _ in 0..12 { practice.advance(is_automatic: true) }
  tab = open_on(practice, "WWWWWWWW39")
  tab.resize(360, 740)
  expect tab.has_text(css(".cards"), "that WWWWWWWW00 has until about 10:41. Its turn comes at")
  expect tab.texts(css(".further")) == ["and 33 more", "and 73 more"]
  expect not tab.overflows_horizontally(css("html"))
}

test "pressing things at random never breaks the page" {
  set_time_limit(2m)
  open_tab("/").run_random_steps(150)
}
