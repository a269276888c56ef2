import test_tabs { css, open_tab, wait }
import ./scenes { causes, change_flight, pick }

with test_tabs

test "the day's delays add up by cause, with the largest first" {
  tab = open_tab("/")
  tab.click("Play")
  wait(3m)
  tab.click("Day's delays")
  expect tab.texts(css(".summary hgroup > *"))
    == ["61 min of delay", "1 of 5 departures left on time."]
  expect tab.texts(css(".totals li > span")) == [
    "New slot", "No bus free", "Fueling overran", "Late arrival", "Cleaning overran",
    "Bags on overran",
  ]
  expect tab.texts(css(".totals b")) == ["21 min", "11 min", "9 min", "8 min", "7 min", "5 min"]
  bars = tab.bounding_boxes(css(".totals i"))
  expect bars.map(bar => (bar.width / bars[0].width * 21.0).round())
    == [21.0, 11.0, 9.0, 8.0, 7.0, 5.0]
  expect tab.texts(css("tbody td"))[15..20] == ["MT 418", "14:05", "14:20", "15", "Fueling overran"]
}

test "clearing the departed flights keeps the others" {
  tab = open_tab("/")
  tab.click("Day's delays")
  tab.click("Clear departed flights")
  tab.click("Remove")
  expect tab.texts(css(".strip b")) == ["NL 287", "HP 6031", "MT 418", "HP 7754"]
  tab.click("Day's delays")
  expect tab.is_visible("Nothing has left yet. Each departure's delay will be added up here.")
}

test "each row's delay is the gap between its times, and follows a change of schedule" {
  tab = open_tab("/")
  tab.click("Day's delays")
  expect tab.texts(css("tbody td")) == ["MT 412", "12:35", "12:50", "15", "Late arrival"]
  for (due_out, delay, main_cause, on_time) in [
    ("12:48", "2", "New slot", 0),
    ("12:55", "0", "None", 1),
    ("12:10", "40", "Schedule too tight", 0),
  ] {
    pick(tab, "MT 412")
    change_flight(tab, "Flight and schedule…", [("Due out", due_out)])
    tab.click("Day's delays")
    expect tab.texts(css("tbody td")) == ["MT 412", due_out, "12:50", delay, main_cause]
    expect tab.texts(css(".summary hgroup > *"))
      == ["{delay} min of delay", "{on_time} of 1 departure left on time."]
  }
}

test "Undo brings a cleared flight back with its report" {
  tab = open_tab("/")
  tab.click("Day's delays")
  tab.click("Clear departed flights")
  tab.click("Remove")
  tab.click("Undo")
  pick(tab, "MT 412")
  expect causes(tab) == ["8 min", "Late arrival", "3 min", "Cleaning overran", "4 min", "New slot"]
}
