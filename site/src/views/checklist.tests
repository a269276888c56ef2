import test_tabs { BrowserTab, css }
import ./scenes { choose_for, open_saved_saturday, open_with_plenty }

with test_tabs

fn row(tab: BrowserTab, job: Str) -> List<Text> {
  tab.texts(css("[data-job={job}] :is(.name small, .time)"))
}

test "each row has what was ticked, or else what's forecast" {
  tab = open_with_plenty()
  expect row(tab, "bags_off") == ["Took 19 of 14 min", "12:38", "12:57"]
  expect row(tab, "cleaning") == ["2 min over", "12:55"]
  expect row(tab, "bags_on") == ["8 min left", "12:57"]
  expect row(tab, "fueling") == ["10 min, crew called", "~13:05", "~13:15"]
  expect row(tab, "boarding") == ["18 min, call at 13:07", "~13:15", "~13:33"]
  expect tab.texts(css(".holdup b")) == ["Cleaning"]
}

test "a job can't be started beside one that's incompatible, and is prompted once that ends" {
  tab = open_with_plenty()
  expect not tab.is_visible("Start Fueling")
  tab.click("More for Fueling")
  expect tab.is_disabled("Start it now")
  tab.press("escape")

  tab.click("End Cleaning")
  expect tab.texts(css(".holdup b")) == ["Fueling"]
  tab.double_click("Start Fueling")
  expect row(tab, "fueling") == ["10 min left", "13:05"]
}

test "a job that isn't prompted can go first, from its menu" {
  tab = open_saved_saturday()
  tab.click("End Cleaning")
  expect not tab.is_visible("Start Boarding")
  choose_for(tab, :boarding, "Start it now")
  expect row(tab, "fueling") == ["10 min, crew called", "~13:23", "~13:33"]
}

test "ticks are kept over a reload, and can be undone until then" {
  tab = open_saved_saturday()
  expect tab.is_disabled("Undo")
  tab.click("End Cleaning")
  tab.click("Start Fueling")
  tab.click("Undo")
  tab.reload()
  expect row(tab, "cleaning") == ["Took 10 of 8 min", "12:55", "13:05"]
  expect tab.is_visible("Start Fueling")
}

test "two tabs tick the same flight, and neither can undo the other" {
  (first, second) = (open_saved_saturday(), open_saved_saturday())
  first.click("End Cleaning")
  second.click("Start Fueling")
  expect first.is_disabled("Undo") and first.is_visible("End Fueling")
  first.click("End Bags on")
  expect row(second, "bags_on") == ["Took 8 of 16 min", "12:57", "13:05"]
}
