import test_tabs { BrowserTab, css, open_tab, wait }
import ./scenes { choose_for, open_with_plenty }

with test_tabs

fn time(tab: BrowserTab) -> Text { tab.texts(css(".wall-clock"))[0] }

test "the clock stands still until it's played, and stops for a pause or a form" {
  tab = open_tab("/")
  wait(2m)
  expect time(tab) == "13:05"
  tab.click("Play")
  wait(3500ms)
  choose_for(tab, :boarding, "It can't start yet…")
  wait(10s)
  expect time(tab) == "13:08"
  tab.click("Cancel")
  wait(1500ms)
  tab.click("Pause")
  wait(10s)
  expect time(tab) == "13:09"
}

test "without the stand-in, nothing is ticked and the delay grows" {
  tab = open_with_plenty()
  tab.click("Tick for me")
  tab.click("Play")
  wait(21s)
  expect time(tab) == "13:10"
  expect tab.texts(css(".holdup :is(b, small)")) == ["Cleaning", "7 min over"]
  expect tab.texts(css(".figures dd"))[2] == "13:41 +16"
}

test "the stand-in plays the day out, and it can be started over" {
  tab = open_tab("/")
  tab.click("Play")
  wait(3m)
  expect time(tab) == "14:51" and tab.is_disabled("Play")
  expect tab.texts(css(".strip .badge")) == ["+15", "+16", "+15", "+15", "On time"]
  tab.click("Start over")
  tab.click("Yes, start over")
  expect time(tab) == "13:05" and tab.is_visible("End Cleaning")
}

test "leaving practice stops its clock" {
  tab = open_tab("/")
  tab.click("Play")
  tab.click("Live")
  wait(10s)
  tab.click("Practice")
  expect time(tab) == "13:05" and tab.is_visible("Play")
}
