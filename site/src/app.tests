import test_tabs { css, open_tab }

with test_tabs

test "the page opens on the practice Saturday, at the first flight that's still to leave" {
  tab = open_tab("/")
  expect tab.texts(css(".wall-clock")) == ["13:05"]
  expect tab.texts(css(".strip b")) == ["MT 412", "NL 287", "HP 6031", "MT 418", "HP 7754"]
  expect tab.texts(css(".strip small"))
    == ["Left 12:50", "Cleaning", "Cleaning", "Due in 13:20", "Due in 14:06"]
  expect tab.texts(css(".strip .badge")) == ["+15", "+11", "On time", "On time", "On time"]
  expect tab.texts(css("h2")) == ["NL 287 to Oslo"]

  // Cleaning could end now, and then come 10 minutes of fueling, 18 of boarding and 3 to close up.
  expect tab.texts(css(".figures dd")) == ["12:38 +8", "13:25", "13:36 +11", "31 min"]
}

test "the live shift starts empty, and the page comes back to it" {
  tab = open_tab("/")
  tab.click("Live")
  tab.reload()
  expect tab.count(css(".strip")) == 0
  tab.click("Practice")
  expect tab.count(css(".strip")) == 5
}
