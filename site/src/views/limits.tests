import test_tabs { css, open_tab }

with test_tabs

test "a relaxed rule lets two jobs run together" {
  tab = open_tab("/")
  expect tab.texts(css(".pairs span"))
    == ["Unloading and fueling", "Cleaning and fueling", "Fueling and boarding"]
  tab.click("Edit rules")
  expect tab.is_disabled("Bags off may not overlap Cleaning")
    and tab.is_visible("The turn takes 50 min")
  tab.click("Fueling may not overlap Cleaning")
  tab.type("Minutes for Boarding", "15")
  expect tab.is_visible("The turn takes 39 min")
  tab.click("Save")
  expect tab.texts(css(".pairs span")) == ["Unloading and fueling", "Fueling and boarding"]
  expect tab.is_visible("Start Fueling") and tab.texts(css(".figures dd"))[2] == "13:33 +8"
}

test "a new rule keeps one of two prompts back" {
  tab = open_tab("/")
  tab.click(css(".strip b", text: "HP 7754"))
  tab.click("Edit stock")
  tab.type("Sets of stairs", "3")
  tab.click("Save")
  tab.click("Arrived")
  expect tab.texts(css(".prompt b")) == ["Start stairs", "Start bags off", "Call the arrival buses"]
  tab.click("Edit rules")
  tab.click("Bags off may not overlap Stairs")
  tab.click("Save")
  expect tab.texts(css(".prompt b")) == ["Start stairs", "Call the arrival buses"]
}

test "a length that's out of range or blank isn't saved" {
  tab = open_tab("/")
  tab.click("Edit rules")
  for typed in ["0", "181", "", "ten"] {
    tab.type("Minutes for Boarding", typed)
    tab.click("Save")
    expect tab.count(css("form")) == 1 and tab.is_disabled("Undo")
  }
}

test "the equipment shows who has it, and until when" {
  tab = open_tab("/")
  expect tab.texts(css(".stock > *"))
    == ["Stairs", "HP 6031 to 13:24", "NL 287 to 13:36", "Buses", "1 free"]
}
