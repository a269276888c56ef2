// The turn that README.md walks a newcomer through. If one changes, change the other.
import test_tabs { BrowserTab, css, open_tab, wait }
import ./views/scenes { causes, fill }

with test_tabs

fn at(tab: BrowserTab, time: Str, press: [Str]) {
  while tab.texts(css(".wall-clock")) != [time] { tab.click("+1 min") }
  for button in press { tab.click(button) }
}

test "the README's turn runs as shown" {
  tab = open_tab("/")
  tab.click("Play")
  wait(2m)
  expect tab.texts(css(".wall-clock")) == ["14:51"] and tab.is_visible("Every flight is away.")
  tab.click("Tick for me")
  tab.click("Add flight")
  fill(tab, [("Flight number", "MT 1"), ("Due in", "14:50"), ("Due out", "15:30")])

  at(tab, "14:55", ["It's in", "Start Stairs", "Start Bags off"])
  at(tab, "14:58", ["End Stairs", "Start Unloading"])
  at(tab, "15:05", ["End Unloading", "Start Cleaning", "Start Fueling"])
  at(tab, "15:07", ["End Bags off", "Start Bags on"])
  at(tab, "15:19", ["End Fueling"])
  expect tab.texts(css(".holdup :is(b, small)")) == ["Cleaning", "2 min over"]
  expect tab.texts(css(".coming.slot"))
    == ["The 15:30 slot holds. Request a later one if the end of cleaning slips past 15:22."]
  at(tab, "15:22", ["End Cleaning", "End Bags on", "Start Boarding"])
  at(tab, "15:37", ["End Boarding", "Start Closing up"])
  at(tab, "15:40", ["End Closing up", "It's left"])

  expect tab.texts(css(".report h3")) == ["Left 10 min late"]
  expect causes(tab) == ["5 min", "Late arrival", "5 min", "Cleaning overran"]
  expect tab.texts(css(".causes .muted")) == ["It came in 5 min late.", "It ran 5 min over."]
  expect tab.texts(css(".pardons :is(h3, b, small)")) == [
    "Overran, but not to blame",
    "Fueling, 4 min over",
    "Departure was waiting for something else.",
  ]
}
