import test_tabs { BrowserTab, css }
import ../rules/airline { meltemi }
import ../rules/log { Minute }
import ./scenes { choose_change, morning, open_on, pick }

with test_tabs

fn choose(tab: BrowserTab, number: Str, item: Str) {
  pick(tab, number)
  choose_change(tab, item)
}

// The flights that show “Serve first”, and how late each flight is forecast to be.
fn board(tab: BrowserTab) -> Text {
  tab.texts(css(".strip:has(.first) b, .strip .badge")).join(", ")
}

test "Serve first shows on the strip, moves, is saved, and can be taken off or undone" {
  flights: List<(Str, Minute)> = [("MT 1", 600), ("MT 2", 600)]
  tab = open_on(morning(meltemi, flights, 540, stairs: 2, buses: 1), "MT 1")
  expect board(tab) == "On time, +15"
  choose(tab, "MT 1", "Serve first")
  expect board(tab) == "MT 1, On time, +15"
  choose(tab, "MT 2", "Serve first")
  tab.reload()
  expect board(tab) == "+15, MT 2, On time" and tab.texts(css(".first")) == ["Serve first"]
  choose(tab, "MT 2", "Take off “Serve first”")
  expect board(tab) == "On time, +15"
  tab.click("Undo")
  expect board(tab) == "+15, MT 2, On time"
}
