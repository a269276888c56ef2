import test_tabs { BrowserTab, css }
import ../rules/airline { meltemi }
import ../rules/log { Minute }
import ./scenes { morning, open_on }

with test_tabs

fn choose(tab: BrowserTab, number: Str, item: Str) {
  tab.click(css(".strip b", text: number))
  tab.click("Change this flight")
  tab.click(item)
}

// The flights that show the mark, and how late each flight is forecast to be.
fn board(tab: BrowserTab) -> Text {
  tab.texts(css(".strip:has(.first) b, .strip .badge")).join(", ")
}

test "Serve first shows on the strip, moves, is saved, and can be taken off or undone" {
  flights: List<(Str, Minute)> = [("MT 1", 600), ("MT 2", 600)]
  tab = open_on(morning(meltemi, flights, 540, stairs: 2, buses: 1), "MT 1")
  expect board(tab) == "On time, +15"
  choose(tab, "MT 1", "Serve first")
  expect board(tab) == "MT 1, On time, +15"
  choose(tab, "MT 2", "Serve first")
  tab.reload()
  expect board(tab) == "+15, MT 2, On time" and tab.texts(css(".first")) == ["Serve first"]
  choose(tab, "MT 2", "Take off “Serve first”")
  expect board(tab) == "On time, +15"
  tab.click("Undo")
  expect board(tab) == "+15, MT 2, On time"
}
