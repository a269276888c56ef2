import test_tabs { BrowserTab, css }
import ./scenes { open_with_plenty, pick }

with test_tabs

// Measures the first and last minute of something that's drawn, in minutes past 12:00. NL 287's
// scale runs from 12:28 to 13:39.
fn measure(tab: BrowserTab, job: Str, part: Str) -> (F64, F64) {
  track = tab.bounding_box(css("[data-job={job}] .track"))
  box = tab.bounding_box(css("[data-job={job}] {part}"))
  from = 28.0 + (box.x - track.x) / track.width * 71.0
  (from.round(), (from + box.width / track.width * 71.0).round())
}

test "the bars are drawn at their times" {
  tab = open_with_plenty()
  expect tab.texts(css(".axis span"))
    == ["12:30", "12:40", "12:50", "13:00", "13:10", "13:20", "13:30"]
  expect measure(tab, "unloading", ".held") == (41.0, 47.0)
  expect measure(tab, "cleaning", ".worked") == (55.0, 63.0)
  expect measure(tab, "cleaning", ".over") == (63.0, 65.0)
  expect measure(tab, "bags_on", ".worked") == (57.0, 65.0)
  expect measure(tab, "bags_on", ".ahead") == (65.0, 73.0)
  expect measure(tab, "boarding", ".ahead") == (75.0, 93.0)
  (left, right) = measure(tab, "boarding", ".call")
  expect (left + right) / 2.0 == 67.0
  expect measure(tab, "boarding", ".now").0 == 65.0 and measure(tab, "boarding", ".due").0 == 85.0
}

test "only the jobs that departure is waiting on are amber" {
  tab = open_with_plenty()
  expect tab.texts(css(".job:has(.key) b")) == ["Cleaning", "Fueling", "Boarding", "Closing up"]
  pick(tab, "MT 412")
  expect tab.texts(css(".job:has(.key) b"))
    == ["Stairs", "Unloading", "Cleaning", "Boarding", "Closing up"]
}
