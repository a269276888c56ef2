import test_tabs { BrowserTab, css }
import ./scenes { open_with_plenty, pick }

fn vehicles(tab: BrowserTab, state: Str) -> List<Text> {
  all: List<Text> = ["stairs", "bus", "carts", "van", "tanker"]
  all.filter(name => tab.count(css(".apron .{name}.{state}")) == 1)
}

test "the stand shows the vehicles of the jobs that are running" with test_tabs {
  tab = open_with_plenty()
  expect tab.attribute(css(".apron"), "aria-label") == "Under way: cleaning, bags on."
  expect vehicles(tab, "here") == ["stairs", "carts", "van"] and vehicles(tab, "awaited") == ["van"]
  tab.click("End Cleaning")
  tab.click("Start Fueling")
  expect vehicles(tab, "here") == ["stairs", "carts", "tanker"]
  pick(tab, "MT 412")
  expect vehicles(tab, "here").is_empty()
}
