// Practice shifts for the page's tests to open on.
import json
import test_tabs { BrowserTab, css, open_tab }
import ../rules/airline { Rules }
import ../rules/log { Minute }
import ../rules/practice { Practice }
import ../rules/shift { Schedule, Shift }

// Each flight comes in when it's due, has 40 minutes, and has gone by the book until `now`.
pub fn morning(rules: Rules, flights: [(Str, Minute)], now: Minute) -> Practice {
  // The stand-in's crews only overrun on the Saturday's own flights, which have the first ids.
  var practice = Practice { shift: Shift { stairs: 3, buses: 3, next_id: 11 }, now: 9 * 60 }
  for (number, due_in) in flights {
    practice.shift.add(
      Schedule { number, destination: "", due_in, due_out: due_in + 40, expected_in: due_in },
      rules,
    )
  }

  while practice.now < now { practice.advance(is_automatic: true) }
  practice
}

pub fn open_on(practice: Practice, number: Str) -> BrowserTab {
  tab = open_tab("/")
  tab.store(:local, "turnaround.practice", json.encode(practice))
  tab.click(css(".strip b", text: number))
  tab
}

// The Saturday at 13:05, as an earlier build saved it. NL 287's cleaning is 2 minutes over, and its
// fueling and boarding are still to come.
pub const saved_saturday: Str = embed "saved_saturday.json"

pub fn open_saved_saturday() -> BrowserTab {
  tab = open_tab("/")
  if tab.stored(:local, "turnaround.practice") is none {
    tab.store(:local, "turnaround.practice", saved_saturday)
  }

  tab
}
