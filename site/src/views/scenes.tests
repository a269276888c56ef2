// Practice shifts for the page's tests to open on.
import json
import test_tabs { BrowserTab, css, open_tab }
import ../rules/airline { Rules, meltemi }
import ../rules/equipment { Stock }
import ../rules/log { Minute }
import ../rules/practice { Practice }
import ../rules/shift { Schedule, Shift }

// Each flight comes in when it's due, has 40 minutes, and has gone by the book until `now`.
pub fn morning(
  rules: Rules,
  flights: [(Str, Minute)],
  now: Minute,
  stairs: Stock = 3,
  buses: Stock = 3,
) -> Practice {
  // The stand-in's crews only overrun on the Saturday's own flights, which have the first ids.
  var practice = Practice { shift: Shift { stairs, buses, next_id: 11 }, now: 9 * 60 }
  for (number, due_in) in flights {
    practice.shift.add(
      Schedule { number, destination: "", due_in, due_out: due_in + 40, expected_in: due_in },
      rules,
    )
  }

  while practice.now < now { practice.advance(is_automatic: true) }
  practice
}

// MT 1 is due 10:00-10:40 and MT 2 10:20-11:00, with one bus. Nobody has ticked anything by 09:30.
pub fn two_meltemis(now: Minute) -> Practice {
  flights: List<(Str, Minute)> = [("MT 1", 600), ("MT 2", 620)]
  Practice {
    ..morning(meltemi, flights, if now <= 570 { 0 } else { now }, stairs: 2, buses: 1),
    now,
  }
}

pub fn open_on(practice: Practice, number: Str) -> BrowserTab {
  tab = open_tab("/")
  tab.store(:local, "turnaround.practice", json.encode(practice))
  tab.click(css(".strip b", text: number))
  tab
}

// The Saturday at 13:05, as an earlier build saved it. NL 287's cleaning is 2 minutes over, and its
// fueling and boarding are still to come.
pub const saved_saturday: Str = embed "saved_saturday.json"

pub fn open_saved_saturday() -> BrowserTab {
  tab = open_tab("/")
  if tab.stored(:local, "turnaround.practice") is none {
    tab.store(:local, "turnaround.practice", saved_saturday)
  }

  tab
}

// The same with enough stairs and buses for every flight, for tests that aren't about those.
pub fn open_with_plenty() -> BrowserTab {
  tab = open_tab("/")
  plenty = saved_saturday.replace(`"stairs":2,"buses":1`, `"stairs":6,"buses":6`)
  tab.store(:local, "turnaround.practice", plenty)
  tab
}
