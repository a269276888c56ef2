// Opens the page on a practice shift of a test's own.
import json
import test_tabs { BrowserTab, css, open_tab }
import ../rules/airline { Rules }
import ../rules/log { Minute }
import ../rules/practice { Practice }
import ../rules/shift { Schedule, Shift }

// Each flight comes in when it's due, has 40 minutes, and has gone by the book until `now`.
pub fn morning(rules: Rules, flights: [(Str, Minute)], now: Minute) -> Practice {
  // The stand-in's crews only overrun on the Saturday's own flights, which have the first ids.
  var practice = Practice { shift: Shift { stairs: 3, buses: 3, next_id: 11 }, now: 9 * 60 }
  for (number, due_in) in flights {
    practice.shift.add(
      Schedule { number, destination: "", due_in, due_out: due_in + 40, expected_in: due_in },
      rules,
    )
  }

  while practice.now < now { practice.advance(is_automatic: true) }
  practice
}

pub fn open_on(practice: Practice, number: Str) -> BrowserTab {
  tab = open_tab("/")
  tab.store(:local, "turnaround.practice", json.encode(practice))
  tab.click(css(".strip b", text: number))
  tab
}
