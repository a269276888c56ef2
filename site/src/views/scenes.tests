// Shifts for the page's tests to open on, and the steps that several of them take.
import json
import test_tabs { BrowserTab, css, open_blank_tab, open_tab, wait }
import ../rules/airline { Rules, meltemi }
import ../rules/clock { WallClock }
import ../rules/equipment { Stock }
import ../rules/jobs { Job }
import ../rules/log { Minute }
import ../rules/practice { Practice }
import ../rules/shift { Schedule, Shift }

// Each flight comes in when it's due, has 40 minutes, and has gone by the book until `now`.
pub fn morning(
  rules: Rules,
  flights: [(Str, Minute)],
  now: Minute,
  stairs: Stock = 3,
  buses: Stock = 3,
) -> Practice {
  // The stand-in's crews only overrun on the Saturday's own flights, which have the first ids.
  var practice = Practice { shift: Shift { stairs, buses, next_id: 11 }, now: 9 * 60 }
  for (number, due_in) in flights {
    practice.shift.add(
      Schedule { number, destination: "", due_in, due_out: due_in + 40, expected_in: due_in },
      rules,
    )
  }

  while practice.now < now { practice.advance(is_automatic: true) }
  practice
}

// MT 1 is due 10:00-10:40 and MT 2 10:20-11:00, with one bus. Nobody has ticked anything by 09:30.
pub fn two_meltemis(now: Minute) -> Practice {
  flights: List<(Str, Minute)> = [("MT 1", 600), ("MT 2", 620)]
  Practice {
    ..morning(meltemi, flights, if now <= 570 { 0 } else { now }, stairs: 2, buses: 1),
    now,
  }
}

pub fn open_on(practice: Practice, number: Str) -> BrowserTab {
  tab = open_tab("/")
  tab.store(:local, "turnaround.practice", json.encode(practice))
  pick(tab, number)
  tab
}

// The Saturday at 13:05, as an earlier build saved it. NL 287's cleaning is 2 minutes over, and its
// fueling and boarding are still to come.
pub const saved_saturday: Str = embed "saved_saturday.json"

pub fn open_saved_saturday() -> BrowserTab {
  tab = open_tab("/")
  if tab.stored(:local, "turnaround.practice") is none {
    tab.store(:local, "turnaround.practice", saved_saturday)
  }

  tab
}

// The same with enough stairs and buses for every flight, for tests that aren't about those.
pub fn open_with_plenty() -> BrowserTab {
  tab = open_tab("/")
  plenty = saved_saturday.replace(`"stairs":2,"buses":1`, `"stairs":6,"buses":6`)
  tab.store(:local, "turnaround.practice", plenty)
  tab
}

// Waits until the real clock next shows this time. A test begins at 09:00.
pub fn wait_until(time: Str) {
  now = Clock.now().ms() / 60_000
  var then = now
  while WallClock { offset: 0 }.show(then) != time { then += 1 }
  if then > now {
    wait(Duration.from_ms(then * 60_000 + 2_000 - Clock.now().ms()))
  }
}

pub fn open_live_at(time: Str) -> BrowserTab {
  tab = open_blank_tab()
  wait_until(time)
  tab.visit("/")
  tab.click("Live")
  tab
}

// Closes the page for a long wait, which is much quicker than following its clock.
pub fn reopen_at(tab: BrowserTab, time: Str) -> BrowserTab {
  tab.close()
  open_live_at(time)
}

pub fn fill(tab: BrowserTab, fields: [(Str, Str)]) {
  for (label, text) in fields { tab.type(label, text) }
  tab.click("Save")
}

pub fn add_flight(tab: BrowserTab, due_in: Str, due_out: Str) {
  tab.click("Add flight")
  fill(tab, [("Flight number", "MT 1"), ("Due in", due_in), ("Due out", due_out)])
}

pub fn pick(tab: BrowserTab, number: Str) { tab.click(css(".strip b", text: number)) }

// Chooses an item under Change, which may open a form.
pub fn choose_change(tab: BrowserTab, item: Str) {
  tab.click("Change this flight")
  tab.click(item)
}

// Fills in one of the forms under Change.
pub fn change_flight(tab: BrowserTab, item: Str, fields: [(Str, Str)]) {
  choose_change(tab, item)
  fill(tab, fields)
}

pub fn remove_flight(tab: BrowserTab) {
  choose_change(tab, "Remove flight")
  tab.click("Remove")
}

// Chooses an item in a row's menu.
pub fn choose_for(tab: BrowserTab, job: Job, item: Str) {
  tab.click("More for {job.label}")
  tab.click(item)
}

// Ticks the turn of a Meltemi flight that has just come in, and stops once it's closed up. One job
// runs over by some minutes, and the others take their planned time.
pub fn work_turn(tab: BrowserTab, slow: Job = :closing, over: Int = 0) {
  for (job, minutes) in [
    (Job.bags_off, 0), (:stairs, 3), (:unloading, 7), (:fueling, 0), (:cleaning, 12), (:bags_on, 0),
    (:boarding, 15), (:closing, 3),
  ] {
    tab.click("Start {job.label}")
    wait(1m * (minutes + if job == slow { over } else { 0 }))
    tab.click("End {job.label}")
  }
}

pub fn causes(tab: BrowserTab) -> List<Text> { tab.texts(css(".causes :is(.share, b)")) }

// MT 1 is added to Live at 09:00, and the page is opened again at `time`.
pub fn open_on_flight_at(time: Str, due_in: Str = "10:00", due_out: Str = "10:40") -> BrowserTab {
  tab = open_live_at("09:00")
  add_flight(tab, due_in, due_out)
  reopen_at(tab, time)
}

pub fn put_on_hold(tab: BrowserTab, job: Job, why: Str, until: Str) {
  choose_for(tab, job, "It can't start yet…")
  fill(tab, [("Why", why), ("Expected to start at", until)])
}

// Starts each job on Live as it's prompted, unless it's `left_alone`, and ends it on time. Stops at
// `time` with its ends ticked, and its prompts still to follow.
pub fn follow_prompts_until(tab: BrowserTab, time: Str, left_alone: [Job] = []) {
  while tab.texts(css(".wall-clock"))[0] != time {
    for job in Job.all {
      if not left_alone.has(job) and tab.is_visible("Start {job.label}") {
        tab.click("Start {job.label}")
      }
    }

    wait(1m)
    for job in Job.all {
      if tab.texts(css("[data-job={job.name}] .name small")) == ["0 min left"] {
        tab.click("End {job.label}")
      }
    }
  }
}
