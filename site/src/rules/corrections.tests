// A small turn for each correction in corrections.stet, pace.stet and time_won.stet. Each would be
// divided wrongly without it. Most come in 10 minutes late, and none has time to spare.
import ./airline { Rules, hopper, meltemi, nordlys }
import ./flight { Reason }
import ./jobs { Job }
import ./ledger { Cause }
import ./samples { boarded_first, departed, shares, ten_late, was_held }

const inherited = (Cause.late_arrival, 10)

fn hold_on(job: Job, reason: Reason = :no_crew) -> Cause { :held(job, :listed(reason)) }

fn stricter(rules: Rules, apart: [(Job, Job)]) -> Rules {
  Rules { ..rules, apart: rules.apart + apart }
}

test "as_if_in_turn: an overrun doesn't hide in the time of a job that went ahead afterward" {
  spans = [(0, 3), (3, 21), (0, 14), (31, 39), (21, 31), (14, 30), (39, 57), (57, 60)]
  expect ten_late(spans, [(:cleaning, :no_crew, 14, 25)])
    == [inherited, (:overrun(:unloading), 3), (hold_on(:cleaning), 7)]
}

test "without_gap: a job isn't late for waiting on one that was charged on another branch" {
  rules = stricter(meltemi, [(:fueling, :bags_off), (:bags_on, :cleaning)])
  spans = [(0, 3), (10, 17), (10, 22), (37, 49), (0, 10), (22, 37), (49, 64), (64, 67)]
  expect ten_late(spans, [], rules: rules)
    == [inherited, (:lost_turn(:unloading), 7), (:lost_turn(:cleaning), 20)]
}

// Loading the bags goes ahead of fueling, which itself goes ahead of unloading.
const twice_ahead = [(0, 3), (37, 44), (0, 12), (44, 56), (27, 37), (12, 27), (56, 71), (71, 74)]

test "without_gap: a job that was overtaken isn't charged for overtaking another" {
  expect ten_late(twice_ahead, [], rules: stricter(meltemi, [(:fueling, :bags_on)]))
    == [inherited, (:lost_turn(:fueling), 27), (:lost_turn(:unloading), 7)]
}

test "with_lead: a late start isn't let off in place of the hold that time was won on" {
  spans = [(14, 17), (17, 25), (0, 14), (25, 33), (0, 10), (14, 30), (33, 51), (51, 54)]
  on_time = departed(0, spans, 54, rules: nordlys, due_out: 50)
  expect shares(was_held(on_time, :stairs, 7, 14)) == [(:late_start(:stairs), 4)]
}

test "holds_count_from: a hold that cost nothing in turn isn't charged for its job's going ahead" {
  expect ten_late(boarded_first, [(:boarding, :no_crew, 20, 22)], rules: meltemi)
    == [inherited, (:lost_turn(:fueling), 10)]
}

test "holds_count_from: the hold of a job that was overtaken too counts in full" {
  rules = stricter(meltemi, [(:fueling, :bags_on)])
  expect ten_late(twice_ahead, [(:fueling, :no_crew, 22, 27)], rules: rules)
    == [inherited, (:lost_turn(:fueling), 22), (:lost_turn(:unloading), 7), (hold_on(:fueling), 5)]
}

test "Course.gap: fueling on arrival only wins the minutes that it runs beside the stairs" {
  spans = [(0, 3), (10, 18), (0, 14), (18, 26), (0, 10), (14, 30), (26, 44), (44, 47)]
  expect ten_late(spans, []) == [(:late_arrival, 7)]
}

test "as_done_from_arrival: fueling that's over before late stairs are wins all of its minutes" {
  spans = [(10, 13), (13, 21), (0, 14), (21, 29), (0, 10), (14, 30), (29, 47), (47, 50)]
  expect ten_late(spans, []) == [(:late_start(:stairs), 10)]
}

test "time_held_behind: a hold behind an overtaker takes nothing from an earlier slip" {
  spans = [(5, 8), (19, 27), (0, 14), (27, 35), (0, 10), (14, 30), (35, 53), (53, 56)]
  expect ten_late(spans, [(:unloading, :no_bus, 8, 19)])
    == [inherited, (:late_start(:stairs), 5), (hold_on(:unloading, reason: :no_bus), 1)]
}

test "TimeWon.new: a hold behind an overtaker doesn't shorten the turn with no slips" {
  rules = stricter(hopper, [(:bags_on, :boarding), (:bags_on, :cleaning)])
  spans = [(0, 3), (12, 18), (0, 10), (22, 28), (0, 12), (10, 22), (28, 42), (42, 45)]
  expect ten_late(spans, [(:unloading, :no_bus, 3, 6)], rules: rules)
    == [inherited, (hold_on(:unloading, reason: :no_bus), 1)]
}

test "Behind: time is won on a hold that was over before the job that went ahead was" {
  spans = [(6, 9), (10, 18), (0, 14), (18, 26), (0, 10), (14, 30), (26, 44), (44, 47)]
  expect ten_late(spans, [(:unloading, :no_bus, 2, 9)]) == [(:late_arrival, 7)]
}
