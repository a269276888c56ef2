# Reviews

Of the bugs below, only the first review's third is still open. Of the cases for the owner, "An overrun can be charged though it changed nothing" and "A late mark blames boarding" have new rules in README.md, and the rest stay as they are.

## 2027-01-09, at d68e93d

**Tried.** On the page: the practice Saturday played out in Chromium with a flight marked "No fuel needed", live turns, corrections before and after departure, double clicks, odd text, Remove then Undo and a reload, full storage (it warns), a phone's width, and 100 flights under the strictest rules (under half a second a step). On the rules: 3,600 random aprons that follow the prompts, and up to 80,000 turns in any order, each compared with the same turn without its overrun. Every report that I read added up, and the marked flight was never prompted for fuel. I didn't try a killed browser, or two tabs.

### Bugs, worst first

**1. Correcting a schedule to more than 6 hours earlier moves the flight to tomorrow, and its delay is lost.**

- Input: on Live at 09:00, add Meltemi's MT 1 as due 19:00–19:40, a typo. Under Change, "Flight and schedule…", correct it to 09:00–09:40. Tick it on stand at 09:00, let cleaning run 30 over, and tick it off stand at 10:10.
- Right: it's today's, as it would be if those times were typed for a new flight. The README says that Change corrects the schedule, and the spec that the minutes add up to the delay. So "Left 30 min late", Cleaning overran 30.
- Seen: the correction is accepted with no warning, and "To go" is 1480 min. There's no "Meet the aircraft", and at 10:10 "The 09:40 slot holds". It then shows "Due out 09:40", "Left 10:10" and **"Left on time"**, cleaning's 30 minutes are "There was time to spare", and Day's delays has "0 min of delay". Typing the times again doesn't mend it.
- Also: in Practice at 13:05, add a flight due 06:30–07:15, and only then give it "Expected in" 13:10, which the README says makes it today's. It stays tomorrow's, with 1485 min to go in place of 45.

**2. After departure, the slot form shows a slot that was never given, and saving it unchanged rewrites the report.**

- Input: MT 1 is due 09:00–09:40, and at 09:00 is given a slot of 09:45. Boarding runs 17 over, and it leaves at 09:57. The report has New slot 5, Boarding overran 12. Open Change, "Slot…", and press Save without typing.
- Right: "Cleared to leave at" shows 09:45, and the report stays. The README says "Saving a slot unchanged does nothing", and a flight that has left has no slot to ask for.
- Seen: the field shows 10:00. After Save, the report is **New slot 17**, "It was given a slot of 10:00", and boarding is listed as not to blame. The real slot is gone, except by Undo.
- Also: a flight with no slot that's due out at 10:40, closes up at 10:52 and leaves at 10:55 gains one of 10:55, and "Slow to leave the stand 3" becomes "New slot 3".

**3. For a flight that's about 12 hours late or more, the page refuses the times that it offers itself.**

- Input: on Live at 09:00, add MT 1 as due 08:00–08:40 and expected at 21:00. The README allows up to 18 hours late. Do now says "It can't make 08:40. Ask for 21:40." Press "Enter slot" and Save.
- Right: the slot is 21:40.
- Seen: "The slot can't be before the flight is due out, at 08:40", so the request stays in Do now. A hold on its fueling, offered as 21:20, gets "That time has passed. It's now 09:00."

### For the owner to decide

I saw each of these. They follow the README, and you've already accepted some, but each could hurt. Unless it says otherwise, the flight is Meltemi's, due 10:00–10:40.

- **"Started anyway" can clear the task that caused the delay.** Cleaning runs 6 over, to 10:28. Boarding is started anyway at 10:28, while MT 2 has the only bus. The report is No bus free 6, "Boarding had to wait", and cleaning isn't to blame, though boarding never waited for a bus.
- **An overrun can be charged though it changed nothing.** Fueling goes first, 10:00–10:10, and the stairs run 6 over, to 10:09. Unloading starts at 10:10, as it would have anyway. The report is Stairs overran 6, Unloading lost its turn 1. The spec says that such an overrun gets no blame.
- **A marked flight can still be forecast to wait for the truck.** Boarding is on hold for "No fuel truck" until 10:45, and the flight is then marked. The banner still says "No fuel truck, until about 10:45", and Do now says to ask for 11:05. The ticket says that no forecast has a task wait for that.
- **A late mark blames boarding.** Nordlys, due out 10:50, is marked at 10:34, and boards at that minute. The report is Boarding started late 5, "It was free to start at 10:19", though until 10:34 the page had it waiting for fueling.
- **"Request a later one if the arrival slips past 10:10" can be far too hopeful.** With one set of stairs and MT 2 due at 10:02, a slip to 10:03 moves the forecast from 10:40 to 11:22.
- **A slot typed too early, and put right at once, blames a crew.** With a slot of 11:40 and cleaning 20 over, entering 10:45 and then 11:45 gives Cleaning overran 15, where 11:45 alone gives it nothing.
- **Editing the rules from a flight that has left rewrites its report.** Giving boarding 32 minutes on bug 2's flight turns Boarding overran 12 into Schedule too tight 12. The form doesn't say so, and rules can only be edited from a flight.
- **A night stop is prompted to board at once.** One that's due 22:00–07:00 gets "Start boarding" by 22:23.
- **A change of the clocks moves the schedule.** In Athens on 28 March 2027, a flight entered at 02:29 as due 06:00–06:40 shows 07:00–07:40 once the clocks have gone forward.

## 2027-01-09, a second review, at 7a3265f

The code is as it was for the review above, and I don't repeat its findings.

**Tried.** In Chromium, on Live: two tabs, one of them frozen or brought back by Back, and a browser killed twice just after a save. Nothing was lost, and Undo was never offered over the other tab's work. Also "Correct the times", "Say why", a turn across midnight, a night stop, bad numbers in the rules and the stock, Enter pressed again and again, and 1,000 departed flights left on the board (under a second a step). On the rules: 100,000 random aprons with holds, most with late ticks and starts out of turn too. None got stuck, the banner never said "It can start now" of a task that wasn't prompted, and following the prompts at once never led to "started late". I didn't try a touch screen, or two saves in the same instant.

### Bugs, worst first

Each flight is Meltemi's, on Live, and its tasks take their planned time.

**1. Putting right an "On stand" that was typed on the 12-hour clock moves the arrival to yesterday, and a crew gets its delay.**

- Input: MT 1 is due 14:00–14:40. At 14:20, under Change, "Correct the times…", give "On stand" as 2:20. The page shows 02:20, so open the form again and type 14:20. Follow the prompts, and it leaves at 15:00.
- Right: Late arrival 20, which is what typing 14:20 the first time gives. The README says that Change corrects a tick, and the spec that a late arrival's minutes are inherited.
- Seen: the correction is accepted with no warning, and the page shows "Arrived 14:20". The report and Day's delays have **Stairs started late 20**, and the report says "It was free to start at 14:20, and did at 14:20". Typing the time again as 1420 doesn't mend it.
- Also: if the rest of the turn is typed in with that correction, at 15:05, the page shows "Due out 14:40", "Left 15:00" and **"Left on time"**.

**2. Until an aircraft is in, it's named as the holdup even when a hold is, and the slot advice goes by that.**

- Input: MT 1 is due 10:00–10:40, and is expected on time. At 09:50, put boarding on hold for "Missing passengers" until 11:00. It's forecast for 11:18. Then enter a slot of 11:20.
- Right: all 38 minutes are the hold's, and the aircraft could come in at 10:38 and cost nothing. The spec says that the page highlights what's holding up departure, and says when to request a later slot.
- Seen: the banner says **"Holding up departure: The inbound aircraft"**, "Expected at 10:00. Every minute lost here delays departure." With the slot, Do now says "Request a later one if the arrival slips past 10:12". But with "Expected in" set to 10:38, the forecast is the same, and it says that the slot holds.

**3. "Correct the times" refuses true times on a flight that stays overnight.**

- Input: MT 1 is due 19:30–07:00, and is on stand at 19:20. Boarding is started at 07:00 and ended at 07:18, and it's closed up at 07:21. At 07:30, type the missed "Off stand" as 07:22.
- Right: it left at 07:22, 22 minutes late.
- Seen: "The aircraft can't leave before the end of stairs." The same time is accepted once "Left" has been pressed.
- Also: a flight closes up at 18:40, and "Left" is only pressed at 08:00 the next morning. Correcting that to 18:40 gets "“Off stand” can't be in the future", and the report keeps Slow to leave the stand 800.

### For the owner to decide

I saw each of these on the page. None goes against the README, but each could hurt. Unless it says otherwise, the flight is Meltemi's MT 1, due 10:00–10:40.

- **A slot can take most of a late arrival's minutes.** At 10:15 the aircraft is overdue and has no "Expected in", and a slot of 11:40 is entered. It's on stand at 11:00, and leaves at 11:40. The report is New slot 45 and Late arrival 15, "It came in 60 min late, of which 45 cost nothing", though it couldn't have left a minute sooner.
- **A crew is only called once, however far the flight slips.** The stairs, buses and loaders are called at 09:55, and "Expected in" then becomes 13:00. At 12:58 none of them is to be called, their rows say "crew called", and no menu takes that back.
- **A wrong "Say why" is there for good.** Boarding starts 10 minutes late, and the form is saved with the reason that it offers, "No bus free". The line then has no "Say why", so after a reload, which empties Undo, nothing changes the reason.
- **A flight that's removed and entered again counts twice.** HP 1 was entered under the form's first airline, and once it has left, choosing Hopper is refused. Removing it and typing it in again leaves it with both sets of stairs. Another flight's Stairs started late 20 becomes No stairs free 20, "HP 1 had the stairs".
- **"No bus free" shows beside "Buses: 1 free".** MT 1's cleaning is running over, and Nordlys's NL 2 is due 10:10–11:00. At 10:29, NL 2's Do now has "Start fueling", and under it an urgent "No bus free", "Boarding is waiting for the bus…". Its "Started anyway" would start boarding, which may not overlap that fueling.
- **The timeline marks a task that the report clears.** Boarding is on hold from 10:00 to 10:40, and cleaning runs 8 over. The report says of cleaning, "Departure was waiting for something else", but its bar is drawn as "Departure waited on it".
