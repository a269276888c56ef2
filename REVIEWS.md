# Reviews

## 2027-01-09, at d68e93d

**Tried.** On the page: the practice Saturday played out in Chromium with a flight marked "No fuel needed", live turns, corrections before and after departure, double clicks, odd text, Remove then Undo and a reload, full storage (it warns), a phone's width, and 100 flights under the strictest rules (under half a second a step). On the rules: 3,600 random aprons that follow the prompts, and up to 80,000 turns in any order, each compared with the same turn without its overrun. Every report that I read added up, and the marked flight was never prompted for fuel. I didn't try a killed browser, or two tabs.

### Bugs, worst first

**1. Correcting a schedule to more than 6 hours earlier moves the flight to tomorrow, and its delay is lost.**

- Input: on Live at 09:00, add Meltemi's MT 1 as due 19:00–19:40, a typo. Under Change, "Flight and schedule…", correct it to 09:00–09:40. Tick it on stand at 09:00, let cleaning run 30 over, and tick it off stand at 10:10.
- Right: it's today's, as it would be if those times were typed for a new flight. The README says that Change corrects the schedule, and the spec that the minutes add up to the delay. So "Left 30 min late", Cleaning overran 30.
- Seen: the correction is accepted with no warning, and "To go" is 1480 min. There's no "Meet the aircraft", and at 10:10 "The 09:40 slot holds". It then shows "Due out 09:40", "Left 10:10" and **"Left on time"**, cleaning's 30 minutes are "There was time to spare", and Day's delays has "0 min of delay". Typing the times again doesn't mend it.
- Also: in Practice at 13:05, add a flight due 06:30–07:15, and only then give it "Expected in" 13:10, which the README says makes it today's. It stays tomorrow's, with 1485 min to go in place of 45.

**2. After departure, the slot form shows a slot that was never given, and saving it unchanged rewrites the report.**

- Input: MT 1 is due 09:00–09:40, and at 09:00 is given a slot of 09:45. Boarding runs 17 over, and it leaves at 09:57. The report has New slot 5, Boarding overran 12. Open Change, "Slot…", and press Save without typing.
- Right: "Cleared to leave at" shows 09:45, and the report stays. The README says "Saving a slot unchanged does nothing", and a flight that has left has no slot to ask for.
- Seen: the field shows 10:00. After Save, the report is **New slot 17**, "It was given a slot of 10:00", and boarding is listed as not to blame. The real slot is gone, except by Undo.
- Also: a flight with no slot that's due out at 10:40, closes up at 10:52 and leaves at 10:55 gains one of 10:55, and "Slow to leave the stand 3" becomes "New slot 3".

**3. For a flight that's about 12 hours late or more, the page refuses the times that it offers itself.**

- Input: on Live at 09:00, add MT 1 as due 08:00–08:40 and expected at 21:00. The README allows up to 18 hours late. Do now says "It can't make 08:40. Ask for 21:40." Press "Enter slot" and Save.
- Right: the slot is 21:40.
- Seen: "The slot can't be before the flight is due out, at 08:40", so the request stays in Do now. A hold on its fueling, offered as 21:20, gets "That time has passed. It's now 09:00."

### For the owner to decide

I saw each of these. They follow the README, and you've already accepted some, but each could hurt. Unless it says otherwise, the flight is Meltemi's, due 10:00–10:40.

- **"Started anyway" can clear the task that caused the delay.** Cleaning runs 6 over, to 10:28. Boarding is started anyway at 10:28, while MT 2 has the only bus. The report is No bus free 6, "Boarding had to wait", and cleaning isn't to blame, though boarding never waited for a bus.
- **An overrun can be charged though it changed nothing.** Fueling goes first, 10:00–10:10, and the stairs run 6 over, to 10:09. Unloading starts at 10:10, as it would have anyway. The report is Stairs overran 6, Unloading lost its turn 1. The spec says that such an overrun gets no blame.
- **A marked flight can still be forecast to wait for the truck.** Boarding is on hold for "No fuel truck" until 10:45, and the flight is then marked. The banner still says "No fuel truck, until about 10:45", and Do now says to ask for 11:05. The ticket says that no forecast has a task wait for that.
- **A late mark blames boarding.** Nordlys, due out 10:50, is marked at 10:34, and boards at that minute. The report is Boarding started late 5, "It was free to start at 10:19", though until 10:34 the page had it waiting for fueling.
- **"Request a later one if the arrival slips past 10:10" can be far too hopeful.** With one set of stairs and MT 2 due at 10:02, a slip to 10:03 moves the forecast from 10:40 to 11:22.
- **A slot typed too early, and put right at once, blames a crew.** With a slot of 11:40 and cleaning 20 over, entering 10:45 and then 11:45 gives Cleaning overran 15, where 11:45 alone gives it nothing.
- **Editing the rules from a flight that has left rewrites its report.** Giving boarding 32 minutes on bug 2's flight turns Boarding overran 12 into Schedule too tight 12. The form doesn't say so, and rules can only be edited from a flight.
- **A night stop is prompted to board at once.** One that's due 22:00–07:00 gets "Start boarding" by 22:23.
- **A change of the clocks moves the schedule.** In Athens on 28 March 2027, a flight entered at 02:29 as due 06:00–06:40 shows 07:00–07:40 once the clocks have gone forward.
