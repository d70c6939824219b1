# Notes

## Open questions about the spec
None.

## Rules that must always hold
1. No lift or top-up is planned unless the clay, as strong as it is that morning, carries all the
   fill with the safety factor that I gave.
2. Lifts go on in my order, and never two on one day. Those that are planned fall on working days.
3. The plan never uses more sand than I have.
4. I'm given a removal date only if the settlement target is reached by the deadline, and the date
   is never before it's reached.
5. I'm not kept waiting: each lift, and the removal, gets the first day that the rules allow.
6. The settlement and the strength follow consolidation theory, and the clay is never credited with
   weight that the water in it still carries.
7. I'm never given a removal date without a warning if the final load outweighs the fill or misses
   my safety factor.
8. A lift that I'm told the clay could never carry doesn't go on with any more sand or any later
   deadline.
9. Every reason that I'm given for leaving a lift out is true.
10. The forecast never credits the clay with more settlement than my latest plate reading shows that
    morning, nor with faster drainage than I entered.
11. Nothing is planned before today, and whatever is planned keeps the rules above, on the ground as
    the recorded lifts left it.
12. A recorded lift that missed my safety factor always draws a warning.
13. I'm never told to take off fill that my finished level needs, going by the removal's morning,
    my latest plate reading and the final load that I entered.
14. A finished level changes no lift, no date and no exit code.
15. I'm always warned if a plate reading before the latest is below its forecast by both more than
    5 mm and more than 10%.
16. With a finished level and a removal date, I'm always warned if the final load is lighter than
    the fill that the level needs.

## Other rules that a user would notice
- The safety factor is 5.14 times the strength at the clay's weakest depth, over the load. No margin
  is taken off for the solver's error, so rule 6 holds to the accuracy that README.md gives: a lift
  that's shown at 1.50 can be at 1.4995 by theory.
- The target is in millimetres of settlement under the fill. What the factory will still settle is
  reported, but doesn't decide the date.
- The deadline is the target's. If the target is reached in time on a day off, the fill comes off on
  the next working day, even after the deadline.
- Every site has a deadline, and a far one may be slow, since every day is stepped until the target
  is reached. With plate readings, the days up to the latest are stepped again for each pace that's
  tried, from 100% down.
- A lift that's short of sand is left out whole, and so is every lift after it.
- A lift goes on as soon as it's allowed, even if the removal follows closely.
- The final load is compared with the exact weight of the lifts that go on, which is printed rounded
  down. Its safety factor is worked out as a lift's is, on the morning that the target is reached,
  or today's if that's later. An equal weight, an equal factor or a load of 0 gets neither of these
  warnings, and nor does a plan with no removal date. A warning changes no date or exit code.
- Rule 16's warning follows those two. It compares the final load, even 0, with the exact weight of
  the height that's needed, whether or not a top-up can go on, and prints that weight rounded up.
- Every figure for a day is that of the morning, before any lift. So the target has to be reached
  by the deadline's morning.
- Once the target is reached, the remaining lifts are left out as not needed. But if the sand
  doesn't cover the next one, the reason given is the missing sand, since that may have delayed the
  target. The report adds that more sand may bring the removal forward, unless the target is reached
  by a record's today, that morning included.
- Whatever the reason, the report adds that the clay could never carry the first lift left out, if
  the weakest layer would miss the safety factor even after taking up the whole weight of the
  earlier lifts. It then doesn't say that more sand may bring the removal forward.
- Otherwise, if the reason is missing sand and later lifts remain, it adds how much is missing for
  all the lifts together. That counts every lift, even one that the clay could never carry or the
  target wouldn't need.
- If the target is missed, and that lift has its sand and is safe by the deadline, `min_gap_days` is
  blamed when the gap alone kept it off on some working day after the lift before. Otherwise "no
  working day is left": there was none after the lift before, or none once the clay could carry it.
  That's also the reason if the clay first carries it on the last days off. With a record, only days
  from today count.
- Strength, settlement and safety factors are rounded down, and the plan is decided on the figures
  as they're printed.
- The ground only ever nears a fill's final settlement, so a target of all of it is never reached,
  and the report says so.
- The curves and the settlement still to come stop on the day that the target is reached, or today
  if that's later, or else on the deadline.
- In what's still to come under the final load, a depth that's been squeezed more than that load
  doesn't make up for one that's been squeezed less.
- Lengths take three decimal places, the target and plate readings one, the sand five, and the
  safety factor, unit weight, area and final load two. More are refused, and never rounded.
- An unknown field is named with its path, and then its line. A name of over 100 bytes is cut short.
- Ranges far beyond any real site keep the arithmetic exact and finite. For example, no length, nor
  the lifts together, may pass 1,000 m.
- A site is refused if its load would squeeze a layer to no thickness, if its drains' smear zones
  touch, if a holiday is listed twice, or if no working day falls on or after the deadline.
- Recorded lifts are facts, even on a day off, inside the gap, unsafe, or after the target was
  reached. The gap to the first planned lift is counted from the last of them.
- If the target was reached before today, the verdict still gives that day, and the fill comes off
  on the first working day from today.
- The pace is the highest whole percentage of cv and ch, from 1 to 100, at which the settlement on
  the latest reading's morning, as printed, isn't above that reading. It holds for past days too.
  Earlier readings never change it, even if they disagree.
- Warnings of recorded lifts follow those of the final load, with or without a removal date. Next
  comes one if the pace is 100 and the latest reading is more than 10% above its printed forecast.
  Before any lift, the forecast is 0.0 mm, so any settlement at all draws it. Last comes rule 15's,
  which goes by the printed forecast at any pace, and names only the most recent such reading.
- A record is refused if today is outside the start and the deadline, if its dates don't rise
  strictly or are before the start, if a lift isn't before today or a reading is after it, if it has
  more lifts than the fill or they need more sand than there is, or if no pace fits.
- The height that a finished level needs is that level, plus the plate's lead, plus what's settled
  and what's to come under the final load on the removal day's own morning. Those are rounded as
  they're printed, and the sum is rounded up to a millimetre. With no removal date, a level changes
  nothing.
- The "height allows" lines follow those on lifts that are left out, and come before those on a
  top-up, the plate's first. They're printed even if the top-up is held back.
- A top-up is judged by the strength on the removal day's own morning, even if the curves stop
  before it. `min_gap_days` doesn't hold it back, and like any removal it may follow the deadline.
- A top-up that can't go on is held back whole, and given with each reason that's true, the sand
  first. The verdict then says that the fill can't be levelled, the removal day's row says "Leave as
  it is" at the lifts' height, and "The plan uses" doesn't count it. The exit code is still 0.
- The curves, what's still to come, rule 7's warnings and the sand that's missing for lifts
  all go by the lifts alone, with or without a top-up.
