# Notes

## Open questions about the spec
None.

## Rules that must always hold
1. No lift or top-up is planned unless the clay, as strong as it is that morning, carries all the
   fill with the safety factor that I gave.
2. Lifts go on in my order, and never two on one day. Those that are planned fall on working days.
3. The plan never uses more sand than I have.
4. I'm given a removal date only if the settlement target is reached by the deadline, and the date
   is never before it's reached.
5. I'm not kept waiting: each lift, and the removal, gets the first day that the rules allow.
6. The settlement and the strength follow consolidation theory, and the clay is never credited with
   weight that the water in it still carries, to the accuracy that README.md gives.
7. I'm never given a removal date without a warning if the final load outweighs the fill or misses
   my safety factor.
8. A lift that I'm told the clay could never carry doesn't go on with any more sand or any later
   deadline.
9. Every reason that I'm given for leaving a lift out is true.
10. The forecast never credits the clay with more settlement than my latest plate reading shows that
    morning, nor with faster drainage than I entered.
11. Nothing is planned before today, and whatever is planned keeps the rules above, on the ground as
    the recorded lifts left it.
12. A recorded lift that missed my safety factor always draws a warning.
13. I'm never told to take off fill that my finished level needs, going by the removal's morning,
    my latest plate reading and the final load that I entered.
14. A finished level changes no lift, no date and no exit code.
15. I'm always warned if a plate reading before the latest is below its forecast by both more than
    5 mm and more than 10%.
16. With a finished level and a removal date, I'm always warned if the final load is lighter than
    the fill that the level needs.

## Other rules that a user would notice
**Figures and dates**
- Every figure for a day is that of the morning, before any lift.
- Strength, settlement and safety factors are rounded down. The plan, the pace, the plate's warnings
  and the height that a level needs all go by the figures as they're printed.
- The target is of settlement under the fill. What the factory will still settle decides no date.
- The ground only ever nears a fill's final settlement, so a target of all of it is never reached,
  and the report says so.
- Days off can put the removal, or a top-up, after the deadline.
- The curves and the settlement still to come stop on the day that the target is reached, or today
  if that's later, or else on the deadline. The verdict gives the target's own day, even a past one.
- In what's still to come under the final load, a depth that's been squeezed more than that load
  doesn't make up for one that's been squeezed less.

**Lifts**
- A recorded lift counts even on a day off, inside the gap, or after the target was reached.
- `min_gap_days` counts from a recorded lift as from a planned one, but doesn't hold back a top-up.
- A lift that's short of sand is left out whole, and so is every lift after it.
- Once the target is reached, the remaining lifts are left out.
- The reason for leaving out a lift is the first of these that's true: its sand is missing, it isn't
  needed, the clay is too weak on the deadline, the gap kept it off, or no working day is left.
- After missing sand, the report adds two lines, unless the clay could never carry that lift even
  after taking up the whole weight of the earlier ones. If later lifts remain, it gives what all the
  lifts together are missing, even those that could never go on or wouldn't be needed. If the target
  is reached after today's morning, it says that more sand may bring the removal forward.
- Under the calendar, the lines on lifts that are left out come first. Next are the "height allows"
  lines, the plate's first, even if a top-up is held back. Then come its reasons, the sand first.

**Warnings**
- They come in this order: the final load is heavier than the fill, it's unsafe, it's lighter than
  the level needs, a recorded lift was unsafe, the plate is ahead, and the readings disagree.
- The final load is compared with exact weights. The lifts' weight is then printed rounded down, and
  that of the fill which a level needs rounded up. A final load of 0 can only be too light.
- Before any lift, the forecast is 0.0 mm, so a plate that shows any settlement at all is ahead.

**Refusals**
- Lengths take three decimal places, the target and plate readings one, the sand five, and the
  safety factor, unit weight, area and final load two. More are refused, and never rounded.
- An unknown field is named with its path, and then its line. A name of over 100 bytes is cut short.
- Ranges far beyond any real site keep the arithmetic exact and finite. For example, no length, nor
  the lifts together, may pass 1,000 m.
- A site is refused if its load would squeeze a layer to no thickness, if its drains' smear zones
  touch, if a holiday is listed twice, or if no working day falls on or after the deadline.
- A record is refused if two lifts or two readings share a date, if a date is before the start, if
  it has more lifts than the fill, or if they need more sand than there is.
