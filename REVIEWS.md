# Reviews

## 2027-01-07, after the finished level was added (15628e2)
One small bug, in a message. No wrong lift, date or volume was found, and no crash. Each input below
is examples/factory.json with the changes that are given.

### What was tried
- 2,000 generated sites with realistic figures, of which 1,899 were accepted, against a separately
  written exact solution. Strength, settlement and what's still to come kept within README.md's
  limits. They had up to five layers, thin seams, drains that end in a layer, and records.
- 2,000 more with figures at the ends of their ranges, of which 1,288 were accepted. For both sets,
  the planned lifts' safety and sand, and the fill to move, were worked out again in exact
  fractions. Each site was also run without its level, and no date, curve or exit code changed.
- Odd numbers for the level, repeated fields, a byte-order mark, CRLF, UTF-16, Bengali and control
  characters in the name, bad dates and records, a file that's cut short, doubled, nested or linked,
  a folder, a full disk, and the report piped back in.
- A deadline in 9999 took 60 s. 21 layers, with a reading after three years that only a pace of 1%
  fits, took 24 s. NOTES.md and README.md warn of both.

### Bugs
1. **An unknown field isn't named, unless it's nearly the name of a real one.** This is minor.
   - Input: `"ch": 3` in place of `"ch_m2_per_year": 3`. A `"comment"` at the top, or `"readings"`
     in a record, does the same.
   - Right answer: a refusal that names `ch`, since README.md says "A field that's unknown, missing
     or out of range is refused by name".
   - What it did: it exits with 2, but only says
     `"soil.layers[1]": line 19: the name at column 9 isn't allowed here`.

### For the owner to decide
These do as the tickets and NOTES.md say, but could hurt a user. The first three meet the ticket's
formula, and still go against "I'm never told to take off fill that my finished level needs".

1. **A final load that's lighter than the fill which stays is accepted without a word.** Add
   `"finished_level_m": 4`, and leave the final load at 70 kPa. It says "Remove 0.080 m (480 m³)",
   with no warning. But the 4.670 m that stays weighs 84.06 kPa with no factory on it, and under that
   load it says "Top up 0.032 m". So the top ends at least 112 mm low, and the final load's warnings
   go by a load that's too small. It's an easy slip when trying several levels. Should it warn?
2. **A plate that's ahead doesn't change the amount to remove.** Add a level of 2, and a record of
   the example's five lift dates, with today 2027-08-17 and a reading of 715 mm that morning. It says
   "Remove 2.080 m", with no warning, since the plate is just under 10% ahead. By the plate, the top
   is then at 1.955 m on the day. With 850 mm it warns of the plate, but gives the same amount, which
   leaves 1.820 m. Should the needed height allow for the plate's lead?
3. **What settles over days off before the removal isn't counted.** Add a level of 2, a final load
   of 60 kPa, and holidays from 2027-08-17 to 2027-08-26. It says "Remove 2.099 m" on 2027-08-28.
   With a record of the same lifts and that day as today, it says "Remove 2.076 m" on the same day.
   So the first plan takes off 23 mm, or 138 m³, too much. Should it go by the removal's morning?
4. **A level that can't be met still exits with 0, and its row says "Leave as it is".** With a level
   of 4.2 and a final load of 93 kPa, the fill is 0.315 m short. The verdict and a line under the
   calendar say so, but the row reads just as it does when the level is met. With a level of 4.7 and
   40,000 m³ of sand, the clay is too weak for the top-up, and no later day is offered for it.
5. **A top-up ignores `min_gap_days`.** Add a level of 4.1, a final load of 93 kPa, and a record with
   today 2027-10-17, the first four lifts as planned, and lift 5 on 2027-10-16. It says "Top up
   0.215 m" one day after lift 5, though the gap is 7. The safety factor is met.
6. **"More sand may bring the removal forward" is said when it can't.** With 25,500 m³ of sand and a
   target of 545 mm, it asks for 3,000 m³ more for lift 5, and adds that line. With ample sand, the
   removal is still on 2027-07-14 and lift 5 isn't needed, since the clay can't carry it before then.
   Builders could buy that sand for nothing.

## 2027-01-07, a second look at the same code (6832f31)
No new bug was found. The unnamed field above is still unnamed. This review looked where that one
didn't: the gaps that README.md names for the plate and the method, unusual ground, and the chart.

### What was tried
- 1,500 generated sites that go beyond the tested ranges, against another separately written exact
  solution. They had up to eight layers of peat, sand, tight seams of 2 mm and clay up to 90 m thick.
  Where the least safety factor was 1.50, no planned lift was below 1.4996, and the last morning's
  settlement was never overstated.
- 800 sites, each changed in one way at a time. Entering a plan's own lifts as a record, or moving
  it by 400 years, changed no day. More sand, fewer holidays, a shorter gap, a lower safety factor
  or a later deadline never delayed the removal. For 234 with a plate, the report was as if cv and
  ch had been entered at the pace. Cutting every layer in two moved no day by more than four, though
  in three sites it changed whether a last lift went on just before the removal.
- The chart's marks and day labels, read back from 1,000 reports.
- Every field left out, null, of the wrong type or out of range, in 621 files. Each refusal named
  its field. Also strengths that a float can't hold exactly, odd dates and weekdays, odd arguments
  and file names, closed streams, a slow pipe, 4,750 lifts and 100,000 holidays.

### For the owner to decide
These do as the tickets, README.md and NOTES.md say, but could hurt a user. The first three plan a
lift that really misses the safety factor, with no warning. Each input is examples/factory.json with
the changes that are given, and the true figures are from the exact solution.

1. **One mistyped reading overrides all the others.** Add a record with today 2027-04-05, lifts on
   2027-02-01 and 2027-03-01, and readings of 55 mm on 2027-02-28, 133 on 2027-03-28 and 150.5 on
   2027-04-04. All three fit a pace of 49%, and lift 3 is on 2027-07-21. Type 250.5 for the last, and
   the pace is 100%, the warning of lift 2 goes, and lift 3 is on 2027-05-02. It's shown at 1.50 and
   is really at 1.28. Only the plate's table shows that the earlier readings are about 40% behind.
   Should an earlier reading that's far behind its forecast draw a warning?
2. **Clay that's slower and softer than entered passes as on time.** Say that every layer really has
   half its cv and ch, and 1.5 times its mv. Add a record with today 2027-05-18, lifts on 2027-02-01
   and 2027-03-06, and that morning's true reading of 343.3 mm. It plans lift 3 for today at 1.55,
   and it's really at 1.33. With a new reading before each, lifts 4 and 5 go on at 1.27 and 1.26,
   though by then it warns that the plate is ahead. README.md warns of this, but the builders' report
   doesn't. Should the plate's section say so?
3. **A plate can't tell which layer is slow,** and README.md doesn't say that. Say that only the soft
   grey clay has half its cv and ch, and that every mv is right. Add a record with today 2027-03-17,
   a lift on 2027-02-01, and that morning's true reading of 99.9 mm. The pace is 64% for all layers,
   and lift 2 is planned for today at 1.50. It's really at 1.46, as is each later lift, even with a
   new reading before each. Should README.md say so?
4. **Planning goes on after the clay should have failed.** Add a record with today 2027-02-05, and
   lifts on each of the four days before. It warns that lift 4 went on at 0.76, in the words that it
   would use for 1.49. Then it plans lift 5, brings the removal forward by ten weeks to 2027-06-07,
   and exits with 0. Clay that has slipped wouldn't gain that strength. Should a factor below 1 get
   stronger words, or stop the plan?
5. **Leaving out buoyancy makes the removal early.** With the water table at the surface, as it may
   be on a delta, the fill that has sunk weighs less. Under the example's own lifts, the ground has
   then settled 610 mm on the removal day and not 650, and reaches the target 25 days later. A target
   of 750 mm gets a removal on 2027-11-01, but the settlement would end at about 729 mm. README.md
   says that buoyancy isn't modelled, but not that this errs on the unsafe side.
6. **Builders can still be sent for sand that does no good.** With lifts of 1.5, 1, 1 and 3 m and
   20,000 m³, it says that all the lifts need 19,000 m³ more. Only once that's entered does it say
   that the clay could never carry lift 4, which takes 18,000 of it. With the example's lifts,
   20,000 m³ and a target of 900 mm, it asks for 8,500 m³ more, though all five lifts could only ever
   settle 795 mm. Should it say either of those before the sand is bought?
7. **A finely cut profile with a plate is slow, even in its first year.** Cut the layers into 600 of
   2 cm, as a cone test is logged. Add a record with today 2027-12-01, lifts on 2027-02-01,
   2027-03-01 and 2027-08-01, and 400 mm that morning. It takes 78 s in silence, against 0.6 s with
   no record. With layers of 10 cm, it takes 14 s.
