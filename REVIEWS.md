# Reviews

## 2027-01-07, after the finished level was added (15628e2)
One small bug, in a message. No wrong lift, date or volume was found, and no crash. Each input below
is examples/factory.json with the changes that are given.

### What was tried
- 2,000 generated sites with realistic figures, of which 1,899 were accepted, against a separately
  written exact solution. Strength, settlement and what's still to come kept within README.md's
  limits. They had up to five layers, thin seams, drains that end in a layer, and records.
- 2,000 more with figures at the ends of their ranges, of which 1,288 were accepted. For both sets,
  the planned lifts' safety and sand, and the fill to move, were worked out again in exact
  fractions. Each site was also run without its level, and no date, curve or exit code changed.
- Odd numbers for the level, repeated fields, a byte-order mark, CRLF, UTF-16, Bengali and control
  characters in the name, bad dates and records, a file that's cut short, doubled, nested or linked,
  a folder, a full disk, and the report piped back in.
- A deadline in 9999 took 60 s. 21 layers, with a reading after three years that only a pace of 1%
  fits, took 24 s. NOTES.md and README.md warn of both.

### Bugs
1. **An unknown field isn't named, unless it's nearly the name of a real one.** This is minor.
   - Input: `"ch": 3` in place of `"ch_m2_per_year": 3`. A `"comment"` at the top, or `"readings"`
     in a record, does the same.
   - Right answer: a refusal that names `ch`, since README.md says "A field that's unknown, missing
     or out of range is refused by name".
   - What it did: it exits with 2, but only says
     `"soil.layers[1]": line 19: the name at column 9 isn't allowed here`.

### For the owner to decide
These do as the tickets and NOTES.md say, but could hurt a user. The first three meet the ticket's
formula, and still go against "I'm never told to take off fill that my finished level needs".

1. **A final load that's lighter than the fill which stays is accepted without a word.** Add
   `"finished_level_m": 4`, and leave the final load at 70 kPa. It says "Remove 0.080 m (480 m³)",
   with no warning. But the 4.670 m that stays weighs 84.06 kPa with no factory on it, and under that
   load it says "Top up 0.032 m". So the top ends at least 112 mm low, and the final load's warnings
   go by a load that's too small. It's an easy slip when trying several levels. Should it warn?
2. **A plate that's ahead doesn't change the amount to remove.** Add a level of 2, and a record of
   the example's five lift dates, with today 2027-08-17 and a reading of 715 mm that morning. It says
   "Remove 2.080 m", with no warning, since the plate is just under 10% ahead. By the plate, the top
   is then at 1.955 m on the day. With 850 mm it warns of the plate, but gives the same amount, which
   leaves 1.820 m. Should the needed height allow for the plate's lead?
3. **What settles over days off before the removal isn't counted.** Add a level of 2, a final load
   of 60 kPa, and holidays from 2027-08-17 to 2027-08-26. It says "Remove 2.099 m" on 2027-08-28.
   With a record of the same lifts and that day as today, it says "Remove 2.076 m" on the same day.
   So the first plan takes off 23 mm, or 138 m³, too much. Should it go by the removal's morning?
4. **A level that can't be met still exits with 0, and its row says "Leave as it is".** With a level
   of 4.2 and a final load of 93 kPa, the fill is 0.315 m short. The verdict and a line under the
   calendar say so, but the row reads just as it does when the level is met. With a level of 4.7 and
   40,000 m³ of sand, the clay is too weak for the top-up, and no later day is offered for it.
5. **A top-up ignores `min_gap_days`.** Add a level of 4.1, a final load of 93 kPa, and a record with
   today 2027-10-17, the first four lifts as planned, and lift 5 on 2027-10-16. It says "Top up
   0.215 m" one day after lift 5, though the gap is 7. The safety factor is met.
6. **"More sand may bring the removal forward" is said when it can't.** With 25,500 m³ of sand and a
   target of 545 mm, it asks for 3,000 m³ more for lift 5, and adds that line. With ample sand, the
   removal is still on 2027-07-14 and lift 5 isn't needed, since the clay can't carry it before then.
   Builders could buy that sand for nothing.
