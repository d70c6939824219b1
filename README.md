# Soft Ground Preload

Soft clay sinks under a new building, and goes on sinking for years. So before a factory goes up on
it, builders pile sand on the site. The weight squeezes water out of the clay, and makes it settle
early. Then they take the extra sand off, and build on ground that has little settling left to do.

The sand, or *fill*, can't all go on at once, because the clay would give way. It goes on in layers,
called *lifts*, and each has to wait until the squeezing has made the clay strong enough for it.

This command works out that timetable for the site's engineer. You describe the clay, the sand and
the working days, and say how far the ground has to settle. It tells you when each lift can go on,
when the extra fill can come off, and how much settlement is still to come. It's a forecast, so read
[its limits](#limits) before you act on it.

## Running it
From the top of this project, build the command and give it the example site:

    stet build -o tmp/preload
    tmp/preload examples/factory.json

The report begins like this:

    Garment factory, Narayanganj (made-up figures)

    The extra fill can come off on Tue 2027-08-17.
    The settlement target of 650.0 mm is reached on Tue 2027-08-17.

    CALENDAR
    Date            Day  Work                 Height m  Sand used m³  Strength kPa  Safety factor
    Mon 2027-02-01    0  Lift 1: add 1.500 m     1.500         9,000         11.00           2.09
    Mon 2027-03-01   28  Lift 2: add 1.000 m     2.500        15,000         13.16           1.50
    Sun 2027-05-02   90  Lift 3: add 1.000 m     3.500        21,000         18.39           1.50
    Thu 2027-06-17  136  Lift 4: add 0.750 m     4.250        25,500         22.33           1.50
    Sat 2027-07-17  166  Lift 5: add 0.500 m     4.750        28,500         24.98           1.50
    Tue 2027-08-17  197  Remove extra fill
    The safety factor must be at least 1.50. The plan uses 28,500 of 30,000 m³ of sand.

The *safety factor* is the load that would break the clay, divided by the load that's on it. Here
lift 2 waits four weeks, until the clay can carry it with the factor of 1.50 that the site asks for.
The report goes on with a chart of the settlement, and what's still to come.
[examples/factory.txt](examples/factory.txt) has all of it.

The *final load* is the weight of the factory and of any fill that stays. A removal date comes with
a warning if that's heavier than the fill, and with another if it would miss the safety factor. No
warning changes a date or the exit code. If lifts are left out, the report says why, and whether the
first of them is more than the clay could ever carry.

The command can also say [how much fill to move](#levelling-the-fill) on the removal day, and
[plan the rest afresh](#forecasting-again) once work has begun.

Give `-` in place of the file to read the site from standard input. The command exits with 0 if
there's a removal date, 1 if the target isn't reached by the deadline, 2 for bad input, and 3 if the
output couldn't be written.

## The site file
Start from a copy of [examples/factory.json](examples/factory.json). A field that's unknown, missing
or out of range is refused by name.

| Field | Meaning |
|-|-|
| `name` | Optional. A title for the report |
| `soil.drainage` | `top`, or `top_and_bottom` if the clay lies on free-draining ground |
| `soil.layers` | From the surface down, each with an optional `name` and the next six fields |
| · `thickness_m` | Its thickness |
| · `mv_m2_per_mn` | Its compressibility in m²/MN, over this job's range of stress |
| · `cv_m2_per_year` | Its coefficient of consolidation for vertical flow |
| · `ch_m2_per_year` | Optional. The same for flow to the drains, or else cv |
| · `strength_kpa` | Its undrained shear strength before any fill |
| · `strength_gain` | The strength gained per kPa of added effective stress. Give 0 for a layer that stays overconsolidated |
| `soil.drains` | Optional. Vertical drains, which let the water out sooner, with the next six fields |
| · `pattern` | `square` or `triangular` |
| · `spacing_m` | From centre to centre |
| · `diameter_m` | For a band drain, its equivalent diameter |
| · `depth_m` | From the surface. They may end inside a layer |
| · `smear_diameter_ratio` | The smear zone's diameter over the drain's, or 1 for no smear |
| · `smear_permeability_ratio` | The undisturbed permeability over the smear zone's |
| `fill.lifts_m` | The thickness of each lift, in order |
| `fill.unit_weight_kn_m3` | Of the sand as placed |
| `fill.area_m2` | A lift needs its thickness times this area of sand, so allow for side slopes |
| `fill.sand_m3` | The sand available, measured as placed |
| `fill.safety_factor` | The least that's allowed, 1 or more |
| `fill.min_gap_days` | Optional. The fewest calendar days from one lift to the next, or else 1 |
| `calendar.start`, `calendar.deadline` | Dates, such as `"2027-02-01"`. A lift may go on either day, but the target has to be reached by the deadline's morning |
| `calendar.weekend` | Optional. The days off in each week, or else `["friday"]` |
| `calendar.holidays` | Optional. Other dates off |
| `target_settlement_mm` | The settlement at which the extra fill can come off |
| `final_load_kpa` | The factory, and any fill that stays. What's still to come is worked out under this |
| `finished_level_m` | Optional. How far above the original ground the fill's top should end up, from 0 to 1,000 |
| `record` | Optional, with the next three fields |
| · `today` | The first day that's still to be planned, from the start to the deadline |
| · `lift_dates` | When each of the first lifts went on, in order and before today. It may be empty |
| · `plate` | Optional. Readings up to today, in order, each with a `date` and that morning's `settled_mm` |

## Levelling the fill
Give a `finished_level_m` to learn how much fill to take off or add, so that its top ends up at that
height once the ground has finished settling. With `"finished_level_m": 2`, the example's verdict
and the calendar's last row are:

    The fill can be levelled to 2.000 m on Tue 2027-08-17.

    Tue 2027-08-17  197  Remove 2.080 m (12,480 m³)     2.670

The 2.670 m that's needed is the level, plus what's settled and what's to come under the final load
on the removal day's own morning, rounded up to a millimetre. If the lifts come to just that, the
row says "Leave as it is". If they come to less, it says "Top up", and "The plan uses" counts that
sand too. A level changes no lift, date or exit code.

`final_load_kpa` has to include the fill that stays. The height always goes by the load that was
entered, but there's a warning if that's less than the fill alone would weigh. For a level of 4 m:

    Warning: the final load of 70.00 kPa is lighter than the 84.06 kPa of fill that the level needs.

Days off can put the removal after the curves stop. A line under the calendar then gives that
morning's figures:

    The height allows for 673.4 mm settled and 0.0 mm to come on Sat 2027-08-28.

With [plate readings](#forecasting-again), the height also includes the *plate's lead*, at any pace.
That's the latest reading less its printed forecast, and it's added before the height is rounded up:

    The height allows for the plate's lead of 64.6 mm.

A top-up needs the sand and the safety factor that a lift does. If it lacks either, none of it goes
on, and the report says why. **The exit code is still 0,** so read the verdict. For a level of 4.2 m
under a final load of 93 kPa:

    The fill can't be levelled to 4.200 m on Tue 2027-08-17.

    Tue 2027-08-17  197  Leave as it is          4.750
    The top-up of 0.315 m can't go on: it needs 390 m³ more sand than there is.

The curves, what's still to come and the sand that's missing for lifts never count a top-up.

## Forecasting again
A *settlement plate* lies under the fill, and is surveyed to see how far the ground has really sunk.
Once work has begun, add a `record` of the lifts so far and the plate's readings to the site file:

    "record": {
      "today": "2027-04-05",
      "lift_dates": ["2027-02-01", "2027-03-01"],
      "plate": [{"date": "2027-04-04", "settled_mm": 150.5}]
    }

With this record, the example's verdict is:

    Forecast on Mon 2027-04-05.
    The extra fill can come off on Thu 2028-02-24.
    The settlement target of 650.0 mm is reached on Thu 2028-02-24.
    Warning: lift 2 went on with a safety factor of 1.38, below 1.50.

Recorded lifts are taken as facts, and each one that missed the safety factor draws a warning. The
others are planned from today. Leave `lifts_m` and `sand_m3` as they are for the whole job.

The latest plate reading sets the *pace*, which here is 49%. That's the highest whole percentage of
every cv and ch at which the forecast for that morning isn't above the reading, and the whole report
uses it, past days too. If even 1% settles more, the site is refused. The pace never passes 100,
since extra settlement may mean softer clay and not stronger, but a reading that's then more than
10% ahead draws a warning. The forecast, and not the plate, decides every date.

A mistyped latest reading would set the wrong pace, so the earlier ones are checked against the
forecast. If any is below it by both more than 5 mm and more than 10%, the last warning names the
most recent. With 133 mm read a week before, and 250.5 typed for 150.5:

    Warning: the readings disagree: 133.0 mm on Sun 2027-03-28 against a forecast of 217.0 mm.

The latest reading still sets the pace and the plate's lead, so check it before you act on the plan.

## The method
The *solver* models one-dimensional consolidation, which is the slow escape of water from clay under
a wide load. Water flows vertically by Terzaghi's equation, and to the drains by Hansbo's. The
solver takes steps of an hour, over 41 to 601 slices of each layer, with more where it's thick and
slow. A lift goes on when 5.14 times the strength at the weakest depth, which may be a face between
layers, is at least the safety factor times the weight of all the fill, with that lift.

## Limits
An engineer should check the forecast against settlement plates, and against piezometers, which
measure the water pressure in the clay.

**What the method leaves out**
- The fill is taken to be wide, and each lift to go on at once, in the morning. mv, cv and ch are
  constant. Creep, well resistance, swelling and the stability of the side slopes aren't modelled.
- Fill that sinks below the water table weighs less. **Leaving out that buoyancy errs towards an
  early removal.** With the water table at the surface, the example's lifts would settle about
  729 mm in the end, and not 795.
- **The forecast takes the clay as unbroken,** even after a recorded lift with a safety factor
  below 1. Clay that has slipped wouldn't gain the strength that's forecast.
- With drains, the water pressure and the strength are averages over the ground that a drain serves,
  so a piezometer midway between them will read higher.

**What a plate can't show**
- **A plate can't tell slow clay from stiff clay.** Both settle less than was forecast, and the pace
  puts it all down to slow drainage. Clay that's both slower and softer than entered can even seem
  to be on time. A piezometer can tell them apart.
- **A plate can't tell which layer is slow,** so the pace slows them all alike. If only the
  example's soft clay is half as fast, a lift that's shown at 1.50 is really at 1.46.
- A mistyped reading can pass unnoticed if the slip is small, if it's the only reading, or if it's
  the latest and is typed too low.

**Buying and moving sand**
- **"More sand may bring the removal forward" is no promise,** so plan again with that sand before
  you buy it.
- The plate's lead may grow after the latest reading, which would leave the top below the finished
  level. So read the plate again just before the fill is moved.
- The top can also end up low if the real load is more than `final_load_kpa`. A load that covers the
  fill, but leaves out some of the factory, passes unnoticed.

**How close the solver is to theory**
- It's tested against exact solutions, and not against field data. With either pattern of drains or
  none, and with staged loads, it agrees to within **0.5% of a lift's full effect, plus 2% divided
  by the days since that lift.** That's 2.5% after a day, and 0.7% after ten.
- The tests generate up to four layers of 0.5 to 40 m, with mv from 0.1 to 2 and cv from 0.125 to
  4,096. Beyond those, the error can be larger, and a slow pace can take cv below them.
- Ground that drains within days lags theory, which is the safe side. A day after 100 kPa goes on a
  4 m layer with cv 2500, drained at the top, the water pressure is 45.31 kPa and not 44.31.
- The strength can err on either side, and nothing is taken off for that, so a lift that's shown at
  1.50 can be at 1.4995 by theory. In those tests the strength is never overstated by more than 0.2%
  of what a lift adds to it, plus 0.8% divided by the days since.
- In those tests, the settlement is never overstated by more than 0.05% of a lift's full settlement.

**Speed**
- Every day is stepped until the target is reached, so a far deadline can be slow if it never is.
- The days up to the latest plate reading are stepped once for each pace that's tried, from 100%
  down. With many layers or years of readings, a slow pace can take many seconds to find.

## What's proved, and what's tested
The solver works out the clay's strength and settlement. From those the program makes a plan, and
then prints it as the report. The rules below are proved of the plan, in every run that finishes,
taking the solver's figures as true. That the report prints the plan correctly is only tested,
except where a rule names the report.

The *last morning* is the one on which the target is reached, or today's if that's later. Days off
can put the removal after it. With no record, today is the start.

**Lifts**
- Every recorded lift is in the plan, on its own date.
- A lift is planned only if that morning's strength meets the safety factor, with the lift on.
- Lifts go on in order. Planned ones fall on working days from today to the deadline, at least
  `min_gap_days` after the one before.
- Until the target is reached, each planned lift gets the first day that's allowed.
- The plan never uses more sand than there is, even with a top-up.
- Each lift's row in the calendar is given the plan's day, thickness, height, sand, strength and
  safety factor.

**The forecast and the removal date**
- Each morning's strength and settlement are what the solver gives at the plan's pace, with each
  lift put on from its own day.
- The pace is the highest from 1 to 100 at which the forecast for the latest plate reading's morning
  isn't above that reading. A site is refused for its pace only if there's none.
- There's a removal date exactly when the target is reached by the deadline. It's the first working
  day from the last morning on, and comes after every lift.

**Warnings**
- With a removal date, the plan warns exactly when the final load outweighs the lifts that go on,
  and exactly when it misses the safety factor on the last morning.
- With a finished level too, it warns exactly when the final load is lighter than the fill that the
  level needs, whether or not a top-up can go on.
- It also warns exactly when a recorded lift missed the safety factor, and exactly when the pace is
  100 and the latest plate reading is more than 10% ahead.
- It warns that the readings disagree exactly when one before the latest is below its forecast by
  both more than 5 mm and more than 10%, and names the most recent such reading.
- Each of these warnings has the right figures.
- None of them is missing from the report. That's proved of each warning's opening words, which name
  the danger and any lift. The rest of its line, and its place, are only tested.

**Lifts that are left out**
- The first lift that's left out is given a true reason, though there may be others.
- If the sand doesn't cover that lift, the reason is always the exact amount that's missing for it.
- `min_gap_days` is blamed only if the lift could otherwise have gone on, on a working day from
  today and after the lift before. The calendar is blamed only if it couldn't.
- That lift is called one that the clay could never carry exactly when it would miss the safety
  factor even at the clay's best strength under the earlier lifts.

**Levelling**
- Fill to move is worked out exactly when there's a finished level and a removal date.
- The fill is brought to the level, plus the removal morning's forecast of settlement, so far and to
  come, plus the plate's lead, rounded up to a millimetre. Fill that this height needs is never
  taken off.
- The one exception is a top-up that's held back. That happens exactly when the sand doesn't cover
  it, or it would miss the safety factor on the removal day's morning. Each of those reasons is
  given if it's true, with the right figure.

**It isn't proved that the top ends up at the finished level.** [Limits](#limits) says how it can
end up lower.

**The exit code**
- Once a site has been read, the command prints its report, and exits with 0 if there's a removal
  date and 1 if not, unless the output can't be written. If no pace fits, it prints no report and
  exits with 2.

### What's only tested
The proofs stop at the solver, the file and the wording. These are only tested:
- **That the solver follows consolidation theory,** as closely as [Limits](#limits) says, and that
  its figures are rounded down.
- **That a pace is as if cv and ch had been entered at it,** and so that the clay never drains
  faster than was entered.
- **The report's words and tables.** For generated sites and records, a test reads back the printed
  dates, heights, sand, safety factors, warnings, reasons, plate readings and settlements, and
  checks them and the exit code. Another reads back the fill to move, its volume, the resulting
  height and what it allows for, for levels on each side of every limit. The chart's marks are only
  checked on fixed cases.
- **That a finished level changes no lift and no date,** and so no exit code.
- **The clay's best strength,** and that the solver never passes it. So it's tested, and not proved,
  that a lift which the clay could never carry stays off with more sand and a later deadline.
- **The sand that's missing for all the lifts together.**
- **The settlement still to come,** and the warning that the fill would never reach the target.
- **Reading the file,** that a valid one is accepted, and that an unknown field is named. Ranges,
  and a record's dates and sand, are checked as it's read.
- **That no site makes it crash,** on generated, damaged and very large ones.
