#!/bin/sh
# Runs the built program, $PROGRAM, on sites far larger than a real one.
set -eu

# Repeats a JSON value, with commas between the copies.
copies() { yes "$2" | head -n "$1" | paste -sd, -; }

# Takes the layers, the lifts, the unit weight, the start, the deadline and any record. The target
# is out of reach, so every day is stepped.
site() {
  cat <<END
{
  "soil": {"drainage": "top", "layers": [$1]},
  "fill": {"lifts_m": [$2], "unit_weight_kn_m3": $3, "area_m2": 100000000,
           "sand_m3": 100000000000, "safety_factor": 1},
  "calendar": {"start": "$4", "deadline": "$5"},
  "target_settlement_mm": 1000000,
  "final_load_kpa": 100,
  "record": ${6:-null}
}
END
}

expect_plan() {
  code=0
  "$PROGRAM" site.json > out || code=$?
  [ "$code" = 1 ] || { echo "expected exit code 1, but got $code"; exit 1; }
  for text in "$@"; do
    grep -q -- "$text" out || { echo "expected '$text' in: $(tail -n 50 out)"; exit 1; }
  done
}

# 20 layers under 1,000 lifts for 50 years, by when a hair of the 360 mm is left to settle.
clay='{"thickness_m": 1, "mv_m2_per_mn": 1, "cv_m2_per_year": 50, "strength_kpa": 10, "strength_gain": 0.25}'
site "$(copies 20 "$clay")" "$(copies 1000 0.001)" 18 2027-01-01 2077-01-01 > site.json
expect_plan 'Lift 1000: add' 'Settled so far  *359.9 mm'

# The largest load, area and strength, on the last dates that there are.
rock='{"thickness_m": 1000, "mv_m2_per_mn": 0.009, "cv_m2_per_year": 1e9, "strength_kpa": 100000, "strength_gain": 1}'
site "$rock" "500, 500" 100 9999-12-01 9999-12-30 > site.json
expect_plan 'uses 100,000,000,000 of 100,000,000,000' 'final load of 100.00 kPa  *0.0 mm'

# A top-up whose sand is past what 64 bits hold, since 1,000 km of clay would sink by 990 km.
peat='{"thickness_m": 1000, "mv_m2_per_mn": 9.9, "cv_m2_per_year": 50, "strength_kpa": 10, "strength_gain": 0.25}'
site "$(copies 1000 "$peat")" 1 18 2027-01-02 2027-02-01 |
  sed 's/"target_settlement_mm": 1000000/"target_settlement_mm": 1, "finished_level_m": 1000/' > site.json
"$PROGRAM" site.json > out
grep -q "can't go on: it needs 99,000,000,[0-9,]* m³ more sand" out || { head -n 20 out; exit 1; }

# With the level's own 1 km, that's 991 km of fill.
grep -q 'is lighter than the 17838000.00 kPa' out || { head -n 20 out; exit 1; }

# Prints a date for each of the first 28 days of every month in these years.
dates() {
  for year in "$@"; do
    for month in $(seq -w 1 12); do seq -f "\"$year-$month-%02g\"" 1 28; done
  done
}

# 1,000 recorded lifts and 1,008 plate readings, on clay so slow that every pace is tried. By theory,
# it has settled about 14 mm at 1% and 16 mm at 2%.
lifts=$(dates 2027 2028 2029 | head -n 1000 | paste -sd, -)
plate=$(dates 2027 2028 2029 | sed 's/.*/{"date": &, "settled_mm": 15}/' | paste -sd, -)
record="{\"today\": \"2030-01-01\", \"lift_dates\": [$lifts], \"plate\": [$plate]}"
site "$clay" "$(copies 1000 0.001)" 18 2027-01-01 2077-01-01 "$record" > site.json
expect_plan 'Lift 1000: added' '2029-12-28  1092  *15.0 ' 'uses 1% of the cv'

# The same at full pace, with a level. The only reading that's far behind is two years old, and the
# latest is the largest that's allowed.
sed 's/"settled_mm": 15}]/"settled_mm": 1000000}]/; s/"settled_mm": 15}/"settled_mm": 20}/g
  s/\("2027-12-01", "settled_mm":\) 20/\1 0/
  s/"target_settlement_mm": 1000000/"target_settlement_mm": 1, "finished_level_m": 1000/' \
  site.json > level.json
"$PROGRAM" level.json > out
for text in 'disagree: 0.0 mm on Wed 2027-12-01' "plate's lead of 99998[0-9]\.[0-9] mm"; do
  grep -q "$text" out || { echo "expected '$text' in: $(head -n 20 out)"; exit 1; }
done
