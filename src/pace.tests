import ./plan { NoPaceFits, Plan, make }
import ./record { Record }
import ./samples { SampleRecord, as_of, slowed, small_site }
import ./site { Site }
import ./units { Millimetres }

// The morning of day 20 under one lift, if cv had been entered at this percentage.
fn settled_at(percent: Int) -> Millimetres {
  site = Site { ..small_site(), soil: slowed(small_site().soil, percent) }
  make(as_of(site, 20, [0])).forecasts[20].settlement_mm
}

fn pace_for(settled_mm: Millimetres) -> Int {
  make(as_of(small_site(), 25, [0], [(20, settled_mm)])).pace
}

test "the pace is the highest at which the printed settlement isn't above the plate's" {
  percent = each(2, 50, 100)
  expect pace_for(settled_at(percent)) == percent
  expect pace_for(settled_at(percent) - 0.1) == percent - 1
}

test "the pace is never above 100, nor below 1" {
  expect pace_for(1_000_000) == 100
  expect pace_for(settled_at(1)) == 1
  expect pace_for(settled_at(1) - 0.1) fails NoPaceFits {}
}

test "only the latest reading sets the pace, and a lift on its day or after doesn't count" {
  plate: List<(Int, Millimetres)> = [(5, each(0, 1000)), (20, settled_at(50))]
  expect make(as_of(small_site(), 25, [0, 20, 22], plate)).pace == 50
}

test "a reading of nothing, before any lift, leaves the full pace" {
  expect make(as_of(small_site(), 5, [3], [(each(0, 3), 0)])).pace == 100
}

test "a reading that's taken after the forecast has reached the target still sets the pace" {
  plan = make(as_of(small_site(), 100, [0, 2, 27], [(100, 150)]))
  expect plan.pace < 100 and plan.forecasts[100].settlement_mm <= 150
  expect plan.removal is none
}

// The plan if the engineer had entered cv and ch at this percentage, and no plate readings.
fn entered_at(take site: Site, percent: Int) -> Plan {
  site.soil = slowed(site.soil, percent)
  site.record = site.record.map(record => Record { ..record, plate: [] })
  make(site)
}

test "any plan is as if its pace had been entered, and one more percent would pass the plate" (
  sample: SampleRecord,
) {
  site = sample.site()
  plan = make(site)
  expect Plan { ..plan, pace: 100 } == entered_at(site, plan.pace)
  if plan.pace == 100 { return }

  plate = site.latest_plate() else panic("only a reading slows the pace")
  faster = entered_at(site, plan.pace + 1)
  expect faster.forecasts[site.calendar.day_of(plate.date)].settlement_mm > plate.settled_mm
}
