// The example site, and the ways that tests vary it. For a valid site, set the fields of
// `example_site()`. For a file that no Site could hold, change its JSON by the field's path.
import json
import ./samples { as_of, on }
import ./site { Site, read }
import ./units { Kpa, Metres, Millimetres }

pub const example_json: Str = embed "../examples/factory.json"

pub fn example_site() -> Site { read(example_json) }

// When the example's own plan puts each lift on.
pub const planned_dates: [Str] = [
  "2027-02-01", "2027-03-01", "2027-05-02", "2027-06-17", "2027-07-17",
]

// This takes dates, where `samples.as_of` counts days from the start.
pub fn with_record(
  site: Site,
  today: Str,
  lift_dates: [Str],
  plate_mm: [(Str, Millimetres)] = [],
) -> Site {
  as_of(
    site,
    site.calendar.day_of(on(today)),
    lift_dates.map(date => site.calendar.day_of(on(date))),
    plate_mm.map(((date, settled_mm)) => (site.calendar.day_of(on(date)), settled_mm)),
  )
}

// The final load has to cover the fill that stays, so it's often varied with the level.
pub fn with_level(site: Site, level_m: Metres, final_load_kpa: Kpa? = none) -> Site {
  Site {
    ..site,
    finished_level_m: level_m,
    final_load_kpa: final_load_kpa else site.final_load_kpa,
  }
}

// A path is written as it is in a refusal, such as "soil.layers[1].thickness_m".
fn steps_of(path: Str) -> List<Str> {
  path.split_in(ascii_set(".[]")).filter(step => not step.is_empty())
}

fn tree_of(source: Str) -> json.Tree {
  json.Tree.read_json(source) else panic("the test's JSON is valid")
}

// Sets or adds a field. The value is JSON too, and a number stays as it's written.
pub fn with_field(source: Str, path: Str, value: Str) -> Text {
  var tree = tree_of(source)
  if not tree.put_at(steps_of(path), tree_of(value)) { panic("the test's path is valid") }
  tree.json()
}

pub fn without_field(source: Str, path: Str) -> Text {
  var tree = tree_of(source)
  _ = tree.remove_at(steps_of(path)) else panic("the test's field is there")
  tree.json()
}
