// These tests run the real main on a simulated machine.
import json
import server/scenarios { CommandResult, run_command, start_command }
import ./example {
  example_json, example_site, planned_dates, with_field, with_record, without_field,
}
import ./printout { expect_report_of }
import ./samples { SampleRecord, SampleSite, on }
import ./site { Site }

const example_report: Str = embed "../examples/factory.txt"

with scenarios

fn with_tool(scene: fn()) {
  scenarios.run(main, autostart: false, files: [("site.json", example_json)], scene)
}

// Runs the command with this text as its standard input.
pub fn run_on_json(source: Str) -> CommandResult {
  var result = CommandResult {}
  with_tool(() => { result = run_command("-", input: source) })
  result
}

pub fn run_on(given: Site) -> CommandResult { run_on_json(json.encode(given)) }

test "the example's plan is printed, from a file or from standard input" {
  with_tool(() => {
    expect run_command("site.json") == CommandResult { stdout: example_report }
    expect run_command("-", input: example_json) == CommandResult { stdout: example_report }
  })
}

test "a missed target exits with 1, and still prints the lifts" {
  var site = example_site()
  site.calendar.deadline = on("2027-03-01")
  result = run_on(site)
  expect result.exit_code == 1 and result.stderr == ""
  expect result.stdout.contains("No removal date.") and result.stdout.contains("Lift 1: add")
}

test "a record that can't be true, or that no pace fits, is refused" {
  impossible = `{"today": "2027-03-01", "lift_dates": ["2027-02-01", "2027-03-01"]}`
  expect run_on_json(with_field(example_json, "record", impossible)) == CommandResult {
    exit_code: 2,
    stderr: "preload: \"record\": lift_dates must be before today\n",
  }

  site = with_record(example_site(), "2027-04-05", planned_dates[..2], [
    ("2027-02-28", 54.5),
    ("2027-04-04", 2),
  ])
  expect run_on(site) == CommandResult {
    exit_code: 2,
    stderr: "preload: the latest reading in record.plate is less than the forecast, "
      + "even at 1% of cv and ch\n",
  }
}

test "a finished level below the ground is refused by name" {
  expect run_on_json(with_field(example_json, "finished_level_m", "-0.5")) == CommandResult {
    exit_code: 2,
    stderr: "preload: \"finished_level_m\": must be from 0 to 1000\n",
  }
}

fn expect_plan_is_printed(given: Site) {
  planned = plan.make(given)
  result = run_on(given)
  expect result.exit_code == if planned.removal is none { 1 } else { 0 }
  expect result.stderr == ""
  expect_report_of(given, planned, result.stdout)
}

test "any site's printed calendar and exit code are its plan's" (sample: SampleSite) {
  expect_plan_is_printed(sample.site())
}

test "with any record, the printed calendar and exit code are the plan's" (sample: SampleRecord) {
  expect_plan_is_printed(sample.site())
}

test "bad input exits with 2, and prints no plan" {
  with_tool(() => {
    expect run_command("x")
      == CommandResult { exit_code: 2, stderr: "preload: \"x\": no such file or folder\n" }
    expect run_command("-", input: without_field(example_json, "fill.area_m2"))
      == CommandResult { exit_code: 2, stderr: "preload: \"fill.area_m2\": is needed\n" }
    expect run_command("").exit_code == 2
  })
}

test "drains whose smear zones touch exit with 2, and print no plan" {
  result = run_on_json(with_field(example_json, "soil.drains.spacing_m", "0.12"))
  expect result.exit_code == 2 and result.stdout == "" and result.stderr.contains("smear")
}

test "an unknown field is refused by name, wherever it is" {
  path = each(
    "comment",
    "soil.মন্তব্য",
    "soil.layers[1].ch",
    "soil.drains.maker",
    "fill.area",
    "calendar.holiday",
    "record.readings",
    "record.plate[0].read by",
  )
  site = with_record(example_site(), "2027-02-01", [], [("2027-02-01", 0)])
  result = run_on_json(with_field(json.encode(site), path, "3"))
  expect result.exit_code == 2 and result.stdout == ""
  expect result.stderr.starts_with("preload: \"{path}\": line ")
  expect result.stderr.contains("isn't allowed here")
}

test "an unknown field's name can't send commands to the terminal" {
  result = run_on_json(example_json.replace("area_m2", each(`x\u001b[2J`, "x\u{9b}2J")))
  expect result.exit_code == 2 and result.stderr.starts_with(`preload: "fill.x`)
  expect not result.stderr.trim().chars.any(char => char.is_unsafe_to_print())
}

test "a reader that goes away ends the tool with 141" {
  with_tool(() => {
    process = start_command("site.json")
    process.close_output()
    expect process.wait_for_exit(1m) == 141
  })
}
