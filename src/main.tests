// These tests run the real main on a simulated machine.
import json
import server/scenarios { CommandResult, run_command, start_command }
import ./example { example_json, with_field }
import ./printout { expect_report_of }
import ./samples { SampleRecord, SampleSite }

const example_report: Str = embed "../examples/factory.txt"

fn with_tool(scene: fn()) {
  scenarios.run(main, autostart: false, files: [("site.json", example_json)], scene)
}

// Runs the command with this text as its standard input.
pub fn run_on_json(source: Str) -> CommandResult {
  var result = CommandResult {}
  with_tool(() => { result = run_command("-", input: source) })
  result
}

pub fn run_on(given: site.Site) -> CommandResult { run_on_json(json.encode(given)) }

test "the example's plan is printed, from a file or from standard input" with scenarios {
  with_tool(() => {
    expect run_command("site.json") == CommandResult { stdout: example_report }
    expect run_command("-", input: example_json) == CommandResult { stdout: example_report }
  })
}

test "with square drains, the example's last lift waits a month longer" with scenarios {
  with_tool(() => {
    result = run_command("-", input: example_json.replace("triangular", "square"))
    expect result.stdout.contains("Tue 2027-08-17  197  Lift 5: add 0.500 m")
    expect result.stdout.contains("Wed 2027-09-22  233  Remove extra fill")
  })
}

test "a missed target exits with 1, and still prints the lifts" with scenarios {
  with_tool(() => {
    result = run_command("-", input: example_json.replace("2028-03-31", "2027-03-01"))
    expect result.exit_code == 1 and result.stderr == ""
    expect result.stdout.contains("No removal date.") and result.stdout.contains("Lift 1: add")
  })
}

fn with_record(source: Str, record: Str) -> Text {
  source.replace(`"final_load_kpa"`, "\"record\": {record}, \"final_load_kpa\"")
}

// Runs the example, with a record.
fn forecast(record: Str) -> CommandResult {
  run_command("-", input: with_record(example_json, record))
}

test "a record that can't be true, or that no pace fits, is refused" with scenarios {
  with_tool(() => {
    expect forecast(`{"today": "2027-03-01", "lift_dates": ["2027-02-01", "2027-03-01"]}`)
      == CommandResult {
        exit_code: 2,
        stderr: "preload: \"record\": lift_dates must be before today\n",
      }

    result = forecast(
      `{"today": "2027-04-05", "lift_dates": ["2027-02-01", "2027-03-01"], "plate": [`
        + `{"date": "2027-02-28", "settled_mm": 54.5}, {"date": "2027-04-04", "settled_mm": 2.0}]}`
    )
    expect result == CommandResult {
      exit_code: 2,
      stderr: "preload: the latest reading in record.plate is less than the forecast, "
        + "even at 1% of cv and ch\n",
    }
  })
}

test "a finished level below the ground is refused by name" with scenarios {
  with_tool(() => {
    expect run_command("-", input: with_field(example_json, "finished_level_m", "-0.5"))
      == CommandResult {
        exit_code: 2,
        stderr: "preload: \"finished_level_m\": must be from 0 to 1000\n",
      }
  })
}

fn expect_plan_is_printed(given: site.Site) {
  planned = plan.make(given)
  with_tool(() => {
    result = run_command("-", input: json.encode(given))
    expect result.exit_code == if planned.removal is none { 1 } else { 0 }
    expect result.stderr == ""
    expect_report_of(given, planned, result.stdout)
  })
}

test "any site's printed calendar and exit code are its plan's" (sample: SampleSite)
    with scenarios {
  expect_plan_is_printed(sample.site())
}

test "so are those of any site with a record" (sample: SampleRecord) with scenarios {
  expect_plan_is_printed(sample.site())
}

test "bad input exits with 2, and prints no plan" with scenarios {
  with_tool(() => {
    expect run_command("x")
      == CommandResult { exit_code: 2, stderr: "preload: \"x\": no such file or folder\n" }
    expect run_command("-", input: example_json.replace(`"area_m2": 6000,`, ""))
      == CommandResult { exit_code: 2, stderr: "preload: \"fill.area_m2\": is needed\n" }
    expect run_command("").exit_code == 2
  })
}

test "drains whose smear zones touch exit with 2, and print no plan" with scenarios {
  result = run_on_json(example_json.replace(`"spacing_m": 1.2`, `"spacing_m": 0.12`))
  expect result.exit_code == 2 and result.stdout == "" and result.stderr.contains("smear")
}

test "an unknown field is refused by name, wherever it is" with scenarios {
  (beside, name, path) = each(
    ("target_settlement_mm", "comment", "comment"),
    ("drainage", "মন্তব্য", "soil.মন্তব্য"),
    ("ch_m2_per_year", "ch", "soil.layers[1].ch"),
    ("pattern", "maker", "soil.drains.maker"),
    ("area_m2", "area", "fill.area"),
    ("deadline", "holiday", "calendar.holiday"),
    ("today", "readings", "record.readings"),
    ("settled_mm", "read by", "record.plate[0].read by"),
  )
  with_tool(() => {
    input = with_record(example_json, """
      \{"today": "2027-02-01", "lift_dates": [],
        "plate": [\{"date": "2027-02-01", "settled_mm": 0}]}
      """)
    result = run_command("-", input: input.replace("\"{beside}\"", "\"{name}\": 3, \"{beside}\""))
    expect result.exit_code == 2 and result.stdout == ""
    expect result.stderr.starts_with("preload: \"{path}\": line ")
    expect result.stderr.contains("isn't allowed here")
  })
}

test "an unknown field's name can't send commands to the terminal" with scenarios {
  with_tool(() => {
    result =
      run_command("-", input: example_json.replace("area_m2", each(`x\u001b[2J`, "x\u{9b}2J")))
    expect result.exit_code == 2 and result.stderr.starts_with(`preload: "fill.x`)
    expect not result.stderr.trim().chars.any(char => char.is_unsafe_to_print())
  })
}

test "a reader that goes away ends the tool with 141" with scenarios {
  with_tool(() => {
    process = start_command("site.json")
    process.close_output()
    expect process.wait_for_exit(1m) == 141
  })
}
