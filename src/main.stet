// The command: reads a site, plans it, and prints the plan.
import cli
import io
import system
import ./plan
import ./report
import ./site

const removal_date_given = 0
const no_removal_date = 1
const bad_input = 2
const output_lost = 3

const no_pace_fits =
  "the latest reading in record.plate is less than the forecast, even at 1% of cv and ch"

// Plans when each lift of sand can go onto soft clay, and when the extra weight can come off.
data Options {
  site: cli.FileOrDash,  // a JSON file that describes the site, or - for standard input
}

Options is cli.Cli { site as "SITE" }

fn complain(exit_code: u8, message: Str) -> u8 {
  io.report(exit_code, "preload: {system.unquoted_line(message)}")
}

fn main() -> u8 {
  // Once a site has been read, it's planned just as it was entered.
  claim after site.read(_) returned entered { plan.make(entered) called }

  // What's printed is the report of its plan, and the exit code says whether that has a removal
  // date. The only other outcomes are that the output was lost, or that no pace fits its plate.
  claim every plan.make(entered) returned made {
    if io.with_stdout failed _ {
      result == 3
    } else {
      io.printed() == report.text(entered, made).bytes
        and result == if made.removal is none { 1 } else { 0 }
    }
  }

  claim if plan.make failed _ { result == 2 and io.with_stdout never called }

  // A run reads no site only after --help, a wrong command line, or input that was refused.
  claim site.read returned _
    or cli.read failed _
    or (result == 2
      and (io.reader_or_stdin failed _ or io.Reader.read_all failed _ or site.read failed _))

  options = cli.read<Options>("preload") catch e { return cli.report(e) }
  source = io.reader_or_stdin(options.site.path()).read_all() catch e {
    return complain(bad_input, "{e}")
  }

  // An error's own text is meant for a log, and leaves out the name of an unknown field.
  given = site.read(source) catch e { return complain(bad_input, e.public_message()) }
  planned = plan.make(given) catch _ { return complain(bad_input, no_pace_fits) }
  output = report.text(given, planned)
  io.with_stdout(add => add(output)) catch e {
    return complain(output_lost, "the output is incomplete: {e}")
  }

  if planned.removal is none { no_removal_date } else { removal_date_given }
}
