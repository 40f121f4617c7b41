// days-left RECORDS --entry DATE --days N LIMIT...
// days-left RECORDS --plans FILE [--today DATE] LIMIT...
//
// Reads the options and the records, and prints a review of each visitor or each planned trip.
must only panic explicitly

import cli
import io
import system
import ./failure
import ./input
import ./options { Options }
import ./selection
import ./whole_report

fn run(given: Options) {
  job = given.job()
  visitors = input.read_visitors(given.file)
  text = match job {
    :one_stay(question) => {
      chosen = selection.of_visitors(visitors, given.visitor)
      whole_report.on_one_stay(chosen, question, given.misjudged)
    }
    :plans(file, limits, today) => {
      chosen = selection.of_rows(input.read_plans(file, visitors), visitors, given.visitor)
      whole_report.on_plans(chosen, visitors, limits, today, given.misjudged)
    }
  }

  io.write_stdout(text) catch e { fail failure.output_lost(e) }
}

fn main() -> u8 {
  given = cli.read<Options>("days-left") catch e { return cli.report(e) }
  run(given) catch e {
    return io.report(e.exit.code, "days-left: {system.unquoted_line(e.message)}")
  }

  0
}
