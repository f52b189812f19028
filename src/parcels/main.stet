// The command that drives the library: it reads scans, and prints each parcel's standing.

import cli
import io
import parcels { Limits, Scan }
import system
import ./feed
import ./report

// Says where each parcel stands, from scans with one JSON object on each line.
data Options {
  files: List<cli.File>,   // the scans, in any order (default: standard input)
  search_after: Duration,  // search for a parcel that has been silent this long, such as 48h
  lost_after: Duration,    // declare it lost when it has been silent this long
  max_attempts: Int,       // send it back when this many deliveries have failed
  now: Moment?,            // the time to report on (default: the present)
}

Options is cli.Cli { files as "FILE" }

data BadScan { source: Text, line_number: Int, reason: Text }

// One bad line stops the run, since a parcel could be declared lost for want of that scan.
fn read_scans(take reader: io.Reader, source: Str, edit scans: List<Scan>) {
  var line_number = 0
  reader.each_line(line => {
    line_number += 1
    if line.trim().is_empty() { return }
    scans.push(feed.parse_scan(line) catch e {
      fail BadScan { source, line_number, reason: e.reason }
    })
  })
}

fn read_all_scans(files: [cli.File]) -> List<Scan> {
  var scans = List<Scan>()
  if files.is_empty() { read_scans(io.stdin(), "standard input", edit scans) }
  for file in files { read_scans(io.reader(file.path()), file.text(), edit scans) }
  scans
}

fn report_error(exit_code: u8, message: Str) -> u8 {
  io.report(exit_code, "parcels: {system.unquoted_line(message)}")
}

fn main() -> u8 {
  options = cli.read<Options>("parcels") catch e { return cli.report(e) }
  limits = Limits(options.search_after, options.lost_after, options.max_attempts) catch e {
    return report_error(2, "{e}")
  }

  scans = read_all_scans(options.files) catch e {
    return match e {
      BadScan(bad) => report_error(1, "{bad.source}, line {bad.line_number}: {bad.reason}")
      io.Error(error) => report_error(2, "{error}")
    }
  }

  now = options.now else Clock.now()
  left_out = scans.count(scan => scan.at > now)
  if left_out > 0 {
    Log.line("parcels: scans left out for being after the time of the report: {left_out}")
  }

  standings = parcels.standings(scans, limits, now)
  io.with_stdout(add => for standing in standings { add(report.describe(standing)) }) catch e {
    return report_error(3, "the output is incomplete: {e}")
  }

  0
}
