// The command that drives the library: it reads scans and records, and prints the standings.

import cli
import io
import parcels { Limits, Name, Record, Scan, Standing }
import system
import ./feed
import ./report

// Says where each parcel stands, from scans and records with one JSON object on each line.
data Options {
  files: List<cli.File>,   // the scans and records, in any order (default: standard input)
  search_after: Duration,  // search for a parcel that has been silent this long, such as 48h
  lost_after: Duration,    // declare it lost when it has been silent this long
  max_attempts: Int,       // send it back when this many deliveries have failed
  now: Moment?,            // the time to report on (default: the present)
  due_only: Bool = false,  // print only the parcels that have something due
}

Options is cli.Cli { files as "FILE" }

data Input { scans: List<Scan> = [], records: List<Record> = [] }
data BadInput { source: Text, line_number: Int, reason: Text }

// One bad line stops the run, since a parcel could be declared lost for want of it.
fn Input.read_from(edit self, take reader: io.Reader, source: Str) {
  var line_number = 0
  reader.each_line(line => {
    line_number += 1
    if line.trim().is_empty() { return }
    entry = feed.parse_entry(line) catch e {
      fail BadInput { source, line_number, reason: e.reason }
    }

    match take entry {
      :scan(scan) => @scans.push(scan)
      :record(record) => @records.push(record)
    }
  })
}

fn read_input(files: [cli.File]) -> Input {
  var input = Input {}
  if files.is_empty() { input.read_from(io.stdin(), "standard input") }
  for file in files { input.read_from(io.reader(file.path()), file.text()) }
  input
}

fn Input.warn_of_left_out(self, standings: [Standing], now: Moment) {
  too_late = @scans.count(scan => scan.at > now) + @records.count(record => record.at > now)
  if too_late > 0 {
    Log.line("parcels: scans left out for being after the time of the report: {too_late}")
  }

  unscanned =
    @records.count(record => record.at <= now and not has_standing(standings, record.parcel))
  if unscanned > 0 {
    Log.line("parcels: records left out for naming a parcel with no scan: {unscanned}")
  }
}

// `standings` is in order of name.
fn has_standing(standings: [Standing], parcel: Name) -> Bool {
  standings.get(standings.partition_point(each => each.parcel < parcel))?.parcel == parcel
}

fn report_error(exit_code: u8, message: Str) -> u8 {
  io.report(exit_code, "parcels: {system.unquoted_line(message)}")
}

fn main() -> u8 {
  options = cli.read<Options>("parcels") catch e { return cli.report(e) }
  limits = Limits(options.search_after, options.lost_after, options.max_attempts) catch e {
    return report_error(2, "{e}")
  }

  input = read_input(options.files) catch e {
    return match e {
      BadInput(bad) => report_error(1, "{bad.source}, line {bad.line_number}: {bad.reason}")
      io.Error(error) => report_error(2, "{error}")
    }
  }

  now = options.now else Clock.now()
  standings = parcels.standings(input.scans, limits, now, input.records)
  input.warn_of_left_out(standings, now)
  io.with_stdout(
    add => for standing in standings {
      if not options.due_only or standing.due is not none { add(report.describe(standing)) }
    }
  ) catch e {
    return report_error(3, "the output is incomplete: {e}")
  }

  0
}
