// The command: it reads the three files, replays the shift and prints the report.
import cli
import io
import system
import ./dispatch
import ./input
import ./report
import ./sheet { Mistake }
import ./shift { Limits, Seconds, Shift }

// Replays a taxi shift. Each tick serves as many waiting parties as possible, overdue ones first,
// with the least total time to their pickups. The files are CSV, with a header.
data Options {
  cabs: cli.File,  // has the columns cab, start, seats and wheelchairs
  // has party, called (HH:MM or HH:MM:SS), pickup, destination, seats and wheelchairs,
  // and may have overdue_after, a party's own limit in seconds, and asks_for, a cab's name
  requests: cli.File,
  travel: cli.File,  // has the seconds from each row's place to each column's
  tick: dispatch.Step = 60,  // seconds from one tick to the next
  overdue: Seconds?,  // a party is overdue this long after its call, unless it has another limit
  wheelchair_overdue: Seconds?,  // the limit for a party that needs a wheelchair space
  waits: Bool,  // add a table of waits, for wheelchair parties, the others and all
}

Options is cli.Cli {
  cabs as "CABS",
  requests as "REQUESTS",
  travel as "TRAVEL",
  tick as "--tick SECONDS",
  overdue as "--overdue SECONDS",
  wheelchair_overdue as "--wheelchair-overdue SECONDS",
  waits as "--waits"
}

type BadInput { message: Text }

fn load<T: Owned>(file: cli.File, parse: fn(Str) -> T fails Mistake) -> T {
  bytes = io.read(file.path()) catch e { fail BadInput { message: "{e.unquoted()}" } }
  parse(sheet.decode(bytes)) catch e {
    fail BadInput { message: "{file.text()}:{e.line}: {e.message}" }
  }
}

fn load_shift(options: Options) -> Shift {
  claim if succeeds {
    result.limits.general == options.overdue
      and result.limits.wheelchair == options.wheelchair_overdue
  }

  table = load(options.travel, input.read_travel)
  cabs = load(options.cabs, text => table.read_cabs(text))
  requests = load(options.requests, text => table.read_requests(text, cabs))
  limits = Limits { wheelchair: options.wheelchair_overdue, general: options.overdue }
  table.into_shift(cabs, requests, limits)
}

fn main() -> u8 {
  // It always reads its command line, and a good one always has its files loaded.
  claim cli.read<Options> called
  claim after cli.read<Options> returned _ { load_shift called }
  claim before load_shift(given) {
    last cli.read<Options> returned asked and identical(given, asked)
  }

  // If the input is good and no output is lost, it prints just the report of that shift's replay.
  claim every load_shift(given) returned loaded {
    if io.write_stdout failed _ {
      result == 3
    } else {
      result == 0
        and io.printed()
          == report.text(loaded, dispatch.replay(loaded, given.tick), given.waits).bytes
    }
  }

  claim if load_shift failed _ { result == 2 and io.printed() == [] }

  options = cli.read<Options>("cabs") catch e { return cli.report(e) }
  shift = load_shift(options) catch e {
    return io.report(2, "cabs: {system.unquoted_line(e.message)}")
  }

  rides = dispatch.replay(shift, options.tick)
  io.write_stdout(report.text(shift, rides, options.waits)) catch e {
    return io.report(3, "cabs: the output is incomplete: {e}")
  }

  0
}
