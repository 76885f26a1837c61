// keep-behind --file FILE [OPTIONS] READER [ARGUMENT...]
//
// Runs READER while FILE is still being written, and pauses it whenever it gets near the end.
import cli
import exec
import io
import settings
import ./governor { Governor }
import ./reader { Reader }
import ./spool { Spool }
import ./supervisor { Settings }

const default_hold = 256 << 20

// Holds a program back so that it can't reach the end of a file that's still being written.
data Options {
  file: cli.File,  // the recording
  reader: cli.Setting,  // the program that reads it
  arguments: cli.Rest,  // the program's own arguments
  min_gap: ByteCount = ByteCount { bytes: 16 << 20 },  // the gap until a burst calls for more
  max_gap: ByteCount?,  // a ceiling on the gap, which only a larger advance can pass
  interval: Interval = 10ms,  // the time between samples while the reader runs
  settle: Settle = 1s,  // how long the file has to stay closed to be finished
  rerun: Bool,  // run the reader again if an early start goes wrong
  hold: ByteCount?,  // how much of the first run's output --rerun may hold (256M by default)
}
  where rerun or hold is none, "--hold needs --rerun",
    max_gap is not some(ceiling) or ceiling.bytes >= min_gap.bytes,
    "--max-gap can't be less than --min-gap"

Options is cli.Cli {
  file as "-f --file FILE"
  reader as "READER"
  arguments as "ARGUMENT"
  min_gap as "--min-gap SIZE"
  max_gap as "--max-gap SIZE"
  interval as "--interval DURATION"
  settle as "--settle DURATION"
  hold as "--hold SIZE"
}

type Interval = Duration where it >= 1ms, "has to be at least 1ms"
type Settle = Duration where it >= 0s, "can't be negative"
type ByteCount { bytes: Size }

ByteCount is Shown {
  fn text(self) -> Text {
    if @bytes % (1 << 20) == 0 { "{@bytes >> 20}M" } else { "{@bytes}" }
  }
}

ByteCount is FromText {
  misfit = "has to be a size, such as 4096, 64K or 16M"

  fn read(text: Str) -> ByteCount? {
    ByteCount { bytes: try Size.of(try settings.SizeBase.binary.parse_size(text)) }
  }
}

// Rule 7: the governor changes no file but the nameless one that it makes for held output. What the
// reader does is its own affair.
claim never uses files except [files.read, exec.start, Spool.new, Spool.clear]

// Nothing goes around the functions whose claims say when the reader may run.
claim never uses Governor.observe except [supervisor.Supervisor.step]
claim never uses Governor.observe_between_runs except [supervisor.Supervisor.start_again]
claim never uses Reader.start except [supervisor.Supervisor.step, supervisor.Supervisor.start_again]

claim never uses Reader.resume except [
  supervisor.Supervisor.step,
  supervisor.Supervisor.see_off,
  Reader.shut_down,
]

claim never uses Reader.resume_stragglers except [
  supervisor.Supervisor.step,
  supervisor.Supervisor.see_off,
]

claim never uses supervisor.Supervisor.see_off except [supervisor.Supervisor.start_again]
claim never uses Reader.pause except [supervisor.Supervisor.step, supervisor.Supervisor.suspend]
claim never uses Reader.signal_group except [Reader.pause, Reader.resume]
claim never uses reader.pause_in_order except [Reader.pause]

fn main() -> u8 {
  // The exit code is the outcome's. Without one, it's only 0 after a request such as --help.
  claim every supervisor.run returned outcome { result == outcome.exit_code }
  claim supervisor.run returned _ or cli.report called or result == 2
  claim before supervisor.run(_, _, given) {
    any cli.read<Options>(_, _, _, _, _) returned asked {
      given.min_gap == asked.min_gap.bytes
        and given.max_gap == asked.max_gap?.bytes
        and given.interval == asked.interval
        and given.settle == asked.settle
        and given.hold == if asked.rerun { some(asked.hold?.bytes else (256 << 20)) } else { none }
    }
  }

  options = cli.read<Options>("keep-behind") catch e { return cli.report(e) }
  command = exec.any_program(options.reader.setting(), options.arguments.texts())
  chosen = Settings {
    min_gap: options.min_gap.bytes,
    max_gap: options.max_gap?.bytes,
    interval: options.interval,
    settle: options.settle,
    hold: if options.rerun { options.hold?.bytes else default_hold } else { none },
  }

  // The reader may not start for hours, which would be late to hear of a mistyped name.
  exec.check_exists(command) catch e {
    return io.report(2, "keep-behind: can't run {options.reader.text()}: {e}")
  }

  outcome = supervisor.run(options.file.path(), command, chosen) catch e {
    return io.report(2, "keep-behind: {e}")
  }

  outcome.exit_code
}
