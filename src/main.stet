// stands [SCRIPT] [--seed N]
import cli
import io
import system
import ./play { play }
import ./script { BadLine, parse }

// Plays a script in which foresters redraw stands offline, and their tablets sync and crash.
data Options {
  script: cli.File?,  // the script, or standard input if there's none
  seed: Int = 1,      // decides every fault and improvised step
}

Options is cli.Cli { script as "SCRIPT" }

// Standard error gets the message with any control characters escaped.
fn report_error(exit_code: u8, message: Str) -> u8 {
  io.report(exit_code, "stands: {system.unquoted_line(message)}")
}

fn report_lost_output(e: io.Error) -> u8 { report_error(3, "the output is incomplete: {e}") }

fn main() -> u8 {
  options = cli.read<Options>("stands", prints_help: false) catch stop {
    if stop.reason is not :help { return cli.report(stop) }
    io.write_stdout(stop.help.map(line => "{line}\n").join("")) catch e {
      return report_lost_output(e)
    }

    return 0
  }

  input = io.reader_or_stdin(options.script?.path()).read_all() catch e {
    return report_error(2, "{e}")
  }

  text = input.utf8() else return report_error(2, "the script isn't UTF-8")

  play(parse(text), options.seed, said => io.write_stdout(said)) catch failure {
    return match failure {
      BadLine(bad) => report_error(1, "line {bad.number}: {bad.reason}")
      io.Error(e) => report_lost_output(e)
    }
  }

  0
}
