// rack compare SCRIPT
// rack run [--old] SCRIPT
//
// Works a script of front desk operations, at the old desk, the new one or both.
import cli
import io
import system
import ./comparison
import ./hotel
import ./report
import ./script { Script }
import ./transcript

// Works a training hotel's front desk from a script. A SCRIPT of - is standard input.
data Options { command: Command }

type Command =
  | compare(script: cli.FileOrDash)   // work a script at both desks, and chart where they part ways
  | run(script: cli.FileOrDash, Run)  // work a script at one desk, and chart the result

data Run {
  legacy: Bool,  // let the old module assign the rooms
}

Options is cli.Cli { command as "COMMAND" }
Run is cli.Cli { legacy as "--old" }

fn read_script(file: cli.FileOrDash) -> Script {
  input = io.reader_or_stdin(file.path())
  script.parse(input.read_all())
}

fn output_of(command: Command) -> Text {
  match command {
    :compare(file) => {
      week = read_script(file)
      report.text(comparison.compare(week), week.opening.day_number())
    }
    :run(file, run) =>
      transcript.run(read_script(file), if run.legacy { :legacy } else { :reshuffling })
  }
}

fn report_error(exit_code: u8, message: Str) -> u8 {
  io.report(exit_code, "rack: {system.unquoted_line(message)}")
}

fn main() -> u8 {
  options = cli.read<Options>("rack") catch e { return cli.report(e) }
  output = output_of(options.command) catch e {
    return match e {
      io.Error(reason) => report_error(2, "{reason}")
      script.Mistake(mistake) => report_error(2, "line {mistake.line}: {mistake.message}")
      hotel.Fault(fault) => report_error(1, fault.message)
    }
  }

  io.write_stdout(output) catch e { return report_error(3, "the output is incomplete: {e}") }
  0
}
