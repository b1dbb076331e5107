// everyway --expect FILE [OPTIONS] PROGRAM [ARGUMENT...]
//
// Runs PROGRAM once, and judges what it did against the endings that FILE permits.
import cli
import io
import settings
import system
import tasks
import ./expectation { Ending }
import ./input { Input }
import ./report
import ./runner
import ./syntax
import ./verdict { Verdict }

// Runs a program once, and judges it against every ending that an expectation permits.
// Exits with 0 if it conforms, 1 for a violation, 3 for a missed recommendation, 4 if that's
// undecided, and 2 if there's no verdict.
data Options {
  program: cli.Setting,
  arguments: cli.Rest,
  expectation: cli.File,  // the endings that are permitted
  input: cli.File?,  // what the program reads as standard input, in place of /dev/null
  timeout: Timeout = 10s,  // stop the run after this long
  max_output: ByteCount = ByteCount { bytes: 1 << 20 },  // stop the run if a stream has more
  max_memory: ByteCount?,  // the memory that each process may allocate, such as 512M
  max_file_size: ByteCount?,  // the largest file that it may write
  budget: Steps = 100_000_000,  // the steps that the search may take
}

Options is cli.Cli {
  expectation as "-e --expect FILE"
  program as "PROGRAM"
  arguments as "ARGUMENT"
  input as "--input FILE"
  timeout as "--timeout DURATION"
  max_output as "--max-output SIZE"
  max_memory as "--max-memory SIZE"
  max_file_size as "--max-file-size SIZE"
  budget as "--budget STEPS"
}

type Timeout = Duration where it > 0s, "has to be more than 0s"
type Steps = Int where it >= 0, "can't be negative"

data ByteCount { bytes: Int }

ByteCount is Shown {
  fn text(self) -> Text { "{@bytes}" }
}

ByteCount is FromText {
  misfit = "has to be a size, such as 4096, 64K or 512M"

  fn read(text: Str) -> ByteCount? {
    ByteCount { bytes: try settings.SizeBase.binary.parse_size(text) }
  }
}

table exit_code(judged: Verdict) -> u8 {
  :conforms(_)              => 0
  :violation(_)             => 1
  :missed_recommendation(_) => 3
  :undecided(_)             => 4
}

const no_verdict_code: u8 = 2

data NoVerdict { message: Text }

fn report_no_verdict(message: Str) -> u8 {
  claim result == 2

  io.report(no_verdict_code, "everyway: {system.unquoted_line(message)}")
}

const max_expectation_bytes = 64 << 20

fn read_expectation(file: cli.File) -> List<Ending> {
  text = io.read_text(file.path(), max_expectation_bytes) catch e {
    fail NoVerdict { message: e.unquoted() }
  }

  syntax.parse(text) catch e {
    fail NoVerdict { message: "{file.text()}:{e.line}:{e.column}: {e.message}" }
  }
}

fn open_input(file: cli.File?, patience: Duration) -> Input {
  path = file?.path() else return :nothing
  input.open(path, patience, refusal => tasks.quit(report_no_verdict(refusal.message))) catch e {
    match e {
      io.Error(error) => fail NoVerdict { message: error.unquoted() }
      input.NoInput(refusal) => fail NoVerdict { message: refusal.message }
    }
  }
}

// The code is that of the verdict on the run that was observed, by the test that was read.
spec fn is_code_of_verdict(code: u8, steps: Int) -> Bool {
  any read_expectation(_) returned endings {
    any runner.observe(_, _, _, _) returned observed {
      match verdict.judge(endings, observed, steps) {
        :conforms(_) => code == 0
        :violation(_) => code == 1
        :missed_recommendation(_) => code == 3
        :undecided(_) => code == 4
      }
    }
  }
}

fn run_test(options: Options) -> u8 {
  // The program isn't started unless there's an expectation to judge it by, and its input is ready.
  claim before runner.observe(_, _, _, _) { read_expectation returned _ }
  claim before runner.observe(_, _, _, _) { options.input is none or input.open returned _ }
  claim before tasks.Exit.quit(code) { code == 2 }
  claim runner.observe.calls.size <= 1 and read_expectation.calls.size <= 1
  claim never uses programs except [runner.observe, input.open]
  claim if succeeds { is_code_of_verdict(result, options.budget) }

  endings = read_expectation(options.expectation)
  stdin = open_input(options.input, options.timeout)

  limits = runner.Limits {
    time: options.timeout,
    output_bytes: options.max_output.bytes,
    memory_bytes: options.max_memory?.bytes,
    file_bytes: options.max_file_size?.bytes,
  }

  observed = runner.observe(
    options.program.setting(),
    options.arguments.texts(),
    stdin,
    limits,
  ) catch e {
    fail NoVerdict { message: "can't run {options.program.text()}: {e.reason}" }
  }

  judged = verdict.judge(endings, observed, options.budget)
  io.write_stdout(report.describe(judged, endings, observed)) catch e {
    fail NoVerdict { message: "the report was lost: {e}" }
  }

  exit_code(judged)
}

fn main() -> u8 {
  // Once the command line has been accepted, the only other code is the one for no verdict.
  claim result == 2
    or cli.read<Options> failed _
    or any cli.read<Options>(_, _, _, _, _) returned options {
      is_code_of_verdict(result, options.budget)
    }

  // Nothing here starts the program a second time, or by another way.
  claim run_test.calls.size <= 1
  claim never uses programs except [run_test]

  options = cli.read<Options>("everyway", reject_repeats: true) catch e { return cli.report(e) }
  run_test(options) catch e { report_no_verdict(e.message) }
}
