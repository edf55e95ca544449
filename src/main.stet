// quizpool BANK [--seed N] [--format json|gift] [--out FILE]
import cli
import io
import system
import ./bank { BankError }
import ./generator
import ./gift_output
import ./json_output
import ./report { report }
import ./templates { Count }

// Turns a bank of randomized question templates into pools of fixed questions. Exits with 1 if a
// template gave too few usable versions, after writing those that it did give.
data Options {
  bank: cli.File,
  out: cli.File?,          // write the pools here, and not to standard output
  format: Format = :json,  // how to write the pools
  seed: u64 = 1,           // the same seed gives the same pools
  tries: Count = 1000,     // the most draws to spend for each version that's wanted
}

type Format = json | gift

Options is cli.Cli {
  bank as "BANK",
  out as "-o --out FILE",
  format as "--format",
  seed as "--seed N",
  tries as "--tries N"
}

type Failure = bad_input(Text) | write_failed(Text)

// Returns whether every pool is full.
fn run(options: Options) -> Bool {
  text = read_bank(options) catch io.Error(e) { fail Failure.bad_input("{e}") }
  templates = bank.parse_bank(text) catch BankError { line, message } {
    fail Failure.bad_input("line {line}: {message}")
  }

  outcomes = templates.map(template => generator.generate(template, options.seed, options.tries))
  output = match options.format {
    :json => json_output.write(outcomes, options.seed)
    :gift => gift_output.write(outcomes, options.seed)
  }

  io.save_or_print(options.out?.path(), add => add(output)) catch e {
    fail Failure.write_failed("the pools weren't written: {e}")
  }

  io.print_error(report(outcomes))
  not outcomes.any(outcome => outcome.is_short())
}

fn read_bank(options: Options) -> Text {
  if options.out is some(out) and io.is_same_file(options.bank.path(), out.path()) {
    fail Failure.bad_input("--out is the bank itself")
  }

  io.read_text(options.bank.path())
}

fn report_error(exit_code: u8, message: Str) -> u8 {
  io.report(exit_code, "quizpool: {system.unquoted_line(message)}")
}

fn main() -> u8 {
  options = cli.read<Options>("quizpool") catch e { return cli.report(e) }
  all_are_full = run(options) catch failure {
    return match failure {
      :bad_input(message) => report_error(2, message)
      :write_failed(message) => report_error(3, message)
    }
  }

  if all_are_full { 0 } else { 1 }
}
