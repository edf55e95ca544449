// quizpool BANK [--seed N] [--format json|gift] [--out FILE]
import cli
import io
import system
import ./bank
import ./bank_errors { BankError }
import ./generator { Outcome }
import ./gift_output
import ./gift_rules
import ./json_output
import ./report { report }
import ./templates { Count, Template }

// Turns a bank of randomized question templates into pools of fixed questions. Exits with 1 if a
// template gave too few usable versions, after writing those that it did give.
data Options {
  bank: cli.File,
  out: cli.File?,          // write the pools here, and not to standard output
  format: Format = :json,  // how to write the pools
  seed: u64 = 1,           // the same seed gives the same pools
  tries: Count = 1000,     // the most draws to spend for each version that's wanted
}

type Format = json | gift

Options is cli.Cli {
  bank as "BANK",
  out as "-o --out FILE",
  format as "--format",
  seed as "--seed N",
  tries as "--tries N"
}

type Failure = bad_input(Text) | write_failed(Text)

// Whether the text has a pool for each template, and `are_full` says if none of them is short.
spec fn has_pools(text: Str, format: Format, templates: [Template], are_full: Bool) -> Bool {
  any outcomes: List<Outcome> {
    outcomes.size == templates.size
      and (every i, template in templates { outcomes[i].is_from(template) })
      and are_full
        == (every i, template in templates { outcomes[i].pool.versions.size == template.versions })
      and match format {
        :json => json_output.lists(text, outcomes)
        :gift => gift_rules.lists(text, outcomes)
      }
  }
}

// Returns whether every pool is full.
fn run(options: Options) -> Bool {
  claim if succeeds {
    any bank.parse_bank(_) returned templates {
      any save(_, text) returned _ { has_pools(text, options.format, templates, result) }
    }
  }

  text = read_bank(options) catch io.Error(e) { fail Failure.bad_input("{e}") }
  templates = bank.parse_bank(text) catch BankError { line, message } {
    fail Failure.bad_input("line {line}: {message}")
  }

  outcomes = templates.map(template => generator.generate(template, options.seed, options.tries))
  output = match options.format {
    :json => json_output.write(outcomes, options.seed)
    :gift => gift_output.write(outcomes, options.seed)
  }

  save(options, output)
  io.print_error(report(outcomes))
  not outcomes.any(outcome => outcome.is_short())
}

fn save(options: Options, text: Str) {
  io.save_or_print(options.out?.path(), add => add(text)) catch e {
    fail Failure.write_failed("the pools weren't written: {e}")
  }
}

fn read_bank(options: Options) -> Text {
  if options.out is some(out) and io.is_same_file(options.bank.path(), out.path()) {
    fail Failure.bad_input("--out is the bank itself")
  }

  io.read_text(options.bank.path())
}

fn report_error(exit_code: u8, message: Str) -> u8 {
  io.report(exit_code, "quizpool: {system.unquoted_line(message)}")
}

fn main() -> u8 {
  // A run that leaves a pool short exits with 1, and one that fills them all with 0.
  claim every run(_) returned are_full {
    result == if are_full { 0 } else { 1 }
  }

  options = cli.read<Options>("quizpool") catch e { return cli.report(e) }
  all_are_full = run(options) catch failure {
    return match failure {
      :bad_input(message) => report_error(2, message)
      :write_failed(message) => report_error(3, message)
    }
  }

  if all_are_full { 0 } else { 1 }
}
