import cli
import io
import ./findings { Findings }
import ./folder { BranchLimit, Policy }
import ./helper
import ./pool { Pool }
import ./rehearsal { Rehearsal, Rule }
import ./report
import ./survey { Survey }

// Counts what's below FOLDER without hanging on it, and shows where the storage stalls.
data Options {
  folder: cli.File,
  helpers: HelperCount = 4,        // how many helper processes work at once
  timeout: Timeout = 10s,          // abandon a helper that's silent for this long
  retries: Size = 2,               // how often to try a stalled step again
  branch_after: BranchLimit = 16,  // give up a folder if this many entries in a row never answer
  stall: List<Rule>,               // rehearse: (entry|opening|listing|branch)[:TIMES]=PATH
  as_helper: Bool,                 // (internal) take jobs on standard input
}

type HelperCount = Size where it >= 1
type Timeout = Duration where it > 0s, "has to be more than 0s"

Options is cli.Cli { folder as "FOLDER", stall as "--stall RULE" }

fn run_survey(options: Options) -> u8 {
  var survey = Survey.new(Policy { retries: options.retries, branch_after: options.branch_after })
  var pool = Pool.new(options.helpers, options.timeout, Rehearsal.new(options.stall))
  pool.run(options.folder.path(), edit survey) catch e { return io.report(2, "survey: {e}") }

  for rule in pool.rehearsal.unused_rules() {
    io.print_error("survey: --stall {rule} matched nothing")
  }

  findings = Findings.of(survey)
  text = report.write(options.folder.text(), findings, is_rehearsal: not options.stall.is_empty())
  io.write_stdout(text) catch e { return io.report(2, "survey: {e}") }

  if findings.is_complete() { 0 } else { 1 }
}

fn main() -> u8 {
  options = cli.read<Options>("survey") catch e { return cli.report(e) }
  if not options.as_helper { return run_survey(options) }

  helper.serve(options.folder.path()) catch e { return io.report(2, "{e}") }
  0
}
