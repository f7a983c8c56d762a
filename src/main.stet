import cli
import exec
import io
import sockets
import tasks
import ./errand { Errand }
import ./findings { Findings }
import ./folder { BranchLimit, Policy }
import ./helper
import ./journal { Note }
import ./keeper { Keeper }
import ./lookup
import ./messages
import ./notices { Backlog, Notices, say }
import ./placement { ListPlace, Output }
import ./pool { Pool }
import ./record { Record }
import ./rehearsal { Rehearsal, Rule }
import ./report
import ./survey { Duty, Survey }
import ./unsurveyed { ListFile }

// Counts what's below FOLDER without hanging on it, and shows where the storage stalls.
data Options {
  folder: cli.File,
  helpers: HelperCount = 4,        // how many helper processes work at once
  timeout: Timeout = 10s,          // abandon a helper that's silent for this long
  retries: Size = 2,               // how often to try a stalled step again
  branch_after: BranchLimit = 16,  // give up a folder if this many entries in a row never answer
  record: cli.File?,               // keep the survey in this file, or resume the one that's there
  unsurveyed: cli.File?,           // write the unsurveyed paths to this file, for `xargs -0`
  stall: List<Rule>,               // rehearse: (entry|opening|listing|branch)[:TIMES]=PATH
  as_helper: Bool,                 // (internal) take jobs on standard input
}

type HelperCount = Int where it >= 1
type Timeout = Duration where it > 0s, "has to be more than 0s"

Options is cli.Cli {
  folder as "FOLDER",
  record as "--record FILE",
  unsurveyed as "--unsurveyed FILE",
  stall as "--stall RULE"
}

fn Options.is_rehearsal(self) -> Bool { not @stall.is_empty() }

// Each path is made from its own option, so that the compiler can match it to the limits.
fn Options.record_output(self) -> Output? {
  if @record is some(file) { Output { role: :record, file, path: file.path() } } else { none }
}

fn Options.list_output(self) -> Output? {
  if @unsurveyed is some(file) { Output { role: :list, file, path: file.path() } } else { none }
}

table Outcome | exit_code: u8 {
  complete    | 0
  incomplete  | 1
  refused     | 2  // A FILE couldn't be used, so nothing was surveyed.
  broke_down  | 2  // The helpers wouldn't start, or made no sense.
  unwritten   | 2  // The report, the list or a save of the record couldn't be written.
}

table outcome_of(is_all_written: Bool, is_complete: Bool, has_broken_down: Bool) -> Outcome {
  false | _     | _     => :unwritten
  true  | true  | _     => :complete
  true  | false | true  => :broke_down
  true  | false | false => :incomplete
}

// How long a survey that's been told to stop may take over its report.
const time_to_report = 1m

fn survey_to_the_end(options: Options) -> Outcome {
  // Nothing prints to standard error in a way that holds up the survey until it's read. Locking
  // the record would only print if it waited, which it never does.
  claim never uses Log except [io.File.lock]

  outcome = start_survey(options)
  notices.flush()  // The task that prints them ends with this one.
  outcome
}

fn start_survey(options: Options) -> Outcome {
  claim never uses files except [Keeper.open, lookup.look_up, run_survey]
  claim if options.record is none { Keeper.open never called }
  claim before run_survey(_, _, _, file) { (file is none) == (options.unsurveyed is none) }

  // Nothing is surveyed or reported after a refusal.
  claim before run_survey { options.record is none or Keeper.open returned _ }

  // Neither file is touched until both have been found to be outside the tree.
  claim before Keeper.open { placement.check returned _ }
  claim before run_survey { placement.check returned _ }

  placed = placement.check(
    options.folder,
    options.record_output(),
    options.list_output(),
  ) catch misplaced {
    say(messages.describe_misplaced(misplaced))
    return :refused
  }

  var survey = Survey.new(Policy { retries: options.retries, branch_after: options.branch_after })
  var keeper: Keeper? = none
  if placed.record is some(place) {
    keeper = Keeper.open(place, options.is_rehearsal(), edit survey) catch refusal {
      say(messages.describe_refusal(place.outside.output.file.text(), refusal))
      return :refused
    }
  }

  run_survey(options, survey, keeper, placed.list)
}

// Reports what it has found, even if it's stopped early.
fn run_survey(
  options: Options,
  take survey: Survey,
  take keeper: Keeper?,
  list: ListPlace?,
) -> Outcome {
  proved require every duty: Duty { not survey.is_loose(duty) }

  // Only helpers touch the tree. Starting one uses just this program's own file.
  claim never uses files except [
    exec.start,
    Record.save,
    ListFile.save,
    notices.is_standard_output_too,
  ]

  // However the survey ends, what it found isn't thrown away.
  claim report.write called and io.write_stdout called
  claim if old keeper is not none { Record.save(is_last: true) called }

  // The list goes with the report, and a survey can't seem to have gone well without it.
  claim before ListFile.save { io.write_stdout called }
  claim after io.write_stdout returned _ { list is not some(:outside(_)) or ListFile.save called }
  claim if list is not none and result != :unwritten { ListFile.save returned _ }

  has_broken_down = gather(options, edit survey, edit keeper)

  // Both streams may go to one place, where notices that were still waiting would get mixed into
  // the report.
  notices.flush()

  findings = Findings.of(survey)
  is_rehearsal = options.is_rehearsal() or keeper?.was_rehearsal == true
  text = report.write(options.folder.text(), findings, keeper?.resumed_with, is_rehearsal)
  is_all_written = publish(options, text, findings, list) and keeper?.has_failed != true
  outcome_of(is_all_written, findings.is_complete(), has_broken_down)
}

// Has helpers work until the survey is over or is stopped, and saves what they find. Returns
// whether it broke down.
fn gather(options: Options, edit survey: Survey, edit keeper: Keeper?) -> Bool {
  proved require every duty: Duty { not survey.is_loose(duty) }

  // It mustn't outlive this call. Its helpers may take every descriptor, and the list needs some.
  var pool = Pool.new(options.helpers, options.timeout, Rehearsal.new(options.stall))
  has_broken_down = {
    ending = pool.run(
      options.folder.setting(),
      edit survey,
      notes => keep(edit keeper, notes, is_last: false),
      notice => say(messages.describe_notice(options.folder.text(), notice)),
    )
    ending == :no_helper_starts
  } catch e {
    // Only a bug or tampering gets here, so it isn't retried or blamed on the tree.
    say("a helper's report makes no sense: {e}")
    true
  }

  keep(edit keeper, survey.take_notes(), is_last: true)
  for rule in pool.rehearsal.unused_rules() { say("--stall {rule} matched nothing") }
  has_broken_down
}

fn keep(edit keeper: Keeper?, take notes: List<Note>, is_last: Bool) {
  if edit keeper is some(open) and open.keep(notes, is_last) is some(reason) {
    say(messages.describe_unkept(open.file, reason))
  }
}

// Prints the report, and then writes any list. Returns false if either can't be written.
fn publish(options: Options, text: Str, findings: Findings, list: ListPlace?) -> Bool {
  var error: io.Error? = none
  tasks.uncanceled(forever, () => io.write_stdout(text)) catch e { error = e }

  // A reader such as `head` has had all of the report that it wants.
  is_printed = error is none or error?.reason == :closed
  is_listed = is_printed and write_list(options, list, findings)
  if error is some(e) { say("{e}") }
  is_listed and error is none
}

// Returns false if a list was asked for, and can't be written.
fn write_list(options: Options, list: ListPlace?, findings: Findings) -> Bool {
  place = list else return true
  match place {
    :outside(outside) => {
      file = ListFile.new(outside, options.record?.path())
      file.save(findings.gaps) catch e {
        say(messages.describe_unwritten(file.name, e.reason))
        return false
      }

      true
    }
    :refused(misplaced) => {
      say(messages.describe_misplaced(misplaced))
      false
    }
  }
}

fn run_helper(operand: Str) -> u8 {
  exit_code = Outcome.broke_down.exit_code
  match (Errand.given(), Env.get("SURVEY_FOLDER")) {
    (some(:jobs), some(folder)) => helper.serve("{folder}")
    (some(:locate), _) => lookup.answer_locate(operand)
    (some(:probe), _) => lookup.answer_probe(operand)
    else => return io.report(exit_code, "survey: only a survey starts helpers")
  } catch e {
    return io.report(exit_code, "{e}")
  }

  0
}

fn main() -> u8 {
  options = cli.read<Options>("survey") catch e { return cli.report(e) }
  if options.as_helper { return run_helper(options.folder.text()) }

  (outcome, received) = with Notices = Backlog.new() {
    tasks.cancel_when(
      () => sockets.until_signal([:int, :term], time_to_report, () => survey_to_the_end(options)),
      notices.print_all,
    )
  }

  if received is some(signal) { Signals.exit_with_signal(signal) }
  outcome.exit_code
}
