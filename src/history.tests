// Everything that a survey was told, in order. Tests judge its findings by this, and not by any
// record of its own.
import ./model { Move }
import ./survey { Action, Step }
import ./tries { Cause }

// `job_began` is how many events there had been when the move's job was handed out.
pub data Event { move: Move, job_began: Int }
pub data History { events: List<Event> = [] }

fn Event.cause(self) -> Cause? {
  match @move.outcome {
    :lost(cause) => cause
    :report(:failed(reason)) => :error(reason)
    :report(_) => none
  }
}

// What went wrong with this step, each time that it did.
pub fn History.causes(self, step: Step) -> List<Cause> {
  @events.filter(event => event.move.step == step).filter_map(event => event.cause())
}

fn Event.cause_or_error(self) -> Cause? {
  if @move.outcome is :report(:examined(:error(reason))) { :error(reason) } else { @cause() }
}

// Like `causes`, with each error that an entry gave as its answer.
pub fn History.causes_and_errors(self, step: Step) -> List<Cause> {
  @events.filter(event => event.move.step == step).filter_map(event => event.cause_or_error())
}

// Whether the last try of this step that came to an end went wrong.
pub fn History.is_failing(self, step: Step) -> Bool {
  last = @events.last_where(event => {
    event.move.step == step
      and not event.move.is_after_work
      and event.move.outcome is not :report(:found(_))
  })

  last is some(ended) and ended.cause_or_error() is not none
}

pub fn History.answered_at(self, path: [Text]) -> Int? {
  @events.find_where(event => {
    event.move.step.path == path and event.move.outcome is :report(:examined(_))
  })
}

pub fn History.is_listed(self, folder: [Text]) -> Bool {
  @events.any(event => event.move.step.path == folder and event.move.outcome == :report(:listed))
}

// The paths of the entries that any listing of this folder has given.
pub fn History.listed_in(self, folder: [Text]) -> List<List<Text>> {
  var names = Set<Text>()
  for event in @events {
    if event.move.step.path == folder and event.move.outcome is :report(:found(batch)) {
      names.extend(batch)
    }
  }

  names.map(name => copy folder + [name])
}

// How many tries of this step have failed since it last got anywhere. Jobs that ran at the same
// time are one try, and a close that follows a job's work is none.
pub fn History.tries_in_vain(self, step: Step) -> Int {
  var tries = 0, last_failure = -1, names = Set<Text>()
  for at, event in @events {
    if event.move.step != step or event.move.is_after_work { continue }
    if event.cause() is not none {
      if event.job_began > last_failure {
        tries += 1
        last_failure = at
      }
    } else if not (event.move.outcome is :report(:found(batch))
        and batch.all(name => names.has(name))) {
      tries = 0
      last_failure = -1
    }

    if event.move.outcome is :report(:found(batch)) { names.extend(batch) }
  }

  tries
}

pub fn History.is_spent(self, action: Action, path: [Text], retries: Int) -> Bool {
  @tries_in_vain(Step { action, path }) >= 1 + retries
}

// The folder's entries that have failed, but never before the last answer from any entry there.
pub fn History.stalled_since_last_answer(self, folder: [Text]) -> List<List<Text>> {
  paths = @listed_in(folder)
  last_answer = paths.filter_map(path => @answered_at(path)).max() else -1
  paths.filter(path => {
    step = Step { action: :examine, path }
    @events.find_where(event => event.move.step == step) is some(at) and at > last_answer
  })
}
