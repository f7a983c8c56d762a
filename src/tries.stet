// The failures of one step, which decide whether it's tried again.
import bytes { Bytes }

// Why a helper didn't get past a step.
pub type Cause = stalled | helper_died | error(Text)
pub Cause is Bytes { error as "refused" }  // Records have always had this name for it.

// Jobs are numbered as they're handed out. `job` is the one that went wrong, and `next_job` is the
// first to be handed out after that was noticed.
pub data Setback { cause: Cause, job: Int, next_job: Int } where job < next_job

// Whether an earlier run left the step failing, and if so, whether a later one has got past it.
pub type Carryover = nothing | still_failing | recovered

pub type Tries {
  pub readonly causes: List<Cause> = [],  // in this run
  // The first failed try and the retries that followed it, since the step last got anywhere.
  pub readonly failed_in_a_row: Size = 0,
  first_retry_job: Int = 0,
  // The failures of earlier runs are only for the map, and cost no tries.
  earlier_causes: List<Cause> = [],
  pub readonly carryover: Carryover = :nothing,
}
  claim @failed_in_a_row <= @causes.size

// How many more tries the step is owed: one, and its retries, less those that have failed.
pub spec fn Tries.left(self, retries: Int) -> Int { 1 + retries - @failed_in_a_row }

// Whether this job was handed out after the last failure that counted.
pub spec fn Tries.is_new_try(self, job: Int) -> Bool { job >= @first_retry_job }

pub fn Tries.new() -> Tries {
  claim result.causes.is_empty() and every job: Size { result.is_new_try(job) }

  Tries {}
}

// Several helpers may run into one hung folder together. That's a single try, since a job is only
// a retry if it was handed out after the last failure.
pub fn Tries.charge(edit self, setback: Setback) {
  claim @causes == old @causes + [setback.cause]
  claim if setback.job >= old @first_retry_job {
    @failed_in_a_row == old @failed_in_a_row + 1 and @first_retry_job == setback.next_job
  } else {
    @failed_in_a_row == old @failed_in_a_row and @first_retry_job == old @first_retry_job
  }

  @causes.push(setback.cause)
  if setback.job >= @first_retry_job {
    @failed_in_a_row += 1
    @first_retry_job = setback.next_job
  }
}

// Keeps a failure that cost no work, and so costs no try.
pub fn Tries.excuse(edit self, cause: Cause) {
  claim self == Tries { ..old self, causes: old @causes + [cause] }

  @causes.push(cause)
}

// Takes in a failure from an earlier run.
pub fn Tries.recall(edit self, cause: Cause, held_up_work: Bool = true) {
  @earlier_causes.push(cause)
  if held_up_work { @carryover = :still_failing }
}

// Takes in a success from an earlier run. `has_recovered` is false if it only followed failures of
// that same run.
pub fn Tries.recall_success(edit self, has_recovered: Bool) {
  @renew()
  @carryover = if has_recovered { :recovered } else { :nothing }
}

pub fn Tries.has_recovered_from_earlier_run(self) -> Bool { @carryover == :recovered }

pub fn Tries.causes_in_all_runs(self) -> List<Cause> { @earlier_causes + @causes }

pub fn Tries.has_ever_failed(self) -> Bool {
  not (@earlier_causes.is_empty() and @causes.is_empty())
}

pub fn Tries.has_ever_stalled(self) -> Bool {
  @earlier_causes.has(:stalled) or @causes.has(:stalled)
}

pub fn Tries.is_failing(self) -> Bool { @carryover == :still_failing or @failed_in_a_row > 0 }

// A folder is opened for every job below it, so occasional stalls mustn't add up over a survey.
pub fn Tries.renew(edit self) {
  claim self == Tries { ..old self, failed_in_a_row: 0, carryover: @carryover }
  claim @carryover == if old @carryover == :nothing { Carryover.nothing } else { :recovered }

  @failed_in_a_row = 0
  if @carryover == :still_failing { @carryover = :recovered }
}

pub fn Tries.are_used_up(self, retries: Size) -> Bool {
  claim result == (@left(retries) <= 0)
  claim if result { @causes.size >= 1 + retries }

  @failed_in_a_row > retries
}

test "a step gets one try and its retries" (retries: u8) {
  var tries = Tries.new()
  for job in 0..=Int(retries) {
    expect not tries.are_used_up(retries)
    tries.charge(Setback { cause: :stalled, job, next_job: job + 1 })
  }

  expect tries.are_used_up(retries)
  tries.renew()
  expect not tries.are_used_up(retries)
}

test "helpers that stall together use up no retry" {
  var tries = Tries.new()
  for job in 0..4 { tries.charge(Setback { cause: :stalled, job, next_job: 4 }) }
  expect not tries.are_used_up(1)
}
