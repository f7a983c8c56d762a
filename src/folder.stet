// What's known of one folder, and the work that follows from each report or stall in it.
import ./journal { Incident }
import ./ledger { Ledger }
import ./protocol { Answer, Names }
import ./tries { Cause, Setback, Tries }

// Enough to make a job worth handing out, and few enough for helpers to share a large folder.
const names_per_job = 256

// New names may only mean that the folder is gaining files, and not that its listing got further.
// So once it has failed this often, they no longer renew its retries.
const max_forgiven_failures = 100

// One stalled entry is never enough to call a branch slow.
pub type BranchLimit = Int where it >= 2

pub data Policy { retries: Size, branch_after: BranchLimit }

// All that has gone wrong with one entry, in any run, even if it answered later.
pub data EntryTrouble {
  tries: Tries = Tries.new(),
  error: Text? = none,  // what the system answered in this run, after which it isn't asked again
}

// Oldest first.
pub fn EntryTrouble.causes(self) -> List<Cause> {
  var causes = @tries.causes_in_all_runs()
  if @error is some(reason) { causes.push(:error(reason)) }
  causes
}

pub type Folder {
  pub readonly ledger: Ledger = Ledger.new(),
  pub readonly opening: Tries = Tries.new(),
  pub readonly listing: Tries = Tries.new(),
  pub readonly closing: Tries = Tries.new(),
  pub readonly troubles: Map<Text, EntryTrouble> = Map(),
  // The entries on which a helper was lost, in any run, in the order of their first such loss. Each
  // is retried alone, and is never held back.
  pub readonly suspects: Set<Text> = Set(),
  // How many entries have been tried for the first time since the folder's last answer, and
  // stalled. Jobs from before that answer don't count, or bad entries that are scattered among
  // good ones would look like a run whenever their helpers timed out together.
  pub readonly stall_run: Size = 0,
  names_in_run: ProofOnly<List<Text>> = proof_only([]),
  first_job_after_answer: Int = 0,
}
  claim @stall_run <= @suspects.size
  claim every name in @suspects { @troubles.has(name) and @ledger.has_seen(name) }

  // Only a suspect has used any tries, and an entry that gave an error is done with for this run.
  claim every name, trouble in @troubles {
    (@suspects.has(name) or trouble.tries.causes.is_empty())
      and (trouble.error is none or (@ledger.has_seen(name) and not @ledger.waiting.has(name)))
  }

  // The run is made of different entries, which have all stalled and never answered.
  claim @stall_run == @names_in_run.size
  claim every i in 0..@names_in_run.size {
    every j in 0..i { @names_in_run[i] != @names_in_run[j] }
  }

  claim every name in @names_in_run { @suspects.has(name) and @ledger.waiting.has(name) }

  // Nothing gives an entry its tries back.
  claim every method {
    every name: Text {
      @tries_left_for(name, 0) <= (old self).tries_left_for(name, 0)
    }
  }

pub spec fn Folder.tries_left_for(self, name: Text, retries: Int) -> Int {
  if @troubles.get(name) is some(trouble) { trouble.tries.left(retries) } else { 1 + retries }
}

// Enough entries have stalled in a row, and have had all their retries, to give up the rest.
spec fn Folder.is_dead(self, policy: Policy) -> Bool {
  @names_in_run.size >= policy.branch_after
    and every name in @names_in_run { @tries_left_for(name, policy.retries) <= 0 }
}

// Whether each entry that has no answer has had all its tries, or was never tried because the
// folder is dead.
pub spec fn Folder.has_tried_its_entries(self, policy: Policy) -> Bool {
  every name in @ledger.waiting {
    if @suspects.has(name) { @tries_left_for(name, policy.retries) <= 0 } else { @is_dead(policy) }
  }
}

pub spec fn Folder.is_exhausted(self, policy: Policy) -> Bool {
  (@ledger.is_fully_listed or @listing.left(policy.retries) <= 0) and @has_tried_its_entries(policy)
}

// Nothing has used a try, or counts toward calling the folder dead.
pub spec fn Folder.has_all_its_tries(self) -> Bool {
  @opening.causes.is_empty()
    and @listing.causes.is_empty()
    and @closing.causes.is_empty()
    and @stall_run == 0
    and every _, trouble in @troubles { trouble.tries.causes.is_empty() }
}

// The most tries that the listing can still get, whatever it finds.
spec fn Folder.most_listings_left(self, retries: Int) -> Int {
  if @listing.causes.size >= 100 { return @listing.left(retries) }
  100 - @listing.causes.size + 1 + retries
}

pub fn Folder.new() -> Folder { Folder {} }

pub fn Folder.opened(edit self) { @opening.renew() }

// A helper has closed the folder on its way to one below.
pub fn Folder.passed(edit self) { @closing.renew() }

// Takes a batch of names from a listing, and returns the new ones in pieces to examine.
pub fn Folder.found(edit self, names: [Text]) -> List<Names> {
  claim every retries: Size {
    @most_listings_left(retries) == (old self).most_listings_left(retries)
  }

  // Every name is taken in, and each new one is handed on.
  claim every name in names { @ledger.has_seen(name) }
  claim every name in @ledger.waiting {
    (old @ledger).waiting.has(name)
      or (not @suspects.has(name) and any piece in result { piece.has(name) })
  }

  // A listing that's taken up again doesn't bring back what was counted.
  claim every piece in result {
    every name in piece { not @ledger.has_counted(name) }
  }

  var new_names = List<Text>()
  for name in names {
    invariant every other in @ledger.waiting {
      (old @ledger).waiting.has(other) or (not @suspects.has(other) and new_names.has(other))
    }

    if @ledger.list(name) { new_names.push(name) }
  }

  if not new_names.is_empty() and @listing.causes.size < max_forgiven_failures { @listing.renew() }
  share_out(new_names)
}

// The entries that are waiting and haven't stalled, in pieces to examine.
pub fn Folder.unsuspected(self) -> List<Names> {
  claim every name in @ledger.waiting {
    @suspects.has(name) or any piece in result { piece.has(name) }
  }

  claim every piece in result {
    every name in piece { @ledger.waiting.has(name) }
  }

  share_out(@ledger.waiting.keys().filter(name => not @suspects.has(name)))
}

// The entries that are waiting and have stalled, each in a piece of its own.
pub fn Folder.waiting_suspects(self) -> List<Names> {
  claim every name in @ledger.waiting {
    if @suspects.has(name) {
      any piece in result { piece == [name] }
    }
  }

  claim every piece in result {
    every name in piece { @ledger.waiting.has(name) }
  }

  var pieces = List<Names>()
  for name in @suspects {
    invariant every other in @ledger.waiting {
      if @suspects.has(other) and not _rest.has(other) {
        any piece in pieces { piece == [other] }
      }
    }

    if @ledger.waiting.has(name) { pieces.push([name]) }
  }

  pieces
}

fn share_out(names: [Text]) -> List<Names> {
  claim every piece in result {
    every name in piece { names.has(name) }
  }

  claim every name in names {
    any piece in result { piece.has(name) }
  }

  var pieces = List<Names>()
  for piece in names.chunks(names_per_job) {
    invariant every name in names {
      (any done in pieces { done.has(name) }) or any left in _rest.remaining() { left.has(name) }
    }

    pieces.push(copy piece)
  }

  pieces
}

pub fn Folder.listed(edit self) { @ledger.end_listing() }

// Returns whether this is the first answer for that name.
pub fn Folder.examined(edit self, name: Text, answer: Answer, next_job: Int) -> Bool {
  // An entry that stops waiting is either counted or has its error kept.
  claim if result {
    @gave_error(name) or @ledger.totals.entries() == (old @ledger).totals.entries() + 1
  }

  // An error is never counted as an entry.
  claim if answer is :error(_) { @ledger.totals == (old @ledger).totals }

  // Any answer ends the run.
  claim @names_in_run.is_empty()

  @stall_run = 0
  @names_in_run = proof_only([])
  @first_job_after_answer = next_job
  match answer {
    :facts(facts) => @ledger.answer(name, facts)
    :error(reason) => {
      is_first = @ledger.answer(name, none)
      if is_first {
        @troubles.get_or_insert(name, EntryTrouble {}).error = reason
      }

      is_first
    }
  }
}

pub fn Folder.failed_to_open(edit self, setback: Setback) {
  claim @opening.failed_in_a_row
    == (old @opening).failed_in_a_row + if (old @opening).is_new_try(setback.job) { 1 } else { 0 }

  @opening.charge(setback)
}

pub fn Folder.failed_to_pass(edit self, setback: Setback) {
  claim @closing.failed_in_a_row
    == (old @closing).failed_in_a_row + if (old @closing).is_new_try(setback.job) { 1 } else { 0 }

  @closing.charge(setback)
}

// A helper was lost as it closed the folder after its work, so there's nothing to retry.
pub fn Folder.failed_to_finish(edit self, cause: Cause) {
  claim @closing.failed_in_a_row == (old @closing).failed_in_a_row

  @closing.excuse(cause)
}

// Returns whether to list it again.
pub fn Folder.failed_to_list(edit self, setback: Setback, retries: Size) -> Bool {
  claim @listing.causes == (old @listing).causes + [setback.cause]
  claim result == not @listing.are_used_up(retries)
  claim result or @listing.causes.size >= 1 + retries

  // A listing isn't retried forever.
  claim if result and (old @listing).is_new_try(setback.job) {
    0 < @most_listings_left(retries) < (old self).most_listings_left(retries)
  }

  @listing.charge(setback)
  not @listing.are_used_up(retries)
}

spec fn Folder.failures_of(self, name: Text) -> Int {
  if @troubles.get(name) is some(trouble) { trouble.tries.causes.size } else { 0 }
}

// A helper was lost on `suspect` before it reached `siblings`. Returns the pieces to examine next.
// Halving the siblings lets the next jobs start in different parts of the folder.
pub fn Folder.failed_to_examine(
  edit self,
  suspect: Text,
  siblings: [Text],
  setback: Setback,
  retries: Size,
) -> List<Names> {
  require @ledger.waiting.has(suspect)

  // Every sibling is handed on, and never behind the suspect.
  claim every sibling in siblings {
    any piece in result { piece.has(sibling) }
  }

  claim siblings.has(suspect)
    or every piece in result { piece == [suspect] or not piece.has(suspect) }

  // The suspect is charged with one failure, and nobody else with any.
  claim @failures_of(suspect) == (old self).failures_of(suspect) + 1
  claim every other: Text {
    other == suspect
      or (@troubles.get(other) == (old @troubles).get(other)
        and @suspects.has(other) == (old @suspects).has(other))
  }

  // A failed try costs the suspect one of its tries, so it isn't retried forever.
  claim @tries_left_for(suspect, retries)
    == (old self).tries_left_for(suspect, retries)
      - if ((old @troubles).get(suspect) else EntryTrouble {}).tries.is_new_try(setback.job) {
        1
      } else {
        0
      }

  // The pieces get smaller.
  claim every piece in result { piece.size == 1 or 2 * piece.size <= siblings.size + 1 }

  // The suspect is retried until it has had its retries, and then no more.
  claim @suspects.has(suspect)
    and @troubles.get(suspect) is some(trouble)
    and if trouble.tries.are_used_up(retries) {
      trouble.tries.causes.size >= 1 + retries
        and (siblings.has(suspect) or every piece in result { not piece.has(suspect) })
    } else {
      any piece in result { piece == [suspect] }
    }

  var pieces = List<Names>()
  middle = siblings.size / 2
  if middle > 0 { pieces.push(copy siblings[..middle]) }
  if middle < siblings.size { pieces.push(copy siblings[middle..]) }

  if setback.job >= @first_job_after_answer and not @suspects.has(suspect) {
    @stall_run += 1
    @names_in_run = proof_only(@names_in_run + [suspect])
  }

  @suspects.add(suspect)
  edit tries = @troubles.get_or_insert(suspect, EntryTrouble {}).tries
  tries.charge(setback)
  if not tries.are_used_up(retries) { pieces.push([suspect]) }
  pieces
}

// Whether the whole folder seems dead, so that this entry should be left untried. The entries that
// stalled still get their retries, and an answer from any of them lets the rest go ahead.
pub fn Folder.holds_back(self, name: Text, branch_after: BranchLimit) -> Bool {
  claim result == (@names_in_run.size >= branch_after and not @suspects.has(name))

  @stall_run >= branch_after and not @suspects.has(name)
}

// Takes in trouble from an earlier run. An entry that gave an error is left waiting, to be asked
// about again. Returns false if it's about an entry that couldn't have been asked about.
pub fn Folder.recall(edit self, incident: Incident) -> Bool {
  claim if (old self).has_all_its_tries() { @has_all_its_tries() }

  // An entry that failed is never passed off as untried, and one that stalled is never held back.
  claim if result and incident is :failed_to_examine(name, _) { @has_tried(name) }
  claim if result and incident is :failed_to_examine(name, :stalled) { @suspects.has(name) }

  match incident {
    :failed_to_open(cause) => @opening.recall(cause)
    :failed_to_list(cause) => @listing.recall(cause)
    :failed_to_examine(name, _) if not @ledger.waiting.has(name) => return false
    :failed_to_examine(name, cause) => {
      @troubles.get_or_insert(name, EntryTrouble {}).tries.recall(cause)
      if cause is not :error(_) { @suspects.add(name) }
    }
    :failed_to_pass(cause) => @closing.recall(cause)
    :failed_to_finish(cause) => @closing.recall(cause, held_up_work: false)
    :opened => @opening.renew()
    :passed(has_recovered) => @closing.recall_success(has_recovered)
  }

  true
}

// Whether an entry that's waiting has been asked about, in any run.
pub fn Folder.has_tried(self, name: Text) -> Bool {
  // The claims about gaps rely on this.
  claim result == @troubles.has(name)

  @troubles.has(name)
}

// Whether the system answered with an error when this run asked about the entry.
pub spec fn Folder.gave_error(self, name: Text) -> Bool {
  @troubles.get(name) is some(trouble) and trouble.error is not none
}
