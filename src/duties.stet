// The terms in which it's proved that a survey loses no work. None of this runs.
part of survey

// One thing that a survey may have to do in a folder.
pub data Duty { place: FolderId, chore: Chore }
pub type Chore = list | first_try(Text) | retry(Text)

spec fn Survey.owes(self, duty: Duty) -> Bool {
  if Int(duty.place) >= @nodes.size { return false }
  at = @nodes[duty.place].folder
  match duty.chore {
    :list => not at.ledger.is_fully_listed and at.listing.left(@policy.retries) > 0
    :first_try(name) => at.ledger.waiting.has(name) and not at.suspects.has(name)
    :retry(name) => at.ledger.waiting.has(name)
      and at.suspects.has(name)
      and at.tries_left_for(name, @policy.retries) > 0
  }
}

// Whether this work, less its first `done` names, has that chore. A retry has to come first, since
// that's what keeps it from being held back.
spec fn has_chore(work: Work, done: Size, chore: Chore) -> Bool {
  match (work, chore) {
    (:list, :list) => true
    (:examine(names), :first_try(name)) => any at in done..names.size { names[at] == name }
    (:examine(names), :retry(name)) => done < names.size and names[done] == name
    else => false
  }
}

spec fn Piece.covers(self, duty: Duty) -> Bool {
  @place == duty.place and has_chore(@work, 0, duty.chore)
}

spec fn are_covering(pieces: [Names], place: FolderId, duty: Duty) -> Bool {
  place == duty.place and any names in pieces { has_chore(:examine(names), 0, duty.chore) }
}

pub spec fn Assignment.covers(self, duty: Duty) -> Bool {
  @stage != :finishing
    and @route.last() == duty.place
    and has_chore(@job.work, @answered, duty.chore)
}

// Whether `gate` is this folder or one above it, and has had all its tries at opening, or is above
// it and has had all its tries at closing.
spec fn Survey.shuts_out(self, gate: FolderId, place: FolderId) -> Bool {
  Int(gate) < @nodes.size
    and Int(place) < @nodes.size
    and (gate == place or @nodes[place].ancestors.has(gate))
    and (@nodes[gate].folder.opening.left(@policy.retries) <= 0
      or (gate != place and @nodes[gate].folder.closing.left(@policy.retries) <= 0))
}

spec fn Survey.may_hold(self, gate: FolderId, duty: Duty) -> Bool {
  @shuts_out(gate, duty.place)
    or (gate == duty.place
      and Int(gate) < @nodes.size
      and duty.chore is :first_try(_)
      and @nodes[gate].folder.stall_run >= @policy.branch_after)
}

spec fn Survey.is_queued(self, duty: Duty) -> Bool {
  (any piece in @fresh { piece.covers(duty) }) or (any piece in @leftovers { piece.covers(duty) })
}

spec fn Survey.holds(self, gate: FolderId, duty: Duty) -> Bool {
  @held.get(gate) is some(pieces) and any piece in pieces { piece.covers(duty) }
}

spec fn Survey.is_held(self, duty: Duty) -> Bool {
  any gate: FolderId { @holds(gate, duty) and @may_hold(gate, duty) }
}

// A duty that's owed, and is neither queued nor rightly held, is lost unless a running job has it.
pub spec fn Survey.is_loose(self, duty: Duty) -> Bool {
  @owes(duty) and not @is_queued(duty) and not @is_held(duty)
}

spec fn Survey.is_fully_listed(self, at: Size) -> Bool {
  at < @nodes.size and @nodes[at].folder.ledger.is_fully_listed
}

pub spec fn Survey.has_nothing_queued(self) -> Bool { @fresh.is_empty() and @leftovers.is_empty() }

// Whether every folder has either had all the tries that it's owed, or is shut out.
pub spec fn Survey.is_exhausted(self) -> Bool {
  every place: FolderId {
    Int(place) >= @nodes.size
      or @nodes[place].folder.is_exhausted(@policy)
      or any gate: FolderId { @shuts_out(gate, place) }
  }
}

pub spec fn Survey.has_all_its_tries(self) -> Bool {
  every node in @nodes { node.folder.has_all_its_tries() }
}

spec fn Survey.are_waiting(self, place: FolderId, pieces: [Names]) -> Bool {
  Int(place) < @nodes.size and every names in pieces {
    every name in names { @nodes[place].folder.ledger.waiting.has(name) }
  }
}

spec fn Piece.repeats_nothing(self, nodes: [Node]) -> Bool {
  Int(@place) < nodes.size and match @work {
    :list => not nodes[Int(@place)].folder.ledger.is_fully_listed
    :examine(names) => every name in names {
      not nodes[Int(@place)].folder.ledger.has_counted(name)
    }
  }
}

// No queued work is a finished listing, or has an entry that was counted.
pub spec fn Survey.queues_nothing_counted(self) -> Bool {
  (every piece in @fresh { piece.repeats_nothing(@nodes) })
    and (every piece in @leftovers { piece.repeats_nothing(@nodes) })
}

pub proof fn nothing_left_is_exhausted(survey: Survey) {
  require survey.has_nothing_queued()
  require every duty: Duty { not survey.is_loose(duty) }
  claim survey.is_exhausted()

  prove every place: FolderId {
    if Int(place) < survey.nodes.size and not any gate: FolderId { survey.shuts_out(gate, place) } {
      survey.nodes[place].folder.is_exhausted(survey.policy)
    }
  } by {
    spec here = survey.nodes[place].folder
    prove not survey.is_loose(Duty { place, chore: :list })
    prove every name in here.ledger.waiting {
      if here.suspects.has(name) { here.tries_left_for(name, survey.policy.retries) <= 0 }
    } by {
      prove not survey.is_loose(Duty { place, chore: :retry(name) })
    }

    prove every name in here.ledger.waiting {
      if not here.suspects.has(name) { here.stall_run >= survey.policy.branch_after }
    } by {
      prove not survey.is_loose(Duty { place, chore: :first_try(name) })
    }
  }
}
