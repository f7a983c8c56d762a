// Keeping a survey as notes, and taking it up again from those of earlier runs.
part of survey

fn Survey.note(edit self, place: FolderId, take news: News) {
  if @is_kept { @notes.push(Note { place: Int(place), news }) }
}

pub fn Survey.take_notes(edit self) -> List<Note> { replace(edit @notes, []) }

// Takes in a note from an earlier run, or returns false if no run could have made it. Names and
// answers go through the ledger as a helper's do, so no notes can make anything count twice.
pub fn Survey.recall(edit self, note: Note) -> Bool {
  claim if (old self).has_all_its_tries() { @has_all_its_tries() }
  claim if result and note.news is :listed { @is_fully_listed(note.place) }
  claim if result and note.news is :counted(name, _) {
    @nodes[note.place].folder.ledger.has_counted(name)
  }

  if note.place >= @nodes.size { return false }
  place = FolderId.at(@nodes, note.place)
  match note.news {
    :found(names) => _ = @nodes[place].folder.found(names)
    :listed => @nodes[place].folder.listed()
    :counted(name, facts) => {
      if not @nodes[place].folder.ledger.waiting.has(name) { return false }
      @take_answer(place, name, :facts(facts))
    }
    :trouble(incident) => return @nodes[place].folder.recall(incident)
  }

  true
}

// Queues just what the recalled notes leave unsurveyed, and makes notes from now on.
pub fn Survey.resume(edit self, has_earlier_runs: Bool) {
  claim every duty: Duty { not @is_loose(duty) }
  claim @queues_nothing_counted()

  @is_kept = true
  @has_earlier_runs = has_earlier_runs
  @fresh = []
  @leftovers = Deque()
  for at in 0..@nodes.size {
    invariant every duty: Duty {
      if @owes(duty) and Int(duty.place) < at { @is_queued(duty) }
    }

    @queue_unsurveyed(FolderId.at(@nodes, at))
  }
}

fn Survey.queue_unsurveyed(edit self, place: FolderId) {
  claim if (old self).queues_nothing_counted() { @queues_nothing_counted() }
  claim every duty: Duty {
    if (old self).is_queued(duty) or (duty.place == place and @owes(duty)) { @is_queued(duty) }
  }

  if not @nodes[place].folder.ledger.is_fully_listed {
    listing = Piece { place, work: :list }
    is_retry =
      @nodes[place].folder.opening.is_failing() or @nodes[place].folder.listing.has_ever_failed()
    if is_retry { @leftovers.push_back(listing) } else { @fresh.push(listing) }
  }

  @queue_fresh(place, @nodes[place].folder.unsuspected())
  @queue_leftovers(place, @nodes[place].folder.waiting_suspects())
}
