// The state of a whole survey: it hands out jobs, takes in their progress, and works out which step
// is to blame when one is abandoned. It knows nothing of processes or of time.
part duties, resuming

import ./folder { Folder, Policy }
import ./journal { Incident, News, Note }
import ./protocol { Answer, Job, Names, Progress, Work }
import ./tries { Cause, Setback }

pub type FolderId = index of Survey.nodes

// The top of the tree has no parent, and an empty name.
pub data Node {
  parent: FolderId?,
  name: Text,
  folder: Folder = Folder.new(),
  ancestors: ProofOnly<List<FolderId>> = proof_only([]),  // from the top down
}

data Piece { place: FolderId, work: Work }

pub type Survey {
  pub readonly policy: Policy,
  pub readonly nodes: List<Node>,
  // A stack, so that the survey goes depth first and few names are waiting at once.
  fresh: List<Piece> = [],
  // What abandoned jobs left. It comes after the fresh work, which gives the disk time to recover.
  leftovers: Deque<Piece> = Deque(),
  // The work that a given-up folder stands in the way of. It's kept, since a helper that's still
  // running may yet get an answer from that folder.
  held: Map<FolderId, List<Piece>> = Map(),
  next_job: Int = 0,
  // The notes that haven't been taken yet. A survey that isn't kept makes none.
  notes: List<Note> = [],
  is_kept: Bool = false,
  has_earlier_runs: Bool = false,
}
  // There's one node for the top, one for each folder that was counted, and no other.
  claim @nodes.size > 0 and @nodes[0].parent is none
  claim every at in 1..@nodes.size {
    @nodes[at].parent is some(parent)
      and Int(parent) < at
      and @nodes[parent].folder.ledger.has_subfolder(@nodes[at].name)
  }

  claim every i in 0..@nodes.size {
    every j in 0..i {
      @nodes[i].parent != @nodes[j].parent or @nodes[i].name != @nodes[j].name
    }
  }

  claim every at in 0..@nodes.size {
    every name: Text {
      if @nodes[at].folder.ledger.has_subfolder(name) {
        any node in @nodes {
          node.parent is some(parent) and Int(parent) == at and node.name == name
        }
      }
    }
  }

  claim every node in @nodes {
    if node.parent is some(parent) {
      Int(parent) < @nodes.size and node.ancestors == @nodes[parent].ancestors + [parent]
    } else {
      node.ancestors.is_empty()
    }
  }

// A job that has been handed out, and how far it has got.
pub type Assignment {
  pub readonly job: Job,
  number: Int,
  route: List<FolderId>,  // from the top down to the job's folder
  opened: Size = 0,
  answered: Size = 0,
  stage: Stage = :working,
}
  claim @route.size > 0 and (@answered == 0 or (@opened >= @route.size and @stage != :passing))

type Stage =
  | working
  | passing    // The helper is closing the folder above the one that it has just opened.
  | finishing  // The work has ended, and the helper is closing the last folder that it opened.

pub type Action = open | list | examine | close

// One thing that a helper asks of the system. `path` leads down from the top.
pub data Step { action: Action, path: List<Text> }

// A helper reported something that isn't the next step of its job.
pub data OutOfTurn {}

pub fn Survey.new(policy: Policy) -> Survey {
  claim every duty: Duty { not result.is_loose(duty) }
  claim result.has_all_its_tries()

  var survey = Survey { policy, nodes: [Node { parent: none, name: "" }] }
  survey.fresh.push(Piece { place: FolderId.at(survey.nodes, 0), work: :list })
  survey
}

fn Survey.route_to(self, place: FolderId) -> List<FolderId> {
  require Int(place) < @nodes.size
  claim result == @nodes[place].ancestors + [place]

  var route: List<FolderId> = [place], at = place
  while @nodes[at].parent is some(parent) {
    invariant @nodes[at].ancestors + route.reversed() == @nodes[place].ancestors + [place]

    route.push(parent)
    at = parent
  }

  route.reversed()
}

pub fn Survey.path_of(self, place: FolderId) -> List<Text> {
  @route_to(place)[1..].map(id => copy @nodes[id].name)
}

// Returns none if there's nothing to hand out. The survey is over once no job is running either.
pub fn Survey.assign(edit self) -> Assignment? {
  claim every duty: Duty {
    if @is_loose(duty) {
      (old self).is_loose(duty) or (result is some(job) and job.covers(duty))
    }
  }

  claim if result is none { @has_nothing_queued() }

  while (@fresh.pop() else @leftovers.pop_front()) is some(piece) {
    invariant every duty: Duty {
      if @is_loose(duty) { (old self).is_loose(duty) }
    }

    route = @route_to(piece.place)
    if @obstacle(piece, route) is some(given_up) {
      @held.get_or_insert(given_up, []).push(piece)
      continue
    }

    // An empty top may be the bare mount point of a disk that has dropped off since the last run.
    may_be_empty = not (@has_earlier_runs and Int(piece.place) == 0)
    job = Job { folder: @path_of(piece.place), work: piece.work, may_be_empty }
    @next_job += 1
    return Assignment { job, number: @next_job - 1, route }
  }

  none
}

// The folder that keeps this piece from being handed out: its own, if that seems dead, or one on
// the way that won't open or close. A suspect is always alone in its piece, so the first name
// speaks for all.
fn Survey.obstacle(self, piece: Piece, route: [FolderId]) -> FolderId? {
  claim if result is some(gate)
      and Int(piece.place) < @nodes.size
      and route == @nodes[piece.place].ancestors + [piece.place] {
    every duty: Duty {
      if piece.covers(duty) and @owes(duty) { @may_hold(gate, duty) }
    }
  }

  if piece.work is :examine(names)
      and @nodes[piece.place].folder.holds_back(names[0], @policy.branch_after) {
    return piece.place
  }

  route.first_where(id => {
    @nodes[id].folder.opening.are_used_up(@policy.retries)
      or (id != piece.place and @nodes[id].folder.closing.are_used_up(@policy.retries))
  })
}

fn Survey.release_held(edit self, place: FolderId) {
  claim every duty: Duty {
    if (old self).is_queued(duty) or (old self).holds(place, duty) { @is_queued(duty) }
  }

  claim every gate: FolderId { gate == place or @held.get(gate) == (old @held).get(gate) }

  pieces = @held.swap_remove(place) else return
  spec released = pieces
  for at, piece in take pieces {
    invariant every duty: Duty {
      if (old self).is_queued(duty) or any i in 0..at { released[i].covers(duty) } {
        @is_queued(duty)
      }
    }

    @leftovers.push_back(piece)
  }
}

fn Survey.queue_fresh(edit self, place: FolderId, take pieces: List<Names>) {
  claim if (old self).queues_nothing_counted() and @are_waiting(place, old pieces) {
    @queues_nothing_counted()
  }

  claim every duty: Duty {
    if (old self).is_queued(duty) or are_covering(old pieces, place, duty) { @is_queued(duty) }
  }

  for piece in take pieces { @fresh.push(Piece { place, work: :examine(piece) }) }
}

fn Survey.queue_leftovers(edit self, place: FolderId, pieces: [Names]) {
  claim if (old self).queues_nothing_counted() and @are_waiting(place, pieces) {
    @queues_nothing_counted()
  }

  claim every duty: Duty {
    if (old self).is_queued(duty) or are_covering(pieces, place, duty) { @is_queued(duty) }
  }

  for piece in pieces { @leftovers.push_back(Piece { place, work: :examine(piece) }) }
}

// Takes in one report, and says whether that was the job's last.
pub fn Survey.take_report(edit self, edit assignment: Assignment, progress: Progress) -> Bool {
  claim if succeeds {
    every duty: Duty {
      if @is_loose(duty) {
        (not result and assignment.covers(duty))
          or ((old self).is_loose(duty) and not (old assignment).covers(duty))
      }
    }
  }

  // Every name that a helper lists is taken in.
  claim if succeeds and progress is :found(names) {
    every name in names {
      @nodes[assignment.destination()].folder.ledger.has_seen(name)
    }
  }

  // A listing counts as finished only once its helper has said so.
  claim every at in 0..@nodes.size {
    if @is_fully_listed(at) and not (old self).is_fully_listed(at) {
      progress is :listed and at == Int(assignment.destination())
    }
  }

  place = assignment.place()
  match (assignment.action(), progress) {
    (_, :failed(reason)) => {
      _ = @abandon(assignment, :error(reason))
      assignment.stage = :finishing
      if assignment.opened == 0 { return true }
    }
    (:open, :opened) => {
      if @nodes[place].folder.opening.has_ever_failed() { @note(place, :trouble(:opened)) }
      @nodes[place].folder.opened()
      @release_held(place)
      if assignment.opened > 0 { assignment.stage = :passing }
      assignment.opened += 1
    }
    (:close, :closed) => {
      if assignment.stage == :finishing { return true }
      @nodes[place].folder.passed()
      has_recovered = @nodes[place].folder.closing.has_recovered_from_earlier_run()
      if @nodes[place].folder.closing.has_ever_failed() {
        @note(place, :trouble(:passed(has_recovered)))
      }

      @release_held(place)
      assignment.stage = :working
    }
    (:list, :found(names)) => {
      pieces = @nodes[place].folder.found(names)
      if not pieces.is_empty() { @note(place, :found(names)) }
      @queue_fresh(place, pieces)
    }
    (:list, :listed) => {
      @nodes[place].folder.listed()
      @note(place, :listed)
      assignment.stage = :finishing
    }
    (:examine, :examined(answer)) => {
      name = assignment.unanswered()[0]
      @take_answer(place, name, answer)
      @note(place, match answer {
        :facts(facts) => :counted(name, facts)
        :error(reason) => :trouble(:failed_to_examine(name, :error(reason)))
      })

      assignment.answered += 1
      if assignment.unanswered().is_empty() { assignment.stage = :finishing }
    }
    else => fail OutOfTurn {}
  }

  false
}

fn Survey.take_answer(edit self, place: FolderId, name: Text, answer: Answer) {
  claim not @nodes[place].folder.ledger.waiting.has(name)
  claim every at: Size { @is_fully_listed(at) == (old self).is_fully_listed(at) }
  claim every duty: Duty {
    if @is_loose(duty) { (old self).is_loose(duty) }
  }

  is_first = @nodes[place].folder.examined(name, answer, @next_job)
  if is_first and answer is :facts(facts) and facts.kind == :folder {
    @nodes.push(Node {
      parent: place,
      name,
      ancestors: proof_only(@nodes[place].ancestors + [place]),
    })

    @fresh.push(Piece { place: FolderId.at(@nodes, @nodes.size - 1), work: :list })
  }

  @release_held(place)
}

// Ends a job that won't finish, and queues what it left. Returns the step that's to blame, which is
// the only one that loses a retry.
pub fn Survey.abandon(edit self, assignment: Assignment, cause: Cause) -> Step {
  claim every duty: Duty {
    if @is_loose(duty) { (old self).is_loose(duty) and not assignment.covers(duty) }
  }

  claim every at: Size { @is_fully_listed(at) == (old self).is_fully_listed(at) }

  setback = Setback { cause, job: assignment.number, next_job: @next_job }
  place = assignment.place()
  var path = @path_of(place)
  @note(place, :trouble(assignment.failure(cause)))
  edit at_fault = @nodes[place].folder
  match assignment.action() {
    :open => {
      at_fault.failed_to_open(setback)
      @leftovers.push_back(assignment.piece())
    }
    :list => if at_fault.failed_to_list(setback, @policy.retries) {
      @leftovers.push_back(Piece { place, work: :list })
    }
    :examine => {
      names = assignment.unanswered()
      pieces = at_fault.failed_to_examine(names[0], names[1..], setback, @policy.retries)
      @queue_leftovers(place, pieces)
      path.push(names[0])
    }
    :close if assignment.stage == :finishing => at_fault.failed_to_finish(cause)
    :close => {
      at_fault.failed_to_pass(setback)
      @leftovers.push_back(assignment.piece())
    }
  }

  Step { action: assignment.action(), path }
}

// What the helper is doing now.
fn Assignment.action(self) -> Action {
  if @stage != :working { return :close }
  if @opened < @route.size { :open } else if @job.work is :list { :list } else { :examine }
}

// The folder that the helper is opening, working in or closing.
fn Assignment.place(self) -> FolderId {
  match @stage {
    :working => if @opened < @route.size { @route[@opened] } else { @destination() }
    :passing => @route[@opened - 2]
    :finishing => @route[@opened - 1]
  }
}

fn Assignment.failure(self, cause: Cause) -> Incident {
  match @action() {
    :open => :failed_to_open(cause)
    :list => :failed_to_list(cause)
    :examine => :failed_to_examine(@unanswered()[0], cause)
    :close => if @stage == :finishing { :failed_to_finish(cause) } else { :failed_to_pass(cause) }
  }
}

fn Assignment.piece(self) -> Piece { Piece { place: @destination(), work: @job.work } }

fn Assignment.destination(self) -> FolderId { @route[@route.size - 1] }

fn Assignment.unanswered(self) -> [Text] {
  match @job.work {
    :list => []
    :examine(names) => names[@answered..]
  }
}
