// A made-up tree with made-up faults, which says what a helper would do with each job. It shares no
// logic with the surveyor.
import sim
import ./protocol { Answer, Job, Progress }
import ./survey { Action, Step }
import ./totals { Facts, Totals }
import ./tries { Cause }

pub type Few = Size where it <= 3

pub table Mishap | cause: Cause {
  stall          | :stalled
  death          | :helper_died
  error          | :error("bad block")
}

// A step that goes wrong the first `times` times that it's tried.
pub data Fault { action: Action, times: Few, mishap: Mishap = :stall }

// What an entry is, if it isn't a folder. Asking about an unreadable one gives an error.
pub type Leaf = file | link | other | unreadable

pub data Seed { parent: u8, is_folder: Bool, leaf: Leaf = :file, bytes: u8, fault: Fault? }
pub data Entry { path: List<Text>, answer: Answer, fault: Fault? = none }

// What comes of a step: the helper makes a report, or is lost without one.
pub data Move { step: Step, outcome: Outcome, is_after_work: Bool = false }
pub type Outcome = report(Progress) | lost(Cause)

pub data Tree {
  entries: List<Entry>,
  failures: List<Step> = [],
  // Besides its fault, any step goes wrong at random this many times in eight.
  flakiness: Few = 0,
  shuffles_listings: Bool = false,
}

pub fn Tree.grow(seeds: [Seed]) -> Tree {
  var entries: List<Entry> = [Entry { path: [], answer: :facts(Facts { kind: :folder }) }]
  for number, seed in seeds {
    folders = entries.filter(entry => entry.is_folder())
    var path = copy folders[Int(seed.parent) % folders.size].path
    path.push("{number}")
    entries.push(Entry { path, answer: seed.answer(), fault: seed.fault.map(f => seed.fit(f)) })
  }

  Tree { entries }
}

fn Seed.answer(self) -> Answer {
  if @is_folder { return :facts(Facts { kind: :folder, bytes: @bytes }) }
  match @leaf {
    :file => :facts(Facts { kind: :file, bytes: @bytes })
    :link => :facts(Facts { kind: :link, bytes: @bytes })
    :other => :facts(Facts { kind: :other, bytes: @bytes })
    :unreadable => :error("bad inode")
  }
}

// An error about an entry is its answer, and one in closing isn't reported, so neither is a fault.
fn Mishap.can_befall(self, action: Action) -> Bool { self != :error or action is :open | :list }

// Only a folder is opened, listed or closed.
fn Seed.fit(self, fault: Fault) -> Fault {
  action: Action = if @is_folder { fault.action } else { :examine }
  Fault {
    ..fault,
    action,
    mishap: if fault.mishap.can_befall(action) { fault.mishap } else { :stall },
  }
}

pub fn Entry.is_folder(self) -> Bool { @answer is :facts(Facts { kind: :folder, .. }) }

pub fn Entry.failures(self, action: Action) -> Int {
  if @fault is some(fault) and fault.action == action { fault.times } else { 0 }
}

pub fn totals_of(entries: [Entry]) -> Totals {
  all: List<Facts> =
    entries.filter_map(entry => if entry.answer is :facts(facts) { some(facts) } else { none })
  Totals {
    files: all.count(facts => facts.kind == :file),
    folders: all.count(facts => facts.kind == :folder),
    links: all.count(facts => facts.kind == :link),
    others: all.count(facts => facts.kind == :other),
    file_bytes: all.filter(facts => facts.kind == :file).sum(facts => Int(facts.bytes)),
  }
}

pub fn Tree.at(self, path: [Text]) -> Entry {
  @entries.first_where(entry => entry.path == path) else panic("there's no such entry")
}

pub fn Tree.names_in(self, folder: [Text]) -> List<Text> {
  @entries
    .filter(entry => entry.path.size == folder.size + 1 and entry.path[..folder.size] == folder)
    .map(entry => copy entry.path[folder.size])
}

// A listing that goes wrong gives this many names first.
pub const first_batch_size = 2

fn Tree.next_mishap(self, step: Step) -> Mishap? {
  entry = @at(step.path)
  if entry.fault is some(fault)
      and @failures.count(earlier => earlier == step) < entry.failures(step.action) {
    return fault.mishap
  }

  if @flakiness == 0 or Sim.below(8) < 8 - @flakiness { return none }
  sim.one_of(Mishap.all.filter(mishap => mishap.can_befall(step.action)))
}

// Tries a step, and returns whether it went wrong, which is then the last of the moves.
fn Tree.goes_wrong(edit self, step: Step, edit moves: List<Move>) -> Bool {
  mishap = @next_mishap(step) else return false
  @failures.push(step)
  cause = mishap.cause
  moves.push(Move {
    step,
    outcome: if cause is :error(reason) { :report(:failed(reason)) } else { :lost(cause) },
  })

  true
}

pub fn Tree.perform(edit self, job: Job) -> List<Move> {
  var moves = @work(job)
  opened = moves.count(move => move.outcome == :report(:opened))
  if opened == 0 or moves[moves.size - 1].outcome is :lost(_) { return moves }
  _ = @close(job.folder[..opened - 1], edit moves)
  moves[moves.size - 1].is_after_work = true
  moves
}

// What a helper says about this job, until it's over or the helper is lost.
pub fn Tree.reports_of(edit self, job: Job) -> List<Progress> {
  @perform(job).filter_map(move => {
    if move.outcome is :report(progress) { some(progress) } else { none }
  })
}

// Returns whether the folder closed.
fn Tree.close(edit self, path: [Text], edit moves: List<Move>) -> Bool {
  step = Step { action: :close, path }
  if @goes_wrong(step, edit moves) { return false }
  moves.push(Move { step, outcome: :report(:closed) })
  true
}

fn Tree.work(edit self, job: Job) -> List<Move> {
  var moves = List<Move>()
  for depth in 0..=job.folder.size {
    step = Step { action: :open, path: job.folder[..depth] }
    if @goes_wrong(step, edit moves) { return moves }
    moves.push(Move { step, outcome: :report(:opened) })
    if depth > 0 and not @close(job.folder[..depth - 1], edit moves) { return moves }
  }

  match job.work {
    :list => {
      step = Step { action: :list, path: job.folder }
      var names = @names_in(job.folder)
      if @shuffles_listings {
        for at in 1..names.size { names.swap(at, at - Sim.below(at + 1)) }
      }

      first = names.first_items(first_batch_size)
      moves.push(Move { step, outcome: :report(:found(first)) })
      if @goes_wrong(step, edit moves) { return moves }
      if names.is_empty() and not job.may_be_empty {
        moves.push(Move { step, outcome: :report(:failed("it's empty")) })
        return moves
      }

      moves.push(Move { step, outcome: :report(:found(names[first.size..])) })
      moves.push(Move { step, outcome: :report(:listed) })
    }
    :examine(names) => for name in names {
      step = Step { action: :examine, path: job.folder + [name] }
      if @goes_wrong(step, edit moves) { return moves }
      moves.push(Move { step, outcome: :report(:examined(@at(step.path).answer)) })
    }
  }

  moves
}
