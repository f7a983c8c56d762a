// What a helper process does with its jobs. They touch the tree, so any call here may hang.
import file_details
import io
import system
import tasks
import unix
import ./protocol { Answer, Job, Message, Progress, StallPoint }
import ./totals { ByteCount, Facts, Kind }

// Why a step failed, which is usually the system's reason for failing a call.
type StepFailed { reason: Text }

// Does each job that arrives on standard input, until that ends.
pub fn serve(top: Path) {
  send(:ready)
  io.each_stdin_line(line => perform(top, Job.parse(line), progress => send(:progress(progress))))
}

// Nothing is buffered, or a stall would be blamed on an earlier step.
fn send(message: Message) { io.write_stdout(message.line()) }

fn perform(top: Path, job: Job, report: fn(Progress) fails io.Error) {
  rehearse(job, :opening(0))
  var route = Set<Identity>()
  var folder = enter(edit route, () => io.Folder.open_to_read(top)) catch failure {
    report(:failed(failure.reason))
    return
  }

  report(:opened)
  last = work(edit folder, edit route, job, report) catch StepFailed(failure) {
    :failed(failure.reason)
  }

  report(last)
  close(folder, report)
}

// The folders that a job has opened on its way down.
type Route = Set<Identity>
data Identity { device: Int, inode: Int }

// Opens the next folder, unless it's one from higher up, as it may be on damaged storage.
fn enter(edit route: Route, open: fn() -> io.Folder fails io.Error) -> io.Folder {
  folder = ask(open)
  metadata = ask(() => file_details.metadata_of(folder))
  is_new = route.add(Identity { device: metadata.device, inode: metadata.inode })
  if not is_new { fail StepFailed { reason: "it contains itself" } }
  folder
}

// Closing can hang too, so it's a step like any other. A folder that was just left to be dropped
// would have its stall blamed on the next step.
fn close(take folder: io.Folder, report: fn(Progress) fails io.Error) {
  drop(folder)
  report(:closed)
}

// Starts from the top folder, and makes all of the work's reports but the last, which it returns.
fn work(
  edit folder: io.Folder,
  edit route: Route,
  job: Job,
  report: fn(Progress) fails io.Error,
) -> Progress {
  // A listing is only called over once the system has said that there are no more names.
  claim if succeeds and result is :listed {
    last FileInfo.read_names returned :ok(entries) and entries.is_empty()
  }

  descend(edit folder, edit route, job, report)
  match job.work {
    :list => {
      list(folder, job, report)
      :listed
    }
    :examine(names) => {
      for name in names[..names.size - 1] { report(:examined(examine(folder, job, name))) }
      :examined(examine(folder, job, names[names.size - 1]))
    }
  }
}

// Opens one name at a time, which follows no link, works at any depth and shows which folder hangs.
fn descend(
  edit folder: io.Folder,
  edit route: Route,
  job: Job,
  report: fn(Progress) fails io.Error,
) {
  for index, name in job.folder {
    rehearse(job, :opening(index + 1))
    below = enter(edit route, () => folder.subfolder(name))
    report(:opened)
    close(replace(edit folder, below), report)
  }
}

// Reads only names, a batch at a time, so those that come before a bad block aren't lost.
fn list(folder: io.Folder, job: Job, report: fn(Progress) fails io.Error) {
  var names = next_names(folder, from_start: true)
  is_empty = names.is_empty()
  while not names.is_empty() {
    report(:found(names))
    rehearse(job, :listing)
    names = next_names(folder, from_start: false)
  }

  rehearse(job, :listing)  // An empty folder has no first batch.
  if is_empty and not job.may_be_empty { fail StepFailed { reason: "it's empty" } }
}

fn next_names(folder: io.Folder, from_start: Bool) -> List<Text> {
  ask(() => match FileInfo.read_names(folder.handle, from_start) {
    :ok(entries) => entries.map(entry => entry.text())
    :failed(reason) => fail folder.error("", reason)
  })
}

fn examine(folder: io.Folder, job: Job, name: Str) -> Answer {
  // Facts are only ever what the system said, so no error can be counted as an entry.
  claim if succeeds and result is :facts(facts) {
    last file_details.metadata_in(_, asked) returned some(said)
      and asked == name
      and facts.kind == kind_of(said.kind)
      and facts.bytes == said.size
  }

  rehearse(job, :entry(name))
  metadata = ask(
    () => file_details.metadata_in(folder, name) else fail folder.error(name, :missing)
  ) catch failure {
    return :error(failure.reason)
  }

  bytes = ByteCount.of(metadata.size) else return :error("its size is negative")
  :facts(Facts { kind: kind_of(metadata.kind), bytes })
}

// Falls silent if this is where the job says to. The surveyor has to notice that for itself.
fn rehearse(job: Job, point: StallPoint) {
  if job.stall_at == point { _ = tasks.sleep(forever) }
}

table kind_of(kind: system.FileKind) -> Kind {
  :file   => :file
  :folder => :folder
  :link   => :link
  :pipe or :socket or :char_device or :block_device or :unknown => :other
}

// Makes a call to the system. It fails with the exact cause if there is one, since an io.Error
// doesn't tell a failing disk from a stale mount.
fn ask<T: Owned>(call: fn() -> T fails io.Error) -> T {
  FileInfo.forget_causes()
  call() catch e {
    cause = FileInfo.take_cause(e.reason)
    fail StepFailed { reason: if cause is some(exact) { "{exact}" } else { "{e.reason}" } }
  }
}
