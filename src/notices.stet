// What the surveyor says on standard error. A task of its own prints it, so that a reader who has
// paused holds up nothing else.
import exec { Exec }
import io
import net { Net }
import printf
import tasks

// How long a reader may take no notice before the run goes on without them.
const patience = 2s

// How long they get for all the rest once a signal has come.
const patience_after_signal = 1s

// The lines that haven't been printed yet, oldest first.
pub type Backlog { lines: Deque<Text> = Deque() }

pub shared port Notices = Backlog { add, first, remove_first, size }

pub fn Backlog.new() -> Backlog { Backlog {} }

fn Backlog.add(edit self, take line: Text) { @lines.push_back(line) }
fn Backlog.first(self) -> Text? { @lines.first() }
fn Backlog.remove_first(edit self) { _ = @lines.pop_front() }
fn Backlog.size(self) -> Int { @lines.size }

const backlog_changed = tasks.Notify.new()

// This never waits.
pub fn say(message: Str) {
  for line in "survey: {message}".lines() { Notices.add(printf.replace_control_chars(line)) }
  backlog_changed.wake_all()
}

// Prints what's said, until the task is canceled.
pub fn print_all() {
  stream = Exec.standard_stream(:error)
  while backlog_changed.wait_for_item(() => Notices.first()) is :ok(line) {
    match stream {
      :ok(error) => _ = Net.write(error, "{line}\n")
      // With no descriptor to spare no helper will start, so there are no findings to hold up.
      :failed(_) => io.print_error(line)
    }

    Notices.remove_first()
    backlog_changed.wake_all()
  }
}

// Waits for what has been said to be printed, unless nobody is reading it.
pub fn flush() {
  while Notices.size() > 0 and not tasks.is_canceled() {
    left = Notices.size()
    is_being_read = backlog_changed.wait_until(patience, () => Notices.size() < left)

    // On one stream the report would have to wait too, and mustn't get mixed with the notices.
    if not (is_being_read or tasks.is_canceled() or is_standard_output_too()) { return }
  }

  _ = tasks.uncanceled(
    patience_after_signal,
    () => backlog_changed.wait_until(() => Notices.size() == 0),
  )
}

pub fn is_standard_output_too() -> Bool {
  io.is_same_file("/dev/stderr", "/dev/stdout") catch _ { false }
}
