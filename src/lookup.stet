// Finds out where a path leads. Any path may lead into the tree, and the working folder may be
// there, so the surveyor starts a helper for each one. The surveyor's side comes first here.
import exec
import file_details
import io
import system
import tasks
import ./errand { Errand, disposal, helper_command }
import ./spelling

const time_to_look_up = 10s

// A survey that's told to stop has ten seconds in all.
const time_to_look_up_after_signal = 2s

// Linux follows no more than this in one path.
const most_links = 40

// Where a path leads, once its links have been followed.
pub type Lookup = found(Text) | hangs | unknown

pub fn Lookup.path(self) -> Text? {
  if self is :found(path) { path } else { none }
}

pub fn locate(path: system.Setting) -> Lookup { look_up(:locate, path) }

// Like `locate`, but it also hangs if the file itself does.
pub fn probe(path: system.Setting) -> Lookup { look_up(:probe, path) }

fn look_up(errand: Errand, path: system.Setting) -> Lookup {
  // The surveyor doesn't look for itself. Starting a helper uses just this program's own file.
  claim never uses files except [exec.run]

  lookup = ask_helper(errand, path, time_to_look_up)
  if not tasks.is_canceled() { return lookup }

  // The record and the list are still written after a signal, so the answer is still needed.
  tasks.uncanceled(forever, () => ask_helper(errand, path, time_to_look_up_after_signal))
}

fn ask_helper(errand: Errand, path: system.Setting, timeout: Duration) -> Lookup {
  options = exec.Start { error: :discard, argv0: "survey", settings: errand.variables(path) }
  run = exec.run(helper_command(path), options, timeout, stop: disposal) catch e {
    return if e.reason == :timed_out { :hangs } else { :unknown }
  }

  if run.output_if_ok()?.utf8() is some(found) { :found(found) } else { :unknown }
}

// The helper's side of `locate`, which prints the absolute path that this one leads to.
pub fn answer_locate(path: Str) {
  var links_left = most_links
  io.write_stdout(destination(path, edit links_left))
}

// The helper's side of `probe`.
pub fn answer_probe(path: Str) {
  // The way to a file may be cached even if the file hangs. Only the time that this takes matters.
  _ = io.stat(system.any_path(path)) catch _ { none }
  answer_locate(path)
}

// Follows links as the system would to make a file there, even those that lead to nothing yet. A
// name that can't be looked up is taken as it's spelled.
fn destination(path: Str, edit links_left: Int) -> Text {
  io.real_path(system.any_path(path)) catch e {
    if path == "." or path.trim_end_chars("/").is_empty() { fail e }
    (folder, name) = split_last(path)
    target = (if links_left > 0 { link_target("{folder}/{name}") } else { none })
      else return spelling.joined(destination(folder, edit links_left), name)
    links_left -= 1
    destination(if target.starts_with("/") { target } else { "{folder}/{target}" }, edit links_left)
  }
}

fn split_last(path: Str) -> (Text, Text) {
  match path.trim_end_chars("/").cut_last('/') {
    ("", some(name)) => ("/", name)
    (folder, some(name)) => (folder, name)
    (name, none) => (".", name)
  }
}

fn link_target(path: Str) -> Text? {
  system.decode_file_name(file_details.link_target(system.any_path(path))) catch _ { none }
}
