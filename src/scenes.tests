// What the tests share that run the real surveyor, and its real helpers, on a simulated machine.
import io
import sim
import system
import tasks
import server/scenarios { read_file_bytes, run_command }
import ./errand { Errand }
import ./main
import ./protocol { Message, Progress }
import ./totals { Facts }

// Each helper that the surveyor starts runs `helper`.
pub fn with_helpers(helper: concurrent fn() -> u8, files: [(Str, [u8])] = [], scene: fn()) {
  scenarios.run(main.main, autostart: false, files: files, other_programs: _ => helper(), scene)
}

pub fn real_helper() -> u8 { main.main() }

pub fn with_files(files: [(Str, [u8])], scene: fn()) { with_helpers(real_helper, files, scene) }

// Each size is a power of two, so a total says exactly which files were counted.
pub const usual_tree: List<(Str, [u8])> = [
  ("top/note", "1"),
  ("top/photos/a", "22"),
  ("top/photos/b", "4444"),
  ("top/photos/c", "88888888"),
  ("top/old/1999/tax", "sixteen bytes..."),
]

pub fn with_tree(ailments: [(Text, Ailment)] = [], scene: fn()) {
  disk = AgingDisk { ailments: Map.of_pairs(ailments) }
  with_helpers(() => with FileInfo = disk { real_helper() }, usual_tree, scene)
}

// What happens when a helper asks the system about an entry.
pub type Ailment = takes(Duration) | fails_with(system.FsError)

// The disk as the helpers see it. An entry whose name has no ailment is healthy.
type AgingDisk { ailments: Map<Text, Ailment> }

AgingDisk is FileInfo {
  forward stat_of, id_of, open_parent, read_folder, read_names, read_link_in, disk_space
  forward get_attribute, read_attributes, check_access, has_writer_in, real_path_of
  forward take_cause, forget_causes, are_new_files_private

  fn stat(self, at: system.At, follow: Bool) -> FileInfo.stat {
    if at is :below(_, name) and @ailments.get(name.utf8_lossy()) is some(ailment) {
      match ailment {
        :takes(time) => Sim.block_core(time.ms())
        :fails_with(reason) => return :failed(reason)
      }
    }

    FileInfo.stat(at, follow)
  }
}

pub fn hang() -> u8 {
  _ = tasks.sleep(forever)
  1
}

pub fn die() -> u8 {
  io.print_error("out of luck")
  1
}

pub fn is_looking_up() -> Bool { Errand.given() is some(:locate | :probe) }

// Lists two entries, answers for one, and then writes this line.
pub fn go_astray(line: Str) -> u8 {
  if is_looking_up() { return real_helper() }

  a_file = Progress.examined(:facts(Facts { kind: :file }))
  jobs: List<List<Progress>> = [[:opened, :found(["a", "b"]), :listed, :closed], [:opened, a_file]]
  io.write_stdout(Message.ready.line())
  for reports in jobs {
    _ = io.read_stdin_line(1000)
    for progress in reports { io.write_stdout(Message.progress(progress).line()) }
  }

  io.write_stdout(line)
  hang()
}

pub fn expect_refused(command: Str, file: Str, words: Str) {
  before = read_file_bytes(file)
  run = run_command(command)
  expect run.exit_code == 2 and run.stdout == "" and run.stderr.contains(words)
  expect read_file_bytes(file) == before
}

pub fn expect_list(file: Str, paths: [Text]) {
  expect read_file_bytes(file) == paths.flat_map(path => concat([path, [0]]))
}
