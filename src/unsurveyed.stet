// The list of unsurveyed paths that --unsurveyed writes for a script to read.
import io
import system
import tasks
import ./findings { Gap }
import ./placement { Outside }
import ./spelling { spell }

// Why the list isn't written.
pub type Unwritten { pub readonly reason: Text }

pub type ListFile {
  pub readonly name: Text,  // as the operator wrote it
  path: Path,
  top: Text,
  record: Path?,
}

pub fn ListFile.new(outside: Outside, record: Path?) -> ListFile {
  ListFile { name: outside.output.file.text(), path: outside.output.path, top: outside.top, record }
}

// Replaces the file with the whole list, or not at all. It works after a signal too.
pub fn ListFile.save(self, gaps: [Gap]) {
  claim never uses files except [io.is_same_file, io.save_with]
  claim if succeeds { io.save_with returned _ }

  // The record isn't written over.
  claim before io.save_with { @record is none or io.is_same_file returned false }

  tasks.uncanceled(forever, () => {
    if @record is some(record) and io.is_same_file(@path, record) {
      fail Unwritten { reason: "it's the survey's record" }
    }

    io.save_with(@path, add => {
      for path in paths_of(@top, gaps) {
        add(path)
        add([0])
      }
    })
  }) catch io.Error(e) {
    fail Unwritten { reason: "{e.reason}" }
  }
}

// The paths of the report's gaps, as their exact bytes and in the order of those.
pub fn paths_of(top: Str, gaps: [Gap]) -> List<List<u8>> {
  claim every gap in gaps {
    match gap.missing {
      :entry => result.has(entry_path(top, gap.path))
      :listing => result.has(folder_path(top, gap.path))
      :untried(names) => every name in names { result.has(path_in(top, gap.path, name)) }
    }
  }

  claim every path in result {
    any gap in gaps {
      match gap.missing {
        :entry => path == entry_path(top, gap.path)
        :listing => path == folder_path(top, gap.path)
        :untried(names) => any name in names { path == path_in(top, gap.path, name) }
      }
    }
  }

  claim result.size == gaps.sum(gap => if gap.missing is :untried(names) { names.size } else { 1 })
  claim result.is_sorted()

  var paths = List<List<u8>>()
  for at, gap in gaps {
    invariant every done in gaps[..at] {
      match done.missing {
        :entry => paths.has(entry_path(top, done.path))
        :listing => paths.has(folder_path(top, done.path))
        :untried(names) => every name in names { paths.has(path_in(top, done.path, name)) }
      }
    }

    match gap.missing {
      :entry => paths.push(entry_path(top, gap.path))
      :listing => paths.push(folder_path(top, gap.path))
      :untried(names) => paths.append(names.map(name => path_in(top, gap.path, name)))
    }
  }

  paths.sort()
  paths
}

fn entry_path(top: Str, path: [Text]) -> List<u8> { system.raw_name_bytes(spell(top, path)) }

fn path_in(top: Str, folder: [Text], name: Text) -> List<u8> {
  entry_path(top, copy folder + [name])
}

fn folder_path(top: Str, path: [Text]) -> List<u8> {
  system.raw_name_bytes("{spell(top, path).trim_end_chars("/")}/")
}
