// The list of unsurveyed paths that --unsurveyed writes for a script to read.
import system
import ./findings { Gap }
import ./report

// The paths of the report's gaps, as their exact bytes and in the order of those.
pub fn paths_of(top: Str, gaps: [Gap]) -> List<List<u8>> {
  var paths = List<List<u8>>()
  for gap in gaps {
    match gap.missing {
      :entry => paths.push(entry_path(top, gap.path))
      :listing => paths.push(folder_path(top, gap.path))
      :untried(names) => for name in names { paths.push(entry_path(top, gap.path + [name])) }
    }
  }

  paths.sort()
  paths
}

fn entry_path(top: Str, path: [Text]) -> List<u8> { system.raw_name_bytes(report.spell(top, path)) }

fn folder_path(top: Str, path: [Text]) -> List<u8> {
  system.raw_name_bytes("{report.spell(top, path).trim_end_chars("/")}/")
}
