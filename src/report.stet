// Writes a survey's findings for the operator.
import printf
import system
import unicode
import ./findings { Fate, Findings, Gap, Missing, Spot, Trouble }
import ./spelling { spell }
import ./survey { Action }
import ./totals { Totals }
import ./tries { Cause }

// `top` is the surveyed folder, as the operator named it. The totals and the verdict come last,
// where a long map can't scroll them away.
pub fn write(top: Str, findings: Findings, resumed_with: Int?, is_rehearsal: Bool) -> Text {
  var sections = List<Text>()
  if not findings.spots.is_empty() { sections.push(trouble_map(top, findings.spots)) }
  if not findings.gaps.is_empty() { sections.push(gap_list(top, findings.gaps)) }
  sections.push(totals_table(findings.totals))
  if resumed_with is some(count) {
    sections.push("Resumed with {count.with_noun("entry", "entries")} already counted.\n")
  }

  if is_rehearsal {
    sections.push("This was a rehearsal, with helpers told to stall.\n")
  }

  sections.push(verdict(findings))
  sections.join("\n")
}

// Draws just the part of the tree that leads to the spots, which are sorted by path.
fn trouble_map(top: Str, spots: [Spot]) -> Text {
  var rows: List<List<Text>> = [["  {escape(top)}"]], previous = List<Text>()
  for spot in spots {
    for depth in shared_depth(previous, spot.path)..spot.path.size {
      rows.push(["  ".repeat(depth + 2) + escape(spot.path[depth])])
    }

    note = "{describe_trouble(spot.trouble)}; {describe_fate(spot.fate)}"
    if rows[rows.size - 1].size == 1 {
      rows[rows.size - 1].push(note)
    } else {
      rows.push(["", note])
    }

    previous = spot.path
  }

  "Trouble spots\n" + unicode.format_table(rows, [])
}

fn shared_depth(a: [Text], b: [Text]) -> Int {
  var depth = 0
  while depth < a.size and depth < b.size and a[depth] == b[depth] { depth += 1 }
  depth
}

fn describe_trouble(trouble: Trouble) -> Text {
  match trouble {
    :step(action, causes) => "{describe_action(action)} {describe_causes(causes)}"
    :slow_branch(stalled, tried) => "slow branch: of {tried} entries tried, {stalled} stalled"
  }
}

fn describe_causes(causes: [Cause]) -> Text {
  var counts = Map<Text, Int>()
  for cause in causes { counts.increment(describe_cause(cause)) }
  counts
    .map((words, count) => if count == 1 { copy words } else { "{words} {count} times" })
    .join(", ")
}

pub fn describe_cause(cause: Cause) -> Text {
  match cause {
    :stalled => "stalled"
    :helper_died => "lost its helper"
    :error(reason) => "failed ({reason})"
  }
}

pub table describe_action(action: Action) -> Str {
  :open    => "opening"
  :list    => "listing"
  :examine => "entry"
  :close   => "closing"
}

table describe_fate(fate: Fate) -> Str {
  :recovered  => "recovered"
  :harmless   => "nothing lost"
  :given_up   => "given up"
  :unresolved => "unresolved"
}

fn gap_list(top: Str, gaps: [Gap]) -> Text {
  rows: List<List<Text>> =
    gaps.map(gap => ["  {full_path(top, gap.path)}", describe_missing(gap.missing)])
  "Unsurveyed\n" + unicode.format_table(rows, [])
}

fn describe_missing(missing: Missing) -> Text {
  match missing {
    :entry => "this entry, and anything below it"
    :listing => "whatever wasn't listed in this folder"
    :untried(names) => "{names.size.with_noun("listed entry", "listed entries")}, never tried"
  }
}

fn totals_table(totals: Totals) -> Text {
  rounded = Int.of(totals.file_bytes).map(bytes => printf.format_size(bytes, :binary))
  rows: List<List<Text>> = [
    ["  files", totals.files.with_commas()],
    ["  folders", totals.folders.with_commas()],
    ["  links", totals.links.with_commas()],
    ["  others", totals.others.with_commas()],
    ["  bytes in files", totals.file_bytes.text().with_commas(), rounded else "over 8 EiB"],
  ]

  "Totals\n" + unicode.format_table(rows, [:left, :right])
}

fn verdict(findings: Findings) -> Text {
  counted = "{findings.totals.entries().with_noun("entry", "entries")} counted"
  if findings.is_complete() { return "Complete: {counted}.\n" }
  "Incomplete: {counted}, {findings.gaps.size.with_noun("part", "parts")} unsurveyed.\n"
}

pub fn full_path(top: Str, path: [Text]) -> Text { escape(spell(top, path)) }

// Writes control characters and bytes that aren't UTF-8 as \xNN. A name then can't forge a line or
// steer the terminal, and still says exactly which entry is meant.
pub fn escape(name: Str) -> Text {
  var escaped = ""
  for character in name.chars {
    text = "{character}"
    if character == '\\' or printf.replace_control_chars(text) != text {
      for byte in system.raw_name_bytes(text) { escaped.add("\\x{byte.hex(2)}") }
    } else {
      escaped.add(text)
    }
  }

  escaped
}

expect escape("café\n\\") == `café\x0a\x5c`
expect escape(system.decode_file_name([0x61, 0xff])) == `a\xff`
expect full_path("/", []) == "/" and full_path("/", ["a", "b"]) == "/a/b"

test "the map shows each folder once, with all of its trouble" {
  spots = [
    Spot { path: ["a"], trouble: :step(:open, [:helper_died]), fate: :recovered },
    Spot {
      path: ["a"],
      trouble: :step(:list, [:stalled, :error("I/O error"), :stalled]),
      fate: :given_up,
    },
    Spot { path: ["a", "b", "c"], trouble: :step(:examine, [:stalled]), fate: :unresolved },
  ]

  expect trouble_map("top", spots) == """
    Trouble spots
      top
        a      opening lost its helper; recovered
               listing stalled 2 times, failed (I/O error); given up
          b
            c  entry stalled; unresolved

    """
}
