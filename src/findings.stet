// What a survey found, read off its state. It may have been stopped early.
import ./folder { Folder }
import ./survey { Action, FolderId, Survey }
import ./totals { Totals }
import ./tries { Cause, Tries }

pub data Findings { totals: Totals = Totals {}, spots: List<Spot> = [], gaps: List<Gap> = [] }

// A place that gave trouble, whether or not it answered in the end.
pub data Spot { path: List<Text>, trouble: Trouble, fate: Fate }

pub type Trouble = step(Action, List<Cause>)
pub type Fate = recovered | given_up | unresolved

// Something that the totals leave out.
pub data Gap { path: List<Text>, missing: Missing }

pub type Missing =
  | entry          // It wasn't examined, so it may be a folder with more below it.
  | listing        // This folder may have more entries than were listed.
  | untried(Size)  // This many of the folder's listed entries were never asked about.

pub fn Findings.of(survey: Survey) -> Findings {
  var findings = Findings {}
  for id: FolderId, node in survey.nodes {
    findings.totals.add(node.folder.ledger.totals)
    for gap in gaps_in(node.folder) {
      findings.gaps.push(Gap { ..gap, path: survey.path_of(id) + gap.path })
    }

    for spot in spots_in(node.folder, survey.retries) {
      findings.spots.push(Spot { ..spot, path: survey.path_of(id) + spot.path })
    }
  }

  findings.gaps.sort_with((a, b) => a.path < b.path)
  findings.spots.sort_with((a, b) => a.path < b.path)
  findings
}

pub fn Findings.is_complete(self) -> Bool { @gaps.is_empty() }

// This goes by what the ledger still lacks, and not by what was given up, so even work that got
// lost would be named. Its paths start at the folder.
fn gaps_in(folder: Folder) -> List<Gap> {
  var gaps = List<Gap>(), untried: Size = 0
  if not folder.ledger.is_fully_listed { gaps.push(Gap { path: [], missing: :listing }) }
  for name, _ in folder.refusals { gaps.push(Gap { path: [name], missing: :entry }) }
  for name in folder.ledger.waiting {
    if folder.suspects.has(name) {
      gaps.push(Gap { path: [name], missing: :entry })
    } else {
      untried += 1
    }
  }

  if untried > 0 { gaps.push(Gap { path: [], missing: :untried(untried) }) }
  gaps
}

// Its paths start at the folder.
fn spots_in(folder: Folder, retries: Size) -> List<Spot> {
  var spots = List<Spot>()
  if not folder.opening.causes.is_empty() {
    spots.push(spot_of([], :open, folder.opening, folder.opening.failed_in_a_row == 0, retries))
  }

  if not folder.listing.causes.is_empty() {
    spots.push(spot_of([], :list, folder.listing, folder.ledger.is_fully_listed, retries))
  }

  for name, tries in folder.suspects {
    if folder.refusals.has(name) { continue }
    spots.push(spot_of([name], :examine, tries, not folder.ledger.waiting.has(name), retries))
  }

  for name, reason in folder.refusals {
    var causes: List<Cause> = folder.suspects.get(name)?.causes else []
    causes.push(:refused(reason))
    spots.push(Spot { path: [name], trouble: :step(:examine, causes), fate: :given_up })
  }

  spots
}

fn spot_of(
  path: List<Text>,
  action: Action,
  tries: Tries,
  has_recovered: Bool,
  retries: Size,
) -> Spot {
  fate: Fate = if has_recovered {
    :recovered
  } else if tries.are_used_up(retries) {
    :given_up
  } else {
    :unresolved
  }

  Spot { path, trouble: :step(action, tries.causes), fate }
}
