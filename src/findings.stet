// What a survey found, read off its state. It may have been stopped early.
import ./folder { EntryTrouble, Folder, Policy }
import ./survey { Action, FolderId, Survey }
import ./totals { Totals }
import ./tries { Cause, Tries }

pub data Findings { totals: Totals = Totals {}, spots: List<Spot> = [], gaps: List<Gap> = [] }

// A place that gave trouble, whether or not it answered in the end.
pub data Spot { path: List<Text>, trouble: Trouble, fate: Fate }

pub type Trouble = step(Action, List<Cause>) | slow_branch(stalled: Int, tried: Int)
pub type Fate = recovered | harmless | given_up | unresolved

// Something that the totals leave out.
pub data Gap { path: List<Text>, missing: Missing }

pub type Missing =
  | entry                // It wasn't examined, so it may be a folder with more below it.
  | listing              // This folder may have more entries than were listed.
  | untried(List<Text>)  // The folder listed these entries, and they were never asked about.

spec fn is_fully_surveyed(folder: Folder) -> Bool {
  folder.ledger.is_fully_listed
    and folder.ledger.waiting.is_empty()
    and every _, trouble in folder.troubles { trouble.error is none }
}

pub fn Findings.of(survey: Survey) -> Findings {
  claim result.is_complete() == every node in survey.nodes { is_fully_surveyed(node.folder) }

  // No folder's gap is dropped on the way.
  claim every id: FolderId {
    if Int(id) < survey.nodes.size {
      every gap in gaps_in(survey.nodes[id].folder) {
        any named in result.gaps {
          named.missing == gap.missing and named.path == survey.path_of(id) + gap.path
        }
      }
    }
  }

  // And none is made up.
  claim every named in result.gaps {
    any id: FolderId {
      Int(id) < survey.nodes.size and any gap in gaps_in(survey.nodes[id].folder) {
        named.missing == gap.missing and named.path == survey.path_of(id) + gap.path
      }
    }
  }

  // The grand totals are the sums of the folders' own.
  spec own = survey.nodes.map(node => node.folder.ledger.totals)
  claim result.totals.files == own.sum(totals => totals.files)
  claim result.totals.folders == own.sum(totals => totals.folders)
  claim result.totals.links == own.sum(totals => totals.links)
  claim result.totals.others == own.sum(totals => totals.others)
  claim result.totals.file_bytes == own.sum(totals => totals.file_bytes)

  var findings = Findings {}
  for id: FolderId, node in survey.nodes {
    findings.totals.add(node.folder.ledger.totals)
    for gap in take gaps_in(node.folder) {
      findings.gaps.push(Gap { path: survey.path_of(id) + gap.path, missing: take gap.missing })
    }

    for spot in spots_in(node.folder, survey.policy) {
      findings.spots.push(Spot { ..spot, path: survey.path_of(id) + spot.path })
    }
  }

  findings.gaps.sort_with((a, b) => a.path < b.path)
  findings.spots.sort_with((a, b) => a.path < b.path)
  findings
}

pub fn Findings.is_complete(self) -> Bool { @gaps.is_empty() }

spec fn is_lacking(folder: Folder, gap: Gap) -> Bool {
  match gap.missing {
    :entry => gap.path.size == 1
      and (folder.gave_error(gap.path[0]) or folder.ledger.waiting.has(gap.path[0]))
    :listing => gap.path.is_empty() and not folder.ledger.is_fully_listed
    :untried(names) => gap.path.is_empty()
      and every name in names { folder.ledger.waiting.has(name) }
  }
}

// This goes by what the ledger still lacks, and not by what was given up, so even work that got
// lost would be named. Its paths start at the folder.
fn gaps_in(folder: Folder) -> List<Gap> {
  claim result.is_empty() == is_fully_surveyed(folder)

  // Each thing that the folder lacks has a gap of its own kind.
  claim folder.ledger.is_fully_listed or result.has(Gap { path: [], missing: :listing })
  claim every name, trouble in folder.troubles {
    if trouble.error is not none { result.has(Gap { path: [name], missing: :entry }) }
  }

  claim every name in folder.ledger.waiting {
    if folder.has_tried(name) { result.has(Gap { path: [name], missing: :entry }) }
  }

  spec never_tried = folder.ledger.waiting.count(name => not folder.has_tried(name))
  claim never_tried == 0 or any gap in result {
    gap.path.is_empty() and gap.missing is :untried(names) and names.size == never_tried
  }

  claim every name in folder.ledger.waiting {
    folder.has_tried(name) or any gap in result {
      gap.path.is_empty() and gap.missing is :untried(names) and names.has(name)
    }
  }

  // No gap names something that the folder has.
  claim every gap in result { is_lacking(folder, gap) }

  var gaps = List<Gap>()
  if not folder.ledger.is_fully_listed { gaps.push(Gap { path: [], missing: :listing }) }
  for name, trouble in folder.troubles {
    invariant every done in folder.ledger.waiting {
      if folder.troubles.has(done) and not _rest.has(done) {
        gaps.has(Gap { path: [done], missing: :entry })
      }
    }

    if not is_counted(folder, name, trouble) { gaps.push(Gap { path: [name], missing: :entry }) }
  }

  var untried = folder.ledger.waiting.keys()
  untried.retain(name => not folder.has_tried(name))
  if not untried.is_empty() { gaps.push(Gap { path: [], missing: :untried(untried) }) }
  gaps
}

// Whether the step or branch at this spot, whose path starts at the folder, is owed no more tries.
spec fn has_had_its_retries(folder: Folder, policy: Policy, spot: Spot) -> Bool {
  match spot.trouble {
    :step(:open, _) => folder.opening.left(policy.retries) <= 0
    :step(:list, _) => folder.listing.left(policy.retries) <= 0
    :step(:close, _) => folder.closing.left(policy.retries) <= 0
    :step(:examine, _) => spot.path.size == 1
      and (folder.gave_error(spot.path[0])
        or folder.tries_left_for(spot.path[0], policy.retries) <= 0)
    :slow_branch(_, _) => folder.has_tried_its_entries(policy)
  }
}

// Whether a gap names any of what the step or branch at this spot was to find. Opening and closing
// find nothing themselves.
spec fn leaves_out(folder: Folder, spot: Spot) -> Bool {
  match spot.trouble {
    :step(:open | :close, _) => false
    :step(:list, _) => is_lacking(folder, Gap { path: [], missing: :listing })
    :step(:examine, _) => is_lacking(folder, Gap { path: spot.path, missing: :entry })
    :slow_branch(_, _) => any name: Text {
      is_lacking(folder, Gap { path: [name], missing: :entry })
    }
  }
}

// Its paths start at the folder.
fn spots_in(folder: Folder, policy: Policy) -> List<Spot> {
  claim every spot in result {
    if spot.fate == :given_up { has_had_its_retries(folder, policy, spot) }
  }

  // Nothing that's left out is called recovered.
  claim every spot in result {
    if spot.fate == :recovered { not leaves_out(folder, spot) }
  }

  retries = policy.retries
  Folder { opening, listing, closing, .. } = folder
  var spots = List<Spot>()
  if opening.has_ever_failed() {
    fate = fate_of(not opening.is_failing(), opening.are_used_up(retries))
    spots.push(folder_spot(:open, opening, fate))
  }

  if listing.has_ever_failed() {
    fate = fate_of(folder.ledger.is_fully_listed, listing.are_used_up(retries))
    spots.push(folder_spot(:list, listing, fate))
  }

  if closing.has_ever_failed() {
    spots.push(folder_spot(:close, closing, fate_of_closing(closing, retries)))
  }

  if slow_branch(folder, policy) is some(spot) { spots.push(spot) }
  for name, trouble in folder.troubles { spots.push(entry_spot(folder, name, trouble, retries)) }
  spots
}

fn folder_spot(action: Action, tries: Tries, fate: Fate) -> Spot {
  Spot { path: [], trouble: :step(action, tries.causes_in_all_runs()), fate }
}

// Closing finds nothing, so it only has something to recover if an earlier run ended with work held
// up behind it.
fn fate_of_closing(closing: Tries, retries: Size) -> Fate {
  if closing.are_used_up(retries) { return :given_up }
  if closing.is_failing() { return :unresolved }
  if closing.has_recovered_from_earlier_run() { :recovered } else { :harmless }
}

fn entry_spot(folder: Folder, name: Text, trouble: EntryTrouble, retries: Size) -> Spot {
  is_given_up = trouble.error is not none or trouble.tries.are_used_up(retries)
  fate = fate_of(is_counted(folder, name, trouble), is_given_up)
  Spot { path: [name], trouble: :step(:examine, trouble.causes()), fate }
}

// Whether an entry that gave trouble has been counted since.
fn is_counted(folder: Folder, name: Text, trouble: EntryTrouble) -> Bool {
  trouble.error is none and not folder.ledger.waiting.has(name)
}

// A folder is a slow branch, and not just the home of some bad entries, if it's being held back, or
// if several of its entries stalled and they're most of those that were tried.
fn slow_branch(folder: Folder, policy: Policy) -> Spot? {
  claim if result is some(spot) and spot.fate == :given_up {
    has_had_its_retries(folder, policy, spot)
  }

  waiting = folder.ledger.waiting
  stalled = folder.troubles.count((_, trouble) => trouble.tries.has_ever_stalled())
  errors = folder.troubles.count((_, trouble) => trouble.error is not none)
  tried = folder.ledger.totals.entries() + errors + waiting.count(name => folder.has_tried(name))
  is_held_back = waiting.any(name => folder.holds_back(name, policy.branch_after))
  if not (is_held_back or (stalled >= 2 and 2 * stalled > tried)) { return none }

  // An entry that gave an error in this run is no longer waiting, and has been given up.
  is_all_counted = waiting.is_empty() and errors == 0
  is_given_up = waiting.all(name => {
    folder.holds_back(name, policy.branch_after)
      or (folder.troubles.get(name) is some(trouble) and trouble.tries.are_used_up(policy.retries))
  })

  Spot {
    path: [],
    trouble: :slow_branch(stalled, tried),
    fate: fate_of(is_all_counted, is_given_up),
  }
}

table fate_of(has_recovered: Bool, is_given_up: Bool) -> Fate {
  true  | _     => :recovered
  false | true  => :given_up
  false | false => :unresolved
}
