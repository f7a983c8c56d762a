// Decides whether the record and the list may be written, before either is touched. They mustn't
// be in the tree. Any path may lead there, so helpers do the looking.
import cli
import ./lookup { Lookup }
import ./spelling { absolute, is_inside, is_within }

pub type Role = record | list

// A file that the survey is to write.
pub data Output { role: Role, file: cli.File, path: Path }

pub type Objection = inside | hangs | no_working_folder
pub data Misplaced { output: Output, objection: Objection }

// A file that has been found to be outside `top`. It takes one to open a record or write a list.
pub type Outside {
  pub readonly output: Output,
  pub readonly top: Text,
  here: ProofOnly<Text?>,  // the working folder, if it was needed and found
}
  claim is_inside(@output.file.text(), @top, @here) == false

// `folder` is FOLDER made absolute, which is how a record knows it.
pub data RecordPlace { outside: Outside, folder: Text }

// A list that only lacks the working folder doesn't stop the survey, and is refused at its end.
pub type ListPlace = outside(Outside) | refused(Misplaced)

pub data Placement { record: RecordPlace?, list: ListPlace? }

// Fails with any objection that has to stop the survey.
pub fn check(top: cli.File, record: Output?, list: Output?) -> Placement {
  claim if succeeds {
    (result.record is none) == (record is none) and (result.list is none) == (list is none)
  }

  claim if succeeds and result.record is some(place) { place.outside.is_about(record, top) }
  claim if succeeds and result.list is some(:outside(outside)) { outside.is_about(list, top) }

  // A list that's spelled inside stops the survey, and isn't just refused at its end.
  claim if succeeds and list is some(output) {
    any check_spellings(_, _, here) returned _ {
      is_inside(output.file.text(), top.text(), here) != true
    }
  }

  var outputs = List<Output>()
  if record is some(output) { outputs.push(output) }
  if list is some(output) { outputs.push(output) }
  if outputs.is_empty() { return Placement { record: none, list: none } }

  is_needed = is_relative(top) or outputs.any(output => is_relative(output.file))
  working_folder: Lookup = if is_needed { lookup.locate(".") } else { :unknown }
  here = working_folder.path()

  // This comes first, since it takes no look at a tree that may hang.
  check_spellings(top, outputs, here)

  // If the working folder hangs and no FILE is relative, FOLDER is. Then neither its spelling nor
  // its links can be made out, so no FILE is found to be outside it.
  if working_folder != :hangs {
    check_links(top, outputs, here)
  } else if outputs.first_where(output => is_relative(output.file)) is some(output) {
    output.refuse(:no_working_folder)
  }

  Placement {
    record: record.map(output => place_record(output, top, here)),
    list: list.map(output => place_list(output, top, here)),
  }
}

spec fn Outside.is_about(self, output: Output?, top: cli.File) -> Bool {
  output is some(given) and identical(@output, given) and @top == top.text()
}

fn check_spellings(top: cli.File, outputs: [Output], here: Text?) {
  claim if succeeds {
    every output in outputs { is_inside(output.file.text(), top.text(), here) != true }
  }

  for output in outputs {
    if is_inside(output.file.text(), top.text(), here) == true { output.refuse(:inside) }
  }
}

// A path that can't be looked up goes by its spelling.
fn check_links(top: cli.File, outputs: [Output], here: Text?) {
  // A FILE that hangs is refused without also waiting for FOLDER.
  files = outputs.map(output => {
    probed = lookup.probe(output.file.setting())
    if probed == :hangs { output.refuse(:hangs) }
    probed.path() else absolute(output.file.text(), here)
  })

  folder = lookup.locate(top.setting()).path() else absolute(top.text(), here)
  for at, file in files {
    if file is some(path) and folder is some(tree) and is_within(path, tree) {
      outputs[at].refuse(:inside)
    }
  }
}

fn place_record(output: Output, top: cli.File, here: Text?) -> RecordPlace {
  (some(outside), some(folder)) = (Outside.find(output, top, here), absolute(top.text(), here))
    else fail Misplaced { output, objection: :no_working_folder }
  RecordPlace { outside, folder }
}

fn place_list(output: Output, top: cli.File, here: Text?) -> ListPlace {
  if Outside.find(output, top, here) is some(outside) { return :outside(outside) }
  :refused(Misplaced { output, objection: :no_working_folder })
}

// Once the checks above have passed, this is none only if it takes the working folder to tell.
fn Outside.find(output: Output, top: cli.File, here: Text?) -> Outside? {
  if is_inside(output.file.text(), top.text(), here) != false { return none }
  Outside { output, top: top.text(), here: proof_only(here) }
}

fn is_relative(file: cli.File) -> Bool { not file.text().starts_with("/") }

fn Output.refuse(self, objection: Objection) { fail Misplaced { output: self, objection } }
