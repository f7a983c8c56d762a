// Makes sure that the record and the list aren't in the tree, before either is touched. Any path
// may lead there, so helpers do the looking.
import cli
import ./pool { Lookup }
import ./spelling { absolute, is_inside, is_within }

pub type Role = record | list

// A file that the survey is to write.
pub data Output { role: Role, file: cli.File }

pub type Objection = inside | hangs | working_folder_hangs
pub data Misplaced { output: Output, objection: Objection }

// Returns the working folder's path, if any of these paths is relative and it can be found.
pub fn check(top: cli.File, outputs: [Output]) -> Text? {
  claim if succeeds {
    every output in outputs { is_inside(output.file.text(), top.text(), result) != true }
  }

  if outputs.is_empty() { return none }
  is_needed = is_relative(top) or outputs.any(output => is_relative(output.file))
  working_folder: Lookup = if is_needed { pool.look_up(:locate, ".") } else { :unknown }
  here = working_folder.path()

  // These come first, since they take no look at a tree that may hang.
  for output in outputs {
    if is_inside(output.file.text(), top.text(), here) == true { output.refuse(:inside) }
  }

  if working_folder == :hangs {
    if outputs.first_where(output => is_relative(output.file)) is some(output) {
      output.refuse(:working_folder_hangs)
    }

    // Neither FOLDER's spelling nor its links can be made out, so nothing will be written.
    return none
  }

  // A FILE that hangs is refused without also waiting for FOLDER.
  files = outputs.map(output => {
    lookup = pool.look_up(:probe, output.file.setting())
    if lookup == :hangs { output.refuse(:hangs) }
    lookup.path() else absolute(output.file.text(), here)
  })

  folder = pool.look_up(:locate, top.setting()).path() else absolute(top.text(), here)
  for at, file in files {
    if file is some(path) and folder is some(tree) and is_within(path, tree) {
      outputs[at].refuse(:inside)
    }
  }

  here
}

fn is_relative(file: cli.File) -> Bool { not file.text().starts_with("/") }

fn Output.refuse(self, objection: Objection) { fail Misplaced { output: self, objection } }
