// How the surveyor starts a copy of itself as a helper, and how the copy learns what it's for.
import exec
import system

// `word` is how the errand travels.
pub table Errand | word: Literal {
  jobs           | "jobs"    // Take jobs on standard input, as helper.stet does.
  locate         | "locate"  // Print where a path leads, as lookup.stet does.
  probe          | "probe"   // Do that after asking about what's there.
}

// A process that's stuck in the kernel may outlast SIGKILL, so it isn't waited for.
pub const disposal = exec.StopOptions { signal: :kill, grace: 0s, after_kill: 1s }

// The operand is the path to look up. For jobs it's FOLDER, and is only there for `ps` to show.
pub fn helper_command(operand: system.Setting) -> exec.Command {
  "/proc/self/exe --as-helper -- {exec.any_argument(operand)}"
}

// A helper may read what its variables name, by the limits in package.stet. Those can't name the
// operand: when the runtime follows a link it looks up every place that they name, so that could
// hang the surveyor.
pub fn Errand.variables(self, operand: system.Setting) -> List<exec.EnvVar> {
  errand = exec.EnvVar { name: "SURVEY_ERRAND", value: "{@word}" }
  match self {
    :jobs => [errand, exec.EnvVar { name: "SURVEY_FOLDER", value: operand }]
    // Links may lead anywhere.
    :locate | :probe => [
      errand,
      exec.EnvVar { name: "SURVEY_LOOKUP_ROOT", value: "/" },
      exec.unset("SURVEY_FOLDER"),
    ]
  }
}

// Returns none unless a surveyor started this process.
pub fn Errand.given() -> Errand? {
  word = try Env.get("SURVEY_ERRAND")
  Errand.all.first_where(errand => errand.word == word)
}
