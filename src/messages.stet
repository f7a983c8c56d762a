// The wording of what the surveyor says on standard error.
import exec
import ./placement { Misplaced, Objection }
import ./pool { Notice }
import ./record { Refusal }
import ./report { describe_action, describe_cause, escape, full_path }

pub fn describe_notice(top: Str, notice: Notice) -> Text {
  match notice {
    :abandoned(step, cause) =>
      "{full_path(top, step.path)}: {describe_action(step.action)} {describe_cause(cause)}"
    :did_not_start(ending, left) =>
      "a helper didn't start ({describe_ending(ending)}), which leaves {left}"
    :helper_error(message) => "a helper says: {message.trim()}"
  }
}

pub fn describe_refusal(file: Str, refusal: Refusal) -> Text {
  name = escape(file)
  match refusal {
    :not_a_record => "{name} is not a survey record, or is damaged"
    :another_folder(folder) => "{name} is the record of another folder, {escape(folder)}"
    :in_use => "{name} is in use by a running survey"
    :cannot_keep(reason) => describe_unkept(file, reason)
  }
}

pub fn describe_unkept(file: Str, reason: Str) -> Text {
  "can't keep the survey in {escape(file)}: {reason}"
}

pub fn describe_unwritten(file: Str, reason: Str) -> Text {
  "can't write what's unsurveyed to {escape(file)}: {reason}"
}

pub fn describe_misplaced(misplaced: Misplaced) -> Text {
  file = misplaced.output.file.text()
  match (misplaced.output.role, misplaced.objection) {
    (:record, :inside) => "{escape(file)} is inside the folder to be surveyed"
    (:record, objection) => describe_unkept(file, describe_objection(objection))
    (:list, objection) => describe_unwritten(file, describe_objection(objection))
  }
}

table describe_objection(objection: Objection) -> Str {
  :inside            => "it's inside the surveyed folder"
  :hangs             => "looking it up hangs"
  :no_working_folder => "no helper could find the working folder"
}

fn describe_ending(ending: exec.ExitStatus) -> Text {
  if ending is :failed(reason) { "{reason}" } else { "{ending}" }
}
