// Keeps a survey in the file that --record names: whether it's this survey's, and when it's saved.
import io
import tasks
import ./journal { Note }
import ./placement { RecordPlace }
import ./record { Record, Refusal }
import ./survey { Duty, Survey }

// With the pool's longest wait, this leaves a save three of the five seconds that a kill may lose.
const time_between_saves = 1s

pub type Keeper {
  pub readonly file: Text,
  record: Record,
  saved_at: MonotonicTime,
  pub readonly resumed_with: Int?,  // how many entries the earlier runs counted, if there were any
  pub readonly was_rehearsal: Bool,
  pub readonly has_failed: Bool = false,
}

// Brings a new survey to where the record left it.
pub fn Keeper.open(place: RecordPlace, is_rehearsal: Bool, edit survey: Survey) -> Keeper {
  claim if (old survey).has_all_its_tries() { survey.has_all_its_tries() }
  claim if succeeds {
    survey.queues_nothing_counted() and every duty: Duty { not survey.is_loose(duty) }
  }

  output = place.outside.output
  var was_rehearsal = false
  var record = tasks.uncanceled(
    forever,
    () => load(output.path, place.folder, edit survey, edit was_rehearsal),
  ) catch e {
    fail match e {
      Refusal(refusal) => refusal
      io.Error(error) => Refusal.cannot_keep("{error.reason}")
    }
  }

  if is_rehearsal and not was_rehearsal { record.add(:rehearsal) }
  survey.resume(has_earlier_runs: not record.is_new)
  counted = survey.nodes.sum(node => node.folder.ledger.totals.entries())
  resumed_with = if record.is_new { none } else { some(counted) }
  Keeper {
    file: output.file.text(),
    record,
    saved_at: Clock.monotonic(),
    resumed_with,
    was_rehearsal,
  }
}

fn load(path: Path, folder: Text, edit survey: Survey, edit was_rehearsal: Bool) -> Record {
  var recorded: Text? = none
  var record = Record.open(path, :folder(folder), section => {
    match section {
      :folder(named) => recorded = named
      :rehearsal => was_rehearsal = true
      :notes(notes) => for note in notes {
        if not survey.recall(note) { return false }
      }
    }

    true
  })

  subject = recorded else fail Refusal.not_a_record
  if subject != folder { fail Refusal.another_folder(subject) }
  record.check_writable()
  record
}

// Takes the latest notes, and saves if it's time to. Returns the reason for the first failure only.
pub fn Keeper.keep(edit self, take notes: List<Note>, is_last: Bool) -> Text? {
  if not notes.is_empty() { @record.add(:notes(notes)) }
  if not is_last and Clock.monotonic() - @saved_at < time_between_saves { return none }

  var news: Text? = none
  tasks.uncanceled(forever, () => @record.save(is_last)) catch e {
    if not @has_failed { news = "{e.reason}" }
    @has_failed = true
  }

  @saved_at = Clock.monotonic()
  news
}
