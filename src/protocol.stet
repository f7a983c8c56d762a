// What the surveyor and a helper say to each other, as one line of JSON for each message.
import json { Json }
import ./totals { Facts }

pub type Names = List<Text> where it.size > 0

// Listing is apart from examining, so that the surveyor knows an entry's siblings by the time that
// it stalls.
pub type Work = list | examine(Names)

// `folder` is the names that lead down from the top of the tree. Unless `may_be_empty`, a listing
// that gets no names fails.
pub data Job {
  folder: List<Text>,
  work: Work,
  may_be_empty: Bool = true,
  stall_at: StallPoint? = none,
}

// Where a helper is told to stall in a rehearsal. A listing stalls after its first batch.
pub type StallPoint = opening(depth: Int) | listing | entry(name: Text)

// A helper reports each step before it begins the next, so its last report says where it stalled.
// The job is over once its work has ended and each folder that it opened is closed.
pub type Progress =
  | opened             // The next folder on the way down is open. The top is the first.
  | closed             // The folder above that one is closed, or after the work, the last one is.
  | found(List<Text>)  // The listing has these names, and may have more.
  | listed             // The listing is over, which ends the work.
  | examined(Answer)   // This is for the job's next name. The last one ends the work.
  | failed(Text)       // The folder couldn't be opened or listed, which ends the work.

pub type Answer = facts(Facts) | error(Text)

// A helper says once that it's ready, before it touches the tree.
pub type Message = ready | progress(Progress)

pub Job is Json
pub Message is Json

pub fn Job.line(self) -> Text { json.encode(self) + "\n" }
pub fn Job.parse(line: [u8]) -> Job { json.decode<Job>(line) }

pub fn Message.line(self) -> Text { json.encode(self) + "\n" }
pub fn Message.parse(line: [u8]) -> Message { json.decode<Message>(line) }

test "any job or message is one line, and reads back" (job: Job, message: Message) {
  expect job.line().count("\n") == 1 and Job.parse(job.line()) == job
  expect message.line().count("\n") == 1 and Message.parse(message.line()) == message
}
