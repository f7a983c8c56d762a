// What a kept survey notes down as it goes. A later run takes in the same notes, in the same order,
// to get back to where it was. These types are saved in records.
import ./totals { Facts }
import ./tries { Cause }

// `place` numbers the folders in the order that they were counted, and the top is 0.
pub data Note { place: Size, news: News }

pub type News = found(List<Text>) | listed | counted(Text, Facts) | trouble(Incident)

// What the map has to know. Opening and passing are only noted once they have failed before.
pub type Incident =
  | failed_to_open(Cause)
  | failed_to_list(Cause)
  | failed_to_examine(Text, Cause)
  | failed_to_pass(Cause)
  | failed_to_finish(Cause)
  | opened
  | passed(has_recovered: Bool)
