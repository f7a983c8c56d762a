// What a survey counts.

pub type Kind = file | folder | link | other
pub type ByteCount = Int where it >= 0

// What the system says about one entry.
pub data Facts { kind: Kind, bytes: ByteCount = 0 }

pub data Totals {
  files: Int = 0,
  folders: Int = 0,
  links: Int = 0,
  others: Int = 0,
  file_bytes: i128 = 0,  // Two sparse files can be too much for 64 bits.
}

pub fn Totals.entries(self) -> Int { @files + @folders + @links + @others }

pub fn Totals.count(edit self, facts: Facts) {
  match facts.kind {
    :file => {
      @files += 1
      @file_bytes += facts.bytes
    }
    :folder => @folders += 1
    :link => @links += 1
    :other => @others += 1
  }
}

pub fn Totals.add(edit self, other: Totals) {
  @files += other.files
  @folders += other.folders
  @links += other.links
  @others += other.others
  @file_bytes += other.file_bytes
}

test "the largest files add up exactly" {
  var totals = Totals {}
  for _ in 0..2 { totals.count(Facts { kind: :file, bytes: Int.max_value() }) }
  totals.add(totals)
  expect "{totals.file_bytes}" == "36893488147419103228" and totals.entries() == 4
}
