import codec
import system { FakeDisk }
import unix
import ./totals { Facts }

with Fs, Disk, FileInfo, FileControl = FakeDisk.new()

const first = Section.folder("/top")

// It's large enough for a power cut to tear.
fn batch(number: Size) -> Section {
  :notes([Note { place: number, news: :found(["name".repeat(300)]) }])
}

fn open_kept() -> Record { Record.open("kept", first, _ => true) }

fn read_back() -> List<Section> {
  var sections = List<Section>()
  _ = Record.open("kept", first, section => {
    sections.push(section)
    true
  })

  sections
}

// One run, which saves each section by itself and counts the saves that worked.
fn save_each(sections: [Section], edit saved: Int) {
  var record = open_kept()
  for section in sections {
    record.add(section)
    record.save(is_last: false)
    saved += 1
  }

  record.save(is_last: true)
}

fn save_all(sections: [Section]) {
  var saved = 0
  save_each(sections, edit saved)
}

test "any sections read back, over several runs" (earlier: List<Section>, later: List<Section>) {
  save_all(earlier)
  save_all(later)
  expect read_back() == [first] + earlier + later
}

test "a record is read and written just as earlier builds did" {
  notes = Section.notes([
    Note { place: 0, news: :found(["a", "b"]) },
    Note { place: 0, news: :trouble(:failed_to_examine("a", :stalled)) },
    Note { place: 0, news: :trouble(:failed_to_examine("a", :error("bad inode"))) },
    Note { place: 0, news: :trouble(:failed_to_pass(:helper_died)) },
    Note { place: 0, news: :trouble(:passed(true)) },
    Note { place: 0, news: :counted("b", Facts { kind: :file, bytes: 3 }) },
    Note { place: 0, news: :listed },
  ])

  save_all([:rehearsal, notes])
  expect read_back() == [first, :rehearsal, notes]
  expect codec.hex(io.read("kept"))
    == [
      "737572766579207265636f726420310a7c000000000000009187a8a601df7754340800000000000000c1b36c",
      "442f746f700300000000000000c014af5900000000000000c14bdda70281f72afac1601f624161416200c107",
      "47c25ce34161c0b33e00c10747c25ce34161c14fb14962616420696e6f646500c10747c152b6c0d2ad00c107",
      "47c1a5e60100c2c95c416282503bb5b5c0a9fd0300c023c100",
    ].join("")
}

test "a missing or empty file starts a new record" {
  if each(false, true) { Fs.files["kept"] = [] }
  expect open_kept().is_new
  expect not open_kept().is_new
}

test "a record is in use until it's let go" {
  record = open_kept()
  expect open_kept() fails Refusal.in_use
  drop(record)
  expect read_back() == [first]
}

test "a record that's changed at any byte, cut short or added to is refused, and left alone" {
  save_all([:rehearsal, :notes([Note { place: 0, news: :found(["a"]) }])])
  whole = io.read("kept")
  var versions: List<List<u8>> = [whole + [0]]
  for at in 0..whole.size {
    for bit in 0..8 {
      var changed = copy whole
      changed[at] ^= u8(1 << bit)
      versions.push(changed)
    }

    if at > 0 { versions.push(copy whole[..at]) }
  }

  for damaged in versions {
    io.save("kept", damaged)
    expect open_kept() fails Refusal.not_a_record
    expect io.read("kept") == damaged
  }
}

test "a power cut at any write leaves a usable record, with every save that had ended" {
  sections: List<Section> = [batch(0), batch(1)]
  var saved = 0
  Disk.power_loss_after = each(0..36)
  save_each(sections, edit saved) catch io.Error(_) {}
  Disk.restart(each(0..8))

  left = read_back()
  expect saved < left.size <= saved + 2 and left == ([first] + sections)[..left.size]
  save_all([:rehearsal])
  expect read_back() == left + [:rehearsal]
}

test "whichever write fails, a later run builds only on what a power cut would leave" {
  var saved = 0
  Fs.failing_changes = [each(0..36)]
  save_each([batch(0), batch(1)], edit saved) catch io.Error(_) {}
  Fs.failing_changes = []

  left = read_back()
  expect left.size > saved
  save_all([batch(2)])
  Disk.restart(0)
  expect read_back() == left + [batch(2)]
}

test "what a full disk kept from being saved is saved once there's room" {
  var record = open_kept()
  record.add(batch(0))
  Fs.free_bytes = 100
  expect record.save(is_last: false) fails io.Error { reason: :full, .. }

  Fs.free_bytes = 100_000
  record.add(batch(1))
  record.save(is_last: true)
  drop(record)
  expect read_back() == [first, batch(0), batch(1)]
}
