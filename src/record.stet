// The file that keeps a survey: a header, and then sections that are only ever added.
//
// A save syncs its sections, and only then counts them in the header, which lies within one disk
// sector and so is replaced whole. All that a kill or a power cut can leave is bytes past the
// counted ones, in a record that wasn't closed. Anything else is damage.
import bytes { Bytes }
import crc
import io
import ./journal { Note }

// `folder` comes first, and `rehearsal` once a run has had --stall.
pub type Section = folder(Text) | rehearsal | notes(List<Note>)
Section is Bytes { is_saved = true }

// Why a file can't be a survey's record.
pub type Refusal = not_a_record | another_folder(Text) | in_use | cannot_keep(Text)

// `size` and `checksum` are those of the sections that count.
data Header { size: Size = 0, checksum: u32 = 0, is_closed: Bool = true }

const signature = "survey record 1\n"
const header_size = Header {}.encode().size

fn Header.encode(self) -> List<u8> {
  var encoded = copy signature.bytes
  encoded.put_le64(u64(@size))
  encoded.put_le32(@checksum)
  encoded.push(if @is_closed { 1 } else { 0 })
  encoded.put_le32(crc.crc32(0, encoded))
  encoded
}

fn Header.decode(encoded: [u8]) -> Header? {
  fields = try encoded.strip_prefix(signature)
  header = Header {
    size: try Size.of(try fields.le64(0)),
    checksum: try fields.le32(8),
    is_closed: (try fields.get(12)) == 1,
  }

  if header.encode() == encoded { header } else { none }
}

fn Header.counting(self, sections: [u8], is_closed: Bool) -> Header {
  Header { size: @size + sections.size, checksum: crc.crc32(@checksum, sections), is_closed }
}

fn Header.end(self) -> Int { header_size + @size }

// A section is written after its size, so that a record needn't be read into memory whole.
const prefix_size = 8

fn Section.encode(self) -> List<u8> {
  body = bytes.encode(self)
  concat([u64(body.size).le_bytes(), body])
}

pub type Record {
  file: io.File,  // It's locked for as long as it's open.
  header: Header,
  has_torn_end: Bool,
  unsaved: List<u8> = [],
  pub readonly is_new: Bool,
}

// Passes each section to `recall`, which says whether it makes sense. They can only be trusted once
// this has returned. A file that's missing or empty first becomes a record that has just `first`.
pub fn Record.open(path: Path, first: Section, recall: fn(Section) -> Bool) -> Record {
  was_there = io.stat_no_follow(path) is not none  // A link isn't ours to remove.
  var file = open_locked(path)
  is_new = file.size() == 0
  if is_new {
    // Written in place, the first header could be left as zeros by a power cut.
    section = first.encode()
    io.save(path, Header {}.counting(section, is_closed: true).encode() + section) catch e {
      if not was_there { io.remove(path) }
      fail e
    }

    file = open_locked(path)
  }

  header = read_sections(file, recall)
  Record { has_torn_end: file.size() > header.end(), file, header, is_new }
}

// This changes no byte, even if it fails.
pub fn Record.check_writable(edit self) { @write_header(@header) }

// Helpers don't inherit the file, so one that outlives its survey doesn't hold the lock.
fn open_locked(path: Path) -> io.File {
  file = io.open_to_write(path)
  opened = file.stat()
  if opened.kind != :file { fail file.error(:not_file) }
  file.lock(wait: 0s) catch io.Error { reason: :busy, .. } { fail Refusal.in_use }

  // Another survey may have just put a new record in an empty file's place.
  if not (io.stat(path) is some(named) and named.is_same_file(opened)) { fail Refusal.in_use }
  file
}

fn read_sections(file: io.File, recall: fn(Section) -> Bool) -> Header {
  header = Header.decode(read_part(file, 0, header_size)) else fail Refusal.not_a_record
  size = file.size()
  if size < header.end() or (header.is_closed and size > header.end()) { fail Refusal.not_a_record }

  var so_far = Header {}
  while so_far.size < header.size {
    prefix = read_part(file, so_far.end(), prefix_size)
    body_size = size_in(prefix) else fail Refusal.not_a_record
    if body_size > header.size - so_far.size { fail Refusal.not_a_record }
    encoded = read_part(file, so_far.end(), prefix_size + body_size)
    section = bytes.try_decode<Section>(encoded[prefix_size..]) else fail Refusal.not_a_record
    if not recall(section) { fail Refusal.not_a_record }
    so_far = so_far.counting(encoded, header.is_closed)
  }

  if so_far != header { fail Refusal.not_a_record }
  header
}

fn size_in(prefix: [u8]) -> Size? { Size.of(try prefix.le64(0)) }

fn read_part(file: io.File, at: Int, size: Int) -> List<u8> {
  file.read_exact(at, size) else fail Refusal.not_a_record
}

pub fn Record.add(edit self, section: Section) { @unsaved.append(section.encode()) }

// If this fails, the file still has what was saved before, and the next save tries the rest again.
pub fn Record.save(edit self, is_last: Bool) {
  // The header never counts a byte that a power cut could still lose.
  claim before Record.write_header(_, header) {
    header.size == (old @header).size
      or (io.File.write_at(at: (old @header).end()) returned _
        and after io.File.write_at returned _ { io.File.sync returned _ })
  }

  if @unsaved.is_empty() and (@header.is_closed or not is_last) { return }
  if @header.is_closed { @write_header(Header { ..@header, is_closed: false }) }
  if @has_torn_end {
    @file.resize(@header.end())
    @has_torn_end = false
  }

  @file.write_at(@header.end(), @unsaved)
  @file.sync()
  @write_header(@header.counting(@unsaved, is_closed: is_last))
  @unsaved = []
}

fn Record.write_header(edit self, header: Header) {
  @file.write_at(0, header.encode())
  @file.sync()
  @header = header
}
