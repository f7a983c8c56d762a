import system { FakeDisk }

with Fs, Disk, FileInfo, FileControl = FakeDisk.new()

fn reports_of(job: Job) -> List<Progress> {
  var reports = List<Progress>()
  perform("top", job, progress => reports.push(progress))
  reports
}

test "a listing reports each folder on the way, and then the names" {
  Fs.files["top/a/b/note"] = []
  expect reports_of(Job { folder: ["a", "b"], work: :list })
    == [:opened, :opened, :closed, :opened, :closed, :found(["note"]), :listed, :closed]
}

test "each name gets an answer, even after one that has gone" {
  Fs.files["top/note"] = [1, 2, 3]
  expect reports_of(Job { folder: [], work: :examine(["gone", "note"]) }) == [
    :opened,
    :examined(:error("no such file or directory")),
    :examined(:facts(Facts { kind: :file, bytes: 3 })),
    :closed,
  ]
}

test "no error about an entry is taken for facts, or keeps the next from being tried" {
  Fs.files["top/bad"] = []
  Fs.files["top/note"] = [1, 2, 3]
  FileInfo.stat.answer_next(:failed(each(system.FsError.all)))
  expect reports_of(Job { folder: [], work: :examine(["bad", "note"]) })
    is [:opened, :examined(:error(_)), :examined(:facts(Facts { kind: :file, bytes: 3 })), :closed]
}

test "an error has the system's exact cause" {
  Fs.files["top/bad"] = []
  FileInfo.stat.answer_next(:failed(:other))
  FileInfo.take_cause.answer_next(unix.SystemError { number: 5 })
  expect reports_of(Job { folder: [], work: :examine(["bad"]) })
    == [:opened, :examined(:error("input/output error")), :closed]
}

test "a link is described, and never followed" {
  Fs.files["top/real/note"] = []
  file_details.make_symlink("real", "top/link")
  expect reports_of(Job { folder: [], work: :examine(["link"]) })
    is [:opened, :examined(:facts(Facts { kind: :link, .. })), :closed]
  expect reports_of(Job { folder: ["link"], work: :list }) is [:opened, :failed(_), :closed]
}

test "a listing that fails isn't reported as over" {
  Fs.files["top/note"] = []
  FileInfo.read_names.answer_next(:failed(:denied))
  expect reports_of(Job { folder: [], work: :list })
    == [:opened, :failed("access is denied"), :closed]
}

test "no error in opening or listing a folder makes it look empty" {
  Fs.files["top/note"] = []
  reason = each(system.FsError.all)
  FileInfo.read_names.answer_next(:failed(reason))
  expect reports_of(Job { folder: [], work: :list }) is [:opened, :failed(_), :closed]

  Disk.open.answer_next(:failed(reason))
  expect reports_of(Job { folder: [], work: :list }) is [:failed(_)]
}

test "a folder only contains itself if both its device and its inode are the same" {
  Fs.files["top/a/note"] = []
  top = file_details.metadata("top", follow: true) else panic("it was just made")
  (device, inode) = (top.device + each(0, 1), top.inode + each(0, 1))
  FileInfo.stat_of.answer_next(:ok(top))
  FileInfo.stat_of.answer_next(:ok(unix.Metadata { ..top, device, inode }))
  reports = reports_of(Job { folder: ["a"], work: :list })
  if device == top.device and inode == top.inode {
    expect reports == [:opened, :failed("it contains itself"), :closed]
  } else {
    expect reports.has(:listed)
  }
}
