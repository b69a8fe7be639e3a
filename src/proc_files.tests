import system { FakeDisk }

with Fs, Disk, FileInfo, FileControl = FakeDisk.new()

const stat = Name.stat(7)
const children = Name.children(7, 7)

// Replaces the files, as a new process with the same pid does.
fn start_process(text: Str) {
  io.make_folders("/proc/7/task/7")
  for name in [stat, children] { io.save(name.path(), text) }
}

test "a file is read whole, and afresh each time" {
  var files = ProcFiles.new(room: each(0, 1))
  start_process("")
  for size in [1, 511, 512, 513, 5000] {
    io.open_to_write(stat.path()).write_at(0, List.filled(size, u8('x')))
    expect files.read(stat)?.size == size
  }
}

test "a reused pid leads to the files of the new process" {
  var files = ProcFiles.new(room: 2)
  start_process("old")
  for name in [stat, children] { expect files.read(name) == "old".bytes }

  start_process("new")
  Disk.read_at.answer_next(each(:failed(:missing), :ok(0)))
  for name in [stat, children] { expect files.read(name) == "new".bytes }
}

test "files stay open only while there's room and their thread is listed" {
  var files = ProcFiles.new(room: 1)
  start_process("old")
  for name in [stat, children] { _ = files.read(name) }
  files.close_all_but(Set.of([7]))
  expect files.open.keys() == [stat]
  files.close_all_but(Set.of([8]))
  expect files.open.is_empty()
}

test "a failure to read is an error only if the thread is still there" {
  var files = ProcFiles.new(room: 1)
  expect files.read(stat) is none

  start_process("old")
  Disk.read_at.answer_next(:failed(:denied))
  expect files.read(stat) fails io.Error { reason: :denied, .. }
}
