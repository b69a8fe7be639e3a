import system { FakeDisk }

with Fs, Disk, FileInfo, FileControl = FakeDisk.new()

fn JobFile.after_saving(edit self, text: Str) -> Progress {
  io.save("jobs", text)
  @progress()
}

fn JobFile.after_appending(edit self, text: Str) -> Progress {
  io.open_to_write("jobs").add(text)
  @progress()
}

test "a log counts each new line once it's whole" {
  io.save("jobs", "old\nold\n")
  var file = JobFile.open("jobs", :log)
  expect file.progress() == :completed(0)
  expect file.after_appending("a\nb\nhal") == :completed(2)
  expect file.after_appending("f\n") == :completed(1)
}

test "a log may appear later" {
  var file = JobFile.open("jobs", :log)
  expect file.progress() == :completed(0)
  expect file.after_appending("a\n") == :completed(1)
}

test "a log that's cut, replaced or removed has gone back" {
  io.save("jobs", "a\nb\n")
  var file = JobFile.open("jobs", :log)
  io.open_to_write("jobs").resize(2)
  expect file.progress() == :went_back
  expect file.after_saving("a\nb\nc\n") == :went_back
  expect file.progress() == :completed(3)
  io.remove("jobs")
  expect file.progress() == :went_back
}

test "a counter gives its growth, even across a rewrite" {
  var file = JobFile.open("jobs", :counter)
  expect file.after_saving("5\n") == :completed(5)
  expect file.after_saving("") == :completed(0)
  expect file.after_saving(" 12") == :completed(7)
  expect file.after_saving("3") == :went_back
  expect file.after_saving("4") == :completed(1)
}

test "a counter has to hold a count" {
  io.save("jobs", each("done", "-1", "1.5", "1\n2\n", "99999999999999999999"))
  expect JobFile.open("jobs", :counter) fails NotACount { .. }
}

test "a folder is refused" {
  io.make_folders("jobs")
  expect JobFile.open("jobs", each(Format.all)) fails io.Error { reason: :is_folder, .. }
}
