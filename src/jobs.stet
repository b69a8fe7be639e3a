// Follows the file in which the workload counts its completed jobs.
import file_details
import io
import system { Stat }

pub type Format =
  | log      // The workload appends a line for each job.
  | counter  // The file holds the number of jobs so far.

// What has happened since the last look.
pub type Progress = completed(Size) | went_back

pub type NotACount { path: Text }

NotACount is Shown {
  fn text(self) -> LogLine { "{@path} has to hold just the number of completed jobs" }
}

pub type JobFile {
  path: Path,
  format: Format,
  // How far the count had got at the last look: the log's size in bytes, or the counter's value.
  position: Size = 0,
  last_seen: Stat? = none,
}

// What the file holds already is left from earlier runs, and isn't counted.
pub fn JobFile.open(path: Path, format: Format) -> JobFile {
  var file = JobFile { path, format }
  _ = file.progress()
  file
}

pub fn JobFile.progress(edit self) -> Progress {
  file = open_if_present(@path)
  match @format {
    :log => @read_log(file)
    :counter => @read_counter(file)
  }
}

// Reading a named pipe would block, perhaps while its writer is paused. The name can be given to
// one at any moment, so a look goes by the file that it has opened.
fn open_if_present(path: Path) -> io.File? {
  file_details.open_regular_file(path) catch io.Error { reason: :missing, .. } { none }
}

fn JobFile.read_log(edit self, file: io.File?) -> Progress {
  stat = file?.stat()
  if replace(edit @last_seen, stat) is some(earlier) {
    continues = stat is some(now) and now.is_same_file(earlier) and now.size >= @position
    if not continues {
      @position = 0
      return :went_back
    }
  }

  log = file else return :completed(0)

  // If the log is being cut short, the next look sorts that out.
  var lines = 0
  log.read_with(at: @position, chunk => {
    lines += chunk.count(byte => byte == '\n')
    @position += chunk.size
  }) catch io.Error { reason: :busy, .. } {}

  :completed(lines)
}

fn JobFile.read_counter(edit self, file: io.File?) -> Progress {
  // A counter that's being rewritten is missing, empty or changing for a moment.
  counter = file else return :completed(0)
  text = counter.read_all() catch io.Error { reason: :changed, .. } { return :completed(0) }
  if text.trim().is_empty() { return :completed(0) }

  number = text.trim().to_int() else fail NotACount { path: "{@path}" }
  count = Size.of(number) else fail NotACount { path: "{@path}" }
  before = replace(edit @position, count)
  if count < before { :went_back } else { :completed(count - before) }
}
