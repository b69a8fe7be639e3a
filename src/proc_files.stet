// Reads the files of threads in /proc, and keeps them open. They're read thousands of times a
// second, and opening one takes several times as long as reading it.
import io
import system { Disk }

pub type Name =
  | stat(pid: Int)  // It has the totals of all the process's threads.
  | thread_stat(pid: Int, thread: Int)
  | children(pid: Int, thread: Int)

pub fn Name.path(self) -> Path {
  match self {
    :stat(pid) => "/proc/{pid}/stat"
    :thread_stat(pid, thread) => "/proc/{pid}/task/{thread}/stat"
    :children(pid, thread) => "/proc/{pid}/task/{thread}/children"
  }
}

// A process's pid is also the id of its first thread.
fn Name.thread(self) -> Int {
  match self {
    :stat(thread) | :thread_stat(_, thread) | :children(_, thread) => thread
  }
}

pub type ProcFiles { open: Map<Name, io.File> = Map(), room: Int }

// It keeps at most `room` files open, and opens any others for each read.
pub fn ProcFiles.new(room: Int) -> ProcFiles { ProcFiles { room } }

// Returns none if the thread has gone.
pub fn ProcFiles.read(edit self, name: Name) -> List<u8>? {
  if @open.get(name) is some(file) {
    bytes = contents_of(file) catch _ { none }
    if bytes is some(found) and (name is :children(_, _) or not found.is_empty()) { return found }

    // Open files stay with the thread that has ended, but its id may be another's by now.
    @open.retain((other, _) => other.thread() != name.thread())
  }

  path = name.path()
  unless_vanished(path, () => {
    file = io.open(path)
    bytes = contents_of(file)
    if @open.size < @room { @open[name] = file }
    bytes
  })
}

pub fn ProcFiles.close_all_but(edit self, threads: Set<Int>) {
  @open.retain((name, _) => threads.has(name.thread()))
}

// An io.File would hand each read to another thread, which is slower than opening the file again.
fn contents_of(file: io.File) -> List<u8> {
  var contents = List<u8>(), buffer = [u8(0); 512]
  loop {
    match Disk.read_at(file.handle, contents.size, edit buffer) {
      :ok(size) => {
        contents.extend(buffer[..size])
        if size < buffer.size { return contents }
      }
      :failed(cause) => fail file.error(cause)
    }
  }
}

// A process can exit between any two calls, and that shows as one of several errors.
pub fn unless_vanished<T: Owned>(path: Path, read_path: fn() -> T fails io.Error) -> T? {
  read_path() catch e {
    if e.reason is :missing or not io.exists(path) { return none } else { fail e }
  }
}
