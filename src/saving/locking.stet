// Keeps other games out of a save, by a lock on the file itself, which holds under any of its
// names.
import io
import ./problems { Problem }

// A game that has just been told to stop may still be making its last save.
pub const lock_wait = 500ms

// Opens a file, even one that may only be read. It stays locked until it's dropped.
pub fn open_locked(path: Path) -> io.File {
  file = io.open_to_write(path, create: false) catch io.Error { reason: :denied | :read_only, .. } {
    return open_read_only(path)
  }

  lock(file)
  file
}

// Locks a file that's already open at this path, by a handle of its own that can outlast that one.
pub fn lock_apart(path: Path, file: io.File) -> io.File {
  locked = open_locked(path)
  if not locked.stat().is_same_file(file.stat()) { fail Problem.replaced }
  locked
}

fn open_read_only(path: Path) -> io.File {
  // This mode needs only permission to read, and unlike `io.open` it allows an exclusive lock.
  file = match Disk.open(:path(path), :manage, :default) {
    :ok(handle) => io.File.of(handle, path.display())
    :failed(reason) => fail io.error(path, reason)
  }

  // A network disk gives a reader only a shared lock, which still keeps out a game that can write.
  lock(file) catch io.Error { reason: :other, .. } { lock(file, is_shared: true) }
  file
}

// On a disk that has no locks, play goes on, since each game writes over only its own save.
fn lock(file: io.File, is_shared: Bool = false) {
  file.lock(lock_wait, is_shared) catch e {
    if e.reason is :busy { fail Problem.in_use }
    if e.reason is not :unsupported { fail e }
  }
}
