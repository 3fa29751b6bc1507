// The file that a running game saves to, and the rule on whether that file is still the game's own.
//
// `io.save` would put an unlocked file in its place, so the file is changed where it stands.
import io
import ./layout
import ./locking
import ./problems { Problem }

pub type OwnFile {
  path: Path,
  locked: io.File,
  // What was last read or saved.
  pub readonly body: List<u8>,
  // What a save that failed partway may have left in the locked file instead.
  leftovers: List<List<u8>> = [],
}

// A file is the game's own if it holds what was last read or saved, however it got there. So is the
// locked file as a failed save left it. Being locked isn't enough, since cp fills a file in place.
fn OwnFile.is_own(self, found: [u8], is_locked_file: Bool) -> Bool {
  found == @body or (is_locked_file and @leftovers.any(leftover => leftover == found))
}

// Makes a save if nothing has its name. It appears whole, or not at all.
pub fn create(path: Path, body: [u8]) {
  io.save_new(
    path,
    layout.whole_file(body),
    locking.lock_wait,
  ) catch io.Error { reason: :exists, .. } {}
}

// Reads a save, and keeps other games out of it until the result is dropped.
pub fn OwnFile.open(path: Path) -> OwnFile {
  locked = locking.open_locked(path)
  body = layout.read_contents(locked).body
  OwnFile { path, locked, body }
}

// Saves this body at the path that was opened, unless the file that's now there isn't the game's.
pub fn OwnFile.write(edit self, body: [u8]) {
  // Only a save that works changes what the game knows its own file by.
  claim if succeeds { @body == body } else { @body == old @body }

  // A deleted file comes back as it was last saved, so it's the game's own even if the rest fails.
  if not io.exists(@path) { create(@path, @body) }

  file = io.open_to_write(@path, create: false)
  {
    found = @hold_if_own(file)
    @write_over(file, found, body)
  } catch e {
    // Dropping it after a failed sync would print a line that's meant for a programmer.
    file.close() catch _ {}
    fail e
  }

  @body = body
  @leftovers.clear()
}

// Returns what the file holds, and moves the lock to it if it's new. Fails if it isn't the game's.
fn OwnFile.hold_if_own(edit self, file: io.File) -> layout.Contents {
  is_locked_file = file.stat().is_same_file(@locked.stat())
  new_lock: io.File? = if is_locked_file { none } else { locking.lock_apart(@path, file) }
  found = layout.read_contents(file)
  if not @is_own(found.body, is_locked_file) { fail Problem.replaced }

  if take new_lock is some(locked) { (@locked, @leftovers) = (locked, []) }
  found
}

// If this fails, it notes what the file was left holding.
fn OwnFile.write_over(edit self, file: io.File, found: layout.Contents, body: [u8]) {
  layout.trim(file, found)
  layout.overwrite(file, body) catch e {
    // The file holds one of these. If it can't be read to see which, either will do next time.
    @leftovers = [found.body, copy body]
    left = layout.read_contents(file) catch _ { fail e }
    @leftovers.retain(leftover => leftover == left.body)
    fail e
  }
}
