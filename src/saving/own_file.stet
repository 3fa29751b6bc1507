// The file that a running game saves to, and the rule on whether that file is still the game's own.
//
// `io.save` would put an unlocked file in its place, so the file is changed where it stands.
import io
import ./layout
import ./locking
import ./problems { Problem }

pub type OwnFile {
  locked: io.File,
  // What was last read or saved.
  pub readonly body: List<u8>,
  // What a save that failed partway may have left in the locked file instead.
  leftovers: List<List<u8>> = [],
}

// Makes a save if nothing has its name. It appears whole, or not at all.
pub fn create(path: Path, body: [u8]) {
  io.save_new(
    path,
    layout.whole_file(body),
    locking.lock_wait,
  ) catch io.Error { reason: :exists, .. } {}
}

// Reads a save, and keeps other games out of it until the result is dropped.
pub fn OwnFile.open(path: Path) -> OwnFile {
  locked = locking.open_locked(path)
  body = layout.read_contents(locked).body
  OwnFile { locked, body }
}

// Saves this body at the path that was opened, even if the file has been removed since.
pub fn OwnFile.write(edit self, path: Path, body: [u8]) {
  // Only a save that works changes what the game knows its own file by.
  claim if succeeds { @body == body } else { @body == old @body }

  // It comes back as it was last saved, so that it's the game's own even if the rest fails.
  if not io.exists(path) { create(path, @body) }

  file = io.open_to_write(path, create: false)
  if not file.stat().is_same_file(@locked.stat()) { @take_over(path, file) }

  @write_if_own(file, body) catch e {
    // Dropping it after a failed sync would print a line that's meant for a programmer.
    file.close() catch _ {}
    fail e
  }

  @body = body
  @leftovers.clear()
}

fn OwnFile.write_if_own(edit self, file: io.File, body: [u8]) {
  // Even the locked file may have been filled with something that isn't the game's to spoil.
  found = layout.read_contents(file)
  if found.body != @body and not @leftovers.has(found.body) { fail Problem.replaced }

  layout.trim(file, found)
  layout.overwrite(file, body) catch e {
    // The file holds one of these. If it can't be read to see which, either will do next time.
    @leftovers = [found.body, copy body]
    left = layout.read_contents(file) catch _ { fail e }
    @leftovers.retain(leftover => leftover == left.body)
    fail e
  }
}

// Another file has the save's name. It's the game's own only if it holds what was last saved.
fn OwnFile.take_over(edit self, path: Path, file: io.File) {
  found = OwnFile.open(path)
  if found.body != @body or not found.locked.stat().is_same_file(file.stat()) {
    fail Problem.replaced
  }

  self = found
}
