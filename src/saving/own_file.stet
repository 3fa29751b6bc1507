// The file that holds a save: a header, and a body whose meaning is left to the caller.
//
// A running game keeps others out by a lock on the file itself, which holds under any of its names.
// `io.save` would put an unlocked file in its place, so the file is changed where it stands.
import crc
import io

pub table Problem | message: LogLine {
  empty           | "it's empty"
  cut_short       | "it's cut short"
  not_a_save      | "it isn't a save of this game"
  damaged         | "it's damaged"
  in_use          | "it's open in another running game"
  replaced        | "another save has taken its place"
}

// The header is this, and then the body's offset, size and checksum.
const signature = "A Round Down the Street\n"
const header_size = signature.size + 8 + 8 + 4

// A game that has just been told to stop may still be making its last save.
const lock_wait = 500ms

pub type OwnFile {
  locked: io.File,
  // What was last read or saved.
  pub readonly body: List<u8>,
  // What a save that failed partway may have left in the locked file instead.
  leftovers: List<List<u8>> = [],
}

fn header_for(body: [u8], at: Size) -> List<u8> {
  var header = copy signature.bytes
  header.put_le64(u64(at))
  header.put_le64(u64(body.size))
  header.put_le32(crc.crc32(0, body))
  header
}

data Contents { at: Size, body: List<u8> }

fn read_contents(file: io.File) -> Contents {
  stat = file.stat()
  if stat.kind is not :file { fail Problem.not_a_save }
  if stat.size == 0 { fail Problem.empty }

  header = file.read_exact(0, min(stat.size, header_size)) else fail Problem.cut_short
  if not signature.bytes.starts_with(header.first_items(signature.size)) { fail Problem.not_a_save }

  fields = header.strip_prefix(signature) else fail Problem.cut_short
  (some(at), some(size), some(checksum)) =
    (fields.le64(0), fields.le64(8), fields.le32(16)) else fail Problem.cut_short
  if i128(at) + i128(size) > stat.size { fail Problem.cut_short }
  body = file.read_exact(Int(at), Int(size)) else fail Problem.cut_short
  if crc.crc32(0, body) != checksum { fail Problem.damaged }
  Contents { at: Size(at), body }
}

// Makes a save if nothing has its name. It appears whole, or not at all.
pub fn create(path: Path, body: [u8]) {
  io.save_new(
    path,
    header_for(body, header_size) + body,
    lock_wait,
  ) catch io.Error { reason: :exists, .. } {}
}

// Reads a save, and keeps other games out of it until the result is dropped.
pub fn OwnFile.open(path: Path) -> OwnFile {
  locked = open_locked(path)
  body = read_contents(locked).body
  OwnFile { locked, body }
}

fn open_locked(path: Path) -> io.File {
  file = io.open_to_write(path, create: false) catch io.Error { reason: :denied | :read_only, .. } {
    return open_read_only(path)
  }

  lock(file)
  file
}

fn open_read_only(path: Path) -> io.File {
  // This mode needs only permission to read, and unlike `io.open` it allows an exclusive lock.
  file = match Disk.open(:path(path), :manage, :default) {
    :ok(handle) => io.File.of(handle, path.display())
    :failed(reason) => fail io.error(path, reason)
  }

  // A network disk gives a reader only a shared lock, which still keeps out a game that can write.
  lock(file) catch io.Error { reason: :other, .. } { lock(file, is_shared: true) }
  file
}

// On a disk that has no locks, play goes on, since each game writes over only its own save.
fn lock(file: io.File, is_shared: Bool = false) {
  file.lock(lock_wait, is_shared) catch e {
    if e.reason is :busy { fail Problem.in_use }
    if e.reason is not :unsupported { fail e }
  }
}

// Saves this body at the path that was opened, even if the file has been removed since.
pub fn OwnFile.write(edit self, path: Path, body: [u8]) {
  // Only a save that works changes what the game knows its own file by.
  claim if succeeds { @body == body } else { @body == old @body }

  // It comes back as it was last saved, so that it's the game's own even if the rest fails.
  if not io.exists(path) { create(path, @body) }

  file = io.open_to_write(path, create: false)
  if not file.stat().is_same_file(@locked.stat()) { @take_over(path, file) }

  @write_if_own(file, body) catch e {
    // Dropping it after a failed sync would print a line that's meant for a programmer.
    file.close() catch _ {}
    fail e
  }

  @body = body
  @leftovers.clear()
}

fn OwnFile.write_if_own(edit self, file: io.File, body: [u8]) {
  // Even the locked file may have been filled with something that isn't the game's to spoil.
  found = read_contents(file)
  if found.body != @body and not @leftovers.has(found.body) { fail Problem.replaced }

  trim(file, found)
  overwrite(file, body) catch e {
    // The file holds one of these. If it can't be read to see which, either will do next time.
    @leftovers = [found.body, copy body]
    left = read_contents(file) catch _ { fail e }
    @leftovers.retain(leftover => leftover == left.body)
    fail e
  }
}

// Another file has the save's name. It's the game's own only if it holds what was last saved.
fn OwnFile.take_over(edit self, path: Path, file: io.File) {
  found = OwnFile.open(path)
  if found.body != @body or not found.locked.stat().is_same_file(file.stat()) {
    fail Problem.replaced
  }

  self = found
}

// Cuts off what an unfinished save left past the body. Space whose sync has failed stays unsafe
// until it's cut off, and the header on the disk may still point there.
fn trim(file: io.File, found: Contents) {
  end = found.at + found.body.size
  if file.size() == end { return }

  put_header(file, found.body, found.at)
  file.resize(end)
}

// The header only ever points to a whole body, wherever this is stopped. So the new body goes past
// the end first, and only then takes the old one's place.
fn overwrite(file: io.File, body: [u8]) {
  (old_size, new_size) = (file.size(), header_size + body.size)
  spare = max(old_size, new_size)

  // The gap is filled too, so that no later write needs new space.
  put_body(file, List.filled(spare - old_size, u8(0)) + body, old_size) catch e {
    file.resize(old_size) catch _ {}  // The next save trims it, if this can't.
    fail e
  }

  put_header(file, body, spare)
  put_body(file, body, header_size)
  put_header(file, body, header_size)
  file.resize(new_size)
}

fn put_body(file: io.File, body: [u8], at: Size) {
  file.write_at(at, body)
  file.sync()
}

fn put_header(file: io.File, body: [u8], at: Size) {
  file.write_at(0, header_for(body, at))
  file.sync()
}
