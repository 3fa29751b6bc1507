// The bytes of a save's file: a header, and a body whose meaning is left to the caller. They're
// changed in an order that leaves a whole save, wherever that is stopped.
import crc
import io
import ./problems { Problem }

// The header is this, and then the body's offset, size and checksum.
const signature = "A Round Down the Street\n"
const header_size = signature.size + 8 + 8 + 4

fn header_for(body: [u8], at: Size) -> List<u8> {
  var header = copy signature.bytes
  header.put_le64(u64(at))
  header.put_le64(u64(body.size))
  header.put_le32(crc.crc32(0, body))
  header
}

// Returns all the bytes of a file that holds this body.
pub fn whole_file(body: [u8]) -> List<u8> { header_for(body, header_size) + body }

pub data Contents { at: Size, body: List<u8> }

pub fn read_contents(file: io.File) -> Contents {
  stat = file.stat()
  if stat.kind is not :file { fail Problem.not_a_save }
  if stat.size == 0 { fail Problem.empty }

  header = file.read_exact(0, min(stat.size, header_size)) else fail Problem.cut_short
  if not signature.bytes.starts_with(header.first_items(signature.size)) { fail Problem.not_a_save }

  fields = header.strip_prefix(signature) else fail Problem.cut_short
  (some(at), some(size), some(checksum)) =
    (fields.le64(0), fields.le64(8), fields.le32(16)) else fail Problem.cut_short
  if i128(at) + i128(size) > stat.size { fail Problem.cut_short }
  body = file.read_exact(Int(at), Int(size)) else fail Problem.cut_short
  if crc.crc32(0, body) != checksum { fail Problem.damaged }
  Contents { at: Size(at), body }
}

// Cuts off what an unfinished save left past the body. Space whose sync has failed stays unsafe
// until it's cut off, and the header on the disk may still point there.
pub fn trim(file: io.File, found: Contents) {
  end = found.at + found.body.size
  if file.size() == end { return }

  put_header(file, found.body, found.at)
  file.resize(end)
}

// The header only ever points to a whole body, wherever this is stopped. So the new body goes past
// the end first, and only then takes the old one's place.
pub fn overwrite(file: io.File, body: [u8]) {
  (old_size, new_size) = (file.size(), header_size + body.size)
  spare = max(old_size, new_size)

  // The gap is filled too, so that no later write needs new space.
  put_body(file, List.filled(spare - old_size, u8(0)) + body, old_size) catch e {
    file.resize(old_size) catch _ {}  // The next save trims it, if this can't.
    fail e
  }

  put_header(file, body, spare)
  put_body(file, body, header_size)
  put_header(file, body, header_size)
  file.resize(new_size)
}

fn put_body(file: io.File, body: [u8], at: Size) {
  file.write_at(at, body)
  file.sync()
}

fn put_header(file: io.File, body: [u8], at: Size) {
  file.write_at(0, header_for(body, at))
  file.sync()
}
