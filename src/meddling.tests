// What a player might do to a save from outside the game.
import io

// Fills a file as cp does, so that one which is already there is still the same file afterward.
pub fn copy_over(path: Path, contents: [u8]) {
  file = io.open_to_write(path)
  file.resize(0)
  file.write_at(0, contents)
  file.sync()
}
