// Opens the player's save, and writes the game to it.
import bytes
import io
import ../app { App, Saved }
import ./own_file { OwnFile }
import ./problems { Problem }

// Why a save couldn't be opened or written.
pub data Trouble { reason: LogLine }

fn explained<T: Owned>(work: fn() -> T fails Problem | io.Error) -> T {
  work() catch e {
    fail match e {
      Problem(problem) => Trouble { reason: problem.message }
      io.Error(failure) => Trouble { reason: "{failure.reason}" }
    }
  }
}

// Returns the game that's saved at this path, which is a new one if nothing was there.
pub fn open(path: Path, new_game: fn() -> App) -> (OwnFile, App) {
  file = explained(() => {
    if not io.exists(path) { own_file.create(path, bytes.encode(new_game().saved())) }
    OwnFile.open(path)
  })

  state = resumed(file.body) else fail Trouble { reason: "what it holds breaks the game's rules" }
  (file, state)
}

fn resumed(body: [u8]) -> App? { App.resume(try bytes.try_decode<Saved>(body)) }

pub fn write(edit file: OwnFile, saved: Saved) { explained(() => file.write(bytes.encode(saved))) }
